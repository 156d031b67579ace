<style>
path { fill: none; stroke-linejoin: round; stroke-linecap: round }
text { font-family: sans-serif; font-size: 10px; text-anchor: middle; fill: #222222 }
.ice { fill: #e2edf6; stroke: #c4d5e3; stroke-width: 0.6 }
.thin-ice { fill: #f7c6bf }
.blank { stroke: #999999; stroke-width: 0.6 }
.contour { stroke: #3a72a8; stroke-width: 1.1 }
.threshold { stroke: #b3261e; stroke-width: 2 }
.road { stroke: #666666; stroke-width: 2.5 }
.road-unmeasured { stroke: #f5a800; stroke-width: 13 }
.dashes { stroke: #5c3d00; stroke-width: 1.5; stroke-dasharray: 4 7 }
.road-thin { stroke: #d01010; stroke-width: 7 }
.road-unmeasured-coat { stroke: #f5a800; stroke-width: 13; stroke-opacity: 0.55 }
.road-thin-coat { stroke: #d01010; stroke-width: 7; stroke-opacity: 0.6 }
.hole { fill: #222222 }
.hole-thin { fill: #b3261e }
.suggestion { fill: none; stroke: #6a35a8; stroke-width: 2 }
.road-start { fill: none; stroke: #222222; stroke-width: 2 }
.reading, .reading-thin, .level, .level-threshold, .number, .start { stroke: #ffffff; stroke-width: 2.5; stroke-linejoin: round; paint-order: stroke }
.reading-thin { fill: #b3261e; font-weight: bold }
.level { fill: #2a5d8f; font-style: italic }
.level-threshold { fill: #b3261e; font-style: italic }
.number { fill: #6a35a8; font-size: 9px; font-weight: bold }
.start { font-size: 12px; font-weight: bold }
.title { font-size: 20px; font-weight: bold; text-anchor: start }
.key { font-size: 13px; text-anchor: start }
.scale { stroke: #222222; stroke-width: 1.5 }
</style>
