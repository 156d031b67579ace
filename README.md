# icemap

Joins an ice road crew's drill holes into triangles, traces contours of equal thickness, and lists
the stretches of road that are thin or unmeasured.
