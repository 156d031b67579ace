// No estimate is ever labeled as safe.
import server/scenarios { read_file, run_command }
import ../assessment { Limits }
import ../model { any_job }
import ../report
import ./harness { run_job, with_tool }

test "a road with nothing to list is still not approved" with scenarios {
  with_tool(() => {
    printed = run_command("holes.csv road.csv --threshold 5 --max-side 500").stdout
    expect printed.contains("Thin:        0.0 in 0 stretches")
    expect printed.contains("Unmeasured:  0.0 in 0 stretches")
    expect printed.contains(report.caution)
    expect not ["safe", "ok", "good", "clear", "pass"].any(
      word => printed.lower_ascii().contains(word)
    )
  })
}

// A list of forbidden words would miss the next way to say "safe", so this lists the allowed ones.
// Before you add a word, be sure that nobody could take its sentence for approval of the road.
const vocabulary = """
  a along an and anywhere are at be bear below between by check contour counts denominator discarded
  distance does each ends equal estimate estimated finding for from further gap hole holes ice in is
  it its land latest left length list load long longer make may measure measured more near needed no
  north not numerator of off on ones only or other out outline outside places position purpose raise
  reading readings retained right road room show side start starts stretch stretches strip suggest
  suggested than that the them thickness thin thinner thinnest to triangles unit units unknown
  unmeasured up which wide will with x y
  """

// A symbol such as a check mark counts as a word.
pub fn unlisted_words(text: Str) -> List<Text> {
  allowed = vocabulary.words().list()
  lower = text.lower_ascii()
  words = lower.split_in(ascii_set(" \n0123456789.,:()+-_"))
  words.filter(word => not word.is_empty() and not allowed.has(word)).map(word => "{word}")
}

fn without_tags(svg: Str) -> Text {
  [_, .., body] = svg.split_text("</style>").list() else panic("the map has no style sheet")
  body.split('<').map(part => part.cut('>').1 else "").join(" ")
}

test "no output has a word that could approve of the road" (seed: u64) with scenarios {
  var job = any_job(seed)

  // Half of the roads have nothing to list, which is where a word of approval would be likeliest.
  if each(false, true) and job.readings.size > 1 and job.readings[0].at != job.readings[1].at {
    job.points = job.readings.map(each => each.at)
    job.limits = Limits { ..job.limits, threshold: 0, max_side: 1_000 }
  }

  with_tool(() => {
    result = run_job(job)
    (some(svg), some(lines)) = (read_file("m.svg"), read_file("c.csv")) else panic("both are saved")
    expect unlisted_words("{result.stdout} {result.stderr} {without_tags(svg)} {lines}") == []
    expect result.stdout.ends_with("It does not show that the ice will bear a load.\n")
  })
}
