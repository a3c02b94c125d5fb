import json
import web

const pen = Pen {
  name: "A",
  probe: web.site("http://probes.test/A"),
  meals: [],
  pulse_grams: 500,
  daily_ration: 2400,
  oxygen_limits: oxygen.Limits { min_level: 6.5, max_age: 60s },
}

// Whatever a probe may put for a reading's age.
type GivenAge = missing | null | whole(Int) | scaled(Int, power: i8) | text(Text)

fn reply(level: F64, age: GivenAge) -> web.SendResult {
  member = match age {
    :missing => ""
    :null => `"age_seconds": null,`
    :whole(seconds) => "\"age_seconds\": {seconds},"
    :scaled(digits, power) => "\"age_seconds\": {digits}e{power},"
    :text(text) => "\"age_seconds\": {json.quote(text)},"
  }

  web.reply(200, "\{{member} \"mg_per_l\": {level}\}")
}

// Polls once a second, until the probe has given these replies.
fn verdict_after(take replies: List<web.SendResult>) -> Verdict {
  time = 1s * replies.size - 500ms
  with Readings = Summaries.new(),
      PauseLog = LoggedVerdicts.new(),
      Http = web.FakeHttp { replies } {
    tasks.limit_waits(time, () => watch(pen, 1s))
    verdict(pen)
  }
}

type LowTenths = Int where -5 <= it < 65

test "a pen isn't safe once its probe has given a low level, whatever the age" (
  tenths: LowTenths,
  age: GivenAge,
) {
  expect verdict_after([reply(9.0, :whole(0)), reply(F64(tenths) / 10.0, age)]) == :low
}

test "a safe level only starts or resumes feeding if it's known to be fresh" {
  age = each(
    GivenAge.missing,
    GivenAge.null,
    GivenAge.whole(-1),
    GivenAge.whole(61),
    GivenAge.text("0"),
  )
  expect verdict_after([reply(9.0, age)]) != :safe
  expect verdict_after([reply(4.0, :whole(0)), reply(9.0, age)]) == :low
  expect verdict_after([reply(4.0, age), reply(9.0, :whole(0))]) == :safe
}
