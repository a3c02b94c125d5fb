const device = web.site("http://device.test/one")

fn reading_from(status: u16, body: Str) -> Reading {
  with Http = web.FakeHttp { replies: [web.reply(status, body)] } { read_probe(device) }
}

test "a probe's reading is dated by its age" {
  asked = Instant.now()
  reading = reading_from(200, `{"mg_per_l": 7.25, "age_seconds": 12.5, "celsius": 9}`)
  expect reading
    == Reading { level: 7.25, measured: asked.minus(12.5s), measured_by: Clock.monotonic() - 12.5s }
}

test "a reading from ages ago is just stale" {
  reading = reading_from(200, `{"mg_per_l": 9, "age_seconds": 1000000000000}`)
  limits = oxygen.Limits { min_level: 6.5, max_age: 60s }
  expect oxygen.judge(oxygen.combine(none, reading, limits), limits, Instant.now()) == :stale
}

test "an age is believed as far back as 1970, and a level that's older may be brand new" {
  most = (Clock.now() - Moment.epoch()).seconds()
  (age, least_age) = each((most, 1s * most), (most + 1, 0s))
  reading = reading_from(200, "\{\"mg_per_l\": 2, \"age_seconds\": {age}\}")
  expect reading.measured_by == Clock.monotonic() - least_age
}

test "a level with no usable age may be very old or brand new" {
  body = each(`{"mg_per_l": 8}`, `{"mg_per_l": 8, "age_seconds": -1}`)
  reading = {
    _ = reading_from(200, body)
    panic("the poll should fail")
  } catch Undated(undated) {
    undated.reading
  }

  expect reading
    == Reading { level: 8.0, measured: Instant.distant_past(), measured_by: Clock.monotonic() }
}

test "a reply that makes no sense isn't a reading" {
  expect reading_from(500, `{"mg_per_l": 8, "age_seconds": 0}`) fails _
  body = each(
    `{"mg_per_l": 65535, "age_seconds": 0}`,
    `{"mg_per_l": 8, "age_seconds": -1}`,
    `{"mg_per_l": null, "age_seconds": 0}`,
    `{"mg_per_l": 8}`,
    "<html>",
  )
  expect reading_from(200, body) fails _
}

fn outcome_of_status(status: u16) -> Outcome {
  var http = web.FakeHttp { replies: [web.reply(status)] }
  answer = with Http = edit http { send_pulse(connect(device, "A", 500, 30s)) }
  expect http.sent.size == 1
  outcome(answer)
}

test outcome_of_status {
  200 => :confirmed
  204 => :confirmed
  202 => :unconfirmed
  307 => :unconfirmed
  409 => :refused
  429 => :refused
  500 => :unconfirmed
  503 => :unconfirmed
}

test "a pulse is a POST of its pen and amount, in JSON" {
  var http = web.FakeHttp { replies: [web.reply(200)] }
  _ = with Http = edit http { send_pulse(connect(device, "A", 500, 30s)) }
  [sent] = http.sent else panic("there should be one request")
  expect sent.method == "POST" and sent.header("content-type") == "application/json"
  expect sent.body == `{"pen":"A","grams":500}`.bytes
}

test "a pulse with no answer may have gone out, unless it was never sent" {
  expect outcome(:timed_out) == :unconfirmed and outcome(:lost(:no_response)) == :unconfirmed
  expect outcome(:not_sent(:timed_out)) == :refused
}
