const limits = Limits { min_level: 6.5, max_age: 60s }

fn reading(level: Level, measured: Instant) -> Reading {
  Reading { level, measured, measured_by: measured.steady }
}

// The verdict on a pen that has had these readings, in this order.
fn verdict(readings: [Reading], now: Instant) -> Verdict {
  var summary: Summary? = none
  for arrived in readings { summary = combine(summary, arrived, limits) }
  judge(summary, limits, now)
}

test "a reading exactly at its limits is safe, and one just past either isn't" {
  now = Instant.now()
  expect verdict([reading(6.5, now.minus(60s))], now) == :safe
  expect verdict([reading(6.49, now)], now) == :low
  expect verdict([reading(-0.1, now)], now) == :low
  expect verdict([reading(9.0, now.minus(60001ms))], now) == :stale
  expect verdict([], now) == :unknown
}

test "a reading goes stale though the clock was set back, or the machine slept" {
  then = Instant.now()
  set_back = Instant { wall: then.wall - 1h, steady: then.steady + 61s }
  slept = Instant { wall: then.wall + 1h, steady: then.steady + 1s }
  expect verdict([reading(9.0, then)], each(set_back, slept)) == :stale
}

test "the age that a reading arrived with counts by either clock" {
  then = Instant.now()
  set_back = Instant { wall: then.wall - 1h, steady: then.steady + 31s }
  slept = Instant { wall: then.wall + 31s, steady: then.steady + 1s }
  expect verdict([reading(9.0, then.minus(30s))], each(set_back, slept)) == :stale
}

test "only a newer reading ends a pause, but any low one begins it" {
  now = Instant.now()
  earlier = now.minus(5s)
  expect verdict([reading(4.0, earlier), reading(9.0, now)], now) == :safe
  expect verdict([reading(4.0, now), reading(9.0, each(earlier, now))], now) == :low
  expect verdict([reading(9.0, now), reading(4.0, each(earlier, now))], now) == :low
}

test "an undated level keeps nothing fresh, and a safe one keeps out no later reading" {
  now = Instant.now()
  old_reading = reading(9.0, now.minus(61s))
  undated = Reading { level: 8.0, measured: Instant.distant_past(), measured_by: now.steady }
  expect verdict([old_reading, undated], now) == :stale
  expect verdict([old_reading, undated, reading(9.0, now.minus(30s))], now) == :safe
}

test "a dated low level is outweighed by one measured after it, even before it arrived" {
  now = Instant.now()
  expect verdict([reading(4.0, now.minus(30s)), reading(9.0, now.minus(29s))], now) == :safe
}
