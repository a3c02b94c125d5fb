const limits = Limits { min_level: 6.5, max_age: 60s }

fn reading(level: Level, measured: Instant) -> Reading {
  Reading { level, measured, measured_by: measured.steady }
}

fn combined(held: Reading, arrived: Reading) -> Reading { combine(held, arrived, limits) }

test "a reading exactly at its limits is safe, and one just past either isn't" {
  now = Instant.now()
  expect judge(reading(6.5, now.minus(60s)), limits, now) == :safe
  expect judge(reading(6.49, now), limits, now) == :low
  expect judge(reading(-0.1, now), limits, now) == :low
  expect judge(reading(9.0, now.minus(60001ms)), limits, now) == :stale
  expect judge(none, limits, now) == :unknown
}

test "a reading goes stale though the clock was set back, or the machine slept" {
  then = Instant.now()
  set_back = Instant { wall: then.wall - 1h, steady: then.steady + 61s }
  slept = Instant { wall: then.wall + 1h, steady: then.steady + 1s }
  expect judge(reading(9.0, then), limits, each(set_back, slept)) == :stale
}

test "the age that a reading arrived with counts by either clock" {
  then = Instant.now()
  set_back = Instant { wall: then.wall - 1h, steady: then.steady + 31s }
  slept = Instant { wall: then.wall + 31s, steady: then.steady + 1s }
  expect judge(reading(9.0, then.minus(30s)), limits, each(set_back, slept)) == :stale
}

test "only a newer reading ends a pause, but any low one begins it" {
  now = Instant.now()
  earlier = now.minus(5s)
  expect judge(combined(reading(4.0, earlier), reading(9.0, now)), limits, now) == :safe
  expect judge(combined(reading(4.0, now), reading(9.0, each(earlier, now))), limits, now) == :low
  expect judge(combined(reading(9.0, now), reading(4.0, each(earlier, now))), limits, now) == :low
}

test "an undated level keeps nothing fresh, and a safe one keeps out no later reading" {
  now = Instant.now()
  old_reading = reading(9.0, now.minus(61s))
  held = combined(old_reading, Reading.undated(8.0, now.steady))
  expect judge(held, limits, now) == :stale
  expect judge(combined(held, reading(9.0, now.minus(30s))), limits, now) == :safe
}

test "a dated low level is outweighed by one measured after it, even before it arrived" {
  now = Instant.now()
  low = Reading.aged(4.0, 30s, now, now.steady)
  expect judge(combined(low, reading(9.0, now.minus(29s))), limits, now) == :safe
}
