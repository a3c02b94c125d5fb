// Decides from a pen's oxygen readings whether it may be fed.

// One instant, by both clocks. The wall clock can be set back, and the steady one stands still
// while the machine sleeps, so either alone could make an old reading look fresh.
pub data Instant { wall: Moment, steady: MonotonicTime }

pub fn Instant.now() -> Instant { Instant { wall: Clock.now(), steady: Clock.monotonic() } }

pub fn Instant.minus(self, time: Duration) -> Instant {
  Instant { wall: @wall - time, steady: @steady - time }
}

// Dissolved oxygen, in milligrams per liter. A probe may drift a little below zero, but a number
// above this range is a fault, and mustn't pass for plenty of oxygen.
pub type Level = F64 where it <= 50.0, "must be at most 50 mg/L"

pub data Reading { level: Level, measured: Instant }

// A reading of unknown age is taken for a very old one, so it can begin a pause but not end one.
pub fn Reading.undated(level: Level) -> Reading {
  Reading {
    level,
    measured: Instant { wall: Moment.epoch(), steady: MonotonicTime.distant_past() },
  }
}

pub data Limits { min_level: Level, max_age: Duration }

pub table Verdict | description: LogLine {
  safe            | "oxygen is safe"
  low             | "paused, since oxygen is low"
  stale           | "paused, since the oxygen reading is too old"
  unknown         | "paused, since there's no oxygen reading yet"
}

pub fn judge(latest: Reading?, limits: Limits, now: Instant) -> Verdict {
  // A pen may be fed exactly when it has a reading that's high enough, and fresh by both clocks.
  claim (result is :safe)
    == (latest is some(reading)
      and reading.level >= limits.min_level
      and now.wall - reading.measured.wall <= limits.max_age
      and now.steady - reading.measured.steady <= limits.max_age)

  reading = latest else return :unknown
  age = max(now.wall - reading.measured.wall, now.steady - reading.measured.steady)
  if age > limits.max_age {
    :stale
  } else if reading.level < limits.min_level {
    :low
  } else {
    :safe
  }
}

// Returns the reading to go by once another has arrived. Times of measurement are only estimates,
// so one that seems no newer than the held one is still believed if it's lower.
pub fn combine(held: Reading?, arrived: Reading) -> Reading {
  // A low reading always takes effect, and only a newer one can end the pause.
  claim result.level <= arrived.level
  claim if held is some(earlier) and arrived.measured.steady <= earlier.measured.steady {
    result.level <= earlier.level and result.measured == earlier.measured
  } else {
    identical(result, arrived)
  }

  earlier = held else return arrived
  if arrived.measured.steady > earlier.measured.steady { return arrived }
  if arrived.level < earlier.level { Reading { ..earlier, level: arrived.level } } else { earlier }
}
