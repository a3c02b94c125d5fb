// Decides from a pen's oxygen readings whether it may be fed.

// One instant, by both clocks. The wall clock can be set back, and the steady one stands still
// while the machine sleeps, so either alone could make an old reading look fresh.
pub data Instant { wall: Moment, steady: MonotonicTime }

pub fn Instant.now() -> Instant { Instant { wall: Clock.now(), steady: Clock.monotonic() } }

pub fn Instant.minus(self, time: Duration) -> Instant {
  Instant { wall: @wall - time, steady: @steady - time }
}

// Dissolved oxygen, in milligrams per liter. A probe may drift a little below zero, but a number
// above this range is a fault, and mustn't pass for plenty of oxygen.
pub type Level = F64 where it <= 50.0, "must be at most 50 mg/L"

// When a probe measured is only known roughly. A safe level has to be fresh by the earliest time
// that it could have been, and a low one outweighs all that was measured up to the latest.
pub data Reading { level: Level, measured: Instant, measured_by: MonotonicTime }

// A reading of unknown age may be very old or brand new, so it can begin a pause but not end one.
pub fn Reading.undated(level: Level, arrived: MonotonicTime) -> Reading {
  Reading {
    level,
    measured: Instant { wall: Moment.epoch(), steady: MonotonicTime.distant_past() },
    measured_by: arrived,
  }
}

// The probe gave the age at some time between being asked and its reply's arrival.
pub fn Reading.aged(
  level: Level,
  age: Duration,
  asked: Instant,
  arrived: MonotonicTime,
) -> Reading {
  measured = asked.minus(age)
  is_absurd = measured.wall < Moment.epoch()
  Reading { level, measured, measured_by: if is_absurd { arrived } else { arrived - age } }
}

pub data Limits { min_level: Level, max_age: Duration }

pub table Verdict | description: LogLine {
  safe            | "oxygen is safe"
  low             | "paused, since oxygen is low"
  stale           | "paused, since the oxygen reading is too old"
  unknown         | "paused, since there's no oxygen reading yet"
}

pub fn judge(latest: Reading?, limits: Limits, now: Instant) -> Verdict {
  // A pen may be fed exactly when it has a reading that's high enough, and fresh by both clocks.
  claim (result is :safe)
    == (latest is some(reading)
      and reading.level >= limits.min_level
      and now.wall - reading.measured.wall <= limits.max_age
      and now.steady - reading.measured.steady <= limits.max_age)

  reading = latest else return :unknown
  age = max(now.wall - reading.measured.wall, now.steady - reading.measured.steady)
  if age > limits.max_age {
    :stale
  } else if reading.level < limits.min_level {
    :low
  } else {
    :safe
  }
}

// Returns the reading to go by once another has arrived. Times of measurement are only estimates,
// so one that seems no newer than the held one is still believed if it's lower.
pub fn combine(held: Reading?, arrived: Reading, limits: Limits) -> Reading {
  // A low reading always takes effect, and only a newer one can raise the level or keep it fresh.
  claim result.level <= arrived.level
  claim if held is some(earlier) and arrived.measured.steady <= earlier.measured.steady {
    result.level <= earlier.level and result.measured == earlier.measured
  } else {
    result.measured == arrived.measured
  }

  // A pause lasts until a safe level that was surely measured after each of its low ones.
  claim if arrived.level < limits.min_level { result.measured_by >= arrived.measured_by }
  claim if held is some(low) and low.level < limits.min_level {
    result.measured_by >= low.measured_by
      and (result.level < limits.min_level or arrived.measured.steady > low.measured_by)
  }

  // Nothing else keeps a newer level from being believed.
  claim identical(result.level, arrived.level)
    or (held is some(earlier)
      and (arrived.measured.steady <= earlier.measured.steady
        or (earlier.level < limits.min_level and arrived.measured.steady <= earlier.measured_by)))

  earlier = held else return arrived
  is_newer = arrived.measured.steady > earlier.measured.steady
  is_believed = arrived.level < earlier.level
    or (is_newer and arrived.measured.steady > earlier.low_until(limits))
  Reading {
    level: if is_believed { arrived.level } else { earlier.level },
    measured: if is_newer { arrived.measured } else { earlier.measured },
    measured_by: max(earlier.low_until(limits), arrived.low_until(limits)),
  }
}

// The latest time at which this shows that oxygen may have been low.
fn Reading.low_until(self, limits: Limits) -> MonotonicTime {
  if @level < limits.min_level { @measured_by } else { MonotonicTime.distant_past() }
}
