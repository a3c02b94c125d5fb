// Decides from a pen's oxygen readings whether it may be fed.

// One instant, by both clocks. The wall clock can be set back, and the steady one stands still
// while the machine sleeps, so either alone could make an old reading look fresh.
pub data Instant { wall: Moment, steady: MonotonicTime }

pub fn Instant.now() -> Instant { Instant { wall: Clock.now(), steady: Clock.monotonic() } }

pub fn Instant.distant_past() -> Instant {
  Instant { wall: Moment.epoch(), steady: MonotonicTime.distant_past() }
}

pub fn Instant.minus(self, time: Duration) -> Instant {
  Instant { wall: @wall - time, steady: @steady - time }
}

// Dissolved oxygen, in milligrams per liter. A probe may drift a little below zero, but a number
// above this range is a fault, and mustn't pass for plenty of oxygen.
pub type Level = F64 where it <= 50.0, "must be at most 50 mg/L"

// One reply of a probe. When it measured is only known roughly, so a reading has both bounds.
pub data Reading {
  level: Level,
  measured: Instant,           // at the earliest, which a safe level has to be fresh by
  measured_by: MonotonicTime,  // at the latest, which a low level counts until
}

// What all of a pen's readings so far come to.
pub data Summary {
  level: Level,              // the one to go by
  measured: Instant,         // that of the newest reading
  low_until: MonotonicTime,  // the latest `measured_by` of a low reading, or else the distant past
}

pub data Limits { min_level: Level, max_age: Duration }

pub table Verdict | description: LogLine {
  safe            | "oxygen is safe"
  low             | "paused, since oxygen is low"
  stale           | "paused, since the oxygen reading is too old"
  unknown         | "paused, since there's no oxygen reading yet"
}

pub fn judge(summary: Summary?, limits: Limits, now: Instant) -> Verdict {
  // A pen may be fed exactly when it has a reading that's high enough, and fresh by both clocks.
  claim (result is :safe)
    == (summary is some(known)
      and known.level >= limits.min_level
      and now.wall - known.measured.wall <= limits.max_age
      and now.steady - known.measured.steady <= limits.max_age)

  known = summary else return :unknown
  age = max(now.wall - known.measured.wall, now.steady - known.measured.steady)
  if age > limits.max_age { :stale } else if known.level < limits.min_level { :low } else { :safe }
}

// Returns the summary once another reading has arrived. Times of measurement are only estimates, so
// a lower level is always believed, and a higher one only if it's newer. A pause for low oxygen
// therefore ends with a safe level that was surely measured after each of its low ones.
pub fn combine(held: Summary?, arrived: Reading, limits: Limits) -> Summary {
  // A low reading always takes effect, and only a newer one can raise the level or keep it fresh.
  claim result.level <= arrived.level
  claim if held is some(earlier) and arrived.measured.steady <= earlier.measured.steady {
    result.level <= earlier.level and result.measured == earlier.measured
  } else {
    result.measured == arrived.measured
  }

  // A pause lasts until a safe level that was surely measured after each of its low ones.
  claim if arrived.level < limits.min_level { result.low_until >= arrived.measured_by }
  claim if held is some(low) and low.level < limits.min_level {
    result.low_until >= low.low_until
      and (result.level < limits.min_level or arrived.measured.steady > low.low_until)
  }

  // Nothing else keeps a newer level from being believed.
  claim identical(result.level, arrived.level)
    or (held is some(earlier)
      and (arrived.measured.steady <= earlier.measured.steady
        or (earlier.level < limits.min_level and arrived.measured.steady <= earlier.low_until)))

  is_low = arrived.level < limits.min_level
  low_until = if is_low { arrived.measured_by } else { MonotonicTime.distant_past() }
  earlier = held else return Summary { level: arrived.level, measured: arrived.measured, low_until }

  is_newer = arrived.measured.steady > earlier.measured.steady
  is_outweighed = earlier.level < limits.min_level and arrived.measured.steady <= earlier.low_until
  is_believed = arrived.level < earlier.level or (is_newer and not is_outweighed)
  Summary {
    level: if is_believed { arrived.level } else { earlier.level },
    measured: if is_newer { arrived.measured } else { earlier.measured },
    low_until: max(earlier.low_until, low_until),
  }
}
