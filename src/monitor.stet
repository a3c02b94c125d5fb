// Polls the probes, keeps each pen's latest reading for the blowers' tasks, and logs its pauses.
import tasks
import ./devices
import ./farm { Pen }
import ./oxygen { Instant, Limits, Reading, Summary, Verdict }

pub shared port Readings = LatestReadings { note, latest, last_logged, mark_logged }

pub type LatestReadings { by_pen: Map<Text, Summary>, logged: Map<Text, Verdict> }

pub fn LatestReadings.new() -> LatestReadings { LatestReadings { by_pen: Map(), logged: Map() } }

pub fn LatestReadings.note(edit self, pen: Str, reading: Reading, limits: Limits) {
  // A reading is weighed against this pen's last one, and touches no other pen.
  claim identical(@latest(pen), oxygen.combine((old self).latest(pen), reading, limits))
  claim every other: Text {
    other == pen or identical(@latest(other), (old self).latest(other))
  }

  @by_pen[pen] = oxygen.combine(@latest(pen), reading, limits)
}

pub fn LatestReadings.latest(self, pen: Str) -> Summary? { @by_pen.get(pen) }

pub fn LatestReadings.last_logged(self, pen: Str) -> Verdict? { @logged.get(pen) }

pub fn LatestReadings.mark_logged(edit self, pen: Str, logged: Verdict) {
  claim identical(@by_pen, old @by_pen)

  @logged[pen] = logged
}

pub fn verdict(pen: Pen) -> Verdict {
  // A pen is judged by its own reading and its own limits, at the present time.
  claim any Readings.latest(name) returned latest {
    name == pen.name
      and any Instant.now returned now { result == oxygen.judge(latest, pen.oxygen_limits, now) }
  }

  oxygen.judge(Readings.latest(pen.name), pen.oxygen_limits, Instant.now())
}

// Returns whether a pulse that's due may go. A reading can grow too old and be replaced between two
// of `watch`'s looks, so this logs a pause that hasn't been. The next poll logs its end.
pub fn allows_pulse(pen: Pen) -> Bool {
  current = verdict(pen)
  if current is :safe { return true }
  if Readings.last_logged(pen.name) is none | some(:safe) { log_verdict(pen, current) }
  false
}

fn log_verdict(pen: Pen, current: Verdict) {
  Readings.mark_logged(pen.name, current)
  Log.line("{pen.name}: {current.description}")
}

// Polls one pen's probe until the task is canceled. A poll that fails leaves the last reading to
// grow stale. Only changes are logged, since a probe may be dead for days.
pub fn watch(pen: Pen, interval: Duration) {
  var was_failing = false
  loop {
    failure: LogLine? = {
      poll(pen)
      none
    } catch e {
      "{e}"
    }

    if tasks.is_canceled() { return }
    if failure is some(reason) and not was_failing {
      Log.line("{pen.name}: can't read the probe: {reason}")
    }

    was_failing = failure is not none
    current = verdict(pen)
    if Readings.last_logged(pen.name) != current { log_verdict(pen, current) }
    if tasks.sleep(interval) is not :woke { return }
  }
}

fn poll(pen: Pen) {
  // A pen's readings come from its own probe, and are weighed by its own limits.
  claim before Readings.note(name, noted, limits) {
    name == pen.name and is_from_probe(pen, noted) and identical(limits, pen.oxygen_limits)
  }

  // No level that it gives is passed over, even one that can't be dated.
  claim after devices.read_probe(_) returned reading { Readings.note(pen.name, reading, _) called }
  claim after devices.read_probe(_) failed devices.Undated(undated) {
    Readings.note(pen.name, undated.reading, _) called
  }

  reading = devices.read_probe(pen.probe) catch devices.Undated(undated) {
    Readings.note(pen.name, undated.reading, pen.oxygen_limits)
    fail undated
  }

  Readings.note(pen.name, reading, pen.oxygen_limits)
}

spec fn is_from_probe(pen: Pen, noted: Reading) -> Bool {
  (any devices.read_probe(probe) returned reading {
    identical(probe, pen.probe) and identical(reading, noted)
  })
    or any devices.read_probe(probe) failed devices.Undated(undated) {
      identical(probe, pen.probe) and identical(undated.reading, noted)
    }
}
