// Polls the probes, keeps each pen's readings for the blowers' tasks, and logs its pauses.
import tasks
import ./devices
import ./farm { Pen }
import ./oxygen { Instant, Limits, Reading, Summary, Verdict }

// ## Readings

pub shared port Readings = Summaries { note, summary }

pub type Summaries { by_pen: Map<Text, Summary> }

pub fn Summaries.new() -> Summaries { Summaries { by_pen: Map() } }

pub fn Summaries.note(edit self, pen: Str, reading: Reading, limits: Limits) {
  // A reading is weighed against this pen's earlier ones, and touches no other pen.
  claim identical(@summary(pen), oxygen.combine((old self).summary(pen), reading, limits))
  claim every other: Text {
    other == pen or identical(@summary(other), (old self).summary(other))
  }

  @by_pen[pen] = oxygen.combine(@summary(pen), reading, limits)
}

pub fn Summaries.summary(self, pen: Str) -> Summary? { @by_pen.get(pen) }

pub fn verdict(pen: Pen) -> Verdict {
  // A pen is judged by its own readings and its own limits, at the present time.
  claim any Readings.summary(name) returned summary {
    name == pen.name
      and any Instant.now returned now { result == oxygen.judge(summary, pen.oxygen_limits, now) }
  }

  oxygen.judge(Readings.summary(pen.name), pen.oxygen_limits, Instant.now())
}

// ## The log

// What the log last said of each pen's oxygen. Its probe's task and its blower's both log that.
pub shared port PauseLog = LoggedVerdicts { last_logged, mark_logged }

pub type LoggedVerdicts { by_pen: Map<Text, Verdict> }

pub fn LoggedVerdicts.new() -> LoggedVerdicts { LoggedVerdicts { by_pen: Map() } }

pub fn LoggedVerdicts.last_logged(self, pen: Str) -> Verdict? { @by_pen.get(pen) }

pub fn LoggedVerdicts.mark_logged(edit self, pen: Str, logged: Verdict) { @by_pen[pen] = logged }

// Logs a pause that keeps back a pulse, unless the log already has the pen as paused. A reading can
// grow too old and be replaced between two of `watch`'s looks. The next poll logs the pause's end.
pub fn log_pause(pen: Pen, reason: Verdict) {
  if PauseLog.last_logged(pen.name) is none | some(:safe) { log_verdict(pen, reason) }
}

fn log_verdict(pen: Pen, current: Verdict) {
  PauseLog.mark_logged(pen.name, current)
  Log.line("{pen.name}: {current.description}")
}

// ## Polling

// Polls one pen's probe until the task is canceled. A poll that fails leaves the last reading to
// grow stale. Only changes are logged, since a probe may be dead for days.
pub fn watch(pen: Pen, interval: Duration) {
  var was_failing = false
  loop {
    failure: LogLine? = {
      poll(pen)
      none
    } catch e {
      "{e}"
    }

    if tasks.is_canceled() { return }
    if failure is some(reason) and not was_failing {
      Log.line("{pen.name}: can't read the probe: {reason}")
    }

    was_failing = failure is not none
    current = verdict(pen)
    if PauseLog.last_logged(pen.name) != current { log_verdict(pen, current) }
    if tasks.sleep(interval) is not :woke { return }
  }
}

fn poll(pen: Pen) {
  // A pen's readings come from its own probe, and are weighed by its own limits.
  claim before Readings.note(name, noted, limits) {
    name == pen.name and is_from_probe(pen, noted) and identical(limits, pen.oxygen_limits)
  }

  // No level that it gives is passed over, even one that can't be dated.
  claim after devices.read_probe(_) returned reading { Readings.note(pen.name, reading, _) called }
  claim after devices.read_probe(_) failed devices.Undated(undated) {
    Readings.note(pen.name, undated.reading, _) called
  }

  reading = devices.read_probe(pen.probe) catch devices.Undated(undated) {
    Readings.note(pen.name, undated.reading, pen.oxygen_limits)
    fail undated
  }

  Readings.note(pen.name, reading, pen.oxygen_limits)
}

spec fn is_from_probe(pen: Pen, noted: Reading) -> Bool {
  (any devices.read_probe(probe) returned reading {
    identical(probe, pen.probe) and identical(reading, noted)
  })
    or any devices.read_probe(probe) failed devices.Undated(undated) {
      identical(probe, pen.probe) and identical(undated.reading, noted)
    }
}
