// Polls the probes, and keeps each pen's latest reading for the blowers' tasks.
import tasks
import ./devices
import ./farm { Pen }
import ./oxygen { Instant, Reading, Verdict }

pub shared port Readings = LatestReadings { note, latest }

pub type LatestReadings { by_pen: Map<Text, Reading> }

pub fn LatestReadings.new() -> LatestReadings { LatestReadings { by_pen: Map() } }

pub fn LatestReadings.note(edit self, pen: Str, reading: Reading) {
  @by_pen[pen] = oxygen.combine(@latest(pen), reading)
}

pub fn LatestReadings.latest(self, pen: Str) -> Reading? { @by_pen.get(pen) }

pub fn verdict(pen: Pen) -> Verdict {
  oxygen.judge(Readings.latest(pen.name), pen.oxygen_limits, Instant.now())
}

// Polls one pen's probe until the task is canceled. A poll that fails leaves the last reading to
// grow stale. Only changes are logged, since a probe may be dead for days.
pub fn watch(pen: Pen, interval: Duration) {
  var logged: Verdict? = none, was_failing = false
  loop {
    failure: LogLine? = {
      Readings.note(pen.name, devices.read_probe(pen.probe))
      none
    } catch e {
      "{e}"
    }

    if tasks.is_canceled() { return }
    if failure is some(reason) and not was_failing {
      Log.line("{pen.name}: can't read the probe: {reason}")
    }

    was_failing = failure is not none
    current = verdict(pen)
    if logged != current { Log.line("{pen.name}: {current.description}") }
    logged = current
    if tasks.sleep(interval) is not :woke { return }
  }
}
