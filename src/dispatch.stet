// Runs a task for each probe and each blower. A blower's task owns its pens' feeders and serves
// them in turn, which is what keeps two pulses from sharing the blower.
import client
import tasks
import ./farm { Blower, Farm }
import ./feeder { Feeder }
import ./ledger { Ledger }
import ./monitor { LatestReadings, Readings }
import ./report { PenReport }

// An idle blower looks for work this often, and so it also follows a clock that has been set.
const idle_interval = 1s

// Feeds the farm until the task is canceled and the running pulses have ended. Returns a report on
// each pen, in the farm file's order.
pub fn run(plan: Farm, records: Ledger) -> List<PenReport> {
  var by_blower = plan.blowers.map(blower => blower.pens.map(pen => Feeder.new(pen, blower.site)))
  with Readings = LatestReadings.new(), Http = client.new_pool(quiet: true) {
    _ = tasks.all(
      () => tasks.each(edit by_blower, (i, feeders) => {
        work_blower(plan.blowers[i], edit feeders, plan, records)
      }),
      () => tasks.map(plan.pens(), pen => monitor.watch(pen, plan.poll_interval)),
    )
  }

  today = plan.calendar.date(Clock.now())
  var reports = List<PenReport>()
  for edit feeders in by_blower {
    for edit feeder in feeders {
      reports.push(tasks.uncanceled(forever, () => feeder.report(today, records)))
    }
  }

  reports
}

fn work_blower(blower: Blower, edit feeders: [Feeder], plan: Farm, records: Ledger) {
  wait_out_pulse(blower, plan)  // An earlier run may have been killed in the middle of one.
  while not tasks.is_canceled() {
    var was_idle = true
    for edit feeder in feeders {
      outcome = feeder.take_turn(plan, records) else continue
      was_idle = false
      if outcome is :unconfirmed { wait_out_pulse(blower, plan) }
    }

    if was_idle { _ = tasks.sleep(idle_interval) }
  }
}

// Leaves the blower alone for as long as a pulse can take. A cancel ends this wait early, but then
// no pulse starts.
fn wait_out_pulse(blower: Blower, plan: Farm) {
  Log.line("{blower.name}: waiting {plan.pulse_timeout}, in case a pulse is still running")
  _ = tasks.sleep(plan.pulse_timeout)
}
