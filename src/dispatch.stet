// Runs a task for each probe and each blower. A blower's task owns its pens' feeders and serves
// them in turn, which is what keeps two pulses from sharing the blower.
import client
import tasks
import ./farm { Blower, Farm }
import ./feeder { Feeder }
import ./ledger { Ledger }
import ./monitor { LatestReadings, Readings }

// An idle blower looks for work this often, and so it also follows a clock that has been set.
const idle_interval = 1s

// Feeds the farm until the task is canceled.
pub fn run(plan: Farm, records: Ledger) {
  with Readings = LatestReadings.new(), Http = client.new_pool(quiet: true) {
    _ = tasks.all(
      () => tasks.map(plan.blowers, blower => work_blower(blower, plan, records)),
      () => tasks.map(plan.pens(), pen => monitor.watch(pen, plan.poll_interval)),
    )
  }
}

fn work_blower(blower: Blower, plan: Farm, records: Ledger) {
  var feeders = blower.pens.map(pen => Feeder.new(pen, blower.site))
  wait_out_pulse(blower, plan)  // An earlier run may have been killed in the middle of one.
  while not tasks.is_canceled() {
    var was_idle = true
    for edit feeder in feeders {
      outcome = feeder.take_turn(plan, records) else continue
      was_idle = false
      if outcome is :unconfirmed { wait_out_pulse(blower, plan) }
    }

    if was_idle { _ = tasks.sleep(idle_interval) }
  }
}

// Leaves the blower alone for as long as a pulse can take. A cancel ends this wait early, but then
// no pulse starts.
fn wait_out_pulse(blower: Blower, plan: Farm) {
  Log.line("{blower.name}: waiting {plan.pulse_timeout}, in case a pulse is still running")
  _ = tasks.sleep(plan.pulse_timeout)
}
