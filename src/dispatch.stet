// Runs a task for each probe and each blower. A blower's task owns its pens' feeders and serves
// them in turn, which is what keeps two pulses from sharing the blower.
import client
import tasks
import ./farm { Blower, Farm }
import ./feeder { Feeder }
import ./ledger { Ledger }
import ./monitor { LatestReadings, Readings }

// An idle blower looks for work this often, and so it also follows a clock that has been set.
const idle_interval = 1s

// Feeds the farm until the task is canceled.
pub fn run(plan: Farm, records: Ledger) {
  with Readings = LatestReadings.new(), Http = client.new_pool(quiet: true) {
    _ = tasks.all(
      () => tasks.map(plan.blowers, blower => work_blower(blower, plan, records)),
      () => tasks.map(plan.pens(), pen => monitor.watch(pen, plan.poll_interval)),
    )
  }
}

fn work_blower(blower: Blower, plan: Farm, records: Ledger) {
  var feeders = blower.pens.map(pen => Feeder.new(pen, blower.site))
  while not tasks.is_canceled() {
    var was_idle = true
    for edit feeder in feeders {
      if feeder.take_turn(plan, records) == :confirmed { was_idle = false }
    }

    if was_idle { _ = tasks.sleep(idle_interval) }
  }
}
