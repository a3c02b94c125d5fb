// Runs a task for each probe and each blower. A blower's task owns its pens' feeders and serves
// them in turn, which is what keeps two pulses from sharing the blower.
import client
import tasks
import web
import ./devices
import ./farm { Blower, Farm, Pen }
import ./feeder { Feeder }
import ./ledger { Ledger }
import ./monitor { LoggedVerdicts, PauseLog, Readings, Summaries }
import ./report { PenReport }
import ./schedule { Calendar }
import ./shutdown

// An idle blower looks for work this often, and so it also follows a clock that has been set.
const idle_interval = 1s

// Feeds the farm until the task is canceled and the running pulses have ended. Returns a report on
// each pen, in the farm file's order.
pub fn run(plan: Farm, records: Ledger) -> List<PenReport> {
  // Each pulse is for a pen just as the farm lists it, and goes to the blower that lists it.
  claim before feeder.Turn.feed_pulse(turn, _) {
    identical(turn.plan, plan)
      and any blower in plan.blowers { lists(blower, turn.pen, turn.blower) }
  }

  // Each blower is worked by one task, and no other sends pulses.
  claim every listed in plan.blowers {
    any work_blower(blower, _, _) returned _ { identical(listed, blower) }
  }

  claim work_blower.calls.size == plan.blowers.size
  claim never uses feeder.Turn.feed_pulse except [work_blower]

  // Each task ends with a feeder for each of its pens, and there's a report with each one's total.
  claim every work_blower(_, _, _) returned feeders {
    every each in feeders {
      any report in result { is_report_on(report, each) }
    }
  }

  (by_blower, _) = with Readings = Summaries.new(),
      PauseLog = LoggedVerdicts.new(),
      Http = client.new_pool(quiet: true) {
    tasks.all(
      () => tasks.map(plan.blowers, blower => work_blower(blower, plan, records)),
      () => tasks.map(plan.pens(), pen => monitor.watch(pen, plan.poll_interval)),
    )
  }

  prove every work_blower(_, _, _) returned feeders {
    any kept in by_blower { identical(kept, feeders) }
  }

  report_on(by_blower.flat_map(feeders => copy feeders), plan.calendar, records)
}

spec fn is_report_on(report: PenReport, source: Feeder) -> Bool {
  report.pen == source.pen.name and report.run == source.run
}

fn report_on(take feeders: List<Feeder>, calendar: Calendar, records: Ledger) -> List<PenReport> {
  claim result.size == (old feeders).size
  claim every i, report in result { is_report_on(report, (old feeders)[i]) }

  now = Clock.now()
  var reports = List<PenReport>()
  for edit each in feeders {
    each.end_meals(calendar, now, records)  // A meal may have ended since its last turn.
    reports.push(shutdown.waits_for(() => each.report(calendar.date(now), records)))
  }

  reports
}

spec fn lists(blower: Blower, pen: Pen, site: web.Site) -> Bool {
  identical(blower.site, site) and any listed in blower.pens { identical(listed, pen) }
}

spec fn are_feeders_of(feeders: [Feeder], blower: Blower) -> Bool {
  feeders.size == blower.pens.size and every i, each in feeders {
    identical(each.pen, blower.pens[i]) and identical(each.blower, blower.site)
  }
}

// Serves the blower's pens until the task is canceled, and returns their feeders.
fn work_blower(blower: Blower, plan: Farm, records: Ledger) -> List<Feeder> {
  claim are_feeders_of(result, blower)
  claim before feeder.Turn.feed_pulse(turn, _) {
    identical(turn.plan, plan) and lists(blower, turn.pen, turn.blower)
  }

  // No pulse starts while another is waiting for its answer.
  claim before devices.send_pulse(_) {
    devices.send_pulse.calls.all(call => call.result is not none)
  }

  // A whole timeout is slept before the first pulse, and after each that's unconfirmed.
  claim before devices.send_pulse(_) { sleep_in_full(plan.pulse_timeout) returned true }
  claim before devices.send_pulse(_) {
    after devices.send_pulse returned answer {
      devices.outcome(answer) is not :unconfirmed or sleep_in_full(plan.pulse_timeout) returned true
    }
  }

  // The feeders' totals add up to all that this task has fed.
  claim result.sum(each => each.run.fed_grams) == feeder.fed_so_far()

  started = Clock.now()
  var feeders = blower.pens.map(pen => Feeder.new(pen, blower.site, started))

  // An earlier run may have been killed in the middle of a pulse.
  if not wait_out_pulse(blower, plan) { return feeders }
  while not shutdown.has_begun() {
    invariant feeders.sum(each => each.run.fed_grams) == feeder.fed_so_far()

    var was_idle = true
    for edit each in feeders {
      invariant feeders.sum(one => one.run.fed_grams) == feeder.fed_so_far()

      outcome = each.take_turn(plan, records) else continue
      was_idle = false
      if outcome is :unconfirmed and not wait_out_pulse(blower, plan) { return feeders }
    }

    if was_idle { _ = tasks.sleep(idle_interval) }
  }

  feeders
}

// Leaves the blower alone for as long as a pulse can take. Returns false if a cancel ended the
// wait early, since the blower may then still be busy.
fn wait_out_pulse(blower: Blower, plan: Farm) -> Bool {
  Log.line("{blower.name}: waiting {plan.pulse_timeout}, in case a pulse is still running")
  sleep_in_full(plan.pulse_timeout)
}

// This has a name of its own so that a claim can ask about it.
fn sleep_in_full(time: Duration) -> Bool { tasks.sleep(time) is :woke }
