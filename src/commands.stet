// The commands that staff give, whether or not a run is using the ledger.
import io
import time { Date }
import ./farm { Farm, Pen }
import ./ledger { Away, Damaged, Ledger, PulseMayStart, Refusal }
import ./ration { Count, HandFeed, Portion }
import ./report

pub type Command = change(Pen, Change) | status(Date?)
pub type Change = hold | release | hand_fed(Portion) | take_back(Portion)

// Returns the exit code.
pub fn run(command: Command, plan: Farm, folder: Path) -> u8 {
  // No command contacts a device, or takes the lock that a run needs to start.
  claim never uses network
  claim never uses Ledger.open

  records = Ledger.visit(folder) catch e {
    return io.report(1, "penfeed: can't open the ledger: {e}")
  }

  match command {
    :change(pen, change) => change_and_report(pen, change, plan, records)
    :status(date) => show_status(date, plan, records)
  }
}

// ## Changing a pen

fn change_and_report(pen: Pen, change: Change, plan: Farm, records: Ledger) -> u8 {
  line = make_change(pen, change, plan, records) catch e {
    return match e {
      io.Error(cause) => report_failed_save(cause)
      PulseMayStart(held) =>
        io.report(1, "penfeed: {pen.name} is held, but a pulse may yet start: {held.cause}")
      Refusal(:unreadable(cause)) if change is :hand_fed(_) => report_failed_save(cause)
      Refusal(refusal) => report_refusal(change, explain(refusal))
      Damaged(damage) => report_refusal(change, "{damage}")
      Away(away) => report_refusal(change, "{away}")
    }
  }

  io.write_stdout(line) catch e {
    return io.report(1, "penfeed: the change was made, but its line was lost: {e}")
  }

  0
}

// Returns the line to print.
fn make_change(pen: Pen, change: Change, plan: Farm, records: Ledger) -> Text {
  match change {
    :hold => {
      records.hold(pen.name)
      "{pen.name}: held\n"
    }
    :release => {
      records.release(pen.name)
      "{pen.name}: released\n"
    }
    :hand_fed(grams) => record_hand_feed(pen, grams, plan, records)
    :take_back(grams) => take_back(pen, grams, plan, records)
  }
}

// Returns the pen's status line.
fn record_hand_feed(pen: Pen, grams: Portion, plan: Farm, records: Ledger) -> Text {
  // The whole amount is entered, once, for this pen.
  claim Ledger.add_hand_feed.calls.size == 1
  claim before Ledger.add_hand_feed(_, name, _, entry) {
    name == pen.name and entry.tally.fed_grams == grams
  }

  now = Clock.now()
  entry = HandFeed.entry(grams, plan.calendar.serving(pen.meals, now)?.meal.at)
  count = records.add_hand_feed(pen.name, plan.calendar.date(now), entry)
  describe_new_count(pen, count, records)
}

// Returns the pen's status line.
fn take_back(pen: Pen, grams: Portion, plan: Farm, records: Ledger) -> Text {
  // The whole amount is taken back, once, from this pen's count for today.
  claim Ledger.take_back.calls.size == 1
  claim before Ledger.take_back(_, name, date, amount, _) {
    name == pen.name
      and amount == grams
      and any Clock.now returned now { date == plan.calendar.date(now) }
  }

  now = Clock.now()
  open_meal = plan.calendar.serving(pen.meals, now)?.meal.at
  count = records.take_back(pen.name, plan.calendar.date(now), grams, open_meal)
  describe_new_count(pen, count, records)
}

// Warns if the count is past the ration, and returns the pen's status line. An unconfirmed pulse
// may yet be refused or called off.
fn describe_new_count(pen: Pen, count: Count, records: Ledger) -> Text {
  excess = count.fed_grams() - pen.daily_ration
  if excess > count.pulses.unconfirmed_grams() {
    Log.line("{pen.name}: warning: that's {excess} g past its daily ration")
  } else if excess > 0 {
    Log.line("{pen.name}: warning: that may be {excess} g past its daily ration")
  }

  report.status_line(pen, count, is_held(pen, records))
}

// ## Wording a change that failed

// A disk can fail after it has taken the change.
fn report_failed_save(cause: io.Error) -> u8 {
  io.report(1, "penfeed: can't save to the ledger: {cause}. See --status before you try again")
}

// Only an entry and a take-back read a count, so no other change can be refused.
fn report_refusal(change: Change, reason: LogLine) -> u8 {
  if change is :take_back(_) {
    io.report(1, "penfeed: nothing was taken back: {reason}")
  } else {
    io.report(1, "penfeed: the feed wasn't recorded: {reason}")
  }
}

fn explain(refusal: Refusal) -> LogLine {
  match refusal {
    :unreadable(cause) => "the count can't be read: {cause}"
    :too_much_to_count => "the day's hand feed would be more than can be counted"
    :too_little_by_hand(count) => {
      (total, by_hand) = (count.fed_grams(), count.by_hand.tally.fed_grams)
      "today's total is {total} g, and only its {by_hand} g of hand feed can come off"
    }
  }
}

// ## The status

fn show_status(asked: Date?, plan: Farm, records: Ledger) -> u8 {
  claim never uses files except [files.read]

  date = asked else plan.calendar.date(Clock.now())
  var text = "", exit_code: u8 = 0
  for pen in plan.pens() {
    count = report.count_or_log(pen.name, () => records.load_count(pen.name, date))
    if count is none { exit_code = 1 }
    text += if asked is none {
      report.status_line(pen, count, is_held(pen, records))
    } else {
      report.dated_line(pen, count, date)
    }
  }

  io.write_stdout(text) catch e { return io.report(1, "penfeed: the status was lost: {e}") }
  exit_code
}

fn is_held(pen: Pen, records: Ledger) -> Bool {
  hold = records.hold_on(pen.name)
  if hold is :unreadable(_) | :no_ledger(_) { Log.line("{pen.name}: {hold}") }
  hold.is_held()
}
