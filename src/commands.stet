// The commands that staff give, whether or not a run is using the ledger.
import io
import time { Date }
import ./farm { Farm, Pen }
import ./ledger { Ledger, PulseMayStart }
import ./ration { Count, HandFeed, Portion }
import ./report

pub type Command =
  | hold(Pen)
  | release(Pen)
  | hand_fed(Pen, Portion)
  | take_back(Pen, Portion)
  | status(Date?)

// Returns the exit code.
pub fn run(command: Command, plan: Farm, folder: Path) -> u8 {
  // No command contacts a device, or takes the lock that a run needs to start.
  claim never uses network
  claim never uses Ledger.open

  records = Ledger.visit(folder) catch e {
    return io.report(1, "penfeed: can't open the ledger: {e}")
  }

  line = match command {
    :hold(pen) => {
      records.hold(pen.name) catch e {
        return match e {
          io.Error(cause) => report_failed_save(cause)
          PulseMayStart(held) =>
            io.report(1, "penfeed: {pen.name} is held, but a pulse may yet start: {held.cause}")
        }
      }

      "{pen.name}: held\n"
    }
    :release(pen) => {
      records.release(pen.name) catch e { return report_failed_save(e) }
      "{pen.name}: released\n"
    }
    :hand_fed(pen, grams) => record_hand_feed(pen, grams, plan, records) catch e {
      if e is io.Error(cause) { return report_failed_save(cause) }
      return io.report(1, "penfeed: the feed wasn't recorded: {e}")
    }
    :take_back(pen, grams) => take_back(pen, grams, plan, records) catch e {
      if e is io.Error(cause) { return report_failed_save(cause) }
      return io.report(1, "penfeed: nothing was taken back: {e}")
    }
    :status(date) => return show_status(date, plan, records)
  }

  io.write_stdout(line) catch e {
    return io.report(1, "penfeed: the change was made, but its line was lost: {e}")
  }

  0
}

// Returns the pen's status line.
fn record_hand_feed(pen: Pen, grams: Portion, plan: Farm, records: Ledger) -> Text {
  // The whole amount is entered, once, for this pen.
  claim Ledger.add_hand_feed.calls.size == 1
  claim before Ledger.add_hand_feed(_, name, _, entry) {
    name == pen.name and entry.fed_grams() == grams
  }

  now = Clock.now()
  entry = HandFeed.entry(grams, plan.calendar.serving(pen.meals, now)?.meal.at)
  count = records.add_hand_feed(pen.name, plan.calendar.date(now), entry)
  describe_new_count(pen, count, records)
}

// Returns the pen's status line.
fn take_back(pen: Pen, grams: Portion, plan: Farm, records: Ledger) -> Text {
  // The whole amount is taken back, once, from this pen's count for today.
  claim Ledger.take_back.calls.size == 1
  claim before Ledger.take_back(_, name, date, amount, _) {
    name == pen.name
      and amount == grams
      and any Clock.now returned now { date == plan.calendar.date(now) }
  }

  now = Clock.now()
  open_meal = plan.calendar.serving(pen.meals, now)?.meal.at
  count = records.take_back(pen.name, plan.calendar.date(now), grams, open_meal)
  describe_new_count(pen, count, records)
}

// Warns if the count is past the ration, and returns the pen's status line. An unconfirmed pulse
// may yet be refused or called off.
fn describe_new_count(pen: Pen, count: Count, records: Ledger) -> Text {
  excess = count.fed_grams() - pen.daily_ration
  if excess > count.pulses.unconfirmed_grams() {
    Log.line("{pen.name}: warning: that's {excess} g past its daily ration")
  } else if excess > 0 {
    Log.line("{pen.name}: warning: that may be {excess} g past its daily ration")
  }

  report.status_line(pen, count, is_held(pen, records))
}

// A disk can fail after it has taken the change.
fn report_failed_save(cause: io.Error) -> u8 {
  io.report(1, "penfeed: can't save to the ledger: {cause}. See --status before you try again")
}

fn show_status(asked: Date?, plan: Farm, records: Ledger) -> u8 {
  claim never uses files except [files.read]

  date = asked else plan.calendar.date(Clock.now())
  var text = "", exit_code: u8 = 0
  for pen in plan.pens() {
    count = read_count(pen, date, records)
    if count is none { exit_code = 1 }
    text += if asked is none {
      report.status_line(pen, count, is_held(pen, records))
    } else {
      report.dated_line(pen, count, date)
    }
  }

  io.write_stdout(text) catch e { return io.report(1, "penfeed: the status was lost: {e}") }
  exit_code
}

fn is_held(pen: Pen, records: Ledger) -> Bool {
  hold = records.hold_on(pen.name)
  if hold is :unreadable(_) | :no_ledger(_) { Log.line("{pen.name}: {hold}") }
  hold.is_held()
}

// Returns none, and logs why, if the count can't be read.
fn read_count(pen: Pen, date: Date, records: Ledger) -> Count? {
  records.load_count(pen.name, date) catch e {
    Log.line("{pen.name}: can't read the ledger: {e}")
    return none
  }
}
