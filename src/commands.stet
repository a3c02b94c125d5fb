// The commands that staff give, whether or not a run is using the ledger.
import io
import time { Date }
import ./farm { Farm, Pen }
import ./ledger { Ledger }
import ./ration { Tally }
import ./report

pub type Command = status(Date?)

// Returns the exit code.
pub fn run(command: Command, plan: Farm, folder: Path) -> u8 {
  records = Ledger.visit(folder) catch e {
    return io.report(1, "penfeed: can't open the ledger: {e}")
  }

  match command {
    :status(date) => show_status(date, plan, records)
  }
}

fn show_status(asked: Date?, plan: Farm, records: Ledger) -> u8 {
  date = asked else plan.calendar.date(Clock.now())
  var text = "", exit_code: u8 = 0
  for pen in plan.pens() {
    count = read_count(pen, date, records)
    if count is none { exit_code = 1 }
    text += if asked is none {
      report.status_line(pen, count)
    } else {
      report.dated_line(pen, count, date)
    }
  }

  io.write_stdout(text) catch e { return io.report(1, "penfeed: the status was lost: {e}") }
  exit_code
}

// Returns none, and logs why, if the count can't be read.
fn read_count(pen: Pen, date: Date, records: Ledger) -> Tally? {
  records.load(pen.name, date) catch e {
    Log.line("{pen.name}: can't read the ledger: {e}")
    return none
  }
}
