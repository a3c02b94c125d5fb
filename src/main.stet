// penfeed FARM --ledger FOLDER [COMMAND]
//
// Feeds the pens that the file FARM lists, and keeps count of their feed in FOLDER. Given a
// command, it does just that, and ends.
import cli
import io
import settings
import sockets
import time { Date }
import ./commands { Command }
import ./devices
import ./dispatch
import ./farm { Farm, FarmFile, Pen }
import ./feeder
import ./ledger { Ledger }
import ./monitor
import ./ration { Portion }
import ./report
import ./shutdown

// No pulse can get around the claims of `feed_pulse`.
claim never uses network except [feeder.Turn.feed_pulse, devices.read_probe]
claim never uses feeder.Turn.feed_pulse except [feeder.Feeder.take_turn]

// Nor around those of `dispatch.run`, which keep each blower to one pen at a time.
claim never uses feeder.Feeder.take_turn except [dispatch.run]
claim never uses dispatch.run except [feed_and_report]

// No change to the count of pulses can get around `feed_pulse` either, and only staff change a
// hold or hand feed.
claim never uses files except [
  files.read,
  Ledger.open,
  Ledger.visit,
  Ledger.save,
  Ledger.hold,
  Ledger.release,
  Ledger.add_hand_feed,
  Ledger.take_back,
  Ledger.lock_pen,
]

claim never uses Ledger.save except [feeder.Turn.feed_pulse]
claim never uses Ledger.hold except [commands.run]
claim never uses Ledger.release except [commands.run]
claim never uses Ledger.add_hand_feed except [commands.run]
claim never uses Ledger.take_back except [commands.run]

// Readings come from the probes alone.
claim never uses monitor.Readings.note except [monitor.poll]

// How long a shutdown may take once the last pulse has ended.
const time_to_finish = 30s

// Feeds a fish farm's pens until it's stopped, and then reports what each received.
data Options {
  farm: cli.File,           // the JSON file that lists the blowers and their pens
  ledger: cli.File,         // where to keep count of each day's feed
  hold: cli.AnyText?,       // just stop this pen's pulses, until it's released
  release: cli.AnyText?,    // just end this pen's hold
  hand_fed: cli.AnyText?,   // just record feed that this pen has been given by hand
  take_back: cli.AnyText?,  // just take back hand feed that was entered for this pen today
  grams: Portion?,          // with --hand-fed or --take-back, how much
  status: Bool,             // just print what each pen has had today
  date: Date?,              // with --status, the day to print instead
}
  where date is none or status, "--date only goes with --status",
    hand_fed is none or grams is not none, "--hand-fed and --grams go together",
    take_back is none or grams is not none, "--take-back and --grams go together",
    grams is none or hand_fed is not none or take_back is not none,
    "--grams only goes with --hand-fed or --take-back"

Options is cli.Cli {
  farm as "FARM",
  ledger as "--ledger FOLDER",
  hold as "--hold PEN",
  release as "--release PEN",
  hand_fed as "--hand-fed PEN",
  take_back as "--take-back PEN",
  date as "--date YYYY-MM-DD"
}

// Returns none if the farm is to be run.
fn Options.command(self, plan: Farm) -> Command? {
  var asked = List<Command>()
  if @hold is some(name) { asked.push(:change(find_pen(name, plan), :hold)) }
  if @release is some(name) { asked.push(:change(find_pen(name, plan), :release)) }
  if @hand_fed is some(name) and @grams is some(grams) {
    asked.push(:change(find_pen(name, plan), :hand_fed(grams)))
  }

  if @take_back is some(name) and @grams is some(grams) {
    asked.push(:change(find_pen(name, plan), :take_back(grams)))
  }

  if @status { asked.push(:status(@date)) }
  if asked.size > 1 { fail too_many_commands() }
  command = try asked.pop()
  refuse_repeated_options()
  command
}

// A run takes an option's last value, but a command mustn't drop part of what was asked. Only a
// first, lenient reading of the arguments tells which this is, so a command's are read again.
fn refuse_repeated_options() {
  // `reject_repeats` lets a flag be repeated. A List<Bool> would count it, but then the help would
  // say that it may be.
  if Env.args().count(word => word == "--status") > 1 { fail too_many_commands() }
  _ = cli.read<Options>("penfeed", reject_repeats: true)
}

fn too_many_commands() -> cli.Error {
  cli.invalid("penfeed", "only one command can be given at a time")
}

fn find_pen(name: cli.AnyText, plan: Farm) -> Pen {
  plan.pens().first_where(pen => pen.name.equals_no_case_ascii(name.text()))
    else fail cli.invalid("penfeed", "the farm has no pen named {name.text()}")
}

fn load_farm() -> Farm {
  file = settings.load(() => settings.read_json<FarmFile>(cli.given<Options>().farm.path()))
  file.check()
}

fn log_plan(plan: Farm) {
  for pen in plan.pens() {
    for meal in pen.meals {
      Log.line("{pen.name}: {meal.grams} g is planned for {meal.at}")
    }
  }
}

fn feed_and_report(plan: Farm, records: Ledger) -> u8 {
  // Every report's line is printed, unless the write fails, and then the exit code says so.
  claim if io.write_stdout failed _ {
    result == 1
  } else {
    any dispatch.run(_, _) returned reports { io.printed() == report.text(reports) }
  }

  // The farm is run once, so no blower has a second task, and no feed is in another report.
  claim dispatch.run.calls.size == 1

  reports = dispatch.run(plan, records)
  text = report.text(reports)
  shutdown.waits_for(() => io.write_stdout(text)) catch e {
    return io.report(1, "penfeed: the report was lost: {e}")
  }

  if reports.any(pen => pen.today is none) { 1 } else { 0 }
}

fn main() -> u8 {
  // A shutdown has time to wait for a pulse that has only just begun.
  claim before sockets.until_signal(_, grace, _) {
    any load_farm returned plan { grace >= plan.pulse_timeout }
  }

  // A farm is only run if each pen's readings can last from one poll to the next.
  claim before feed_and_report(plan, _) {
    every pen in plan.pens() { plan.poll_interval <= pen.oxygen_limits.max_age }
  }

  options = cli.read<Options>("penfeed") catch e { return cli.report(e) }
  plan = load_farm() catch e {
    return match e {
      settings.Invalid(invalid) => settings.report(invalid)
      cli.Error(error) => cli.report(error)
    }
  }

  asked = options.command(plan) catch e { return cli.report(e) }
  if asked is some(command) { return commands.run(command, plan, options.ledger.path()) }

  plan.check_polling() catch e { return settings.report(e) }
  records = Ledger.open(options.ledger.path()) catch e {
    if e.reason is :busy {
      return io.report(1, "penfeed: another run is using this ledger")
    }

    return io.report(1, "penfeed: can't open the ledger: {e}")
  }

  log_plan(plan)
  grace = plan.pulse_timeout + time_to_finish
  (exit_code, _) =
    sockets.until_signal([:int, :term, :hup], grace, () => { feed_and_report(plan, records) })
  exit_code
}
