// Words the report that's printed at shutdown, and the status.
import time { Date }
import ./farm { Pen }
import ./ration { Count, Grams, Portion }

// What one run sent a pen. Its rations may add up to more than an Int holds.
pub data RunTotal { fed_grams: i128 = 0, unconfirmed_grams: i128 = 0 }

// `today` includes earlier runs, and is none if the ledger can't be read.
pub data PenReport {
  pen: Text,
  run: RunTotal,
  date: Date,
  today: Count?,
  daily_ration: Portion,
  is_held: Bool,
}

// Returns none, and logs why, if `load` fails. The count is then shown as unknown.
pub fn count_or_log<E: Shown>(pen: Str, load: fn() -> Count fails E) -> Count? {
  load() catch e {
    Log.line("{pen}: can't read the ledger: {e}")
    return none
  }
}

pub fn text(reports: [PenReport]) -> Text {
  claim result == reports.flat_map(report => report.line().bytes)

  reports.map(report => report.line()).join("")
}

fn PenReport.line(self) -> Text {
  // A line begins with its pen and all that this run has fed it.
  claim result.starts_with("{@pen}: {@run.fed_grams} g")

  today = "{amount(@today, @daily_ration)} on {@date}{hold_mark(@is_held)}"
  "{@pen}: {@run.fed_grams} g{brackets(@run.unconfirmed_grams)} in this run, {today}\n"
}

pub fn status_line(pen: Pen, today: Count?, is_held: Bool) -> Text {
  "{pen.name}: {amount(today, pen.daily_ration)} today{hold_mark(is_held)}\n"
}

// This has no ration, since that may have changed.
pub fn dated_line(pen: Pen, count: Count?, date: Date) -> Text {
  "{pen.name}: {amount(count, none)} on {date}\n"
}

fn amount(count: Count?, daily_ration: Portion?) -> Text {
  known = count else return "an unknown amount"
  out_of = daily_ration.map(grams => " of {grams} g") else ""
  details = brackets(known.pulses.unconfirmed_grams(), known.by_hand.tally.fed_grams)
  "{known.fed_grams()} g{out_of}{details}"
}

fn hold_mark(is_held: Bool) -> Str {
  if is_held { ", held" } else { "" }
}

fn brackets(unconfirmed_grams: i128, hand_grams: Grams = 0) -> Text {
  var parts = List<Text>()
  if unconfirmed_grams != 0 { parts.push("{unconfirmed_grams} g unconfirmed") }
  if hand_grams != 0 { parts.push("{hand_grams} g by hand") }
  if parts.is_empty() { "" } else { " ({parts.join(", ")})" }
}
