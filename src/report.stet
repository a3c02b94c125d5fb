// Words the report that's printed at shutdown.
import time { Date }
import ./ration { Portion, Tally }

// What one run sent a pen. Its rations may add up to more than an Int holds.
pub data RunTotal { fed_grams: i128 = 0, unconfirmed_grams: i128 = 0 }

// `today` includes earlier runs, and is none if the ledger can't be read.
pub data PenReport { pen: Text, run: RunTotal, date: Date, today: Tally?, daily_ration: Portion }

pub fn text(reports: [PenReport]) -> Text {
  claim result == reports.flat_map(report => report.line().bytes)

  reports.map(report => report.line()).join("")
}

fn PenReport.line(self) -> Text {
  // A line begins with its pen and all that this run has fed it.
  claim result.starts_with("{@pen}: {@run.fed_grams} g")

  today = if @today is some(tally) {
    "{tally.fed_grams} g of {@daily_ration} g{doubt(tally.unconfirmed_grams())}"
  } else {
    "an unknown amount"
  }

  "{@pen}: {@run.fed_grams} g{doubt(@run.unconfirmed_grams)} in this run, {today} on {@date}\n"
}

fn doubt(unconfirmed_grams: i128) -> Text {
  if unconfirmed_grams == 0 { "" } else { " ({unconfirmed_grams} g unconfirmed)" }
}
