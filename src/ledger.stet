// Keeps each pen's tallies on disk, so that a restart can't give it a second ration.
//
// There's a file for each pen and day, and only the task of the pen's blower writes it. Earlier
// days stay, so a clock that's set back over midnight finds that day's feed still counted.
import io
import json
import time { Date }
import ./ration { Tally }

pub type Ledger { folder: Path, _lock: io.Lock }

pub type Damaged { file: Text, reason: LogLine }

pub Damaged is Shown {
  fn text(self) -> LogLine { "{@file} is damaged: {@reason}" }
}

// Fails with `busy` if another run has the folder. The lock lasts as long as the Ledger.
pub fn Ledger.open(folder: Path) -> Ledger {
  io.make_folders(folder)
  Ledger { folder, _lock: io.lock("{folder}/", 0s) }
}

// Only a missing file means that nothing was fed.
pub fn Ledger.load(self, pen: Str, date: Date) -> Tally {
  claim if succeeds {
    io.read returned _ or io.read failed io.Error { reason: :missing, .. }
  }

  file = file_name(pen, date)
  saved = io.read("{@folder}/{file}") catch io.Error { reason: :missing, .. } { return Tally.new() }
  tally = json.decode_saved<Tally>(saved) catch e { fail Damaged { file, reason: "{e}" } }
  if not tally.covers_its_meals() {
    fail Damaged { file, reason: "the meals add up to more than was fed" }
  }

  tally
}

// The tally survives a power cut once this has returned.
pub fn Ledger.save(self, pen: Str, date: Date, tally: Tally) {
  io.save("{@folder}/{file_name(pen, date)}", json.encode(tally) + "\n")
}

fn file_name(pen: Str, date: Date) -> Text { "{date}.{pen}.json" }
