// A pen's pulses have a file for each day, and only the task of the pen's blower writes it. Earlier
// days stay, so a clock that's set back over midnight finds that day's feed still counted.
//
// Names that differ only in case are one pen, so its tally is the sum of the day's files under
// every spelling. A run writes only the file of its own spelling, with what the others lack. So a
// save is still one atomic write, and no crash can leave feed in two files or in none.
part of ledger

pub fn Ledger.load(self, pen: Str, date: Date) -> Tally {
  // It has all the feed of the files that it read, and no file that it couldn't read is left out.
  claim if succeeds {
    Ledger.read_file(file: pulse_file_name(pen, date)) returned _
      and Ledger.read_file never failed
      and result.fed_grams == fed_in_files_read()
  }

  file = pulse_file_name(pen, date)
  @read_other_spellings(file).plus(@read_file(file)) else fail too_much(file)
}

// The tally survives a power cut once this has returned.
pub fn Ledger.save(self, pen: Str, date: Date, tally: Tally) {
  // What's written and what was read under the other spellings add up to the tally.
  claim if succeeds { Ledger.write_file returned _ }
  claim before Ledger.write_file(_, name, own) {
    name == pulse_file_name(pen, date)
      and Ledger.read_file never failed
      and own.fed_grams + fed_in_files_read() == tally.fed_grams
  }

  file = pulse_file_name(pen, date)
  own = tally.minus(@read_other_spellings(file))
    else fail Damaged { file, reason: "a file under another spelling has changed during this run" }
  @write_file(file, own)
}

spec fn fed_in_files_read() -> Int {
  Ledger.read_file.calls.sum(call => if call.result is some(tally) { tally.fed_grams } else { 0 })
}

// Adds up the other files of this one's pen and day.
fn Ledger.read_other_spellings(self, file: Str) -> Tally {
  claim if succeeds {
    Ledger.read_file never failed and result.fed_grams == fed_in_files_read()
  }

  var total = Tally.new()
  for other in @earlier_files.get(file.lower_ascii()) else [] {
    // On a disk that ignores case, another spelling is this very file.
    if other == file or @is_same_file(other, file) { continue }
    total = total.plus(@read_file(other)) else fail too_much(other)
  }

  total
}

fn Ledger.is_same_file(self, first: Str, second: Str) -> Bool {
  @folder.stat(first) is some(one)
    and @folder.stat(second) is some(other)
    and one.is_same_file(other)
}

fn too_much(file: Str) -> Damaged {
  Damaged { file, reason: "with the other spellings, it has more feed than can be counted" }
}
