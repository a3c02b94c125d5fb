// Keeps each pen's counts and its hold on disk, so that a restart can't give it a second ration.
// This file opens the ledger's folder, and names, reads and writes the files in it.
part ledger/hand_feed, ledger/holds, ledger/locks, ledger/place, ledger/pulses

import io
import json
import time { Date, TimeOfDay }
import ./ration { Count, HandFeed, Portion, Tally }

pub type Ledger {
  path: Path,
  real_path: Text,  // where `path` led when it was opened
  folder: io.Folder,
  _lock: io.Lock?,  // Only a run has it.

  // The files that earlier runs left, by their names in lower case. There may be years of them, so
  // they're only listed once. That's enough, since a run spells each pen in one way.
  earlier_files: Map<Text, List<Text>>,
}

// Fails if the folder is missing, and with `busy` if another run has it. The lock lasts as long as
// the Ledger.
pub fn Ledger.open(path: Path) -> Ledger {
  // It creates nothing, since a new ledger would give every pen a new ration.
  claim never uses files except [files.read, io.Folder.open_to_edit, io.Folder.lock]

  folder = io.Folder.open_to_edit(path)
  lock = folder.lock(0s)
  Ledger.in_folder(path, folder, lock)
}

// Opens the ledger for a command, without getting in a run's way. Fails if the folder is missing.
pub fn Ledger.visit(path: Path) -> Ledger {
  claim never uses files except [files.read, io.Folder.open_to_edit]

  Ledger.in_folder(path, io.Folder.open_to_edit(path), run_lock: none)
}

// A run takes its lock first, so that no other run can add a file once they've been listed.
fn Ledger.in_folder(path: Path, take folder: io.Folder, take run_lock: io.Lock?) -> Ledger {
  earlier_files = folder.list_names().group_by(file => file.lower_ascii())
  Ledger { path, real_path: io.real_path(path), folder, _lock: run_lock, earlier_files }
}

// ## A tally's file

pub type Damaged { file: Text, reason: LogLine }

pub Damaged is Shown {
  fn text(self) -> LogLine { "{@file} is damaged: {@reason}" }
}

// Only a file that's missing from a ledger that's in place means that nothing was fed.
fn Ledger.read_file(self, file: Str) -> Tally {
  claim if succeeds {
    (io.Folder.read returned _ or io.Folder.read failed io.Error { reason: :missing, .. })
      and last Ledger.check_in_place returned _
  }

  found: List<u8>? = @folder.read(file) catch io.Error { reason: :missing, .. } { none }
  @check_in_place()
  saved = found else return Tally.new()
  tally = json.decode_saved<Tally>(saved) catch e { fail Damaged { file, reason: "{e}" } }
  if not tally.covers_its_meals() {
    fail Damaged { file, reason: "the meals add up to more than was fed" }
  }

  tally
}

fn Ledger.write_file(self, file: Str, tally: Tally) {
  @folder.save(file, json.encode(tally) + "\n")
}

// ## File names

// This alone keeps the farm file's spelling. ledger/pulses.stet adds up a pen's spellings.
fn pulse_file_name(pen: Str, date: Date) -> Text { "{date}.{pen}.json" }

fn hand_file_name(pen: Str, date: Date) -> Text { "{date}.{common_spelling(pen)}.hand.json" }

fn hold_file_name(pen: Str) -> Text { "{common_spelling(pen)}.hold" }

fn lock_name(pen: Str) -> Text { "{common_spelling(pen)}.lock" }

// Runs and commands have to find the same files, however their farm files capitalize a pen.
fn common_spelling(pen: Str) -> Text { pen.lower_ascii() }
