// Keeps each pen's tallies on disk, so that a restart can't give it a second ration.
//
// There's a file for each pen and day, and only the task of the pen's blower writes it. Earlier
// days stay, so a clock that's set back over midnight finds that day's feed still counted.
//
// Names that differ only in case are one pen, so its tally is the sum of the day's files under
// every spelling. A run writes only the file of its own spelling, with what the others lack. So a
// save is still one atomic write, and no crash can leave feed in two files or in none.
//
// Hand feed has a file of its own for each pen and day, which a run only reads, so neither can save
// over the other's feed. A pen is held while it has a hold file, which has no date. Both are named
// in lower case.
//
// The folder is kept open, so what's read and saved is its own, even if it's moved or replaced. But
// staff and other runs can't find it then, so nothing that's read counts unless it's still in
// place.
import io
import json
import time { Date, TimeOfDay }
import ./ration { Count, HandFeed, Portion, Tally }

pub type Ledger {
  path: Path,
  real_path: Text,  // where `path` led when it was opened
  folder: io.Folder,
  _lock: io.Lock?,  // Only a run has it.

  // The files that earlier runs left, by their names in lower case. There may be years of them, so
  // they're only listed once. That's enough, since a run spells each pen in one way.
  earlier_files: Map<Text, List<Text>>,
}

pub type Damaged { file: Text, reason: LogLine }

pub Damaged is Shown {
  fn text(self) -> LogLine { "{@file} is damaged: {@reason}" }
}

// Fails if the folder is missing, and with `busy` if another run has it. The lock lasts as long as
// the Ledger.
pub fn Ledger.open(path: Path) -> Ledger {
  // It creates nothing, since a new ledger would give every pen a new ration.
  claim never uses files except [files.read, io.Folder.open_to_edit, io.Folder.lock]

  folder = io.Folder.open_to_edit(path)
  lock = folder.lock(0s)
  earlier_files = list_files(folder)
  Ledger { path, real_path: io.real_path(path), folder, _lock: lock, earlier_files }
}

// Opens the ledger for a command, without getting in a run's way. Fails if the folder is missing.
pub fn Ledger.visit(path: Path) -> Ledger {
  claim never uses files except [files.read, io.Folder.open_to_edit]

  folder = io.Folder.open_to_edit(path)
  earlier_files = list_files(folder)
  Ledger { path, real_path: io.real_path(path), folder, _lock: none, earlier_files }
}

fn list_files(folder: io.Folder) -> Map<Text, List<Text>> {
  folder.list_names().group_by(file => file.lower_ascii())
}

pub type Away = missing | replaced | unreachable(io.Error)

pub Away is Shown {
  fn text(self) -> LogLine {
    match self {
      :missing => "the ledger is missing"
      :replaced => "the ledger has been replaced"
      :unreachable(cause) => "the ledger can't be reached: {cause}"
    }
  }
}

// Fails unless the ledger's path still leads to the folder that was opened. A deleted folder seems
// empty, so this has to follow a read, and not come before it.
pub fn Ledger.check_in_place(self) {
  claim if succeeds {
    any io.stat(path) returned some(found) {
      identical(path, @path) and any io.Folder.stat(_, name) returned some(own) {
        name == "" and found.device == own.device and found.inode == own.inode
      }
    }
  }

  stats = (io.stat(@path), @folder.stat()) catch e { fail Away.unreachable(e) }
  (some(found), some(own)) = stats else fail Away.missing
  if not found.is_same_file(own) { fail Away.replaced }
  has_moved = @has_moved() catch e { fail Away.unreachable(e) }
  if has_moved { fail Away.missing }
}

// A relative path still finds a ledger that has been moved with the working folder, though staff
// can't. They can if a link was left in its place.
fn Ledger.has_moved(self) -> Bool {
  io.real_path(@path) != @real_path and io.stat_no_follow(@path)?.kind != :link
}

pub fn Ledger.load(self, pen: Str, date: Date) -> Tally {
  // It has all the feed of the files that it read, and no file that it couldn't read is left out.
  claim if succeeds {
    Ledger.read_file(file: file_name(pen, date)) returned _
      and Ledger.read_file never failed
      and result.fed_grams == fed_in_files_read()
  }

  file = file_name(pen, date)
  @read_other_spellings(file).plus(@read_file(file)) else fail too_much(file)
}

// The tally survives a power cut once this has returned.
pub fn Ledger.save(self, pen: Str, date: Date, tally: Tally) {
  // What's written and what was read under the other spellings add up to the tally.
  claim if succeeds { Ledger.write_file returned _ }
  claim before Ledger.write_file(_, name, own) {
    name == file_name(pen, date)
      and Ledger.read_file never failed
      and own.fed_grams + fed_in_files_read() == tally.fed_grams
  }

  file = file_name(pen, date)
  own = tally.minus(@read_other_spellings(file))
    else fail Damaged { file, reason: "a file under another spelling has changed during this run" }
  @write_file(file, own)
}

spec fn fed_in_files_read() -> Int {
  Ledger.read_file.calls.sum(call => if call.result is some(tally) { tally.fed_grams } else { 0 })
}

// Adds up the other files of this one's pen and day.
fn Ledger.read_other_spellings(self, file: Str) -> Tally {
  claim if succeeds {
    Ledger.read_file never failed and result.fed_grams == fed_in_files_read()
  }

  var total = Tally.new()
  for other in @earlier_files.get(file.lower_ascii()) else [] {
    // On a disk that ignores case, another spelling is this very file.
    if other == file or @is_same_file(other, file) { continue }
    total = total.plus(@read_file(other)) else fail too_much(other)
  }

  total
}

fn Ledger.is_same_file(self, first: Str, second: Str) -> Bool {
  @folder.stat(first) is some(one)
    and @folder.stat(second) is some(other)
    and one.is_same_file(other)
}

fn too_much(file: Str) -> Damaged {
  Damaged { file, reason: "with the other spellings, it has more feed than can be counted" }
}

// Only a file that's missing from a ledger that's in place means that nothing was fed.
fn Ledger.read_file(self, file: Str) -> Tally {
  claim if succeeds {
    (io.Folder.read returned _ or io.Folder.read failed io.Error { reason: :missing, .. })
      and last Ledger.check_in_place returned _
  }

  found: List<u8>? = @folder.read(file) catch io.Error { reason: :missing, .. } { none }
  @check_in_place()
  saved = found else return Tally.new()
  tally = json.decode_saved<Tally>(saved) catch e { fail Damaged { file, reason: "{e}" } }
  if not tally.covers_its_meals() {
    fail Damaged { file, reason: "the meals add up to more than was fed" }
  }

  tally
}

fn Ledger.write_file(self, file: Str, tally: Tally) {
  @folder.save(file, json.encode(tally) + "\n")
}

fn file_name(pen: Str, date: Date) -> Text { "{date}.{pen}.json" }

// ## Taking turns with commands

// How long a command waits for other commands on its pen, and for a pulse that's just starting.
const command_wait = 30s

// A run has this lock from a pulse's last check until the blower has been told. So a command that
// has had it too knows that every later pulse will see its change. Fails with `busy` after `wait`.
pub fn Ledger.lock_pen(self, pen: Str, wait: Duration) -> io.Lock {
  // It's a folder, since a lock file would shut out every user but the one who made it.
  name = "{pen.lower_ascii()}.lock"
  @folder.make_folders(name, mode: 0x1ff, durable: false)
  @folder.subfolder(name).lock(wait)
}

// ## Hand feed

pub type TooMuchByHand {}

pub TooMuchByHand is Shown {
  fn text(self) -> LogLine { "the day's hand feed would be more than can be counted" }
}

pub fn Ledger.load_hand_feed(self, pen: Str, date: Date) -> HandFeed {
  claim if succeeds {
    last Ledger.read_file(file: hand_file_name(pen, date)) returned saved
      and identical(result.tally, saved)
      and last Ledger.check_in_place returned _
  }

  HandFeed { tally: @read_file(hand_file_name(pen, date)) }
}

pub fn Ledger.load_count(self, pen: Str, date: Date) -> Count {
  Count { pulses: @load(pen, date), by_hand: @load_hand_feed(pen, date) }
}

// Returns the day's count with the entry. Once it has, every pulse that starts allows for the
// entry, and that survives a power cut.
pub fn Ledger.add_hand_feed(self, pen: Str, date: Date, entry: HandFeed) -> Count {
  // It saves once: this entry, added to the hand feed that it read after taking the pen's lock.
  claim if succeeds { Ledger.write_file returned _ }
  claim Ledger.write_file.calls.size <= 1
  claim before Ledger.write_file(_, name, saved) {
    name == hand_file_name(pen, date)
      and Ledger.lock_pen(pen: pen) returned _
      and after Ledger.lock_pen returned _ {
        last Ledger.load_hand_feed(pen: pen, date: date) returned earlier
          and saved.fed_grams == earlier.fed_grams() + entry.fed_grams()
      }
  }

  _pen_lock = @lock_pen(pen, command_wait)
  earlier = @load_count(pen, date)
  by_hand = earlier.by_hand.plus(entry) else fail TooMuchByHand {}
  @write_file(hand_file_name(pen, date), by_hand.tally)
  Count { ..earlier, by_hand }
}

pub type NotTakenBack = unreadable(io.Error) | too_little_by_hand(Count)

pub NotTakenBack is Shown {
  fn text(self) -> LogLine {
    match self {
      :unreadable(cause) => "the count can't be read: {cause}"
      :too_little_by_hand(count) => {
        (total, by_hand) = (count.fed_grams(), count.by_hand.fed_grams())
        "today's total is {total} g, and only its {by_hand} g of hand feed can come off"
      }
    }
  }
}

// Returns the day's count without `grams` of its hand feed. Once it has, that survives a power cut.
// A pulse is never taken back, since a run would then send its feed again, past the ration.
pub fn Ledger.take_back(
  self,
  pen: Str,
  date: Date,
  grams: Portion,
  open_meal: TimeOfDay?,
) -> Count {
  // Its only save is of this pen's hand feed for this day, and a refusal saves nothing.
  claim never uses files except [files.read, Ledger.lock_pen, Ledger.write_file]
  claim Ledger.write_file.calls.size <= 1
  claim succeeds == (Ledger.write_file returned _)
  claim before Ledger.write_file(_, name, _) { name == hand_file_name(pen, date) }

  // That's the hand feed that it read after taking the pen's lock, less the whole amount.
  claim before Ledger.write_file(_, _, saved) {
    Ledger.lock_pen(pen: pen) returned _
      and after Ledger.lock_pen returned _ {
        last Ledger.load_hand_feed(pen: pen, date: date) returned earlier
          and saved.fed_grams == earlier.fed_grams() - grams
          and saved.covers_its_meals()
          and if open_meal is some(at) { saved.fed_at(at) == max(0, earlier.fed_at(at) - grams) }
      }
  }

  _pen_lock = @lock_pen(pen, command_wait)
  earlier = @load_count(pen, date) catch io.Error(cause) { fail NotTakenBack.unreadable(cause) }
  by_hand = earlier.by_hand.after_take_back(grams, open_meal)
    else fail NotTakenBack.too_little_by_hand(earlier)
  @write_file(hand_file_name(pen, date), by_hand.tally)
  Count { ..earlier, by_hand }
}

fn hand_file_name(pen: Str, date: Date) -> Text { "{date}.{pen.lower_ascii()}.hand.json" }

// ## Holds

pub type Hold = released | held | unreadable(io.Error) | no_ledger(Away)

pub Hold is Shown {
  fn text(self) -> LogLine {
    match self {
      :released => "released"
      :held => "held"
      :unreadable(cause) => "held, since its hold can't be read: {cause}"
      :no_ledger(cause) => "taken as held, since {cause}"
    }
  }
}

pub fn Hold.is_held(self) -> Bool { self is not :released }

// What's in the file doesn't matter, so no damage to it can release the pen.
pub fn Ledger.hold_on(self, pen: Str) -> Hold {
  claim (result is :released)
    == (io.Folder.exists returned false and Ledger.check_in_place returned _)

  hold: Hold = {
    if @folder.exists(hold_file_name(pen)) { :held } else { :released }
  } catch e {
    :unreadable(e)
  }

  @check_in_place() catch e { return :no_ledger(e) }
  hold
}

// The hold has been saved, but a pulse that was cleared before then couldn't be waited for.
pub data PulseMayStart { cause: io.Error }

// Once this has returned, no pulse starts, and the hold survives a power cut.
pub fn Ledger.hold(self, pen: Str) {
  // It has had the pen's lock, and only after the hold was safely on the disk.
  claim if succeeds { Ledger.lock_pen(pen: pen) returned _ }
  claim before Ledger.lock_pen(_, _, _) {
    io.save_new returned _
      or (io.save_new failed io.Error { reason: :exists, .. } and io.sync_parent returned _)
  }

  // This goes by the path, since a Folder's `save_new` fails if another hold is being saved.
  file: Path = "{@path}/{hold_file_name(pen)}"

  // The command that made the file may have been killed before it was synced.
  io.save_new(file, "") catch io.Error { reason: :exists, .. } { io.sync_parent(file) }

  // This waits for a pulse that was cleared before the file was there.
  pen_lock = @lock_pen(pen, command_wait) catch cause { fail PulseMayStart { cause } }
  _ = take pen_lock
}

pub fn Ledger.release(self, pen: Str) { @folder.remove(hold_file_name(pen)) }

fn hold_file_name(pen: Str) -> Text { "{pen.lower_ascii()}.hold" }
