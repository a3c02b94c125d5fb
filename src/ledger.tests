import system { FakeDisk }
import time { TimeOfDay }
import ./fixtures { count_json, no_hand_feed }
import ./ration { Meal }

fn disk_with_ledger() -> FakeDisk {
  var disk = FakeDisk.new()
  disk.folders["ledger"] = true
  disk
}

with Fs, Disk, FileInfo, FileControl = disk_with_ledger()

const monday = Date { year: 2027, month: 3, day: 1 }
const tuesday = Date { year: 2027, month: 3, day: 2 }

// Counts a pulse as fed, on a day with an ample ration and no hand feed.
fn Tally.add_pulse(edit self, at: TimeOfDay, grams: Portion) {
  var count = Count { pulses: self, by_hand: no_hand_feed() }
  expect count.charge(Meal { at, grams: 900 }, grams, 900) == grams
  self = count.pulses
}

fn one_pulse() -> Tally {
  var tally = Tally.new()
  tally.add_pulse(TimeOfDay.from_ms_since_midnight(0), 500)
  tally
}

test "a tally outlasts a power cut, and belongs to one pen and one day" {
  Ledger.open("ledger").save("A", monday, one_pulse())
  Disk.restart(each(0..4))
  ledger = Ledger.open("ledger")
  expect ledger.load("A", monday) == one_pulse()
  expect ledger.load("A", tuesday) == Tally.new() and ledger.load("B", monday) == Tally.new()
  expect io.read_text("ledger/2027-03-01.A.json") == count_json(500, 0, [("00:00:00", 500)])
}

test "a damaged file isn't taken for a day without feed" {
  ledger = Ledger.open("ledger")
  io.save(
    "ledger/2027-03-01.A.json",
    each(
      "",
      `{}`,
      `{"fed_grams":5`,
      count_json(-5, 0),
      count_json(5, 6),
      count_json(0, 0, [("08:00:00", 1000)]),
    ),
  )
  expect ledger.load("A", monday) fails Damaged { .. }
}

test "a file that can't be read isn't taken for a day without feed" {
  ledger = Ledger.open("ledger")
  io.make_folders("ledger/2027-03-01.A.json")
  expect ledger.load("A", monday) fails io.Error { reason: :is_folder, .. }
}

test "only one run at a time has a ledger" {
  _first = Ledger.open("ledger")
  expect Ledger.open("ledger") fails io.Error { reason: :busy, .. }
}

test "a file is believed exactly when its total covers its meals and what was confirmed" (
  fed: ration.Grams,
  confirmed: ration.Grams,
  by_meal: Map<TimeOfDay, ration.Grams>,
) {
  ledger = Ledger.open("ledger")
  meals = by_meal.map((at, grams) => ("{at}", Int(grams)))
  io.save("ledger/2027-03-01.A.json", count_json(fed, confirmed, meals))

  var left = fed, is_covered = confirmed <= fed
  for _, grams in by_meal {
    if grams > left { is_covered = false } else { left -= grams }
  }

  if is_covered {
    expect ledger.load("A", monday).fed_grams == fed
  } else {
    expect ledger.load("A", monday) fails Damaged { .. }
  }
}

fn write_old_file(pen: Str, grams: Int) {
  io.save("ledger/2027-03-01.{pen}.json", count_json(grams, 0))
}

test "spellings that add up to more than can be counted are damaged" {
  write_old_file("AB", Int.max_value())
  write_old_file("ab", 1)
  expect Ledger.open("ledger").load(each("AB", "ab", "Ab"), monday) fails Damaged { .. }
}

test "a damaged file under another spelling can be mended or deleted during a run" {
  write_old_file("A", -1)
  ledger = Ledger.open("ledger")
  expect ledger.load("a", monday) fails Damaged { file: "2027-03-01.A.json", .. }
  io.remove("ledger/2027-03-01.A.json")
  expect ledger.load("a", monday) == Tally.new()
  write_old_file(each("A", "a"), 300)
  expect ledger.load("a", monday).fed_grams == 300
}

test "nothing is saved if another spelling's file has been damaged, or has outgrown the tally" {
  write_old_file("A", 0)
  ledger = Ledger.open("ledger")
  write_old_file("A", each(-1, 100, 501))
  expect ledger.save("a", monday, one_pulse()) fails Damaged { .. }
  expect not io.exists("ledger/2027-03-01.a.json")
}

table Spelling | name: Str {
  upper        | "AB"
  lower        | "ab"
  mixed        | "Ab"
  other_pen    | "AB-2"
}

type Ending = confirmed | unconfirmed | refused
type FewHours = Int where 8 <= it <= 9
type SmallPortion = Int where 1 <= it <= 9
type Pulses = List<(FewHours, SmallPortion, Ending)> where it.size <= 3
type Runs = List<(Spelling, Pulses)> where it.size <= 4

// Counts the pulses as a feeder does, and calls `save` wherever that would.
fn Tally.count(edit self, pulses: Pulses, save: fn(Tally)) {
  for (hour, grams, ending) in pulses {
    at = TimeOfDay.from_ms_since_midnight((1h * hour).ms())
    @add_pulse(at, grams)
    save(self)
    if ending is :confirmed { @confirm(grams) }
    if ending is :refused { @refund(at, grams) }
    save(self)
  }
}

test "however runs have spelled a pen, its count has each of their pulses once" (
  old_files: Map<Spelling, Pulses>,
  runs: Runs,
  ignores_case: Bool,
) {
  Fs.ignores_case = ignores_case

  // Each pen's pulses, counted in one tally that's never saved.
  var wanted = Map<Text, Tally>()

  // Earlier versions kept a count for each spelling, unless the disk took them for one file.
  for spelling, pulses in old_files {
    file: Path = "ledger/2027-03-01.{spelling.name}.json"
    if io.exists(file) { continue }
    var tally = Tally.new()
    tally.count(pulses, counted => io.save(file, json.encode(counted)))
    wanted.get_or_insert(spelling.name.lower_ascii(), Tally.new()).count(pulses, _ => {})
  }

  for (spelling, pulses) in runs {
    ledger = Ledger.open("ledger")
    var tally = ledger.load(spelling.name, monday)
    tally.count(pulses, counted => {
      ledger.save(spelling.name, monday, counted)
      expect ledger.load(spelling.name, monday) == counted
    })

    wanted.get_or_insert(spelling.name.lower_ascii(), Tally.new()).count(pulses, _ => {})
  }

  ledger = Ledger.open("ledger")
  for spelling in Spelling.all {
    expect ledger.load(spelling.name, monday)
      == wanted.get_or_insert(spelling.name.lower_ascii(), Tally.new())
    expect ledger.load(spelling.name, tuesday) == Tally.new()
  }
}
