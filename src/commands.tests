// The commands by themselves, with no run. Pens A1, B7 and C2 have 500, 800 and 300 g a day.
import io
import server/scenarios {
  CommandResult, Peers, check_all_or_nothing, main_host, power_loss, read_file, remove_file,
  set_disk_fault, start_command, write_file,
}
import ./fake_farm { FakeFarm, PenSetup, Setup, give, set_clock, with_farm }
import ./fixtures { count_json }

const three_pens = Setup {
  pens: [
    PenSetup { name: "A1", blower: "north", meal_times: ["08:00"], daily_ration: 500 },
    PenSetup { name: "B7", blower: "north", meal_times: ["08:00"], daily_ration: 800 },
    PenSetup { name: "C2", blower: "south", meal_times: ["08:00"], daily_ration: 300 },
  ],
}

with scenarios, Peers = FakeFarm { setup: three_pens }

fn write_count(name: Str, fed: Int, confirmed: Int) {
  write_file("ledger/{name}.json", count_json(fed, confirmed, [("08:00:00", fed)]))
}

// It's 2027-03-01, and the ledger has only what an earlier version saved on 2020-03-01.
fn with_old_ledger(setup: Setup = three_pens, scene: fn()) {
  with_farm(setup, () => {
    write_count("2020-03-01.A1", 300, 200)
    write_count("2020-03-01.a1", 100, 100)
    write_file("ledger/2020-03-01.B7.json", "\{")
    scene()
    expect Peers.polls.is_empty() and Peers.blown.is_empty()  // No command contacts a device.
  })
}

fn disk_contents() -> Text { main_host().edit_disk(disk => "{disk.files} {disk.folders}") }

fn expect_refusal(result: CommandResult, exit_code: Int, reason: Str) {
  expect result.exit_code == exit_code and result.stdout == ""
  expect result.stderr.contains(reason)
}

// ## Status

test "the status has today's count for each pen, in the farm file's order" {
  with_old_ledger(() => {
    write_count("2027-03-01.a1", 400, 300)
    write_count("2027-03-01.C2", 300, 300)
    expect give("--status") == CommandResult {
      stdout: """
        A1: 400 g of 500 g (100 g unconfirmed) today
        B7: 0 g of 800 g today
        C2: 300 g of 300 g today

        """,
    }
  })
}

test "today goes by the farm's own clock" {
  with_old_ledger(Setup { ..three_pens, time_zone: "Pacific/Honolulu" }, () => {
    set_clock("2027-01-06T09:00:00Z")
    write_count("2027-01-05.A1", 100, 100)
    expect give("--status").stdout.starts_with("A1: 100 g of 500 g today\n")
  })
}

test "another day's status has no ration, and a damaged count spoils only its own line" {
  with_old_ledger(() => {
    result = give("--status --date 2020-03-01")
    expect result.exit_code == 1 and result.stderr.contains("damaged")
    expect result.stdout == """
      A1: 400 g (100 g unconfirmed) on 2020-03-01
      B7: an unknown amount on 2020-03-01
      C2: 0 g on 2020-03-01

      """

    set_clock("2020-03-01T09:00:00Z")
    today = give("--status")
    expect today.exit_code == 1 and today.stdout.contains("\nB7: an unknown amount today\n")
  })
}

test "the status changes nothing" {
  with_old_ledger(() => {
    earlier = disk_contents()
    _ = give(each("--status", "--status --date 2020-03-01"))
    expect disk_contents() == earlier
  })
}

test "a status that's lost ends with 1" {
  with_old_ledger(() => {
    process = start_command("farm.json --ledger ledger --status")
    process.close_output()
    expect process.wait_for_exit(1m) == 1 and process.stderr().contains("the status was lost")
  })
}

// ## Holds

test "a pen is held and released in any case, and repeating either is harmless" {
  with_old_ledger(() => {
    expect give("--release A1") == CommandResult { stdout: "A1: released\n" }
    for name in ["a1", "A1"] {
      expect give("--hold {name}") == CommandResult { stdout: "A1: held\n" }
    }

    expect give("--status").stdout
      == "A1: 0 g of 500 g today, held\nB7: 0 g of 800 g today\nC2: 0 g of 300 g today\n"
    expect not give("--status --date 2027-03-01").stdout.contains("held")
    for name in ["a1", "A1"] {
      expect give("--release {name}") == CommandResult { stdout: "A1: released\n" }
      expect not give("--status").stdout.contains("held")
    }
  })
}

test "a pen whose name looks like an option can be held" {
  with_old_ledger(Setup { pens: [PenSetup { name: "-N", blower: "north" }] }, () => {
    expect give("--hold -n") == CommandResult { stdout: "-N: held\n" }
  })
}

test "a damaged count doesn't get in a hold's way, and a damaged hold still holds" {
  with_old_ledger(() => {
    set_clock("2020-03-01T09:00:00Z")
    expect give("--hold B7") == CommandResult { stdout: "B7: held\n" }
    write_file("ledger/b7.hold", "oops")
    expect give("--status").stdout.contains("B7: an unknown amount today, held\n")
    expect give("--release B7") == CommandResult { stdout: "B7: released\n" }
  })
}

test "a hold or a release that has succeeded outlasts any fault" {
  command = each("--hold A1", "--release B7")
  with_old_ledger(() => {
    _ = give("--hold B7")
    check_all_or_nothing("farm.json --ledger ledger {command}", reads: [
      "farm.json --ledger ledger --status",
    ])
  })
}

test "a hold that fails says that the pen is held exactly if it got that far" {
  (denied, is_held) = each(("ledger/a1.hold", false), ("ledger/a1.lock", true))
  with_old_ledger(() => {
    main_host().edit_disk(disk => disk.denied = [denied])
    result = give("--hold A1")
    main_host().edit_disk(disk => disk.denied = [])
    expect_refusal(result, 1, if is_held { "is held, but a pulse may" } else { "can't save" })
    expect give("--status").stdout.contains(", held") == is_held
  })
}

// ## Hand feed

test "hand feed is recorded for a held pen, and past its ration" {
  with_old_ledger(() => {
    expect give("--hold a1") == CommandResult { stdout: "A1: held\n" }
    fed = give("--hand-fed A1 --grams 600")
    line = "A1: 600 g of 500 g (600 g by hand) today, held\n"
    expect fed.exit_code == 0 and fed.stdout == line and fed.stderr.contains("ration")
    expect_refusal(give("--hand-fed Z9 --grams 100"), 2, "Z9")
    expect give("--status")
      == CommandResult { stdout: line + "B7: 0 g of 800 g today\nC2: 0 g of 300 g today\n" }
  })
}

test "entries add up under any spelling, and only one that passes the ration brings a warning" {
  with_old_ledger(() => {
    write_count("2027-03-01.a1", 200, 100)
    expect give("--hand-fed a1 --grams 200")
      == CommandResult { stdout: "A1: 400 g of 500 g (100 g unconfirmed, 200 g by hand) today\n" }
    write_file("farm.json", three_pens.farm_file().replace("A1", "a1"))
    expect give("--hand-fed A1 --grams 100")
      == CommandResult { stdout: "a1: 500 g of 500 g (100 g unconfirmed, 300 g by hand) today\n" }
    expect give("--hand-fed A1 --grams 1").stderr.contains("may be 1 g past its daily ration")
  })
}

test "hand feed goes to the day and the meal that the farm's own clock shows" {
  with_old_ledger(Setup { ..three_pens, time_zone: "Pacific/Auckland" }, () => {
    for (time, grams) in [("07:59", 1), ("08:00", 20), ("08:08", 300)] {
      set_clock("2027-01-06T{time}:00+13:00")
      expect give("--hand-fed A1 --grams {grams}").exit_code == 0
    }

    expect read_file("ledger/2027-01-06.a1.hand.json") == count_json(321, 321, [("08:00:00", 20)])
  })
}

test "hand feed for a damaged count is refused, and the file is left as it was" {
  with_old_ledger(() => {
    file = "ledger/2027-03-01.{each("A1", "a1", "a1.hand")}.json"
    write_file(file, "\{")
    expect_refusal(give("--hand-fed A1 --grams 100"), 1, "damaged")
    expect read_file(file) == "\{"
    remove_file(file)
    expect give("--status").stdout.starts_with("A1: 0 g of 500 g today\n")
  })
}

test "the largest amount is recorded, and an entry that can't be added to it does no damage" {
  with_old_ledger(() => {
    write_count("2027-03-01.A1", 500, 500)
    line = "A1: 9223372036854776307 g of 500 g (9223372036854775807 g by hand) today\n"
    expect give("--hand-fed A1 --grams 9223372036854775807").stdout == line
    expect_refusal(give("--hand-fed A1 --grams 1"), 1, "more than can be counted")
    expect give("--status").stdout.starts_with(line)
  })
}

test "an entry is recorded whole or not at all, and outlasts any fault once it has succeeded" {
  set_time_limit(300s)
  with_old_ledger(() => {
    _ = give("--hand-fed A1 --grams 100")
    result = simulate(() => give("--hand-fed A1 --grams 20"))
    power_loss()
    status = give("--status").stdout
    expect status.starts_with("A1: 120 g of 500 g (120 g by hand) today\n")
      or (result.exit_code != 0
        and status.starts_with("A1: 100 g of 500 g (100 g by hand) today\n"))
  })
}

// ## Taking back

test "a wrong entry is taken back in parts, with a warning while the pen is past its ration" {
  with_old_ledger(() => {
    fed = give("--hand-fed A1 --grams 2000")
    expect fed.exit_code == 0 and fed.stderr.contains("1500 g past its daily ration")
    expect fed.stdout == "A1: 2000 g of 500 g (2000 g by hand) today\n"

    taken = give("--take-back a1 --grams 1400")
    expect taken.exit_code == 0 and taken.stderr.contains("100 g past its daily ration")
    expect taken.stdout == "A1: 600 g of 500 g (600 g by hand) today\n"

    expect_refusal(give("--take-back A1 --grams 601"), 1, "total is 600 g")
    expect_refusal(give("--take-back Z9 --grams 100"), 2, "Z9")
    line = "A1: 0 g of 500 g today\n"
    expect give("--take-back A1 --grams 600") == CommandResult { stdout: line }
    expect give("--status")
      == CommandResult { stdout: line + "B7: 0 g of 800 g today\nC2: 0 g of 300 g today\n" }
  })
}

type Hundreds = Int where 0 <= it <= 5
type Excess = Int where -1 <= it <= 1

test "a warning is only certain if the pen is past its ration without its unconfirmed feed" (
  unconfirmed: Hundreds,
  hundreds_past: Hundreds,
  grams_past: Excess,
) {
  (doubtful, excess) = (100 * unconfirmed, 100 * hundreds_past + grams_past)
  with_old_ledger(() => {
    write_count("2027-03-01.B7", 500, 500 - doubtful)
    wanted = if excess <= 0 {
      ""
    } else if excess > doubtful {
      "\"B7\": warning: that's {excess} g past its daily ration\n"
    } else {
      "\"B7\": warning: that may be {excess} g past its daily ration\n"
    }

    expect give("--hand-fed B7 --grams {300 + excess}").stderr == wanted
    _ = give("--hand-fed B7 --grams 1000")
    expect give("--take-back B7 --grams 1000").stderr == wanted
  })
}

test "pulses aren't taken back, confirmed or not, and a refusal changes nothing" {
  with_old_ledger(() => {
    write_count("2027-03-01.A1", 300, each(0, 300))
    _ = give("--hand-fed A1 --grams 100")
    earlier = disk_contents()
    for grams in [101, 400, 401, Int.max_value()] {
      refused = give("--take-back A1 --grams {grams}")
      expect_refusal(refused, 1, "total is 400 g, and only its 100 g of hand feed")
      expect disk_contents() == earlier
    }

    expect give("--take-back A1 --grams 100").stdout.starts_with("A1: 300 g of 500 g")
  })
}

test "a take-back leaves the hold, other pens and other days alone, by the farm's own clock" {
  with_old_ledger(Setup { ..three_pens, time_zone: "Pacific/Auckland" }, () => {
    set_clock("2027-01-05T23:00:00+13:00")
    _ = give("--hand-fed A1 --grams 70")
    set_clock("2027-01-06T07:00:00+13:00")
    _ = give("--hand-fed B7 --grams 80")
    expect_refusal(give("--take-back A1 --grams 1"), 1, "total is 0 g")

    _ = give("--hand-fed A1 --grams 300")
    set_clock("2027-01-06T08:00:00+13:00")
    _ = give("--hand-fed A1 --grams 20")
    _ = give("--hold A1")
    expect give("--take-back A1 --grams 5")
      == CommandResult { stdout: "A1: 315 g of 500 g (315 g by hand) today, held\n" }
    expect read_file("ledger/2027-01-06.a1.hand.json") == count_json(315, 315, [("08:00:00", 15)])
    expect give("--status").stdout.contains(", held\nB7: 80 g of 800 g (80 g by hand) today\n")
    expect give("--status --date 2027-01-05").stdout.starts_with("A1: 70 g (70 g by hand) on")
  })
}

test "nothing is taken back from a count that's damaged or can't be read" {
  with_old_ledger(() => {
    _ = give("--hand-fed A1 --grams 100")
    file = "ledger/2027-03-01.{each("A1", "a1", "a1.hand")}.json"
    write_file(file, "\{")
    reason = each("damaged", "can't be read")
    if reason != "damaged" {
      remove_file(file)
      write_file("{file}/stray", "")  // This makes it a folder.
    }

    earlier = disk_contents()
    expect_refusal(give("--take-back A1 --grams 1"), 1, reason)
    expect disk_contents() == earlier
  })
}

test "the largest amount is taken back" {
  with_old_ledger(() => {
    write_count("2027-03-01.A1", 500, 500)
    _ = give("--hand-fed A1 --grams 9223372036854775807")
    expect give("--take-back A1 --grams 9223372036854775807")
      == CommandResult { stdout: "A1: 500 g of 500 g today\n" }
  })
}

test "a take-back counts once or not at all, and outlasts any fault once it has succeeded" {
  set_time_limit(300s)
  with_old_ledger(() => {
    _ = give("--hand-fed A1 --grams 100")
    result = simulate(() => give("--take-back A1 --grams 20"))
    power_loss()
    status = give("--status").stdout
    expect status.starts_with("A1: 80 g of 500 g (80 g by hand) today\n")
      or (result.exit_code != 0
        and status.starts_with("A1: 100 g of 500 g (100 g by hand) today\n"))
  })
}

// ## One command after another

// Plays the scene with pens A1 and B7 held, by a damaged file and an empty one. On 2020-03-01, each
// had hand feed, but B7's count of it is damaged.
fn with_holds_and_old_hand_feed(scene: fn()) {
  with_farm(Setup { pens: three_pens.pens[..2] }, () => {
    write_file("ledger/a1.hold", "oops")
    write_file("ledger/b7.hold", "")
    write_count("2020-03-01.A1", 300, 200)
    write_file("ledger/2020-03-01.a1.hand.json", count_json(220, 220, [("08:00:00", 20)]))
    write_file("ledger/2020-03-01.b7.hand.json", count_json(50, 50, [("08:00:00", 51)]))
    scene()
  })
}

test "a release frees only its own pen, and a hold that's given twice holds neither" {
  with_holds_and_old_hand_feed(() => {
    expect give("--release b7") == CommandResult { stdout: "B7: released\n" }
    expect_refusal(give("--hold B7 --hold A1"), 2, "twice")
    expect give("--status")
      == CommandResult { stdout: "A1: 0 g of 500 g today, held\nB7: 0 g of 800 g today\n" }
  })
}

test "another day's status has its hand feed, unless the meals of that add up to too much" {
  with_holds_and_old_hand_feed(() => {
    result = give("--status --date 2020-03-01")
    expect result.exit_code == 1 and result.stderr.contains("damaged")
    expect result.stdout == """
      A1: 520 g (100 g unconfirmed, 220 g by hand) on 2020-03-01
      B7: an unknown amount on 2020-03-01

      """
  })
}

test "the largest entry is warned of exactly, and can be taken back as far as the ration" {
  with_holds_and_old_hand_feed(() => {
    _ = give("--release b7")
    fed = give("--hand-fed B7 --grams 9223372036854775807")
    expect fed.exit_code == 0 and fed.stderr.contains("9223372036854775007 g past")
    expect fed.stdout
      == "B7: 9223372036854775807 g of 800 g (9223372036854775807 g by hand) today\n"
    expect_refusal(give("--hand-fed B7 --grams 1"), 1, "counted")
    expect give("--take-back B7 --grams 9223372036854775007")
      == CommandResult { stdout: "B7: 800 g of 800 g (800 g by hand) today\n" }
  })
}

// ## Failures

table Slip        | options: Str                                   | reason: Str {
  bad_date        | "--status --date 2027-02-30"                   | "--date"
  no_date         | "--status --date"                              | "--date"
  stray_date      | "--date 2027-01-05"                            | "--date"
  two_dates       | "--status --date 2027-01-05 --date 2027-01-06" | "twice"
  stray_word      | "--status A1"                                  | "too many"
  unknown_hold    | "--hold Z9"                                    | "Z9"
  unknown_release | "--release Z9"                                 | "Z9"
  no_pen          | "--hold"                                       | "--hold"
  dated_hold      | "--hold A1 --date 2027-01-05"                  | "--date"
  two_commands    | "--hold A1 --release B7"                       | "one command"
  hold_and_status | "--status --hold A1"                           | "one command"
  two_holds       | "--hold A1 --hold B7"                          | "twice"
  no_grams        | "--hand-fed A1"                                | "--grams"
  stray_grams     | "--grams 100"                                  | "--grams"
  held_grams      | "--hold A1 --grams 100"                        | "--grams"
  zero_grams      | "--hand-fed A1 --grams 0"                      | "at least 1"
  negative_grams  | "--hand-fed A1 --grams -5"                     | "at least 1"
  half_grams      | "--hand-fed A1 --grams 1.5"                    | "--grams"
  huge_grams      | "--hand-fed A1 --grams 9223372036854775808"    | "--grams"
  two_amounts     | "--hand-fed A1 --grams 1 --grams 2"            | "twice"
  dated_feed      | "--hand-fed A1 --grams 1 --date 2027-01-05"    | "--date"
  feed_and_hold   | "--hand-fed A1 --grams 1 --hold A1"            | "one command"
  two_statuses    | "--status --status"                            | "one command"
  back_no_grams   | "--take-back A1"                               | "--grams"
  back_zero       | "--take-back A1 --grams 0"                     | "at least 1"
  back_negative   | "--take-back A1 --grams -5"                    | "at least 1"
  back_half       | "--take-back A1 --grams 1.5"                   | "--grams"
  back_dated      | "--take-back A1 --grams 1 --date 2027-01-05"   | "--date"
  back_and_feed   | "--take-back A1 --hand-fed A1 --grams 1"       | "one command"
  back_and_status | "--take-back A1 --grams 1 --status"            | "one command"
  two_take_backs  | "--take-back A1 --take-back B7 --grams 1"      | "twice"
}

test "a slip in the options is named, and changes nothing" {
  slip = each(Slip.all)
  with_old_ledger(() => {
    earlier = disk_contents()
    expect_refusal(give(slip.options), 2, slip.reason)
    expect disk_contents() == earlier
  })
}

test "a ledger that isn't there isn't created, by a command or a run" {
  with_farm(three_pens, () => {
    main_host().run_function(() => io.remove("ledger"))
    if each(false, true) { write_file("ledger", "not a folder") }
    earlier = disk_contents()
    expect_refusal(
      give(
        each(
          "",
          "--status",
          "--hold B7",
          "--release B7",
          "--hand-fed B7 --grams 1",
          "--take-back B7 --grams 1",
        )
      ),
      1,
      "can't open the ledger",
    )
    expect disk_contents() == earlier
  })
}

test "a change that can't be saved ends with 1" {
  with_old_ledger(() => {
    _ = give("--hold B7")
    _ = give("--hand-fed C2 --grams 1")
    set_disk_fault(:error)
    expect_refusal(
      give(
        each("--hold A1", "--release B7", "--hand-fed A1 --grams 1", "--take-back C2 --grams 1")
      ),
      1,
      "can't save",
    )
  })
}

test "an entry or a take-back says in full why it can't go by the day's count" {
  file = "ledger/2027-03-01.a1.hand.json"
  damaged = `"2027-03-01.a1.hand.json" is damaged: the meals add up to more than was fed`
  unreadable = "\"{file}\": it's a folder"
  (command, is_damaged, message) = each(
    ("--hand-fed", true, "the feed wasn't recorded: {damaged}"),
    ("--take-back", true, "nothing was taken back: {damaged}"),
    (
      "--hand-fed",
      false,
      "can't save to the ledger: {unreadable}. See --status before you try again",
    ),
    ("--take-back", false, "nothing was taken back: the count can't be read: {unreadable}"),
  )

  with_old_ledger(() => {
    // A stray file inside it makes it a folder.
    write_file(if is_damaged { file } else { "{file}/stray" }, count_json(0, 0, [("08:00:00", 1)]))
    expect give("{command} A1 --grams 1")
      == CommandResult { exit_code: 1, stderr: "penfeed: {message}\n" }
  })
}

test "a change whose line is lost says that it was made" {
  with_old_ledger(() => {
    process = start_command("farm.json --ledger ledger --hold A1")
    process.close_output()
    expect process.wait_for_exit(1m) == 1 and process.stderr().contains("the change was made")
    expect give("--status").stdout.contains("held")
  })
}
