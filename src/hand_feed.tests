// Scenes in which pens have been fed by hand.
import server/scenarios { CommandResult, Peers, move_clock, remove_file, wait, write_file }
import ./fake_farm {
  FakeFarm, PenSetup, Setup, give, run_past, set_clock, start_feeding, stop_feeding, wait_until,
  whole_meal, with_farm,
}
import ./fixtures { count_json }

with scenarios, Peers = FakeFarm {}

test "hand feed in the ledger counts toward its meal and its day's ration, and is reported" {
  with_farm(() => {
    write_file("ledger/2027-03-01.a.hand.json", count_json(900, 900, [("09:01:00", 600)]))
    Peers.pipes["A"] = :hangs_up
    process = start_feeding()
    wait_until("09:01:02")
    Peers.pipes.clear()
    wait_until("09:10")
    expect Peers.pulses("A") == [500, 100] and Peers.pulses("B") == whole_meal
    move_clock(5h + 50m)
    wait(10m)
    expect Peers.pulses("A") == [500, 100, 500, 400]
    stop_feeding(process)

    log = process.stderr()
    expect log.count("g short") == 1 and log.contains(`"A": the meal at 15:00:00 ended 300 g short`)
    brackets = "(500 g unconfirmed, 900 g by hand)"
    expect process.stdout().starts_with(
      "A: 1500 g (500 g unconfirmed) in this run, 2400 g of 2400 g {brackets} on 2027-03-01\n"
    )
    expect give("--status").stdout.starts_with("A: 2400 g of 2400 g {brackets} today\n")

    move_clock(24h)
    expect give("--status").stdout.starts_with("A: 0 g of 2400 g today\n")
    expect give("--status --date 2027-03-01").stdout
      .starts_with("A: 2400 g {brackets} on 2027-03-01\n")
  })
}

test "damaged hand feed makes the count unknown, and stops its own pen until it's dealt with" {
  with_farm(() => {
    write_file("ledger/2027-03-01.a.hand.json", "oops")
    first = start_feeding()
    wait_until("09:02")
    first.signal(:term)
    expect first.wait_for_exit(1m) == 1
      and Peers.pulses("A") == []
      and Peers.pulses("B") == whole_meal
    expect first.stdout().starts_with("A: 0 g in this run, an unknown amount on 2027-03-01\n")

    status = give("--status")
    expect status.exit_code == 1 and status.stdout.starts_with("A: an unknown amount today\n")
    expect status.stderr.contains(`"2027-03-01.a.hand.json" is damaged`)

    second = start_feeding()
    wait_until("09:03")
    remove_file("ledger/2027-03-01.a.hand.json")
    wait_until("09:05")
    expect Peers.pulses("A") == whole_meal
    stop_feeding(second)
  })
}

// It's 07:00. The only pen, A1, has 500 g at 08:00 and at 16:00, and its pulses are confirmed at
// once.
fn with_two_meals(scene: fn()) {
  pen = PenSetup {
    name: "A1",
    blower: "north",
    meal_times: ["08:00", "16:00"],
    pulse_grams: 100,
    daily_ration: 1000,
  }

  Peers.setup = Setup { meal_window: 1h, pens: [pen] }
  with_farm(Peers.setup, () => {
    set_clock("2027-01-06T07:00:00Z")
    Peers.pipes["A1"] = :instant
    scene()
  })
}

test "feed that's given while a pipe is jammed counts toward that meal, and later feed toward the day" {
  with_two_meals(() => {
    Peers.pipes["A1"] = :jammed
    process = start_feeding()
    run_past("08:00")
    expect give("--hand-fed A1 --grams 150").exit_code == 0
    wait_until("08:30")
    Peers.pipes["A1"] = :instant
    wait(10m)
    expect Peers.pulses("A1") == [100, 100, 100, 50]

    wait_until("12:00")
    expect give("--hand-fed A1 --grams 220").stdout == "A1: 720 g of 1000 g (370 g by hand) today\n"
    run_past("16:00")
    expect Peers.pulses("A1")[4..] == [100, 100, 80]
    wait_until("17:30")
    expect give("--hold A1").exit_code == 0
    wait_until("18:00")
    stop_feeding(process)

    log = process.stderr()
    expect log.count("g short") == 1 and log.contains("the meal at 16:00:00 ended 220 g short")
    expect process.stdout()
      == "A1: 630 g in this run, 1000 g of 1000 g (370 g by hand) on 2027-01-06, held\n"
  })
}

test "feed that's recorded during a pulse is kept, and is in the report though the pen has no more turns" {
  with_farm(() => {
    Peers.pipes["A"] = :slow
    Peers.probes["B"] = :reads(4.0)
    process = start_feeding()
    wait_until("09:01:02")
    expect give("--hand-fed A --grams 200").stdout
      == "A: 700 g of 2400 g (500 g unconfirmed, 200 g by hand) today\n"
    expect give("--hand-fed B --grams 30").exit_code == 0
    stop_feeding(process)
    expect process.stdout().starts_with("""
      A: 500 g in this run, 700 g of 2400 g (200 g by hand) on 2027-03-01
      B: 0 g in this run, 30 g of 2400 g (30 g by hand) on 2027-03-01

      """)
  })
}

// ## Taking back

test "after a take-back, the same run sends what the ration now lacks" {
  with_two_meals(() => {
    process = start_feeding()
    run_past("08:00")
    wait_until("12:00")
    expect give("--hand-fed A1 --grams 2000").exit_code == 0
    run_past("16:00")
    wait_until("16:20")
    expect Peers.pulses("A1") == [100, 100, 100, 100, 100]
    expect give("--take-back A1 --grams 1800")
      == CommandResult { stdout: "A1: 700 g of 1000 g (200 g by hand) today\n" }
    wait(10m)
    wait_until("18:00")
    stop_feeding(process)

    expect Peers.pulses("A1")[5..] == [100, 100, 100]
    log = process.stderr()
    expect log.count("g short") == 1 and log.contains("the meal at 16:00:00 ended 200 g short")
    expect process.stdout()
      == "A1: 800 g in this run, 1000 g of 1000 g (200 g by hand) on 2027-01-06\n"
  })
}

test "a take-back leaves a pen held, and its release brings what the open meal now lacks" {
  with_two_meals(() => {
    process = start_feeding()
    wait_until("07:30")
    expect give("--hold A1").exit_code == 0
    run_past("08:00")
    expect give("--hand-fed A1 --grams 1500").exit_code == 0
    wait_until("08:20")
    expect give("--take-back A1 --grams 1350")
      == CommandResult { stdout: "A1: 150 g of 1000 g (150 g by hand) today, held\n" }
    wait(10m)
    expect Peers.pulses("A1") == [] and give("--release A1").exit_code == 0
    wait(10m)
    expect Peers.pulses("A1") == [100, 100, 100, 50]
    run_past("16:00")
    wait_until("18:00")
    stop_feeding(process)

    expect Peers.pulses("A1")[4..] == [100, 100, 100, 100, 100]
    expect not process.stderr().contains("g short")
    expect process.stdout()
      == "A1: 850 g in this run, 1000 g of 1000 g (150 g by hand) on 2027-01-06\n"
  })
}

test "a meal that has ended isn't served or logged again once its hand feed is taken back" {
  with_two_meals(() => {
    Peers.probes["A1"] = :reads(4.0)
    process = start_feeding()
    run_past("08:00")
    expect give("--hand-fed A1 --grams 400").exit_code == 0
    run_past("09:00")
    Peers.probes.clear()
    expect give("--take-back A1 --grams 360").stdout == "A1: 40 g of 1000 g (40 g by hand) today\n"
    wait(10m)
    expect Peers.pulses("A1") == []
    run_past("16:00")
    stop_feeding(process)

    expect Peers.pulses("A1") == [100, 100, 100, 100, 100]
    log = process.stderr()
    expect log.count("g short") == 1 and log.contains("the meal at 08:00:00 ended 100 g short")
  })
}

test "a take-back doesn't end a pause, or bring a meal's pulses a second time" {
  with_farm(() => {
    Peers.probes["A"] = :reads(4.0)
    process = start_feeding()
    wait_until("09:02")
    expect give("--hand-fed A --grams 3000").exit_code == 0
    expect give("--take-back A --grams 2700").exit_code == 0
    wait(1m)
    expect Peers.pulses("A") == []

    Peers.probes.clear()
    wait(1m)
    expect Peers.pulses("A") == [500, 400] and give("--take-back A --grams 1200").exit_code == 1
    wait(1m)
    stop_feeding(process)
    expect Peers.pulses("A") == [500, 400]
  })
}
