// Scenes in which staff hold a pen while the farm runs.
import server/scenarios { Peers, main_host, move_clock, power_loss, remove_file, wait, write_file }
import ./fake_farm {
  FakeFarm, all_day_farm, give, set_clock, start_feeding, stop_feeding, wait_until, whole_meal,
  with_farm,
}

with scenarios, Peers = FakeFarm {}

test "a hold lets the running pulse end, outlasts a kill, and is released without a restart" {
  Peers.setup = all_day_farm(["A1", "B7"])
  with_farm(Peers.setup, () => {
    set_clock("2027-01-06T09:00:00Z")
    first = start_feeding()
    wait_until("09:00:42")
    expect Peers.pulses("A1") == [100, 100]
    expect give("--hold A1").stdout == "A1: held\n"
    wait(2m)
    expect Peers.pulses("A1").size == 2 and Peers.pulses("B7").size == 5

    first.signal(:kill)
    second = start_feeding()
    wait(10m)
    expect Peers.blown.size == 7
    expect give("--status").stdout == "A1: 200 g of 500 g today, held\nB7: 500 g of 500 g today\n"
    expect give("--release A1").stdout == "A1: released\n"
    wait(1m)
    stop_feeding(second)
    expect Peers.pulses("A1").size == 5 and second.stdout() == """
      A1: 300 g in this run, 500 g of 500 g on 2027-01-06
      B7: 0 g in this run, 500 g of 500 g on 2027-01-06

      """
  })
}

test "a hold outlasts a power cut, midnight, the deleting of past days and a change of case" {
  with_farm(() => {
    _ = start_feeding()
    wait_until("09:01:02")
    expect give("--hold a").exit_code == 0
    power_loss()
    move_clock(24h)
    for pen in ["A", "C"] { remove_file("ledger/2027-03-01.{pen}.json") }
    Peers.setup.pens[0].name = "a"
    write_file("farm.json", Peers.setup.farm_file())
    process = start_feeding()
    wait_until("09:03")
    stop_feeding(process)
    expect Peers.pulses("a") == [] and Peers.pulses("B") == whole_meal
    expect process.stdout().starts_with("a: 0 g in this run, 0 g of 2400 g on 2027-03-02, held\n")
  })
}

test "a hold and a release are each logged once, and a meal that was missed isn't made up" {
  with_farm(() => {
    process = start_feeding()
    wait_until("09:00:40")
    for _ in 0..2 {
      _ = give("--hold A")
      wait(5s)
      expect process.stderr().count("held") == 1
    }

    wait_until("09:10")
    for _ in 0..2 {
      _ = give("--release A")
      wait(5s)
    }

    move_clock(5h + 50m)
    wait(1m)
    stop_feeding(process)
    log = process.stderr()
    expect Peers.pulses("A") == whole_meal and log.count("g short") == 1
    expect log.contains(`"A": the meal at 09:01:00 ended 1200 g short`)
    expect log.count("held") == 1 and log.contains(`"A": held`)
    expect log.count("released") == 1 and log.contains(`"A": released`)
  })
}

test "a released pen still waits for safe oxygen" {
  with_farm(() => {
    process = start_feeding()
    _ = give("--hold A")
    Peers.probes["A"] = :reads(4.0)
    wait_until("09:02")
    _ = give("--release A")
    wait_until("09:03")
    expect Peers.pulses("A") == []
    Peers.probes.clear()
    wait_until("09:04")
    expect Peers.pulses("A") == whole_meal
    stop_feeding(process)
  })
}

test "a pen whose hold can't be read is held, until it can" {
  with_farm(() => {
    process = start_feeding()
    main_host().edit_disk(disk => disk.denied = ["ledger/a.hold"])
    wait_until("09:02")
    expect Peers.pulses("A") == [] and Peers.pulses("B") == whole_meal
    expect process.stderr().count(`"A": held, since its hold can't be read`) == 1

    status = give("--status")
    expect status.exit_code == 0 and status.stdout.starts_with("A: 0 g of 2400 g today, held\n")
    expect status.stderr.contains("its hold can't be read")

    main_host().edit_disk(disk => disk.denied = [])
    wait_until("09:03")
    expect Peers.pulses("A") == whole_meal
    stop_feeding(process)
  })
}

test "the report has the holds as they stand at the shutdown, even before a pen's next turn" {
  with_farm(() => {
    Peers.pipes["A"] = :slow
    process = start_feeding()
    _ = give("--hold B")
    wait_until("09:01:02")
    _ = give("--hold A")
    _ = give("--release B")
    stop_feeding(process)
    expect process.stdout().starts_with("""
      A: 500 g in this run, 500 g of 2400 g on 2027-03-01, held
      B: 0 g in this run, 0 g of 2400 g on 2027-03-01

      """)
  })
}
