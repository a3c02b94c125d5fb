// Scenes in which pens have been fed by hand.
import server/scenarios { Peers, move_clock, remove_file, wait, write_file }
import ./fake_farm { FakeFarm, give, start_feeding, stop_feeding, wait_until, with_farm }

with scenarios, Peers = FakeFarm {}

const whole_meal: List<Int> = [500, 500, 200]

fn pulses(pen: Str) -> List<Int> { Peers.pulses(pen) }

test "hand feed in the ledger counts toward its meal and its day's ration, and is reported" {
  with_farm(() => {
    write_file(
      "ledger/2027-03-01.a.hand.json",
      `{"fed_grams":900,"confirmed_grams":900,"grams_by_meal":{"09:01:00":600}}`,
    )
    Peers.pipes["A"] = :hangs_up
    process = start_feeding()
    wait_until("09:01:02")
    Peers.pipes.clear()
    wait_until("09:10")
    expect pulses("A") == [500, 100] and pulses("B") == whole_meal
    move_clock(5h + 50m)
    wait(10m)
    expect pulses("A") == [500, 100, 500, 400]
    stop_feeding(process)

    log = process.stderr()
    expect log.count("g short") == 1 and log.contains(`"A": the meal at 15:00:00 ended 300 g short`)
    brackets = "(500 g unconfirmed, 900 g by hand)"
    expect process.stdout().starts_with(
      "A: 1500 g (500 g unconfirmed) in this run, 2400 g of 2400 g {brackets} on 2027-03-01\n"
    )
    expect give("--status").stdout.starts_with("A: 2400 g of 2400 g {brackets} today\n")

    move_clock(24h)
    expect give("--status").stdout.starts_with("A: 0 g of 2400 g today\n")
    expect give("--status --date 2027-03-01").stdout
      .starts_with("A: 2400 g {brackets} on 2027-03-01\n")
  })
}

test "damaged hand feed makes the count unknown, and stops its own pen until it's dealt with" {
  with_farm(() => {
    write_file("ledger/2027-03-01.a.hand.json", "oops")
    first = start_feeding()
    wait_until("09:02")
    first.signal(:term)
    expect first.wait_for_exit(1m) == 1 and pulses("A") == [] and pulses("B") == whole_meal
    expect first.stdout().starts_with("A: 0 g in this run, an unknown amount on 2027-03-01\n")

    status = give("--status")
    expect status.exit_code == 1 and status.stdout.starts_with("A: an unknown amount today\n")
    expect status.stderr.contains(`"2027-03-01.a.hand.json" is damaged`)

    second = start_feeding()
    wait_until("09:03")
    remove_file("ledger/2027-03-01.a.hand.json")
    wait_until("09:05")
    expect pulses("A") == whole_meal
    stop_feeding(second)
  })
}
