// Scenes on a farm where no two pens have a setting in common, so none can pass for another.
import server/scenarios { Peers, move_clock, wait, write_file }
import ./fake_farm {
  FakeFarm, PenSetup, Setup, farm_time, start_feeding, stop_feeding, wait_until, with_farm,
}

// B's limits are all stricter than those of the first pen on its blower, and D's are all laxer.
const varied = Setup {
  pens: [
    PenSetup {
      name: "A",
      blower: "north",
      meal_times: ["09:01", "15:00"],
      pulse_grams: 500,
      daily_ration: 2400,
      min_oxygen: 6.0,
      max_reading_age: 100s,
    },
    PenSetup {
      name: "B",
      blower: "north",
      meal_times: ["09:02"],
      pulse_grams: 300,
      daily_ration: 700,
      min_oxygen: 8.0,
      max_reading_age: 30s,
    },
    PenSetup {
      name: "C",
      blower: "south",
      meal_times: ["09:00:40", "12:00", "18:00"],
      pulse_grams: 150,
      daily_ration: 600,
      min_oxygen: 7.0,
      max_reading_age: 50s,
    },
    PenSetup {
      name: "D",
      blower: "south",
      meal_times: ["09:01:30"],
      pulse_grams: 2000,
      daily_ration: 3000,
      min_oxygen: 5.0,
      max_reading_age: 80s,
    },
  ],
}

with scenarios, Peers = FakeFarm { setup: varied }

fn first_meals() -> List<List<Int>> { [[500, 500, 200], [300, 300, 100], [150, 50], [2000, 1000]] }

fn pulses_by_pen() -> List<List<Int>> { varied.pens.map(pen => Peers.pulses(pen.name)) }

test "each pen has its own meal times, pulse size and ration, and the report gives them" {
  with_farm(varied, () => {
    process = start_feeding()
    for (until, pens) in [
      ("09:00:39", ""),
      ("09:00:59", "C"),
      ("09:01:29", "AC"),
      ("09:01:59", "ACD"),
    ] {
      wait_until(until)
      expect varied.pens.all(pen => Peers.pulses(pen.name).is_empty() != pens.contains(pen.name))
    }

    wait_until("09:03")
    expect pulses_by_pen() == first_meals()
    for _ in [12, 15, 18] {
      move_clock(3h - 1m)
      wait(1m)
    }

    stop_feeding(process)
    expect process.stdout() == """
      A: 2400 g in this run, 2400 g of 2400 g on 2027-03-01
      B: 700 g in this run, 700 g of 700 g on 2027-03-01
      C: 600 g in this run, 600 g of 600 g on 2027-03-01
      D: 3000 g in this run, 3000 g of 3000 g on 2027-03-01

      """
  })
}

test "a meal that's added after a restart gets only what's left of the pen's own ration" {
  with_farm(varied, () => {
    first = start_feeding()
    wait_until("09:03")
    stop_feeding(first)
    for edit pen in Peers.setup.pens { pen.meal_times = ["09:04"] }
    write_file("farm.json", Peers.setup.farm_file())
    second = start_feeding()
    wait_until("09:06")
    stop_feeding(second)
    expect pulses_by_pen().map(pulses => pulses.sum()) == [2400, 700, 600, 3000]
  })
}

test "each pen goes by its own lowest level of oxygen" {
  with_farm(varied, () => {
    for pen in varied.pens { Peers.probes[pen.name] = :reads(pen.min_oxygen - 0.1) }
    process = start_feeding()
    wait_until("09:03")
    expect Peers.blown.is_empty()
    for pen in varied.pens { Peers.probes[pen.name] = :reads(pen.min_oxygen) }
    wait_until("09:04")
    expect pulses_by_pen() == first_meals()
    stop_feeding(process)
  })
}

test "each pen goes by its own limit on a reading's age" {
  with_farm(varied, () => {
    for pen in varied.pens { Peers.probes[pen.name] = :lags(pen.max_reading_age + 1s) }
    process = start_feeding()
    wait_until("09:03")
    expect Peers.blown.is_empty()

    // A reading is held for the 10 s until the next poll.
    for pen in varied.pens { Peers.probes[pen.name] = :lags(pen.max_reading_age - 11s) }
    wait_until("09:05")
    expect pulses_by_pen() == first_meals()
    stop_feeding(process)
  })
}
