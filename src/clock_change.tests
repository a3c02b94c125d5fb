// Scenes in Nuuk, where the clocks go from 23:00 on 2027-03-27 straight to midnight. Pen A1 has
// meals of 500 g at 08:00 and 23:30.
import server/scenarios { Peers, wait }
import ./fake_farm {
  FakeFarm, PenSetup, Setup, run_past, set_clock, start_feeding, stop_feeding, with_farm,
}
import ./fixtures { moment }

const nuuk = Setup {
  time_zone: "America/Nuuk",
  meal_window: 1h,
  pens: [
    PenSetup {
      name: "A1",
      blower: "north",
      meal_times: ["08:00", "23:30"],
      pulse_grams: 100,
      daily_ration: 1000,
    },
  ],
}

with scenarios, Peers = FakeFarm { setup: nuuk }

const lost_meal = `"A1": the meal at 23:30:00 ended 500 g short`

fn grams_in_ten_minutes(from: Str) -> Int {
  Peers.blown.sum(pulse => if 0s <= pulse.at - moment(from) < 10m { pulse.grams } else { 0 })
}

test "a meal that the clocks push past midnight isn't served, and is logged once as its day ends" {
  with_farm(nuuk, () => {
    set_clock("2027-03-27T07:00:00-02:00")
    process = start_feeding()
    run_past("2027-03-27T08:00:00-02:00")
    run_past("2027-03-27T22:49:59-02:00")
    expect not process.stderr().contains("g short")
    wait(5s)
    expect process.stderr().contains(lost_meal)
    run_past("2027-03-28T00:25:00-01:00")
    run_past("2027-03-28T08:00:00-01:00")
    run_past("2027-03-28T09:50:00-01:00")
    stop_feeding(process)

    expect grams_in_ten_minutes("2027-03-27T08:00:00-02:00") == 500
    expect grams_in_ten_minutes("2027-03-28T08:00:00-01:00") == 500
    expect Peers.pulses("A1").sum() == 1000 and process.stderr().count("g short") == 1
    expect process.stdout() == "A1: 1000 g in this run, 500 g of 1000 g on 2027-03-28\n"
  })
}

test "a meal that's pushed past midnight isn't logged by a run that began after its day had ended" {
  with_farm(nuuk, () => {
    set_clock("2027-03-28T00:10:00-01:00")
    process = start_feeding()
    run_past("2027-03-28T00:25:00-01:00")
    run_past("2027-03-28T08:00:00-01:00")
    run_past("2027-03-28T09:50:00-01:00")
    stop_feeding(process)

    expect not process.stderr().contains("g short")
    expect process.stdout() == "A1: 500 g in this run, 500 g of 1000 g on 2027-03-28\n"
  })
}

test "a meal that's pushed past midnight is logged though the run stops before its pen's next turn" {
  with_farm(nuuk, () => {
    set_clock("2027-03-27T22:59:50-02:00")
    process = start_feeding()
    wait(20s)  // The blower is still being left alone.
    stop_feeding(process)
    expect process.stderr().count(lost_meal) == 1
  })
}
