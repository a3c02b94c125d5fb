// Scenes of the whole program at work, on the farm that fake_farm.tests describes.
import server/scenarios { Peers }
import ./fake_farm { FakeFarm, farm_time, start_feeding, stop_feeding, wait_until, with_farm }

with scenarios, Peers = FakeFarm {}

// ## The log

test "the plan is logged at the start" {
  with_farm(() => {
    process = start_feeding()
    wait_until("09:00:10")
    expect process.stderr().contains(`"A": 1200 g is planned for 09:01:00`)
    stop_feeding(process)
  })
}

test "each pause and each recovery is logged once" {
  with_farm(() => {
    Peers.probes["A"] = :reads(4.0)
    Peers.probes["B"] = :frozen(farm_time())
    Peers.probes["C"] = :dead
    process = start_feeding()
    wait_until("09:02")
    Peers.probes.clear()
    wait_until("09:03")
    stop_feeding(process)

    log = process.stderr()
    expect log.count(`"A": paused, since oxygen is low`) == 1
    expect log.count(`"B": paused, since the oxygen reading is too old`) == 1
    expect log.count(`"C": paused, since there's no oxygen reading yet`) == 1
    expect log.count(`"C": can't read the probe`) == 1
    expect log.count("oxygen is safe") == 4  // B's was also safe at first.
  })
}
