// Scenes of how oxygen pauses end, and how they're logged. The farm is `one_pen`.
import server/scenarios { HostProcess, Peers, wait }
import ./fake_farm {
  FakeFarm, Probe, one_pen, set_clock, start_feeding, stop_feeding, wait_until, with_farm,
}

with scenarios, Peers = FakeFarm { setup: one_pen }

// Plays the scene from just after a run's first poll, 20 s before the meal.
fn after_first_poll(probe: Probe, scene: fn(HostProcess)) {
  with_farm(Peers.setup, () => {
    set_clock("2027-01-06T07:59:40Z")
    Peers.probes["A1"] = probe
    scene(start_feeding())
  })
}

test "after a low level with no usable age, only a measurement from after it came ends the pause" {
  low = Probe.says(2.0, each(none, some(-200ms)))
  after_first_poll(:says(8.4, 30s), process => {
    wait(5s)
    for probe in [low, :says(8.4, 50s), :says(8.4, 25s)] {
      Peers.probes["A1"] = probe
      wait(10s)
    }

    Peers.probes["A1"] = :says(8.4, 5s)
    wait_until("08:00:20")
    expect Peers.blown.is_empty()
    wait(10s)
    expect Peers.pulses("A1") == [100, 100, 100, 100, 100]
    stop_feeding(process)
    expect process.stderr().count("paused") == 1
  })
}
