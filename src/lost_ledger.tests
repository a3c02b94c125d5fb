// Scenes in which the ledger isn't where it should be. It's 2027-01-06, and the farm is `one_pen`.
import server/scenarios { Peers, start_command, wait }
import ./fake_farm {
  FakeFarm, give, one_pen, set_clock, start_feeding, stop_feeding, wait_until, with_farm,
}

with scenarios, Peers = FakeFarm { setup: one_pen }

fn from_time(clock_time: Str, scene: fn()) {
  with_farm(Peers.setup, () => {
    set_clock("2027-01-06T{clock_time}Z")
    scene()
  })
}

test "a restart with a mistyped ledger brings no second ration" {
  from_time("08:00:00", () => {
    first = start_feeding()
    wait_until("08:01")
    expect Peers.pulses("A1").sum() == 500 and give("--hold A1").exit_code == 0
    stop_feeding(first)

    second = start_command("farm.json --ledger legder")
    wait(1m)
    expect second.exit_code() == 1 and second.stdout() == ""
    expect second.stderr().contains("can't open the ledger")
    expect Peers.pulses("A1").sum() == 500
  })
}
