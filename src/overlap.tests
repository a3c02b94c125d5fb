// Scenes in which commands overlap with each other, or with the start of a pulse.
import io
import server/scenarios { Peers, main_host, start_command, wait }
import ./fake_farm {
  FakeFarm, farm_time, give, saved_tally, start_feeding, stop_feeding, wait_until, with_farm,
}

with scenarios, Peers = FakeFarm {}

const whole_meal: List<Int> = [500, 500, 200]

fn pulses(pen: Str) -> List<Int> { Peers.pulses(pen) }

// Plays the scene as if a process had frozen while it had pen A's lock.
fn with_a_locked(scene: fn()) {
  main_host().run_function(() => {
    io.make_folders("ledger/a.lock")
    _pen_lock = io.lock("ledger/a.lock")
    scene()
  })
}

test "a hold waits until a pulse that has been cleared has left, but not until it ends" {
  with_farm(() => {
    process = start_feeding()
    wait_until("09:00:59")
    while pulses("A").is_empty() { wait(10ms) }
    arrived = farm_time()
    expect give("--hold A").exit_code == 0
    expect 50ms <= farm_time() - arrived <= 200ms
    stop_feeding(process)
    expect process.stdout().starts_with("A: 500 g in this run, 500 g of 2400 g on")
  })
}

test "a hold that can't rule out a pulse ends with 1, and leaves the pen held" {
  with_farm(() => {
    with_a_locked(() => {
      hold = start_command("farm.json --ledger ledger --hold A")
      expect hold.wait_for_exit(31s) == 1 and hold.stdout() == ""
      expect give("--status").stdout.starts_with("A: 0 g of 2400 g today, held\n")
    })
  })
}

test "a command that's stuck stops no run from starting, and holds up only its own pen" {
  with_farm(() => {
    with_a_locked(() => {
      _ = start_feeding()
      wait_until("09:01:30")
      expect pulses("A") == [] and saved_tally("A").fed_grams == 0
      expect pulses("B") == whole_meal and pulses("C") == whole_meal
    })

    wait_until("09:03")
    expect pulses("A") == whole_meal
  })
}
