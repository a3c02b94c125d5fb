// Scenes with a pulse timeout that's well below or above the default of 30 s. The fake farm fails
// any of them in which a blower is asked for a pulse while it's still busy.
import server/scenarios { Peers, power_loss, wait }
import ./fake_farm { FakeFarm, Pipe, Setup, farm_time, start_feeding, stop_feeding, with_farm }

with scenarios, Peers = FakeFarm {}

// Plays the scene with each timeout.
fn with_timeouts(scene: fn(Duration)) {
  timeout = each(10s, 150s)
  Peers.setup = Setup { meal_window: 1h, pulse_timeout: timeout }
  with_farm(Peers.setup, () => scene(timeout))
}

// Returns when the pen's first pulse began, within a second of that.
fn await_pulse(pen: Str) -> Moment {
  for _ in 0..600 {
    if Peers.blown.first_where(pulse => pulse.pen == pen) is some(pulse) { return pulse.at }
    wait(1s)
  }

  panic("the pen was never fed")
}

test "a blower has the whole timeout to confirm a pulse, and then serves the next pen at once" {
  with_timeouts(timeout => {
    Peers.pipes["A"] = :slow
    process = start_feeding()
    began = await_pulse("A")
    expect timeout - 1s <= await_pulse("B") - began <= timeout
    stop_feeding(process)
    expect process.stdout().contains("A: 500 g in this run, 500 g of 2400 g on")
  })
}

test "after an unconfirmed pulse, a blower is left alone for one whole timeout, and no longer" {
  with_timeouts(timeout => {
    pipe = each(Pipe.hangs_up, Pipe.reports_an_error, Pipe.never_answers)
    Peers.pipes["A"] = pipe
    process = start_feeding()
    gave_up = await_pulse("A") + if pipe is :never_answers { timeout } else { 0s }
    expect timeout - 100ms <= await_pulse("B") - gave_up <= timeout + 1s
    stop_feeding(process)
  })
}

test "a new run waits out a pulse that the last one left running" {
  with_timeouts(timeout => {
    Peers.pipes["A"] = :hangs_up
    first = start_feeding()
    _ = await_pulse("A")
    Peers.pipes.clear()
    if each(true, false) { power_loss() } else { stop_feeding(first) }
    restarted = farm_time()
    second = start_feeding()
    expect timeout <= await_pulse("B") - restarted <= timeout + 6s  // A has its turn first.
    stop_feeding(second)
  })
}

test "a shutdown gives a running pulse the whole timeout, and reports it" {
  with_timeouts(timeout => {
    Peers.pipes["A"] = :slow
    Peers.pipes["C"] = :never_answers
    process = start_feeding()
    _ = await_pulse("A")
    process.signal(:term)
    expect process.wait_for_exit(timeout + 1s) == 0 and Peers.blown.size == 2
    expect process.stdout().contains("A: 500 g in this run, ")
    expect process.stdout().contains("C: 500 g (500 g unconfirmed) in this run, ")
  })
}
