// Scenes with a pulse timeout that's well below or above the default of 30 s. The fake farm fails
// any of them in which a blower is asked for a pulse while it's still busy.
import server/scenarios { Peers, power_loss, wait }
import ./fake_farm {
  FakeFarm, Pipe, Setup, all_day_farm, farm_time, set_clock, start_feeding, stop_feeding, with_farm,
}

with scenarios, Peers = FakeFarm {}

// Plays the scene with each timeout.
fn with_timeouts(scene: fn(Duration)) {
  timeout = each(10s, 150s)
  Peers.setup = Setup { meal_window: 1h, pulse_timeout: timeout }
  with_farm(Peers.setup, () => scene(timeout))
}

// Returns when the pen's first pulse began, within a second of that.
fn await_pulse(pen: Str) -> Moment {
  for _ in 0..600 {
    if Peers.blown.first_where(pulse => pulse.pen == pen) is some(pulse) { return pulse.at }
    wait(1s)
  }

  panic("the pen was never fed")
}

test "a blower has the whole timeout to confirm a pulse, and then serves the next pen at once" {
  with_timeouts(timeout => {
    Peers.pipes["A"] = :slow
    process = start_feeding()
    began = await_pulse("A")
    expect timeout - 1s <= await_pulse("B") - began <= timeout
    stop_feeding(process)
    expect process.stdout().contains("A: 500 g in this run, 500 g of 2400 g on")
  })
}

test "after an unconfirmed pulse, a blower is left alone for one whole timeout, and no longer" {
  with_timeouts(timeout => {
    pipe = each(Pipe.hangs_up, Pipe.reports_an_error, Pipe.never_answers)
    Peers.pipes["A"] = pipe
    process = start_feeding()
    gave_up = await_pulse("A") + if pipe is :never_answers { timeout } else { 0s }
    expect timeout - 100ms <= await_pulse("B") - gave_up <= timeout + 1s
    stop_feeding(process)
  })
}

test "a new run waits out a pulse that the last one left running" {
  with_timeouts(timeout => {
    Peers.pipes["A"] = :hangs_up
    first = start_feeding()
    _ = await_pulse("A")
    Peers.pipes.clear()
    if each(true, false) { power_loss() } else { stop_feeding(first) }
    restarted = farm_time()
    second = start_feeding()
    expect timeout <= await_pulse("B") - restarted <= timeout + 6s  // A has its turn first.
    stop_feeding(second)
  })
}

test "a shutdown gives a running pulse the whole timeout, and reports it" {
  with_timeouts(timeout => {
    Peers.pipes["A"] = :slow
    Peers.pipes["C"] = :never_answers
    process = start_feeding()
    _ = await_pulse("A")
    process.signal(:term)
    expect process.wait_for_exit(timeout + 1s) == 0 and Peers.blown.size == 2
    expect process.stdout().contains("A: 500 g in this run, ")
    expect process.stdout().contains("C: 500 g (500 g unconfirmed) in this run, ")
  })
}

// Stops the run soon after A1's first pulse has begun, which the blower confirms with 1 s to spare.
// Returns the report.
fn stop_during_a_slow_pulse(timeout: Duration, signal_after: Duration) -> Text {
  Peers.setup = Setup { ..all_day_farm(["A1"]), pulse_timeout: timeout }
  Peers.pipes["A1"] = :slow
  var report = ""
  with_farm(Peers.setup, () => {
    set_clock("2027-01-06T09:00:00Z")
    process = start_feeding()
    wait(timeout - 1s)
    began = await_pulse("A1")
    wait(max(0s, began + signal_after - farm_time()))
    process.signal(:term)
    wait(timeout)
    expect process.exit_code() == 0
    report = process.stdout()
  })

  report
}

test "a shutdown waits for a pulse that's confirmed after 599 s of its 600" {
  expect stop_during_a_slow_pulse(600s, signal_after: 10s)
    == "A1: 100 g in this run, 100 g of 500 g on 2027-01-06\n"
}

// The claims end at the HTTP client, which has limits of its own. These go up to 17 years, since a
// simulated sleep of 32 never ends.
type Doublings = Int where 2 <= it <= 29
type Percent = Int where 51 <= it <= 100

test "a pulse that's confirmed within the timeout counts as confirmed, however long that is" (
  doublings: Doublings,
  percent: Percent,
) {
  set_time_limit(300s)
  seconds = ((1 << doublings) * percent).ceil_div(100)
  report = stop_during_a_slow_pulse(1s * seconds, signal_after: 0s)
  expect report.starts_with("A1: 100 g in this run, ") and not report.contains("unconfirmed")
}
