// Scenes of how oxygen pauses end, and how they're logged. The farm is `one_pen`.
import server/scenarios { HostProcess, Peers, wait }
import ./fake_farm {
  FakeFarm, Probe, farm_time, give, one_pen, set_clock, start_feeding, stop_feeding, wait_until,
  with_farm,
}

with scenarios, Peers = FakeFarm { setup: one_pen }

// Plays the scene from just after a run's first poll, 20 s before the meal.
fn after_first_poll(probe: Probe, scene: fn(HostProcess)) {
  with_farm(Peers.setup, () => {
    set_clock("2027-01-06T07:59:40Z")
    Peers.probes["A1"] = probe
    scene(start_feeding())
  })
}

test "after a low level with no usable age, only a measurement from after it came ends the pause" {
  low = Probe.says(2.0, each(none, some(-200ms)))
  after_first_poll(:says(8.4, 30s), process => {
    wait(5s)
    for probe in [low, :says(8.4, 50s), :says(8.4, 25s)] {
      Peers.probes["A1"] = probe
      wait(10s)
    }

    Peers.probes["A1"] = :says(8.4, 5s)
    wait_until("08:00:20")
    expect Peers.blown.is_empty()
    wait(10s)
    expect Peers.pulses("A1") == [100, 100, 100, 100, 100]
    stop_feeding(process)
    expect process.stderr().count("paused") == 1
  })
}

type AgeSeconds = Int where 0 <= it <= 20
type DelaySeconds = Int where 0 <= it <= 4
type GivenAge = exact(AgeSeconds) | missing | negative | absurd
data Reply { is_low: Bool, age: GivenAge, delay: DelaySeconds }
type Replies = List<Reply> where it.size <= 6

// What the probe told the run. `measured` is none if its age was of no use.
data Told { is_low: Bool, measured: Moment?, answered: Moment }

fn answer_next_poll(reply: Reply) -> Told {
  age: Duration? = match reply.age {
    :exact(seconds) => 1s * seconds
    :missing => none
    :negative => -200ms
    :absurd => 1s * Int(u32.max_value())
  }

  Peers.probes["A1"] = :says(if reply.is_low { 2.0 } else { 8.4 }, age)
  Peers.probe_delay = 1s * reply.delay
  polls = Peers.polls["A1"]
  while Peers.polls["A1"] == polls { wait(500ms) }

  answered = Peers.last_answer
  measured = if reply.age is :exact(seconds) { some(answered - 1s * seconds) } else { none }
  Told { is_low: reply.is_low, measured, answered }
}

// The run has heard of a safe measurement that's fresh, and is from after each low one. A reply and
// a pulse may cross on the network.
fn may_feed(told: [Told], now: Moment) -> Bool {
  lows = told.filter(one => one.is_low and one.answered < now - 100ms)
  told.any(safe => {
    not safe.is_low
      and safe.answered <= now
      and safe.measured is some(measured)
      and now - measured <= 15.1s
      and lows.all(low => measured > (low.measured else low.answered))
  })
}

fn check_pulses_against(replies: [Reply]) {
  Peers.setup.poll_interval = 3s
  Peers.setup.pens[0].max_reading_age = 15s
  Peers.setup.pens[0].daily_ration = 100_000
  after_first_poll(:dead, process => {
    wait_until("08:00")
    var told = List<Told>()
    for reply in replies { told.push(answer_next_poll(reply)) }
    told.push(answer_next_poll(Reply { is_low: false, age: :exact(0), delay: 0 }))
    wait(2s)
    stop_feeding(process)
    expect Peers.blown.all(pulse => may_feed(told, pulse.at))
    expect Peers.blown.any(pulse => pulse.at > Peers.last_answer)  // Each pause can end.
  })
}

test "whatever a probe says, each pulse has a fresh, safe measurement from after every low one" (
  replies: Replies,
) {
  set_time_limit(300s)
  check_pulses_against(replies)
}

test "a probe's slow reply doesn't make a low level seem older than a safe one" {
  check_pulses_against([
    Reply { is_low: true, age: :exact(0), delay: 4 },
    Reply { is_low: false, age: :exact(5), delay: 0 },
  ])
}

// ## The log

const safe_line = `"A1": oxygen is safe`
const too_old_line = `"A1": paused, since the oxygen reading is too old`

fn oxygen_lines(process: HostProcess) -> List<Text> {
  log = process.stderr()
  log.lines().filter(line => line.contains("oxygen")).map(line => "{line}")
}

test "a pause between two polls is logged, and so is its end" {
  Peers.setup.meal_window = 60s
  Peers.setup.pens[0].daily_ration = 3000
  after_first_poll(:says(8.4, 58s), process => {
    wait_until("07:59:59")
    var wanted: List<Text> = [safe_line]
    wait(2s)
    for _ in 0..6 {
      expect oxygen_lines(process) == wanted
      wait(8s)
      wanted.push(too_old_line)
      expect oxygen_lines(process) == wanted
      wait(2s)
      wanted.push(safe_line)
    }

    wait(1m)
    stop_feeding(process)
    expect oxygen_lines(process) == wanted
    missed = 3000 - Peers.pulses("A1").sum()
    expect process.stderr().count("the meal at 08:00:00 ended {missed} g short") == 1
  })
}

type PollSeconds = Int where 1 <= it <= 12
type SecondsLeft = Int where -1 <= it <= 12
type PulseCount = Int where 1 <= it <= 30

test "whenever oxygen keeps a pen waiting, the log says so, and it never repeats itself" (
  poll: PollSeconds,
  fresh_for: SecondsLeft,
  pulse_count: PulseCount,
) {
  set_time_limit(300s)
  Peers.setup.poll_interval = 1s * poll
  Peers.setup.pens[0].daily_ration = 100 * pulse_count
  after_first_poll(:says(8.4, 60s - 1s * fresh_for), process => {
    wait_until("08:00")
    var last_activity = farm_time()
    for _ in 0..60 {
      wait(500ms)
      if Peers.blown.size == pulse_count { break }
      if Peers.blown.last() is some(pulse) { last_activity = max(last_activity, pulse.at + 1s) }

      // An idle blower looks for work once a second.
      (now, last_line) = (farm_time(), oxygen_lines(process).last())
      fresh_until = Peers.last_answer + 1s * fresh_for
      if now > max(last_activity, fresh_until) + 1.1s { expect last_line == too_old_line }
      if Peers.last_answer + 100ms < now < fresh_until - 100ms { expect last_line == safe_line }
    }

    stop_feeding(process)
    lines = oxygen_lines(process)
    expect every i in 1..lines.size { lines[i] != lines[i - 1] }
  })
}

test "a pause between polls isn't logged if it keeps back no pulse" {
  after_first_poll(:says(8.4, 58s), process => {
    expect give(each("--hold A1", "--hand-fed A1 --grams 500")).exit_code == 0
    wait_until("08:01")
    stop_feeding(process)
    expect oxygen_lines(process) == [safe_line]
  })
}
