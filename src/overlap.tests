// Scenes in which commands overlap with each other, or with a run.
import io
import sim
import tasks
import server/scenarios { Peers, check_concurrent, main_host, power_loss, start_command, wait }
import ./fake_farm {
  FakeFarm, Pipe, farm_time, give, saved_tally, start_feeding, stop_feeding, wait_until, whole_meal,
  with_farm,
}
import ./fixtures { moment }

with scenarios, Peers = FakeFarm {}

// Plays the scene as if a process had frozen while it had pen A's lock.
fn with_pen_a_locked(scene: fn()) {
  main_host().run_function(() => {
    io.make_folders("ledger/a.lock")
    _pen_lock = io.lock("ledger/a.lock")
    scene()
  })
}

fn record_hand_feed(grams: Int) { expect give("--hand-fed A --grams {grams}").exit_code == 0 }

test "a hold waits until a pulse that has been cleared has left, but not until it ends" {
  with_farm(() => {
    process = start_feeding()
    wait_until("09:00:59")
    while Peers.pulses("A").is_empty() { wait(10ms) }
    arrived = farm_time()
    expect give("--hold A").exit_code == 0
    expect 50ms <= farm_time() - arrived <= 200ms
    stop_feeding(process)
    expect process.stdout().starts_with("A: 500 g in this run, 500 g of 2400 g on")
  })
}

test "a hold that can't rule out a pulse ends with 1, and leaves the pen held" {
  with_farm(() => {
    with_pen_a_locked(() => {
      hold = start_command("farm.json --ledger ledger --hold A")
      expect hold.wait_for_exit(31s) == 1 and hold.stdout() == ""
      expect hold.stderr().contains("A is held, but a pulse may yet start")
      expect not hold.stderr().contains("can't save")
      expect give("--status").stdout.starts_with("A: 0 g of 2400 g today, held\n")
    })
  })
}

test "a command that's stuck stops no run from starting, and holds up only its own pen" {
  with_farm(() => {
    with_pen_a_locked(() => {
      _ = start_feeding()
      wait_until("09:01:30")
      expect Peers.pulses("A") == [] and saved_tally("A").fed_grams == 0
      expect Peers.pulses("B") == whole_meal and Peers.pulses("C") == whole_meal
    })

    wait_until("09:03")
    expect Peers.pulses("A") == whole_meal
  })
}

test "hand feed that can't have its turn ends with 1, and isn't recorded" {
  with_farm(() => {
    with_pen_a_locked(() => {
      entry = start_command("farm.json --ledger ledger --hand-fed A --grams 5")
      expect entry.wait_for_exit(31s) == 1 and entry.stdout() == ""
      expect give("--status").stdout.starts_with("A: 0 g of 2400 g today\n")
    })
  })
}

test "two changes at once act as one after the other" {
  (first, second) = each(
    ("--hand-fed A --grams 1", "--hand-fed a --grams 20"),
    ("--hand-fed A --grams 1", "--hold A"),
    ("--hold A", "--hold A"),
    ("--hold A", "--release A"),
    ("--release A", "--hold A"),
  )

  with_farm(() => {
    check_concurrent(
      "farm.json --ledger ledger {first}",
      "farm.json --ledger ledger {second}",
      reads: ["farm.json --ledger ledger --status"],
    )
  })
}

test "a take-back and another change at once act as one after the other" {
  take_back = "--take-back A --grams 60"
  (first, second) = each(
    (take_back, "--take-back a --grams 7"),
    (take_back, "--take-back a --grams 70"),  // There's only enough for one of them.
    (take_back, "--hand-fed A --grams 1"),
    ("--hand-fed A --grams 1", take_back),
    (take_back, "--hold A"),
  )

  with_farm(() => {
    record_hand_feed(100)
    check_concurrent(
      "farm.json --ledger ledger {first}",
      "farm.json --ledger ledger {second}",
      reads: ["farm.json --ledger ledger --status"],
    )
  })
}

test "a take-back that can't have its turn ends with 1, and takes nothing" {
  with_farm(() => {
    record_hand_feed(100)
    with_pen_a_locked(() => {
      take_back = start_command("farm.json --ledger ledger --take-back A --grams 5")
      expect take_back.wait_for_exit(31s) == 1 and take_back.stdout() == ""
      expect give("--status").stdout.starts_with("A: 100 g of 2400 g (100 g by hand) today\n")
    })
  })
}

test "a run starts, whatever a command is in the middle of" {
  set_time_limit(300s)
  command = each("--status", "--hold A", "--hand-fed A --grams 1")
  with_farm(() => {
    (result, process) =
      simulate(only: [], () => tasks.all(() => give(command), () => start_feeding()))
    wait(10s)
    expect result.exit_code == 0
    stop_feeding(process)
  })
}

// Hand feed, and when its command had succeeded. What's taken back is negative, and may be sent
// from when its command began.
data Entry { grams: Int, at: Moment, is_in_meal: Bool }

fn has_meal_begun() -> Bool { farm_time() >= moment("2027-03-01T09:01:00Z") }

fn feed_by_hand(grams: Int) -> Entry {
  is_in_meal = has_meal_begun()
  record_hand_feed(grams)
  Entry { grams, at: farm_time(), is_in_meal }
}

// It has to succeed exactly when the entries have that much.
fn try_take_back(grams: Int, edit entries: List<Entry>) {
  at = farm_time() - 1ms  // A pulse may follow within the same millisecond.
  is_covered = grams <= entries.sum(entry => entry.grams)
  expect give("--take-back A --grams {grams}").exit_code == if is_covered { 0 } else { 1 }
  if not is_covered { return }

  off_meal = min(grams, entries.filter(entry => entry.is_in_meal).sum(entry => entry.grams))
  entries.push(Entry { grams: -off_meal, at, is_in_meal: true })
  entries.push(Entry { grams: off_meal - grams, at, is_in_meal: false })
}

// What the meal and the ration lack, with these entries and no pulses.
fn room_beside(entries: [Entry]) -> Int {
  in_meal = entries.sum(entry => if entry.is_in_meal { entry.grams } else { 0 })
  min(1200 - in_meal, 2400 - entries.sum(entry => entry.grams))
}

// No pulse has taken pen A past its meal or its ration, with the feed that had been recorded before
// it.
fn expect_room_for_each_pulse(entries: [Entry]) {
  var sent = 0
  for pulse in Peers.blown.filter(pulse => pulse.pen == "A") {
    sent += pulse.grams
    expect sent <= room_beside(entries.filter(entry => entry.at < pulse.at))
  }
}

test "however several entries and a run's pulses overlap, each is counted once" {
  set_time_limit(300s)
  with_farm(() => {
    Peers.pipes["A"] = :instant
    Peers.probes["B"] = :reads(4.0)
    process = start_feeding()
    wait_until("09:01:00")
    entries = simulate(only: [], () => {
      sim.set_max_delay(2s)
      tasks.map([1, 20, 300], grams => feed_by_hand(grams))
    })

    wait(1m)
    stop_feeding(process)
    expect_room_for_each_pulse(entries)
    sent = Peers.pulses("A").sum()
    expect sent + 321 >= 1200
      and process.stdout().starts_with(
        "A: {sent} g in this run, {sent + 321} g of 2400 g (321 g by hand) on 2027-03-01\n"
      )
  })
}

test "however several take-backs and a run's pulses overlap, each is counted once" {
  set_time_limit(300s)
  with_farm(() => {
    Peers.pipes["A"] = :instant
    Peers.probes["B"] = :reads(4.0)
    record_hand_feed(2000)
    process = start_feeding()
    wait_until("09:01:00")
    results = simulate(only: [], () => {
      sim.set_max_delay(2s)
      tasks.map([1, 20, 300], grams => give("--take-back A --grams {grams}"))
    })

    wait(1m)
    stop_feeding(process)
    expect results.all(result => result.exit_code == 0) and Peers.pulses("A").sum() == 721
    expect process.stdout()
      .starts_with("A: 721 g in this run, 2400 g of 2400 g (1679 g by hand) on 2027-03-01\n")
  })
}

type Tenths = Int where 1 <= it <= 100
type Handful = Int where 1 <= it <= 600

type Event =
  | hold
  | release
  | hand_feed(Handful)
  | take_back(Handful)
  | pipe_becomes(Pipe)
  | restart
  | kill
  | power_cut

type Story = List<(Tenths, Event)> where it.size <= 8

test "through any commands, crashes and restarts, no pulse passes a hold or ignores hand feed" (
  story: Story,
) {
  set_time_limit(300s)
  Peers.setup.pulse_timeout = 6s
  Peers.setup.pens[0].pulse_grams = 200
  with_farm(Peers.setup, () => {
    var process = start_feeding(), entries = List<Entry>()
    var pulses_at_hold: Int? = none
    wait_until("09:00:58")
    for (tenths, event) in story {
      wait(100ms * tenths)
      expect Peers.pulses("A").size == (pulses_at_hold else Peers.pulses("A").size)
      match event {
        :hold => {
          expect give("--hold A").exit_code == 0
          pulses_at_hold = Peers.pulses("A").size
        }
        :release => {
          expect give("--release A").exit_code == 0
          pulses_at_hold = none
        }
        :hand_feed(grams) => entries.push(feed_by_hand(grams))
        :take_back(grams) => try_take_back(grams, edit entries)
        :pipe_becomes(pipe) => Peers.pipes["A"] = pipe
        :restart => stop_feeding(process)
        :kill => process.signal(:kill)
        :power_cut => power_loss()
      }

      if event is :restart | :kill | :power_cut { process = start_feeding() }
    }

    Peers.pipes.clear()
    wait_until("09:05")
    stop_feeding(process)
    expect Peers.pulses("A").size == (pulses_at_hold else Peers.pulses("A").size)
    expect_room_for_each_pulse(entries)

    // A crash can come between counting a pulse and sending it.
    (counted, by_hand) = (saved_tally("A").fed_grams, entries.sum(entry => entry.grams))
    crashes = story.count(((_, event)) => event is :kill | :power_cut)
    expect 0 <= counted - Peers.pulses("A").sum() <= 200 * crashes
    expect pulses_at_hold is not none or counted >= room_beside(entries)
    expect saved_tally("B").fed_grams == 1200

    line = give("--status").stdout.lines()[0]
    expect line.starts_with("A: {counted + by_hand} g of 2400 g")
    expect by_hand == 0 or line.contains("{by_hand} g by hand)")
    expect line.ends_with(", held") == (pulses_at_hold is not none)
  })
}
