// Runs the whole program through a meal under generated faults: kills, power cuts, a failing disk,
// and calls that are lost or late. The fake farm checks the ration and the blowers at every pulse.
import time { TimeOfDay }
import server/scenarios { HostProcess, Peers, power_loss, wait }
import ./fake_farm {
  FakeFarm, Pipe, farm_time, saved_tally, start_feeding, stop_feeding, wait_until, with_farm,
}

with scenarios, Peers = FakeFarm {}

data Amount { fed: Int, unconfirmed: Int }
data Reported { run: Amount, today: Amount? }

// Reads text that begins with "1200 g", and may go on to say "(500 g unconfirmed)".
fn parse_amount(text: Str) -> Amount? {
  (_, doubt) = text.cut('(')
  unconfirmed = if doubt is some(rest) { try rest.cut(' ').0.to_int() } else { 0 }
  Amount { fed: try text.trim().cut(' ').0.to_int(), unconfirmed }
}

fn reported(process: HostProcess, pen: Str) -> Reported {
  report = process.stdout()
  [line] = report.lines().filter_map(line => line.strip_prefix("{pen}: "))
    else panic("the report should have one line for each pen")
  (run, today) = line.cut(',')
  Reported {
    run: parse_amount(run) else panic("a line with no amount"),
    today: parse_amount(today else panic("a line with no second part")),
  }
}

// What the pen's blower has sent it, leaving out the farm's first `earlier` pulses.
fn blown_since(earlier: Int, pen: Str) -> Amount {
  pulses = Peers.blown[earlier..].filter(pulse => pulse.pen == pen)
  Amount {
    fed: pulses.sum(pulse => pulse.grams),
    unconfirmed: pulses.sum(pulse => if pulse.is_confirmed { 0 } else { pulse.grams }),
  }
}

// Stops a run that began after `earlier` pulses, and that no generated fault has touched. Its
// report has to give exactly what the blowers have sent since, and what the ledger has for the day.
fn stop_and_check_report(process: HostProcess, earlier: Int) {
  stop_feeding(process)
  for pen in ["A", "B", "C"] {
    tally = saved_tally(pen)
    today = Amount { fed: tally.fed_grams, unconfirmed: tally.unconfirmed_grams() }
    expect reported(process, pen) == Reported { run: blown_since(earlier, pen), today }
    expect blown_since(0, pen).fed <= today.fed
  }
}

// A lost call can leave a pulse in doubt though it never went out, so this report has a range.
fn check_report_after_faults(process: HostProcess) {
  if process.stderr().contains("the report was lost") {
    expect process.exit_code() == 1
    return
  }

  expect process.exit_code() == if process.stdout().contains("an unknown amount") { 1 } else { 0 }
  for pen in ["A", "B", "C"] {
    (report, sent) = (reported(process, pen), Peers.pulses(pen).sum())
    expect report.run.fed - report.run.unconfirmed <= sent <= report.run.fed
    if report.today is some(today) { expect today == report.run }
  }
}

test "whatever fails, all feed is counted and reported, and no pen is overfed or fed without oxygen" {
  set_time_limit(300s)
  with_farm(() => {
    Peers.probes["C"] = :reads(4.0)
    first = start_feeding()
    wait_until("09:00:59")
    simulate(() => {
      wait(14s)
      first.signal(:term)
      _ = first.wait_for_exit(2m)
    })

    // A pulse of the first run may arrive late, while the second is still waiting it out.
    second = start_feeding()
    wait(29.8s)
    if first.exit_code() != 137 { check_report_after_faults(first) }  // It wasn't killed.
    earlier = Peers.blown.size
    wait(30.2s)
    stop_and_check_report(second, earlier)

    expect Peers.pulses("C") == []
    for pen in ["A", "B"] {
      tally = saved_tally(pen)
      expect tally.confirmed_grams <= Peers.pulses(pen).sum() <= tally.fed_grams <= 1200
    }
  })
}

table PenName | text: Str {
  a           | "A"
  b           | "B"
  c           | "C"
}

type Pause = Int where 0 <= it <= 20

type Event =
  | oxygen_falls(PenName)
  | probe_freezes(PenName)
  | probe_dies(PenName)
  | probe_hangs(PenName)
  | probe_recovers(PenName)
  | pipe_becomes(PenName, Pipe)
  | restart
  | power_cut

type Story = List<(Pause, Event)> where it.size <= 8

test "after any mix of troubles, each pen has had exactly its meal, as the reports say" (
  story: Story,
) {
  set_time_limit(300s)
  with_farm(() => {
    var process = start_feeding(), earlier = 0
    wait_until("09:00:45")
    for (seconds, event) in story {
      wait(1s * seconds)
      match event {
        :oxygen_falls(pen) => Peers.probes[pen.text] = :reads(4.0)
        :probe_freezes(pen) => Peers.probes[pen.text] = :frozen(farm_time())
        :probe_dies(pen) => Peers.probes[pen.text] = :dead
        :probe_hangs(pen) => Peers.probes[pen.text] = :hangs
        :probe_recovers(pen) => Peers.probes[pen.text] = :reads(9.0)
        :pipe_becomes(pen, pipe) => Peers.pipes[pen.text] = pipe
        :restart => {
          stop_and_check_report(process, earlier)
          process = start_feeding()
          earlier = Peers.blown.size
        }
        :power_cut => {
          power_loss()
          process = start_feeding()
          earlier = Peers.blown.size
        }
      }
    }

    Peers.probes.clear()
    Peers.pipes.clear()
    wait_until("09:09")
    stop_and_check_report(process, earlier)

    expect Peers.blown.all(pulse => pulse.had_oxygen)
    had_power_cut = story.any(((_, event)) => event is :power_cut)
    for pen in PenName.all {
      expect saved_tally(pen.text).fed_grams == 1200

      // A power cut can come between counting a pulse and sending it.
      sent = Peers.pulses(pen.text).sum()
      expect if had_power_cut { sent <= 1200 } else { sent == 1200 }
    }
  })
}

type SecondsPastNine = Int where 1 <= it <= 120
type MealStarts = Set<SecondsPastNine> where 1 <= it.size <= 3
type WindowSeconds = Int where 1 <= it <= 40

test "each meal that ends short is logged once, with what it lacks, however busy its blower is" (
  starts: MealStarts,
  window: WindowSeconds,
  pipe: Pipe,
) {
  set_time_limit(300s)
  times = starts.keys().map(start => TimeOfDay.from_ms_since_midnight((9h + 1s * start).ms()))
  Peers.setup.meal_window = 1s * window
  Peers.setup.pens[1].meal_times = times.map(at => "{at}")
  Peers.setup.pens[1].daily_ration = 1200 * times.size
  with_farm(Peers.setup, () => {
    Peers.pipes["A"] = pipe
    process = start_feeding()
    wait_until("09:04")
    stop_feeding(process)

    log = process.stderr()
    for at in times {
      (line, missed) = ("\"B\": the meal at {at} ended", 1200 - saved_tally("B").fed_at(at))
      expect log.count(line) == if missed > 0 { 1 } else { 0 }
      expect missed == 0 or log.contains("{line} {missed} g short")
    }
  })
}

test "a run has logged each meal that ended short before it did, and no other, whenever it's stopped" (
  starts: MealStarts,
  window: WindowSeconds,
  pipe: Pipe,
  stop: SecondsPastNine,
) {
  set_time_limit(300s)
  times = starts.keys().map(start => TimeOfDay.from_ms_since_midnight((9h + 1s * start).ms()))
  Peers.setup.meal_window = 1s * window
  Peers.setup.pens[0].meal_times = ["09:00:30", "15:00"]
  Peers.setup.pens[1].meal_times = times.map(at => "{at}")
  Peers.setup.pens[1].daily_ration = 1200 * times.size
  with_farm(Peers.setup, () => {
    Peers.pipes["A"] = pipe
    nine = farm_time()
    process = start_feeding()
    wait(1s * stop)
    stop_feeding(process)

    for i, start in starts.keys() {
      next = starts.keys().filter(other => other > start).min() else start + window
      end = nine + 1s * min(next, start + window)
      is_short = end <= farm_time() and saved_tally("B").fed_at(times[i]) < 1200
      expect process.stderr().count("\"B\": the meal at {times[i]} ended")
        == if is_short { 1 } else { 0 }
    }
  })
}
