// Scenes of the whole program at work, on the farm that fake_farm.tests describes.
import server/scenarios {
  Peers, move_clock, power_loss, read_file, remove_file, run_command, set_disk_fault, set_peer,
  wait, write_file,
}
import ./fake_farm {
  FakeFarm, Pipe, Probe, farm_time, give, saved_tally, start_feeding, stop_feeding, time_until,
  wait_until, whole_meal, with_farm,
}

with scenarios, Peers = FakeFarm {}

// ## Meals

test "pens that share a blower take turns, and blowers work side by side" {
  with_farm(() => {
    process = start_feeding()
    wait_until("09:00:59")
    expect Peers.blown.is_empty()
    wait_until("09:01:02")
    expect Peers.pulses("A") == [500] and Peers.pulses("B") == [] and Peers.pulses("C") == [500]
    wait_until("09:03")
    expect Peers.blown.map(pulse => copy pulse.pen).filter(pen => pen != "C").join("") == "ABABAB"
    expect ["A", "B", "C"].all(pen => Peers.pulses(pen) == whole_meal)
    stop_feeding(process)
  })
}

test "each day has its own ration, even if the clock goes back to an earlier one" {
  with_farm(() => {
    process = start_feeding()
    wait_until("09:02")
    for (jump, meals) in [(6h, 2), (18h, 3), (-24h, 3), (6h, 3), (24h, 4)] {
      move_clock(jump)
      wait(1m)
      expect Peers.pulses("A").sum() == 1200 * meals
    }

    stop_feeding(process)
  })
}

test "meals, rations and the report go by the farm's own clock" {
  Peers.setup.time_zone = "Pacific/Honolulu"  // It's 23:00 on the day before there.
  for edit pen in Peers.setup.pens { pen.meal_times = ["23:01", "00:01"] }
  with_farm(Peers.setup, () => {
    first = start_feeding()
    wait_until("09:02")
    stop_feeding(first)
    expect first.stdout().contains("A: 1200 g in this run, 1200 g of 2400 g on 2027-02-28\n")

    move_clock(58m)
    second = start_feeding()
    wait_until("10:02")
    stop_feeding(second)
    expect second.stdout().contains("A: 1200 g in this run, 1200 g of 2400 g on 2027-03-01\n")
    expect Peers.pulses("A") == whole_meal + whole_meal
  })
}

test "a meal's window is an hour unless the manager gives another" {
  Peers.setup.meal_window = none
  with_farm(Peers.setup, () => {
    move_clock(time_until("10:00:27"))
    process = start_feeding()
    wait(1m)

    // B's turn would have come at 10:01:02.
    expect Peers.pulses("A") == [500] and Peers.pulses("B") == []
    stop_feeding(process)
  })
}

// Runs the farm, with these meal times, for a minute either side of `end`. The disk is slow just
// before then, so a pulse that's due 2 s before `end` is saved after it.
fn feed_with_a_late_save(meal_times: List<Text>, end: Str) {
  for edit pen in Peers.setup.pens { pen.meal_times = meal_times }
  write_file("farm.json", Peers.setup.farm_file())
  move_clock(time_until(end) - 1m)
  process = start_feeding()
  wait(50s)
  set_disk_fault(:slow(4s))
  wait(10s)
  set_disk_fault(:ok)
  wait(1m)
  stop_feeding(process)
}

// A pen only has a file for the day once a pulse has been saved.
fn was_saved_and_called_off(pen: Str) -> Bool {
  read_file("ledger/2027-03-01.{pen}.json") is not none and saved_tally(pen).fed_grams == 0
}

test "a pulse whose meal closes while it's being saved is neither sent nor counted" {
  Peers.setup.meal_window = 2s
  with_farm(() => {
    feed_with_a_late_save(["09:59:58"], "10:00")
    expect Peers.blown.is_empty() and was_saved_and_called_off("A")
  })
}

test "a pulse whose day ends while it's being saved isn't added to the next day's ration" {
  with_farm(() => {
    feed_with_a_late_save(["23:59:58", "00:00"], "00:00")
    expect ["A", "B", "C"].all(pen => Peers.pulses(pen) == whole_meal)
    expect was_saved_and_called_off("A") and saved_tally("A", "2027-03-02").fed_grams == 1200
  })
}

test "a pulse that's being saved when the next meal begins gives way to that meal" {
  with_farm(() => {
    feed_with_a_late_save(["09:59:58", "10:00"], "10:00")
    expect ["A", "B", "C"].all(pen => Peers.pulses(pen) == whole_meal)
    expect saved_tally("A").fed_grams == 1200
  })
}

// ## Oxygen

test "a pen with a low, old or missing reading waits for a safe one, while the others eat" {
  with_farm(() => {
    Peers.probes["A"] = each(Probe.reads(6.4), Probe.frozen(farm_time()), Probe.dead, Probe.hangs)
    process = start_feeding()
    wait_until("09:03")
    expect Peers.pulses("A") == []
      and Peers.pulses("B") == whole_meal
      and Peers.pulses("C") == whole_meal
    Peers.probes["A"] = :reads(6.5)
    wait_until("09:04")
    expect Peers.pulses("A") == whole_meal
    stop_feeding(process)
  })
}

test "probes are polled as often as the manager asks, and one that hangs holds up no other" {
  // A poll that hangs is given up after 5 s.
  (asked, polls, hung_polls) = each((none, 12, 8), (some(3s), 40, 15), (some(40s), 3, 3))
  Peers.setup.poll_interval = asked
  with_farm(Peers.setup, () => {
    Peers.probes["A"] = :hangs
    process = start_feeding()
    wait(119s)
    expect Peers.polls["B"] == polls and Peers.polls["C"] == polls
    expect Peers.polls["A"] == hung_polls
    stop_feeding(process)
  })
}

test "a safe reading lasts until it's too old, once the probe has died" {
  with_farm(() => {
    process = start_feeding()
    wait_until("09:00:25")
    Peers.probes["A"] = :dead
    wait_until("09:03")
    expect Peers.pulses("A") == [500] and Peers.pulses("B") == whole_meal
    stop_feeding(process)
  })
}

test "a low reading stops a meal midway, and the rest isn't made up after its window" {
  with_farm(() => {
    process = start_feeding()
    wait_until("09:01:02")
    Peers.probes["A"] = :reads(4.0)
    wait_until("09:09")
    Peers.probes.clear()
    wait_until("09:10")
    expect Peers.pulses("A") == [500]
    move_clock(5h + 50m)
    wait(1m)
    expect Peers.pulses("A") == [500] + whole_meal
    stop_feeding(process)
  })
}

test "a low level pauses a pen even if its age makes no sense, and a safe one like it ends no pause" {
  with_farm(() => {
    process = start_feeding()
    wait_until("09:00:45")
    Peers.probes["A"] = :misdates(2.0)
    wait_until("09:01:05")
    Peers.probes["A"] = :misdates(9.0)
    wait_until("09:03")
    expect Peers.pulses("A") == [] and Peers.pulses("B") == whole_meal
    expect process.stderr().count("can't be negative") == 1
    Peers.probes.clear()
    wait_until("09:04")
    expect Peers.pulses("A") == whole_meal
    stop_feeding(process)
  })
}

test "a low reading that arrives while a pulse is being saved still stops it" {
  with_farm(() => {
    process = start_feeding()
    wait_until("09:00:59")
    Peers.probes["C"] = :reads(4.0)
    set_disk_fault(:slow(8s))
    wait_until("09:02")
    expect Peers.pulses("C") == []
    set_disk_fault(:ok)
    Peers.probes.clear()
    wait_until("09:03")
    expect Peers.pulses("C") == whole_meal
    stop_feeding(process)
  })
}

// ## Failures of a blower

test "a refused pulse is retried less and less often, until the meal's window closes" {
  with_farm(() => {
    Peers.pipes["C"] = :jammed
    process = start_feeding()
    wait_until("09:09")
    Peers.pipes.clear()
    wait_until("09:12")
    tries = copy Peers.refused_at
    expect tries.size == 8 and Peers.pulses("C") == []
    for i, gap in [5s, 10s, 20s, 40s, 80s, 120s, 120s] {
      expect gap <= tries[i + 1] - tries[i] <= gap + 1.5s
    }

    stop_feeding(process)
  })
}

test "a confirmed pulse brings the wait back down to 5 s, and an unconfirmed one doesn't" {
  (pipe, wanted) = each((Pipe.clear, 5s), (Pipe.hangs_up, 80s))
  with_farm(() => {
    Peers.pipes["C"] = :jammed
    process = start_feeding()
    wait_until("09:01:20")  // It has been refused three times.
    Peers.pipes["C"] = pipe
    wait_until("09:01:39")
    Peers.pipes["C"] = :jammed
    wait_until("09:04")
    expect Peers.pulses("C") == [500]
    expect wanted <= Peers.refused_at[4] - Peers.refused_at[3] <= wanted + 1.5s
    stop_feeding(process)
  })
}

test "a jammed pipe or a dead blower holds up no other pen, and costs its own no feed" {
  with_farm(() => {
    Peers.pipes["A"] = :jammed
    set_peer("south", :down)
    process = start_feeding()
    wait_until("09:01:20")
    expect Peers.pulses("A") == [] and Peers.pulses("B") == whole_meal and Peers.pulses("C") == []
    Peers.pipes.clear()
    set_peer("south", :ok)
    wait_until("09:03")
    expect Peers.pulses("A") == whole_meal and Peers.pulses("C") == whole_meal
    stop_feeding(process)
  })
}

test "a retry waits for safe oxygen too" {
  with_farm(() => {
    Peers.pipes["C"] = :jammed
    process = start_feeding()
    wait_until("09:01:20")
    Peers.probes["C"] = :reads(4.0)
    Peers.pipes.clear()
    wait_until("09:03")
    expect Peers.pulses("C") == []
    stop_feeding(process)
  })
}

test "an unconfirmed pulse counts as fed, and is waited out before the next pen's" {
  with_farm(() => {
    Peers.pipes["A"] = each(Pipe.hangs_up, Pipe.reports_an_error, Pipe.never_answers)
    process = start_feeding()
    wait_until("09:08")
    expect Peers.pulses("A") == whole_meal and Peers.pulses("B") == whole_meal
    stop_feeding(process)
  })
}

// ## Restarts and the ledger

test "after a power cut in the middle of a pulse, the next run sends just the rest" {
  with_farm(() => {
    _ = start_feeding()
    wait_until("09:01:02")
    power_loss()
    process = start_feeding()
    wait_until("09:03")
    expect ["A", "B", "C"].all(pen => Peers.pulses(pen) == whole_meal)
    stop_feeding(process)
  })
}

test "a refused pulse costs the pen no feed after a power cut either" {
  with_farm(() => {
    Peers.pipes["C"] = :jammed
    _ = start_feeding()
    wait_until("09:01:02")
    power_loss()
    Peers.pipes.clear()
    process = start_feeding()
    wait_until("09:03")
    expect Peers.refused_at.size == 1 and Peers.pulses("C") == whole_meal
    stop_feeding(process)
  })
}

test "a meal that's moved after it was eaten doesn't bring a second ration" {
  with_farm(() => {
    for (first_meal, until) in [("09:01", "09:02"), ("09:03", "09:04"), ("09:05", "09:06")] {
      write_file("farm.json", Peers.setup.farm_file().replace("09:01", first_meal))
      process = start_feeding()
      wait_until(until)
      stop_feeding(process)
    }

    expect Peers.pulses("A") == whole_meal + whole_meal
  })
}

test "nothing is fed while it can't be saved" {
  with_farm(() => {
    process = start_feeding()
    wait_until("09:00:50")
    set_disk_fault(each(:full, :error))
    wait_until("09:02")
    expect Peers.blown.is_empty() and process.stderr().contains("the ledger can't be kept")
    set_disk_fault(:ok)
    wait_until("09:04")
    expect ["A", "B", "C"].all(pen => Peers.pulses(pen) == whole_meal)
    stop_feeding(process)
  })
}

test "a damaged file stops only its own pen, until it's dealt with" {
  with_farm(() => {
    write_file("ledger/2027-03-01.A.json", "oops")
    process = start_feeding()
    wait_until("09:02")
    expect Peers.pulses("A") == [] and Peers.pulses("B") == whole_meal
    expect read_file("ledger/2027-03-01.A.json") == "oops"
    expect process.stderr().count("the ledger can't be kept") == 4  // It waits 5, 10, 20 and 40 s.
    remove_file("ledger/2027-03-01.A.json")
    wait_until("09:04")
    expect Peers.pulses("A") == whole_meal
    stop_feeding(process)
  })
}

test "a second run on the same ledger refuses to start" {
  with_farm(() => {
    process = start_feeding()
    second = run_command("farm.json --ledger ledger")
    expect second.exit_code == 1 and second.stderr.contains("another run")
    stop_feeding(process)
  })
}

test "the status can be seen during a run, and has a running pulse as unconfirmed" {
  with_farm(() => {
    process = start_feeding()
    wait_until("09:01:07")
    expect give("--status").stdout == """
      A: 500 g of 2400 g today
      B: 500 g of 2400 g (500 g unconfirmed) today
      C: 1000 g of 2400 g (500 g unconfirmed) today

      """
    stop_feeding(process)
  })
}

// ## Shutting down

test "a shutdown waits for the running pulses, starts no other, and reports every pen" {
  with_farm(() => {
    Peers.pipes["C"] = :never_answers
    process = start_feeding()
    wait_until("09:01:02")
    process.signal(each(:term, :int, :hup))
    expect process.wait_for_exit(31s) == 0 and Peers.blown.size == 2
    expect process.stdout() == """
      A: 500 g in this run, 500 g of 2400 g on 2027-03-01
      B: 0 g in this run, 0 g of 2400 g on 2027-03-01
      C: 500 g (500 g unconfirmed) in this run, 500 g of 2400 g (500 g unconfirmed) on 2027-03-01

      """
  })
}

test "a pulse that's being saved when the signal comes is neither sent nor counted" {
  with_farm(() => {
    process = start_feeding()
    wait_until("09:00:59")
    set_disk_fault(:slow(2s))
    wait_until("09:01:02")
    stop_feeding(process)
    expect Peers.blown.is_empty()
    expect read_file("ledger/2027-03-01.A.json") is some(saved) and saved.contains(`"fed_grams":0`)
    expect process.stdout().count(": 0 g in this run, 0 g of 2400 g on") == 3
  })
}

test "the report has all of this run's days, and all of today's runs, but no refused pulse" {
  with_farm(() => {
    Peers.pipes["B"] = :jammed
    first = start_feeding()
    wait_until("09:02")
    move_clock(24h)
    wait_until("09:03")
    stop_feeding(first)
    expect first.stdout().contains("A: 2400 g in this run, 1200 g of 2400 g on 2027-03-02\n")
    expect first.stdout().contains("B: 0 g in this run, 0 g of 2400 g on 2027-03-02\n")

    second = start_feeding()
    stop_feeding(second)
    expect second.stdout().contains("A: 0 g in this run, 1200 g of 2400 g on 2027-03-02\n")
  })
}

test "a report that's incomplete or lost ends the run with 1" {
  with_farm(() => {
    unread = start_feeding()
    unread.close_output()
    unread.signal(:term)
    expect unread.wait_for_exit(1m) == 1 and unread.stderr().contains("the report was lost")

    write_file("ledger/2027-03-01.A.json", "oops")
    incomplete = start_feeding()
    incomplete.signal(:term)
    expect incomplete.wait_for_exit(1m) == 1
    expect incomplete.stdout().contains("A: 0 g in this run, an unknown amount on 2027-03-01\n")
  })
}

// ## The log

test "the plan is logged at the start" {
  with_farm(() => {
    process = start_feeding()
    wait_until("09:00:10")
    expect process.stderr().contains(`"A": 1200 g is planned for 09:01:00`)
    stop_feeding(process)
  })
}

test "each pause and each recovery is logged once" {
  with_farm(() => {
    Peers.probes["A"] = :reads(4.0)
    Peers.probes["B"] = :frozen(farm_time())
    Peers.probes["C"] = :dead
    process = start_feeding()
    wait_until("09:02")
    Peers.probes.clear()
    wait_until("09:03")
    stop_feeding(process)

    log = process.stderr()
    expect log.count(`"A": paused, since oxygen is low`) == 1
    expect log.count(`"B": paused, since the oxygen reading is too old`) == 1
    expect log.count(`"C": paused, since there's no oxygen reading yet`) == 1
    expect log.count(`"C": can't read the probe`) == 1
    expect log.count("oxygen is safe") == 4  // B's was also safe at first.
  })
}

test "a meal that ends short is logged once, and a whole one isn't" {
  with_farm(() => {
    Peers.probes["C"] = :dead
    process = start_feeding()
    wait_until("09:01:02")
    Peers.probes["A"] = :reads(4.0)
    wait_until("09:10")
    stop_feeding(process)

    log = process.stderr()
    expect log.contains(`"A": the meal at 09:01:00 ended 700 g short`)
    expect log.contains(`"C": the meal at 09:01:00 ended 1200 g short`)
    expect log.count("g short") == 2
  })
}

test "a meal that passes while the blower is busy with another pen is logged as short" {
  Peers.setup.meal_window = 20s
  Peers.setup.pens[1].meal_times = ["09:01:10", "15:00"]
  with_farm(Peers.setup, () => {
    Peers.pipes["A"] = :never_answers
    process = start_feeding()
    wait_until("09:03")
    stop_feeding(process)
    expect Peers.pulses("B") == []
    expect process.stderr().count(`"B": the meal at 09:01:10 ended 1200 g short`) == 1
  })
}

test "a meal that passes while the blower is busy is logged though a shutdown follows at once" {
  Peers.setup.meal_window = 10s
  Peers.setup.pens[1].meal_times = ["09:01:05", "15:00"]
  with_farm(Peers.setup, () => {
    Peers.pipes["A"] = each(Pipe.slow, Pipe.hangs_up)
    process = start_feeding()
    wait_until("09:01:20")
    stop_feeding(process)
    expect process.stderr().count(`"B": the meal at 09:01:05 ended 1200 g short`) == 1
  })
}
