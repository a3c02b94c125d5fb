// Scenes in which the ledger isn't where it should be. It's 2027-01-06, and the farm is `one_pen`.
import io
import server/scenarios { HostProcess, Peers, main_host, start_command, wait, write_file }
import ./fake_farm {
  FakeFarm, Pipe, give, make_ledger, one_pen, saved_tally, set_clock, start_feeding, stop_feeding,
  wait_until, with_farm,
}

with scenarios, Peers = FakeFarm { setup: one_pen }

fn from_time(clock_time: Str, scene: fn()) {
  with_farm(Peers.setup, () => {
    set_clock("2027-01-06T{clock_time}Z")
    scene()
  })
}

fn move_folder(from: Path, to: Path) { main_host().run_function(() => io.rename(from, to)) }

fn remove_ledger() { main_host().run_function(() => io.remove_tree("ledger")) }

fn copy_to_ledger(original: Path) {
  make_ledger()
  main_host().run_function(() => {
    for entry in io.list(original) {
      if entry.stat.kind is :file {
        io.copy_file("{original}/{entry.name}", "ledger/{entry.name}")
      }
    }
  })
}

fn stop_with_1(process: HostProcess) {
  process.signal(:term)
  expect process.wait_for_exit(1m) == 1
}

test "a restart with a mistyped ledger brings no second ration" {
  from_time("08:00:00", () => {
    first = start_feeding()
    wait_until("08:01")
    expect Peers.pulses("A1").sum() == 500 and give("--hold A1").exit_code == 0
    stop_feeding(first)

    second = start_command("farm.json --ledger legder")
    wait(1m)
    expect second.exit_code() == 1 and second.stdout() == ""
    expect second.stderr().contains("can't open the ledger")
    expect Peers.pulses("A1").sum() == 500
  })
}

// Plays the scene from 08:20, when a run's ledger has just been moved to "old". It has A1 held, and
// 200 g of hand feed.
fn after_a_move(scene: fn(HostProcess)) {
  from_time("08:05:00", () => {
    expect give("--hold A1").exit_code == 0 and give("--hand-fed A1 --grams 200").exit_code == 0
    wait_until("08:10")
    process = start_feeding()
    wait_until("08:20")
    move_folder("ledger", "old")
    if each(false, true) { make_ledger() }
    scene(process)
  })
}

test "a ledger that's moved away releases no pen, and leaves the day's total unknown" {
  after_a_move(process => {
    wait_until("08:30")
    expect Peers.blown.is_empty() and not process.stderr().contains("released")
    expect process.stderr().count(`"A1": not fed, since the ledger`) == 1
    stop_with_1(process)
    expect process.stdout() == "A1: 0 g in this run, an unknown amount on 2027-01-06, held\n"
    expect not process.stderr().contains("released")
  })
}

test "a run carries on once its ledger is back" {
  after_a_move(process => {
    wait_until("08:25")
    remove_ledger()
    move_folder("old", "ledger")
    wait(5s)
    expect Peers.blown.is_empty() and process.stderr().count("the ledger is back") == 1
    expect give("--release A1").exit_code == 0
    wait_until("08:30")
    stop_feeding(process)
    expect Peers.pulses("A1") == [100, 100, 100] and process.stderr().count("released") == 1
    expect process.stdout()
      == "A1: 300 g in this run, 500 g of 500 g (200 g by hand) on 2027-01-06\n"
  })
}

test "a run whose ledger is replaced by a copy leaves the feeding to a run on that copy" {
  from_time("07:00:00", () => {
    first = start_feeding()
    wait_until("07:59:59")
    while Peers.blown.is_empty() { wait(10ms) }
    expect give("--hold A1").exit_code == 0

    wait_until("08:05")
    move_folder("ledger", "old")
    copy_to_ledger("old")
    second = start_feeding()
    wait_until("08:10")
    expect give("--release A1").exit_code == 0

    wait_until("08:30")
    expect Peers.pulses("A1") == [100, 100, 100, 100, 100]
    stop_with_1(first)
    stop_feeding(second)
    expect first.stdout().starts_with("A1: 100 g in this run, an unknown amount on 2027-01-06")
    expect second.stdout() == "A1: 400 g in this run, 500 g of 500 g on 2027-01-06\n"
  })
}

type StandIn = nothing | empty_folder | copied_folder | plain_file

fn replace_ledger(stand_in: StandIn) {
  move_folder("ledger", "old")
  match stand_in {
    :nothing => {}
    :empty_folder => make_ledger()
    :copied_folder => copy_to_ledger("old")
    :plain_file => write_file("ledger", "")
  }
}

fn stand_in_contents() -> Text {
  main_host().edit_disk(disk => {
    files = disk.files.filter((path, _) => path.starts_with("ledger"))
    "{files} {disk.folders.keys().filter(path => path.starts_with("ledger"))}"
  })
}

type Tenths = Int where 1 <= it <= 30
type Event = hold | release | pipe_becomes(Pipe) | goes_away(StandIn, Tenths)
type Story = List<(Tenths, Event)> where it.size <= 6

test "whenever its ledger is away, and whatever stands in, a run neither feeds nor writes there" (
  story: Story,
  last_stand_in: StandIn?,
) {
  set_time_limit(300s)
  from_time("07:59:56", () => {
    process = start_feeding()
    wait_until("07:59:59")
    var is_held = false, releases = 0
    for (tenths, event) in story {
      wait(100ms * tenths)
      match event {
        :hold | :release => {
          if is_held and event is :release { releases += 1 }
          is_held = event is :hold
          expect give(if is_held { "--hold A1" } else { "--release A1" }).exit_code == 0
        }
        :pipe_becomes(pipe) => Peers.pipes["A1"] = pipe
        :goes_away(stand_in, time) => {
          replace_ledger(stand_in)
          contents = stand_in_contents()
          wait(50ms)  // A pulse may be on its way.
          tries = Peers.blown.size + Peers.refused_at.size
          wait(100ms * time)
          expect Peers.blown.size + Peers.refused_at.size == tries
          expect stand_in_contents() == contents
          remove_ledger()
          move_folder("old", "ledger")
        }
      }
    }

    // Nothing has been lost or counted twice.
    Peers.pipes.clear()
    wait_until("08:03")
    sent = Peers.pulses("A1").sum()
    expect saved_tally("A1", "2027-01-06").fed_grams == sent and (is_held or sent == 500)

    if last_stand_in is some(stand_in) {
      replace_ledger(stand_in)
      stop_with_1(process)
      expect process.stdout().contains(" in this run, an unknown amount on 2027-01-06")
    } else {
      stop_feeding(process)
    }

    expect process.stdout().starts_with("A1: {sent} g")
    expect process.stderr().count("released") <= releases
  })
}

test "a ledger that's deleted and made again is another ledger" {
  from_time("07:59:00", () => {
    process = start_feeding()
    remove_ledger()
    make_ledger()
    wait_until("08:01")
    stop_with_1(process)
    expect Peers.blown.is_empty()
  })
}
