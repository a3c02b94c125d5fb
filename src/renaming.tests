// Scenes in which a pen's name changes between runs. It's 2027-01-06, and each pen has 500 g a day,
// in one meal that lasts all day. The fake farm fails any scene in which a pen gets more.
import server/scenarios { HostProcess, Peers, power_loss, read_file, wait, write_file }
import ./fake_farm {
  FakeFarm, Pipe, all_day_farm, set_clock, start_feeding, stop_feeding, with_farm,
}
import ./fixtures { count_json }

with scenarios, Peers = FakeFarm {}

fn on_january_6(scene: fn()) {
  with_farm(() => {
    set_clock("2027-01-06T09:00:00Z")
    scene()
  })
}

// Runs the farm file until its feeding is over.
fn run_file(farm_file: Str, exit_code: Int = 0) -> HostProcess {
  write_file("farm.json", farm_file)
  process = start_feeding()
  wait(90s)
  process.signal(:term)
  expect process.wait_for_exit(1m) == exit_code
  process
}

fn run_pens(names: [Str], exit_code: Int = 0) -> HostProcess {
  Peers.setup = all_day_farm(names)
  run_file(Peers.setup.farm_file(), exit_code)
}

test "a pen whose name changes case gets no second ration" {
  on_january_6(() => {
    expect run_pens(["A1"]).stdout() == "A1: 500 g in this run, 500 g of 500 g on 2027-01-06\n"
    expect run_pens(["a1"]).stdout() == "a1: 0 g in this run, 500 g of 500 g on 2027-01-06\n"
    expect Peers.blown.size == 5
  })
}

test "a day that the ledger has under several spellings is added up, and counted once" {
  on_january_6(() => {
    write_file("ledger/2027-01-06.A1.json", count_json(300, 200, [("00:00:00", 300)]))
    write_file("ledger/2027-01-06.a1.json", count_json(100, 100, [("00:00:00", 100)]))
    second = run_pens(["a1"])
    expect second.stdout()
      == "a1: 100 g in this run, 500 g of 500 g (100 g unconfirmed) on 2027-01-06\n"
    expect second.stderr().contains(`"a1": a pulse of 100 g was confirmed`)
    expect run_pens(["A1"]).stdout()
      == "A1: 0 g in this run, 500 g of 500 g (100 g unconfirmed) on 2027-01-06\n"
    expect Peers.pulses("a1") == [100] and Peers.pulses("A1") == []
  })
}

test "a damaged file stops its pen under any spelling, and no other pen" {
  on_january_6(() => {
    write_file("ledger/2027-01-06.A1.json", "\{")
    process = run_pens(["a1", "B7"], exit_code: 1)
    expect process.stderr().contains(`"2027-01-06.A1.json" is damaged`)
    expect Peers.pulses("a1") == [] and read_file("ledger/2027-01-06.A1.json") == "\{"
    expect process.stdout() == """
      a1: 0 g in this run, an unknown amount on 2027-01-06
      B7: 500 g in this run, 500 g of 500 g on 2027-01-06

      """
  })
}

test "any other new name is a new pen, even with the same probe and blower" {
  on_january_6(() => {
    _ = run_pens(["A1"])
    Peers.setup = all_day_farm(["A1", "B7"])
    renamed = all_day_farm(["A1"]).farm_file().replace(`"A1"`, `"B7"`)
    expect run_file(renamed).stdout() == "B7: 500 g in this run, 500 g of 500 g on 2027-01-06\n"
  })
}

data Run {
  has_capital_a: Bool,
  has_capital_b: Bool,
  seconds: RunSeconds,
  pipe: Pipe,
  loses_power: Bool,
}

type RunSeconds = Int where 30 <= it <= 50  // The first pulse comes after 30 s.
type Runs = List<Run> where it.size <= 4

test "however its name is capitalized from run to run, a pen gets one ration" (runs: Runs) {
  set_time_limit(300s)
  on_january_6(() => {
    for run in runs {
      name =
        "{if run.has_capital_a { "A" } else { "a" }}{if run.has_capital_b { "B" } else { "b" }}"
      Peers.setup = all_day_farm([name])
      Peers.pipes[name] = run.pipe
      write_file("farm.json", Peers.setup.farm_file())
      process = start_feeding()
      wait(1s * run.seconds)
      if run.loses_power { power_loss() } else { stop_feeding(process) }
    }

    Peers.pipes.clear()
    expect run_pens(["aB"]).stdout().contains(" in this run, 500 g of 500 g")

    // A power cut can come between counting a pulse and sending it.
    sent = Peers.blown.sum(pulse => pulse.grams)
    expect 500 - 100 * runs.count(run => run.loses_power) <= sent <= 500
  })
}
