// Plays a farm's devices for the real main, on a simulated network, disk and clock.
//
// A scene begins at 09:00 UTC on 2027-03-01. Unless it has a Setup of its own, pens A and B share
// the blower "north", and pen C has "south". Each has meals of 1,200 g at 09:01 and 15:00, in
// pulses of 500 g.
import io
import json
import server/scenarios {
  CommandResult, FakeResponse, HostProcess, PeerRequest, Peers, checkpoint, main_host, move_clock,
  peer_address, read_file, run_command, start_command, wait,
}
import time
import tzdata
import ./fixtures { moment }
import ./main
import ./ration { Tally }

pub data PenSetup {
  name: Text,
  blower: Text,
  meal_times: List<Text> = ["09:01", "15:00"],
  pulse_grams: Int = 500,
  daily_ration: Int = 2400,
  min_oxygen: F64 = 6.5,
  max_reading_age: Duration = 45s,
}

// What the manager asks for. The farm file is written from this, and the devices judge by it. A
// setting that's none is left to its default.
pub data Setup {
  time_zone: Text = "UTC",
  meal_window: Duration? = 8m,
  poll_interval: Duration? = none,
  pulse_timeout: Duration? = none,
  pulse_time: Duration = 5s,  // how long a pulse takes through a clear pipe
  pens: List<PenSetup> = [
    PenSetup { name: "A", blower: "north" },
    PenSetup { name: "B", blower: "north" },
    PenSetup { name: "C", blower: "south" },
  ],
}

// The pulses of one meal of pen A, B or C.
pub const whole_meal: List<Int> = [500, 500, 200]

// A farm whose only pen has one meal, of five quick pulses.
pub const one_pen = Setup {
  meal_window: 1h,
  pulse_timeout: 3s,
  pulse_time: 1s,
  pens: [
    PenSetup {
      name: "A1",
      blower: "north",
      meal_times: ["08:00"],
      pulse_grams: 100,
      daily_ration: 500,
      max_reading_age: 60s,
    },
  ],
}

// A farm whose pens share a blower. Each has 500 g a day, in one meal that lasts all day.
pub fn all_day_farm(names: [Str]) -> Setup {
  pens = names.map(name => PenSetup {
    name,
    blower: "north",
    meal_times: ["00:00"],
    pulse_grams: 100,
    daily_ration: 500,
  })

  Setup { meal_window: 24h, pens }
}

fn Setup.pen(self, name: Str) -> PenSetup {
  @pens.first_where(pen => pen.name == name) else panic("a pen that the farm doesn't have")
}

pub type Probe =
  | reads(F64)
  | lags(by: Duration)
  | frozen(since: Moment)
  | misdates(F64)
  | says(F64, age: Duration?)  // Its age is as of its answer.
  | dead
  | hangs

// What a blower does with a pen's pulses. All but `jammed` send the pellets.
pub type Pipe = clear | instant | slow | jammed | hangs_up | reports_an_error | never_answers

pub data Blown { pen: Text, grams: Int, at: Moment, had_oxygen: Bool, is_confirmed: Bool }

const time_in_transit = 100ms  // A reading and a pulse may cross on the network.

pub shared type FakeFarm {
  pub setup: Setup = Setup {},
  pub pipes: Map<Text, Pipe> = Map(),        // A pipe that isn't listed is clear.
  pub polls: Map<Text, Int> = Map(),         // how many each probe has had
  pub probe_delay: Duration = 0s,            // how long a probe takes to answer
  pub last_answer: Moment = Moment.epoch(),  // when the latest poll is answered
  pub refused_at: List<Moment> = [],
  pub blown: List<Blown> = [],
  pub safe_until: Map<Text, Moment> = Map(),  // by the last reading that each probe gave
  pub busy_until: Map<Text, MonotonicTime> = Map(),
  pub probes: Map<Text, Probe> = Map(),  // A probe that isn't listed reads 9 mg/L.
}

pub FakeFarm is Peers {
  fn respond(edit self, request: PeerRequest) -> FakeResponse {
    match request.route {
      ["GET", pen] => @answer_poll(pen, request.at)
      ["POST", "pulse"] => @answer_pulse(request)
      else => panic("a call that no device knows")
    }
  }
}

fn FakeFarm.answer_poll(edit self, pen: Str, now: Moment) -> FakeResponse {
  @polls.increment(pen)
  @last_answer = now + @probe_delay
  (level, age): (F64, Duration?) = match @probes.get(pen) else Probe.reads(9.0) {
    :reads(level) => (level, 0s)
    :lags(by) => (9.0, by)
    :frozen(since) => (9.0, now - since)
    :misdates(level) => (level, -10ms)  // Its own clock has just been set back.
    :says(level, age) => (level, age)
    :dead => return FakeResponse { status: 500 }
    :hangs => return FakeResponse { delay_ms: 1h.ms() }
  }

  wanted = @setup.pen(pen)
  @safe_until[pen] = if level >= wanted.min_oxygen and age is some(known) {
    @last_answer - known + wanted.max_reading_age
  } else {
    now
  }

  dating = age.map(known => ", \"age_seconds\": {known.float_seconds()}") else ""
  FakeResponse { body: "\{\"mg_per_l\": {level}{dating}\}", delay_ms: @probe_delay.ms() }
}

fn FakeFarm.answer_pulse(edit self, request: PeerRequest) -> FakeResponse {
  (pen, now) = (request.text_at("pen"), Clock.monotonic())
  (wanted, grams) = (@setup.pen(pen), request.int_at("grams"))
  expect request.peer == wanted.blower and 1 <= grams <= wanted.pulse_grams
  expect now >= (@busy_until.get(request.peer) else now)  // A blower serves one pen at a time.
  pipe = @pipes.get(pen) else Pipe.clear
  if pipe is :jammed {
    @refused_at.push(request.at)
    return FakeResponse { status: 409 }
  }

  // A pulse that's slow or goes wrong takes nearly all the time that it's allowed.
  duration = match pipe {
    :clear => @setup.pulse_time
    :instant => 0s
    else => (@setup.pulse_timeout else 30s) - 1s
  }

  @busy_until[request.peer] = now + duration
  had_oxygen = @safe_until.get(pen) is some(end) and request.at <= end + time_in_transit
  is_confirmed = pipe is :clear | :instant | :slow
  @blown.push(Blown { pen, grams, at: request.at, had_oxygen, is_confirmed })

  local = tzdata.load(@setup.time_zone) else panic("no such zone")
  date = local.to_local(request.at).date
  today = @blown.filter(pulse => {
    pulse.pen.equals_no_case_ascii(pen) and local.to_local(pulse.at).date == date
  })

  // No pen gets more than its ration, however its name is capitalized.
  expect today.sum(pulse => pulse.grams) <= wanted.daily_ration
  match pipe {
    :hangs_up => FakeResponse { status: 0 }
    :reports_an_error => FakeResponse { status: 500 }
    :never_answers => FakeResponse { delay_ms: 1h.ms() }
    :clear | :instant | :slow | :jammed => FakeResponse { delay_ms: duration.ms() }
  }
}

// The size of each pulse that has gone out to this pen.
pub fn FakeFarm.pulses(self, pen: Str) -> List<Int> {
  @blown.filter(pulse => pulse.pen == pen).map(pulse => pulse.grams)
}

fn PenSetup.entry(self) -> Text {
  """
    \{"name": "{@name}", "probe_url": "{peer_address("probes")}/{@name}",
     "meal_times": {json.encode(@meal_times)}, "pulse_grams": {@pulse_grams},
     "daily_ration_grams": {@daily_ration}, "min_oxygen_mg_per_l": {@min_oxygen},
     "max_reading_age_seconds": {@max_reading_age.seconds()}\}
    """
}

fn Setup.blower_entry(self, name: Str) -> Text {
  """
    \{"name": "{name}", "url": "{peer_address(name)}/pulse",
     "pens": [{@pens.filter(pen => pen.blower == name).map(pen => pen.entry()).join(", ")}]\}
    """
}

fn setting(name: Str, value: Duration?) -> Text {
  value.map(time => "\"{name}\": {time.seconds()},") else ""
}

pub fn Setup.farm_file(self) -> Text {
  """
    \{"time_zone": "{@time_zone}", {setting("meal_window_seconds", @meal_window)}
     {setting("poll_seconds", @poll_interval)} {setting("pulse_timeout_seconds", @pulse_timeout)}
     "blowers": [{@blower_entry("north")}, {@blower_entry("south")}]\}
    """
}

// A scene that passes a Setup has to give the same one to its FakeFarm.
pub fn with_farm(setup: Setup = Setup {}, scene: fn()) {
  scenarios.run(main.main, autostart: false, files: [("farm.json", setup.farm_file())], () => {
    make_ledger()
    scene()
  })
}

pub fn make_ledger() { main_host().run_function(() => io.make_folders("ledger")) }

// Returns once the program has begun, since a signal before that just kills it.
pub fn start_feeding() -> HostProcess {
  process = start_command("farm.json --ledger ledger")
  wait(100ms)
  process
}

pub fn stop_feeding(process: HostProcess) {
  process.signal(:term)
  expect process.wait_for_exit(2m) == 0
}

// Gives a command, such as "--status", and waits for it to end.
pub fn give(options: Str) -> CommandResult { run_command("farm.json --ledger ledger {options}") }

pub fn farm_time() -> Moment { Moment.from_ms(checkpoint().at) }

// Sets the machine's clock to a time such as "2027-01-06T09:00:00Z".
pub fn set_clock(to: Str) { move_clock(moment(to) - farm_time()) }

// How long it is until a time such as "2027-01-06T09:05:00Z", or until the clock next shows one
// such as "09:05".
pub fn time_until(clock_time: Str) -> Duration {
  at = time.TimeOfDay.parse(clock_time) else return moment(clock_time) - farm_time()
  left = time.date(farm_time()).at(at) - farm_time()
  if left < 0s { left + 24h } else { left }
}

pub fn wait_until(clock_time: Str) { wait(time_until(clock_time)) }

// A long wait passes in jumps, so this one slows down for the 10 minutes after `clock_time`.
pub fn run_past(clock_time: Str) {
  wait_until(clock_time)
  wait(10m)
}

pub fn saved_tally(pen: Str, date: Str = "2027-03-01") -> Tally {
  saved = read_file("ledger/{date}.{pen}.json") else return Tally.new()
  json.decode_saved<Tally>(saved)
}
