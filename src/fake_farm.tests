// Plays a farm's devices for the real main, on a simulated network, disk and clock.
//
// Pens A and B share the blower "north", and pen C has "south". A scene begins at 09:00 UTC on
// 2027-03-01. Each pen has meals of 1,200 g at 09:01 and 15:00, in pulses of 500 g.
import server/scenarios {
  FakeResponse, HostProcess, PeerRequest, Peers, checkpoint, peer_address, start_command, wait,
}
import time
import ./main

pub type Probe = reads(F64) | frozen(since: Moment) | dead

// What a blower does with a pen's pulses. All but `jammed` send the pellets.
pub type Pipe = clear | jammed | hangs_up | reports_an_error | never_answers

pub data Blown { pen: Text, grams: Int, at: Moment, had_oxygen: Bool }

const pulse_time = 5s
const time_in_transit = 100ms  // A reading and a pulse may cross on the network.

pub shared type FakeFarm {
  pub pipes: Map<Text, Pipe> = Map(),  // A pipe that isn't listed is clear.
  pub refused_at: List<Moment> = [],
  pub blown: List<Blown> = [],
  pub safe_until: Map<Text, Moment> = Map(),  // by the last reading that each probe gave
  pub busy_until: Map<Text, MonotonicTime> = Map(),
  pub probes: Map<Text, Probe> = Map(),  // A probe that isn't listed reads 9 mg/L.
}

pub FakeFarm is Peers {
  fn respond(edit self, request: PeerRequest) -> FakeResponse {
    match request.route {
      ["GET", pen] => @answer_poll(pen, request.at)
      ["POST", "pulse"] => @answer_pulse(request)
      else => panic("a call that no device knows")
    }
  }
}

fn FakeFarm.answer_poll(edit self, pen: Str, now: Moment) -> FakeResponse {
  (level, age) = match @probes.get(pen) else Probe.reads(9.0) {
    :reads(level) => (level, 0s)
    :frozen(since) => (9.0, now - since)
    :dead => return FakeResponse { status: 500 }
  }

  @safe_until[pen] = if level >= 6.5 { now - age + 45s } else { now }
  FakeResponse { body: "\{\"mg_per_l\": {level}, \"age_seconds\": {age.float_seconds()}\}" }
}

fn FakeFarm.answer_pulse(edit self, request: PeerRequest) -> FakeResponse {
  (pen, now) = (request.text_at("pen"), Clock.monotonic())
  expect request.peer == if pen == "C" { "south" } else { "north" }
  expect now >= (@busy_until.get(request.peer) else now)  // A blower serves one pen at a time.
  pipe = @pipes.get(pen) else Pipe.clear
  if pipe is :jammed {
    @refused_at.push(request.at)
    return FakeResponse { status: 409 }
  }

  // A pulse that goes wrong takes nearly all the time that it's allowed.
  @busy_until[request.peer] = now + if pipe is :clear { pulse_time } else { 29s }
  had_oxygen = @safe_until.get(pen) is some(end) and request.at <= end + time_in_transit
  @blown.push(Blown { pen, grams: request.int_at("grams"), at: request.at, had_oxygen })

  date = time.date(request.at)
  today = @blown.filter(pulse => pulse.pen == pen and time.date(pulse.at) == date)
  expect today.sum(pulse => pulse.grams) <= 2400  // No pen gets more than its ration.
  match pipe {
    :hangs_up => FakeResponse { status: 0 }
    :reports_an_error => FakeResponse { status: 500 }
    :never_answers => FakeResponse { delay_ms: 1h.ms() }
    :clear | :jammed => FakeResponse { delay_ms: pulse_time.ms() }
  }
}

// The size of each pulse that has gone out to this pen.
pub fn FakeFarm.pulses(self, pen: Str) -> List<Int> {
  @blown.filter(pulse => pulse.pen == pen).map(pulse => pulse.grams)
}

fn pen_entry(name: Str) -> Text {
  """
    \{"name": "{name}", "probe_url": "{peer_address("probes")}/{name}",
     "meal_times": ["09:01", "15:00"], "pulse_grams": 500, "daily_ration_grams": 2400,
     "min_oxygen_mg_per_l": 6.5, "max_reading_age_seconds": 45\}
    """
}

fn blower_entry(name: Str, pens: [Str]) -> Text {
  """
    \{"name": "{name}", "url": "{peer_address(name)}/pulse",
     "pens": [{pens.map(pen => pen_entry(pen)).join(", ")}]\}
    """
}

pub fn farm_file() -> Text {
  """
    \{"time_zone": "UTC", "meal_window_seconds": 480,
     "blowers": [{blower_entry("north", ["A", "B"])}, {blower_entry("south", ["C"])}]\}
    """
}

pub fn with_farm(scene: fn()) {
  scenarios.run(main.main, autostart: false, files: [("farm.json", farm_file())], scene)
}

// Returns once the program has begun, since a signal before that just kills it.
pub fn start_feeding() -> HostProcess {
  process = start_command("farm.json --ledger ledger")
  wait(100ms)
  process
}

pub fn stop_feeding(process: HostProcess) {
  process.signal(:term)
  expect process.wait_for_exit(2m) == 0
}

pub fn farm_time() -> Moment { Moment.from_ms(checkpoint().at) }

// Lets time pass until the clock shows this time, such as "09:05", on the current day.
pub fn wait_until(clock_time: Str) {
  at = time.TimeOfDay.parse(clock_time) else panic("a bad time")
  wait(time.date(farm_time()).at(at) - farm_time())
}
