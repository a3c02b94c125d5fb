// How blowers and probes are reached. README.md has what's expected of them.
import error
import json { Json }
import tasks
import time
import web
import ./oxygen { Instant, Level, Reading }
import ./ration { Portion }

// This doesn't cover a TLS handshake, for which the client allows another 10 s.
const connect_timeout = 2s
const probe_timeout = 5s
const max_probe_reply_bytes = 1 << 16

// ## Probes

// A probe gives an age and not a time, so its clock needn't agree with this machine's.
data ProbeReply is Json { mg_per_l: Level, age_seconds: Age }
type Age = time.Seconds where it >= 0s, "can't be negative"

data LevelOnly is Json { mg_per_l: Level }

// The reply had a level, but no age that could be read.
pub data Undated { reading: Reading, cause: error.Error }

pub Undated is Shown {
  fn text(self) -> LogLine { "{@cause}" }
}

pub fn read_probe(probe: web.Site) -> Reading {
  asked = Instant.now()
  request = web.Request { timeout: probe_timeout, max_body: max_probe_reply_bytes }
  response = web.Client { site: probe }.request("/", request)
  parse_reading(response, asked, arrived: Clock.monotonic())
}

// The probe gave its age at some time between being asked and its reply's arrival.
//
// An age makes no sense if it isn't a number, is negative or reaches back before 1970. With such an
// age, or none, a level may be very old or brand new, so it can begin a pause but not end one.
fn parse_reading(response: web.Response, asked: Instant, arrived: MonotonicTime) -> Reading {
  reply = response.parse_json<ProbeReply>() catch cause {
    level = response.parse_json<LevelOnly>().mg_per_l
    reading = Reading { level, measured: Instant.distant_past(), measured_by: arrived }
    fail Undated { reading, cause }
  }

  measured = asked.minus(reply.age_seconds)
  measured_by = if measured.wall < Moment.epoch() { arrived } else { arrived - reply.age_seconds }
  Reading { level: reply.mg_per_l, measured, measured_by }
}

// ## Blowers

data PulseRequest is Json { pen: Text, grams: Portion }

pub type Outcome =
  | confirmed
  | refused      // No pellets went out, and none will.
  | unconfirmed  // They may have gone out, or may yet.

// A request for a pulse that has all been sent but its body. The blower doesn't know the pen or the
// amount yet, so dropping the call is sure to send no pellets.
pub unique type PulseCall {
  pub readonly blower: web.Site,
  pub readonly pen: Text,
  pub readonly grams: Portion,
  pub readonly timeout: Duration,
  link: Link,
}

type Link = open(web.Upload) | failed(web.SendResult)

fn pulse_body(pen: Str, grams: Portion) -> Text { json.encode(PulseRequest { pen, grams }) }

// Does all the waiting that comes before a pulse, so that the pen can be checked afterward.
pub fn connect(blower: web.Site, pen: Str, grams: Portion, timeout: Duration) -> PulseCall {
  claim identical(result.blower, blower)
    and result.pen == pen
    and result.grams == grams
    and result.timeout == timeout

  // One request is begun, to this blower, with 2 s to connect and no repeat.
  claim web.Client.send.calls.size <= 1
  claim before web.Client.send(client, _, _) {
    identical(client.site, blower) and client.network?.connect_timeout == 2s
  }

  // Each of its waits has the whole timeout, and no limit starts before the pulse does.
  claim before web.open_upload(request, _, time_limit, _) {
    request.method == "POST"
      and request.status_only
      and request.timeout == timeout
      and time_limit == forever
  }

  client = web.Client { site: blower, network: web.Network { connect_timeout } }
  headers: [(Str, Str)] = [("content-type", "application/json")]

  // With `status_only`, the request has a connection of its own, and is never repeated.
  request = web.Request { method: "POST", headers, timeout, status_only: true }
  size = pulse_body(pen, grams).size
  link: Link = {
    :open(web.open_upload(request, size, forever, head => client.send("/", head)))
  } catch answer {
    :failed(answer)
  }

  PulseCall { blower, pen, grams, timeout, link }
}

// The runtime cuts any time limit down to this, which is 557 years.
const longest_limit_ms = 1 << 44

// Asks for the pulse, and waits for it to end. A shutdown waits too, since hanging up wouldn't stop
// the pellets.
pub fn send_pulse(take call: PulseCall) -> web.SendResult {
  // The caller's checks are fresh when the pulse goes, since no time is spent on connecting here.
  claim never uses web.Http.send

  // The blower is told this pen and amount, once.
  claim web.Upload.write.calls.size <= 1
  claim before web.Upload.write(_, body) {
    body == json.encode(PulseRequest { pen: old call.pen, grams: old call.grams }).bytes
  }

  // The wait is shielded from a shutdown, and its limit is the whole timeout. A claim can't name
  // `tasks.uncanceled`, so these name what that asks of the runtime. The client's own limits are
  // the request's, which `connect` has a claim on.
  claim before Tasks.enter_scope(kind, limit_ms) {
    timeout_ms = old call.timeout.micros().ceil_div(1000)
    kind is :shield and limit_ms == timeout_ms.clamp(0, longest_limit_ms)
  } except [Http]

  claim before web.Upload.write(_, _) { Tasks.enter_scope called }
  claim before web.Upload.finish(_) {
    Tasks.enter_scope called and Tasks.leave_scope never called
  } except [Http]

  claim never uses tasks except [Tasks.enter_scope, Tasks.leave_scope, web.Upload.finish, Http]

  // Once it has been told, the result is what came of that.
  claim web.Upload.write never called
    or any web.Upload.finish returned answer { identical(result, answer) }

  PulseCall { pen, grams, timeout, link, .. } = take call
  var held: web.Upload? = match take link {
    :open(upload) => upload
    :failed(answer) => return answer
  }

  // The request's own timeout only limits each wait, so an answer that trickles in needs this one.
  tasks.uncanceled(timeout, () => {
    var upload = held.take() else panic("this closure runs once")
    _ = upload.write(pulse_body(pen, grams))  // If the blower won't take it, its answer says why.
    upload.finish()
  })
}

pub fn outcome(answer: web.SendResult) -> Outcome {
  // A pulse is only written off if it never left, or the blower turned it down.
  claim (result is :refused)
    == (answer is :not_sent(_) | :invalid(_)
      or (answer is :response(response) and 400 <= response.status <= 499))

  match answer {
    :response(response) => match response.status {
      200 | 204 => :confirmed
      400..=499 => :refused
      else => :unconfirmed
    }
    :not_sent(_) | :invalid(_) => :refused
    :too_large(_, _) | :truncated(_, _) | :lost(_) | :timed_out | :canceled(_) => :unconfirmed
  }
}
