// How blowers and probes are reached. README.md has what's expected of them.
import json { Json }
import time
import web
import ./oxygen { Instant, Level, Reading }
import ./ration { Portion }

// This is short, since a pen's oxygen was last checked before its pulse began to connect. It
// doesn't cover a TLS handshake, for which the client allows another 10 s.
const connect_timeout = 2s
const probe_timeout = 5s
const max_probe_reply_bytes = 1 << 16

// ## Probes

// A probe gives an age and not a time, so its clock needn't agree with this machine's.
data ProbeReply is Json { mg_per_l: Level, age_seconds: Age }
type Age = time.Seconds where it >= 0s, "can't be negative"

pub fn read_probe(probe: web.Site) -> Reading {
  // The age counts back from when the probe was asked, so a slow reply can't make it look fresher.
  asked = Instant.now()
  request = web.Request { timeout: probe_timeout, max_body: max_probe_reply_bytes }
  reply = web.Client { site: probe }.request("/", request).parse_json<ProbeReply>()
  Reading { level: reply.mg_per_l, measured: asked.minus(reply.age_seconds) }
}

// ## Blowers

data PulseRequest is Json { pen: Text, grams: Portion }

pub type Outcome =
  | confirmed
  | refused      // No pellets went out, and none will.
  | unconfirmed  // They may have gone out, or may yet.

// Asks for one pulse, once, and waits for it to end.
pub fn send_pulse(blower: web.Site, pen: Str, grams: Portion, timeout: Duration) -> web.SendResult {
  // The caller's checks are fresh when the pulse goes, since no time is spent on connecting here.
  claim never uses web.Http.send

  // One request goes to this blower, for this pen and amount, with 2 s to connect and no repeat.
  claim web.Client.send.calls.size == 1
  claim before web.Client.send(client, _, request) {
    identical(client.site, blower)
      and request.body is :json(sent)
      and sent == json.encode(PulseRequest { pen, grams })
      and request.status_only
      and request.timeout == timeout
      and client.network?.connect_timeout == 2s
  }

  body = json.encode(PulseRequest { pen, grams })
  network = web.Network { connect_timeout }

  // With `status_only`, the client never repeats the request by itself.
  request = web.Request { method: "POST", body: :json(body), timeout, status_only: true }
  web.Client { site: blower, network }.send("/", request)
}

pub fn outcome(answer: web.SendResult) -> Outcome {
  // A pulse is only written off if it never left, or the blower turned it down.
  claim (result is :refused)
    == (answer is :not_sent(_) | :invalid(_)
      or (answer is :response(response) and 400 <= response.status <= 499))

  match answer {
    :response(response) => match response.status {
      200 | 204 => :confirmed
      400..=499 => :refused
      else => :unconfirmed
    }
    :not_sent(_) | :invalid(_) => :refused
    :too_large(_, _) | :truncated(_, _) | :lost(_) | :timed_out | :canceled(_) => :unconfirmed
  }
}
