// Scenes in which something changes after a pulse has been saved, while its blower is still being
// reached. The blower "south" is called by https here, and each handshake takes 8 s.
import io
import net
import tasks
import tls { Tls }
import server/scenarios {
  HostProcess, Peers, main_host, move_clock, peer_address, set_disk_fault, start_command, wait,
}
import ./fake_farm {
  FakeFarm, Setup, give, make_ledger, saved_tally, start_feeding, stop_feeding, wait_until,
}
import ./main

with scenarios, Peers = FakeFarm { setup: Setup { poll_interval: 1s } }

type SlowTls {}

SlowTls is Tls {
  fn connect(
    self,
    c: net.Conn,
    name: net.Host,
    alpn: [Str],
    trust: tls.TrustStore?,
    identity: tls.Identity?,
  ) -> Tls.connect {
    _ = tasks.sleep(8s)
    Tls.connect(c, name, alpn, trust, identity)
  }

  forward load_identity,
    identity_from_pem,
    identity_with_same_key,
    release,
    load_trust,
    any_trust,
    any_roots,
    any_name,
    plus_system_roots,
    client_versions,
    server_versions,
    optional_client_certificate,
    share_session,
    hello,
    accept,
    server_certificates,
    sign_handshake,
    peer_names,
    peer_certificate,
    peer_chain,
    agreed,
    export_keying_material,
    ending
}

fn main_with_slow_tls() -> u8 {
  with Tls = SlowTls {} { main.main() }
}

// Plays the scene from a moment when pen C's first pulse has been connecting for about 2 s.
fn while_connecting(scene: fn(HostProcess)) {
  south = peer_address("south")
  farm_file = Peers.setup.farm_file().replace(south, south.replace("http:", "https:"))
  scenarios.run(main_with_slow_tls, autostart: false, files: [("farm.json", farm_file)], () => {
    make_ledger()
    process = start_feeding()
    wait_until("09:01:02")
    expect Peers.pulses("C") == [] and saved_tally("C").fed_grams == 500
    scene(process)
  })
}

test "a blower that's slow to connect still gets its pulses" {
  while_connecting(process => {
    wait(1m)
    stop_feeding(process)
    expect Peers.pulses("C") == [500, 500, 200]
    expect process.stdout().contains("C: 1200 g in this run, 1200 g of 2400 g on")
  })
}

test "a low reading that arrives while a pulse is connecting stops it, at no cost to the meal" {
  while_connecting(process => {
    Peers.probes["C"] = :reads(4.0)
    wait(10s)
    expect Peers.pulses("C") == [] and saved_tally("C").fed_grams == 0
    Peers.probes.clear()
    wait(1m)
    expect Peers.pulses("C") == [500, 500, 200]
    stop_feeding(process)
  })
}

test "a hold that's given while a pulse is connecting stops it, at no cost to the meal" {
  while_connecting(process => {
    expect give("--hold C").exit_code == 0
    wait(10s)
    expect Peers.pulses("C") == [] and saved_tally("C").fed_grams == 0
    expect give("--release C").exit_code == 0
    wait(1m)
    expect Peers.pulses("C") == [500, 500, 200]
    stop_feeding(process)
  })
}

test "a ledger that goes away while a pulse is connecting stops it, at no cost to the meal" {
  while_connecting(process => {
    main_host().run_function(() => io.rename("ledger", "old"))
    if each(false, true) { make_ledger() }
    wait(10s)
    expect Peers.pulses("C") == []
    main_host().run_function(() => io.rename("old", "ledger"))
    expect saved_tally("C").fed_grams == 0
    wait(1m)
    expect Peers.pulses("C") == [500, 500, 200]
    stop_feeding(process)
  })
}

test "hand feed that leaves no room for a connecting pulse stops it, and a smaller one follows" {
  (grams, wanted) = each((700, "[500]"), (701, "[499]"), (1200, "[]"))
  while_connecting(process => {
    expect give("--hand-fed C --grams {grams}").exit_code == 0
    wait(1m)
    stop_feeding(process)
    expect "{Peers.pulses("C")}" == wanted and saved_tally("C").fed_grams == 1200 - grams
  })
}

test "hand feed isn't said to pass the ration because of a pulse that's then called off" {
  while_connecting(process => {
    warning = give("--hand-fed C --grams 1970").stderr
    expect warning.contains("that may be 70 g past its daily ration")
    wait(1m)
    stop_feeding(process)
    expect process.stdout().contains("C: 0 g in this run, 1970 g of 2400 g")
  })
}

test "a hold that comes too late to stop a pulse doesn't succeed until that has started" {
  while_connecting(process => {
    // The last check reads this file after it has found no hold.
    expect give("--hand-fed C --grams 1").exit_code == 0
    set_disk_fault(:stalled("ledger/2027-03-01.c.hand.json"))
    wait(10s)
    hold = start_command("farm.json --ledger ledger --hold C")
    wait(5s)
    expect hold.exit_code() is none and Peers.pulses("C") == []
    set_disk_fault(:ok)
    expect hold.wait_for_exit(1s) == 0 and Peers.pulses("C") == [500]
    wait(1m)
    expect Peers.pulses("C") == [500]
    stop_feeding(process)
  })
}

test "a pulse that's connecting when the signal comes is neither sent nor counted" {
  while_connecting(process => {
    stop_feeding(process)
    expect Peers.pulses("C") == [] and saved_tally("C").fed_grams == 0
    expect process.stdout().contains("C: 0 g in this run, 0 g of 2400 g on")
  })
}

test "a pulse whose meal or day ends while it's connecting is neither sent nor counted" {
  while_connecting(process => {
    move_clock(each(8m, 15h))
    wait(10s)
    stop_feeding(process)
    expect Peers.pulses("C") == [] and saved_tally("C").fed_grams == 0
  })
}

test "a pulse whose pen's reading grows too old while it's connecting is neither sent nor counted" {
  while_connecting(process => {
    Peers.probes["C"] = :dead
    move_clock(1m)
    wait(10s)
    stop_feeding(process)
    expect Peers.pulses("C") == [] and saved_tally("C").fed_grams == 0
  })
}
