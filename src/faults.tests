// Runs the whole program through a meal under generated faults: kills, power cuts, a failing disk,
// and calls that are lost or late. The fake farm checks the ration and the blowers at every pulse.
import server/scenarios { Peers, power_loss, wait }
import ./fake_farm {
  FakeFarm, Pipe, farm_time, saved_tally, start_feeding, stop_feeding, wait_until, with_farm,
}

with scenarios, Peers = FakeFarm {}

test "whatever fails, all that went out is counted, and no pen is overfed or fed without oxygen" {
  set_time_limit(300s)
  with_farm(() => {
    Peers.probes["C"] = :reads(4.0)
    first = start_feeding()
    wait_until("09:00:59")
    simulate(() => {
      wait(14s)
      first.signal(:term)
      _ = first.wait_for_exit(2m)
    })

    second = start_feeding()
    wait(1m)
    stop_feeding(second)

    expect Peers.pulses("C") == []
    for pen in ["A", "B"] {
      tally = saved_tally(pen)
      expect tally.confirmed_grams <= Peers.pulses(pen).sum() <= tally.fed_grams <= 1200
    }
  })
}

table PenName | text: Str {
  a           | "A"
  b           | "B"
  c           | "C"
}

type Pause = Int where 0 <= it <= 20

type Event =
  | oxygen_falls(PenName)
  | probe_freezes(PenName)
  | probe_dies(PenName)
  | probe_recovers(PenName)
  | pipe_becomes(PenName, Pipe)
  | restart
  | power_cut

type Story = List<(Pause, Event)> where it.size <= 8

test "after any mix of troubles, each pen has had exactly its meal" (story: Story) {
  set_time_limit(300s)
  with_farm(() => {
    var process = start_feeding()
    wait_until("09:00:45")
    for (seconds, event) in story {
      wait(1s * seconds)
      match event {
        :oxygen_falls(pen) => Peers.probes[pen.text] = :reads(4.0)
        :probe_freezes(pen) => Peers.probes[pen.text] = :frozen(farm_time())
        :probe_dies(pen) => Peers.probes[pen.text] = :dead
        :probe_recovers(pen) => Peers.probes[pen.text] = :reads(9.0)
        :pipe_becomes(pen, pipe) => Peers.pipes[pen.text] = pipe
        :restart => {
          stop_feeding(process)
          process = start_feeding()
        }
        :power_cut => {
          power_loss()
          process = start_feeding()
        }
      }
    }

    Peers.probes.clear()
    Peers.pipes.clear()
    wait_until("09:09")
    stop_feeding(process)

    expect Peers.blown.all(pulse => pulse.had_oxygen)
    had_power_cut = story.any(((_, event)) => event is :power_cut)
    for pen in PenName.all {
      expect saved_tally(pen.text).fed_grams == 1200

      // A power cut can come between counting a pulse and sending it.
      sent = Peers.pulses(pen.text).sum()
      expect if had_power_cut { sent <= 1200 } else { sent == 1200 }
    }
  })
}
