// penfeed FARM
//
// Feeds the pens that the file FARM lists.
import cli
import client
import settings
import sockets
import tasks
import ./farm { Farm, FarmFile }
import ./monitor { LatestReadings, Readings }

// Feeds a fish farm's pens until it's stopped, and then reports what each received.
data Options {
  farm: cli.File,  // the JSON file that lists the blowers and their pens
}

Options is cli.Cli { farm as "FARM" }

fn load_farm() -> Farm {
  file = settings.load(() => {
    options = cli.given<Options>() catch _ { panic("main has already read these options") }
    settings.read_json<FarmFile>(options.farm.path())
  })

  file.check()
}

fn log_plan(plan: Farm) {
  for pen in plan.pens() {
    for meal in pen.meals {
      Log.line("{pen.name}: {meal.grams} g is planned for {meal.at}")
    }
  }
}

// Runs a task for each probe, until it's canceled.
fn work(plan: Farm) {
  with Readings = LatestReadings.new(), Http = client.new_pool(quiet: true) {
    _ = tasks.map(plan.pens(), pen => monitor.watch(pen, plan.poll_interval))
  }
}

fn main() -> u8 {
  _ = cli.read<Options>("penfeed") catch e { return cli.report(e) }
  plan = load_farm() catch e { return settings.report(e) }
  log_plan(plan)
  _ = sockets.until_signal([:int, :term, :hup], 5s, () => work(plan))
  0
}
