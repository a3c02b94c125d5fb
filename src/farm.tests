// Tests of the farm file. feeding.tests has those of a farm at work.
import io
import system { FakeDisk }
import server/scenarios { CommandResult, run_command, start_command }
import ./main

with scenarios

const small_farm = `
  {"time_zone": "Europe/Oslo", "blowers": [
    {"name": "north", "url": "http://north.test/pulse", "pens": [
      {"name": "A", "probe_url": "http://probes.test/A", "meal_times": ["16:00", "08:00"],
       "pulse_grams": 500, "daily_ration_grams": 3001,
       "min_oxygen_mg_per_l": 6.5, "max_reading_age_seconds": 60}]},
    {"name": "south", "url": "http://south.test/pulse", "pens": [
      {"name": "B", "probe_url": "http://probes.test/B", "meal_times": ["12:00"],
       "pulse_grams": 400, "daily_ration_grams": 800,
       "min_oxygen_mg_per_l": 7, "max_reading_age_seconds": 90}]}]}
  `

table Mistake     | right: Str             | wrong: Str                      | message: Str {
  zone            | "Europe/Oslo"          | "Oslo"                          | "isn't a zone's name"
  same_pen        | `"B"`                  | `"a"`                           | `"a" is listed twice`
  same_blower     | `"south"`              | `"north"`                       | `"north" is listed twice`
  same_url        | "south.test/pulse"     | "NORTH.test/pulse/"             | "is listed twice"
  same_url_port   | "south.test/pulse"     | "north.test:80/pulse"           | "is listed twice"
  path_as_name    | `"B"`                  | `"../B"`                        | "ASCII letters"
  url             | "http://probes.test/B" | "probes"                        | `"B" needs an http or https URL`
  same_meal       | "16:00"                | "08:00:00"                      | "different times"
  no_meal         | `["12:00"]`            | "[]"                            | "one or more"
  bad_time        | "12:00"                | "24:00"                         | "meal_times"
  empty_pulse     | "400"                  | "0"                             | "at least 1 gram"
  negative_ration | "800"                  | "-800"                          | "at least 1 gram"
  no_oxygen_limit | "6.5"                  | "0"                             | "above 0"
  no_age          | "90"                   | "0"                             | "at least 1"
  misspelled      | `"time_zone"`          | `"pol_seconds": 5, "time_zone"` | "pol_seconds"
}

fn run_with_farm(file: Str) -> CommandResult {
  var result = CommandResult {}
  scenarios.run(main.main, autostart: false, files: [("farm.json", file)], () => {
    result = run_command("farm.json --ledger ledger")
  })

  result
}

test "a mistake in the farm file is named, and nothing starts" {
  mistake = each(Mistake.all)
  result = run_with_farm(small_farm.replace(mistake.right, mistake.wrong))
  expect result.exit_code == 2 and result.stdout == ""
  expect result.stderr.contains(mistake.message)
}

test "a farm needs a pen" {
  result = run_with_farm(`{"time_zone": "UTC", "blowers": []}`)
  expect result.exit_code == 2 and result.stderr.contains("there are none")
}

test "one farm can't have both A1 and a1, even on different blowers" {
  result = run_with_farm(small_farm.replace(`"A"`, `"A1"`).replace(`"B"`, `"a1"`))
  expect result.exit_code == 2 and result.stdout == ""
  expect result.stderr.contains(`"a1" is listed twice`)
}

// ## Polling

// Pen B7's readings may be 9 s old, and its probe is polled every 10 s.
const seldom_polled = `
  {"time_zone": "UTC", "blowers": [
    {"name": "north", "url": "http://north.test/pulse", "pens": [
      {"name": "A1", "probe_url": "http://probes.test/A1", "meal_times": ["08:00"],
       "pulse_grams": 100, "daily_ration_grams": 500,
       "min_oxygen_mg_per_l": 6.5, "max_reading_age_seconds": 60},
      {"name": "B7", "probe_url": "http://probes.test/B7", "meal_times": ["08:00"],
       "pulse_grams": 100, "daily_ration_grams": 800,
       "min_oxygen_mg_per_l": 6.5, "max_reading_age_seconds": 9}]}]}
  `

test "a run refuses a pen whose readings can't last until the next poll, but commands work" {
  files: [(Str, [u8])] = [("farm.json", seldom_polled), ("data/a1.hold", "")]
  scenarios.run(main.main, autostart: false, files: files, () => {
    run = start_command("farm.json --ledger {each("data", "dta")}")
    expect run.wait_for_exit(1s) == 2 and run.stdout() == "" and run.stderr().contains("B7")
    expect run_command("farm.json --ledger data --hold b7")
      == CommandResult { stdout: "B7: held\n" }
  })
}

test "a pen's readings may last exactly until the next poll" {
  result = run_with_farm(seldom_polled.replace(`"UTC",`, `"UTC", "poll_seconds": 9,`))
  expect result.exit_code == 1 and result.stdout == ""
  expect result.stderr.contains("can't open the ledger")  // The farm file got past its checks.
}

// ## Blowers' URLs

test "a run refuses one blower under two spellings of its URL, before it looks for the ledger" {
  file = small_farm
    .replace("http://north.test/pulse", "http://blowers.example/north")
    .replace("http://south.test/pulse", "https://BLOWERS.example:443//north/")
  result = run_with_farm(file)
  expect result.exit_code == 2 and result.stdout == "" and result.stderr.contains("twice")
}

// Ways to write one blower's URL.
data Spelling {
  is_https: Bool,
  has_root_dot: Bool,
  has_default_port: Bool,
  escapes_a_letter: Bool,
  doubles_a_slash: Bool,
  ends_with_slash: Bool,
  swaps_the_query: Bool,
  is_upper_case: Bool,
}

fn only_if(wanted: Bool, text: Str) -> Text {
  if wanted { text } else { "" }
}

fn Spelling.url(self, host: Str, path: Str, line: Int) -> Text {
  (scheme, port) = if @is_https { ("https", ":443") } else { ("http", ":80") }
  server = "{host}{only_if(@has_root_dot, ".")}{only_if(@has_default_port, port)}"
  folder = "{if @escapes_a_letter { "/%61pi" } else { "/api" }}{only_if(@doubles_a_slash, "/")}"
  query = if @swaps_the_query { "line={line}&bay=1" } else { "bay=1&line={line}" }
  rest = "{server}{folder}/{path}{only_if(@ends_with_slash, "/")}?{query}"
  "{scheme}://{if @is_upper_case { rest.upper_ascii() } else { rest }}"
}

fn check_blowers(first: Str, second: Str) -> Farm {
  file = """
    \{"time_zone": "UTC", "blowers": [
      \{"name": "north", "url": "{first}", "pens": []\},
      \{"name": "south", "url": "{second}", "pens": [
        \{"name": "A", "probe_url": "http://probes.test/A", "meal_times": ["08:00"],
         "pulse_grams": 500, "daily_ration_grams": 3000,
         "min_oxygen_mg_per_l": 6.5, "max_reading_age_seconds": 60\}]\}]\}
    """
  with Fs, Disk, FileInfo, FileControl = FakeDisk.new() {
    io.save("farm.json", file)
    settings.load(() => settings.read_json<FarmFile>("farm.json")).check()
  }
}

fn is_listed_twice(first: Str, second: Str) -> Bool {
  _ = check_blowers(first, second) catch e {
    message: LogLine = "{e}"
    expect "{message}".contains("is listed twice")
    return true
  }

  false
}

test "two blowers are refused exactly when their URLs lead to one place" (
  one: Spelling,
  other: Spelling,
) {
  first = one.url("north.test", "pulse", 1)
  expect is_listed_twice(first, other.url("north.test", "pulse", 1))
  expect not is_listed_twice(first, other.url("south.test", "pulse", 1))
  expect not is_listed_twice(first, other.url("north.test", "pulse2", 1))
  expect not is_listed_twice(first, other.url("north.test", "pulse", 2))
}

test "blowers on different ports of one machine are different" {
  expect not is_listed_twice(
    each("http://north.test/", "http://north.test:8080/"),
    "http://north.test:8081/",
  )
}
