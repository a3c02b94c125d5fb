import io
import system { FakeDisk }

with Fs, Disk, FileInfo, FileControl = FakeDisk.new()

// Ways to write one blower's URL.
data Spelling {
  is_https: Bool,
  has_root_dot: Bool,
  has_default_port: Bool,
  escapes_a_letter: Bool,
  doubles_a_slash: Bool,
  ends_with_slash: Bool,
  swaps_the_query: Bool,
  is_upper_case: Bool,
}

fn only_if(wanted: Bool, text: Str) -> Text {
  if wanted { text } else { "" }
}

fn Spelling.url(self, host: Str, path: Str, line: Int) -> Text {
  (scheme, port) = if @is_https { ("https", ":443") } else { ("http", ":80") }
  server = "{host}{only_if(@has_root_dot, ".")}{only_if(@has_default_port, port)}"
  folder = "{if @escapes_a_letter { "/%61pi" } else { "/api" }}{only_if(@doubles_a_slash, "/")}"
  query = if @swaps_the_query { "line={line}&bay=1" } else { "bay=1&line={line}" }
  rest = "{server}{folder}/{path}{only_if(@ends_with_slash, "/")}?{query}"
  "{scheme}://{if @is_upper_case { rest.upper_ascii() } else { rest }}"
}

fn check_blowers(first: Str, second: Str) -> Farm {
  file = """
    \{"time_zone": "UTC", "blowers": [
      \{"name": "north", "url": "{first}", "pens": []\},
      \{"name": "south", "url": "{second}", "pens": [
        \{"name": "A", "probe_url": "http://probes.test/A", "meal_times": ["08:00"],
         "pulse_grams": 500, "daily_ration_grams": 3000,
         "min_oxygen_mg_per_l": 6.5, "max_reading_age_seconds": 60\}]\}]\}
    """
  io.save("farm.json", file)
  settings.load(() => settings.read_json<FarmFile>("farm.json")).check()
}

fn is_listed_twice(first: Str, second: Str) -> Bool {
  _ = check_blowers(first, second) catch e {
    message: LogLine = "{e}"
    expect "{message}".contains("is listed twice")
    return true
  }

  false
}

test "two blowers are refused exactly when their URLs lead to one place" (
  one: Spelling,
  other: Spelling,
) {
  first = one.url("north.test", "pulse", 1)
  expect is_listed_twice(first, other.url("north.test", "pulse", 1))
  expect not is_listed_twice(first, other.url("south.test", "pulse", 1))
  expect not is_listed_twice(first, other.url("north.test", "pulse2", 1))
  expect not is_listed_twice(first, other.url("north.test", "pulse", 2))
}

test "blowers on different ports of one machine are different" {
  expect not is_listed_twice(
    each("http://north.test/", "http://north.test:8080/"),
    "http://north.test:8081/",
  )
}
