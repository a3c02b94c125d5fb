// Reads and checks the manager's farm file.
import json { Json }
import settings
import system { Setting }
import time
import tzdata
import url
import web
import ./oxygen
import ./ration { Meal, Portion }
import ./schedule { Calendar, MealTimes }

pub data Farm {
  calendar: Calendar,
  poll_interval: Duration,
  pulse_timeout: Duration,
  blowers: List<Blower>,
}

pub data Blower { name: Name, site: web.Site, pens: List<Pen> }

pub data Pen {
  name: Name,
  probe: web.Site,
  meals: List<Meal>,
  pulse_grams: Portion,
  daily_ration: Portion,
  oxygen_limits: oxygen.Limits,
}

// A pen's name goes into the names of its files in the ledger.
pub type Name = Text
  where 1 <= it.size <= 64 and it.bytes.all(c => c.is_letter() or c.is_digit() or c is '-' | '_'),
    "must be 1 to 64 ASCII letters, digits, - or _"

pub fn Farm.pens(self) -> List<Pen> { @blowers.flat_map(blower => copy blower.pens) }

// A pen whose readings are too old before each next poll would spend its meals paused. This isn't
// part of `FarmFile.check`, since staff have to be able to give commands whatever the polling.
pub fn Farm.check_polling(self) {
  claim succeeds == every pen in @pens() { @poll_interval <= pen.oxygen_limits.max_age }

  pen = @pens().first_where(pen => @poll_interval > pen.oxygen_limits.max_age) else return
  fail settings.invalid("poll_seconds", "it's above the max_reading_age_seconds of {pen.name}")
}

// ## The file's format

type Period = time.Seconds where it >= 1s, "must be at least 1"
type MinLevel = F64 where 0.0 < it <= 50.0, "must be above 0, and at most 50"

pub data FarmFile is Json {
  time_zone: Text,
  meal_window_seconds: Period = 1h,
  poll_seconds: Period = 10s,
  pulse_timeout_seconds: Period = 30s,
  blowers: List<BlowerEntry>,
}

data BlowerEntry { name: Name, url: Setting, pens: List<PenEntry> }

data PenEntry {
  name: Name,
  probe_url: Setting,
  meal_times: MealTimes,
  pulse_grams: Portion,
  daily_ration_grams: Portion,
  min_oxygen_mg_per_l: MinLevel,
  max_reading_age_seconds: Period,
}

pub fn FarmFile.check(self) -> Farm {
  // The farm has the file's timings, and each blower has the pens that are listed under it.
  claim if succeeds {
    result.pulse_timeout == @pulse_timeout_seconds
      and result.poll_interval == @poll_seconds
      and result.calendar.meal_window == @meal_window_seconds
      and result.blowers.size == @blowers.size
      and every i, entry in @blowers { has_pens_of(result.blowers[i], entry) }
  }

  // No two pens have one name, and so one count in the ledger.
  claim if succeeds { are_distinct(result.pens().map(pen => pen.name)) }

  zone = tzdata.load(@time_zone)
    else fail settings.invalid("time_zone", "{@time_zone} isn't a zone's name, as Europe/Oslo is")
  farm = Farm {
    calendar: Calendar { zone, meal_window: @meal_window_seconds },
    poll_interval: @poll_seconds,
    pulse_timeout: @pulse_timeout_seconds,
    blowers: @blowers.map(entry => entry.check()),
  }

  // A pen that's listed twice would get two rations, and a blower two pulses at once.
  pen_names = farm.pens().map(pen => copy pen.name)
  if pen_names.is_empty() { fail settings.invalid("pens", "there are none") }
  refuse_repeats(pen_names)
  refuse_repeats(@blowers.map(entry => copy entry.name))
  refuse_repeats(@blowers.map(entry => place_of(entry.url.text())))
  farm
}

spec fn has_pens_of(blower: Blower, entry: BlowerEntry) -> Bool {
  blower.pens.size == entry.pens.size
    and every i, pen in entry.pens { has_settings_of(blower.pens[i], pen) }
}

spec fn has_settings_of(pen: Pen, entry: PenEntry) -> Bool {
  pen.name == entry.name
    and pen.pulse_grams == entry.pulse_grams
    and pen.daily_ration == entry.daily_ration_grams
    and pen.meals.sum(meal => meal.grams) == entry.daily_ration_grams
    and pen.oxygen_limits.min_level == entry.min_oxygen_mg_per_l
    and pen.oxygen_limits.max_age == entry.max_reading_age_seconds
}

spec fn are_distinct(names: [Text]) -> Bool {
  every j in 0..names.size {
    every i in 0..j { names[i] != names[j] }
  }
}

fn BlowerEntry.check(self) -> Blower {
  claim if succeeds { has_pens_of(result, self) }

  Blower { name: @name, site: device_site(@name, @url), pens: @pens.map(entry => entry.check()) }
}

fn PenEntry.check(self) -> Pen {
  claim if succeeds { has_settings_of(result, self) }

  Pen {
    name: @name,
    probe: device_site(@name, @probe_url),
    meals: schedule.plan_meals(@meal_times, @daily_ration_grams),
    pulse_grams: @pulse_grams,
    daily_ration: @daily_ration_grams,
    oxygen_limits: oxygen.Limits {
      min_level: @min_oxygen_mg_per_l,
      max_age: @max_reading_age_seconds,
    },
  }
}

fn device_site(owner: Name, address: Setting) -> web.Site {
  base = settings.parse_url(address)
    else fail settings.invalid("blowers", "{owner} needs an http or https URL")
  web.site(base) catch e {
    fail settings.invalid("blowers", "{owner} has a bad URL: {e}")
  }
}

// Where a URL leads, without what can differ between two ways of writing it. That includes http or
// https, since a device may answer both. One that only the client can parse stays as it was
// written.
fn place_of(address: Str) -> Text {
  parts = url.parse(address) else return address
  host = parts.normalized_host() else return address
  usual_port = if parts.normalized_scheme() == "https" { 443 } else { 80 }
  port = if parts.port is some(number) and number != usual_port { ":{number}" } else { "" }
  decoded = parts.path.percent_decode() else parts.path
  path = decoded.split('/').filter(name => not name.is_empty()).join("/")
  params =
    url.parse_query(parts.query else "").map(param => "{param.name}={param.value}".lower_ascii())
  "{host}{port}/{path}?{params.sorted().join("&")}".trim_suffix("?")
}

// Case is ignored, as it is in host names and on some disks.
fn refuse_repeats(names: [Text]) {
  claim if succeeds { are_distinct(names) }

  var seen = Set<Text>()
  for name in names {
    if not seen.add(name.lower_ascii().trim_suffix("/")) {
      fail settings.invalid("blowers", "{name} is listed twice")
    }
  }
}
