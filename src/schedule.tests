import tzdata
import ./fixtures { moment }

fn meals_at(times: [Str], daily_ration: Portion) -> List<Meal> {
  plan_meals(times.map(text => TimeOfDay.parse(text) else panic("a bad time")), daily_ration)
}

fn oslo() -> Calendar {
  Calendar { zone: tzdata.load("Europe/Oslo") else panic("no zone"), meal_window: 1h }
}

// Names the meal that's being served in Oslo, where winter time is an hour ahead of UTC.
fn served(times: [Str], now: Str) -> Text {
  serving = oslo().serving(meals_at(times, 900), moment(now)) else return "nothing"
  "{serving.date} {serving.meal.at}"
}

test "the earlier meals get the odd grams, in whatever order they're listed" {
  expect meals_at(["16:00", "08:00", "12:00"], 1001).map(meal => (meal.at.hour, meal.grams))
    == [(8, 334), (12, 334), (16, 333)]
}

test "the meals add up to the ration" (first: TimeOfDay, others: Set<TimeOfDay>, ration: Portion) {
  meals = plan_meals(others.union(Set.of([first])).keys(), ration)
  expect meals.sum(meal => meal.grams) == ration
  expect meals.all(meal => 0 <= meals[0].grams - meal.grams <= 1)
}

test "a meal is served from its time until its window closes" {
  expect served(["08:00"], "2027-03-01T07:59:59+01:00") == "nothing"
  expect served(["08:00"], "2027-03-01T08:00:00+01:00") == "2027-03-01 08:00:00"
  expect served(["08:00"], "2027-03-01T08:59:59+01:00") == "2027-03-01 08:00:00"
  expect served(["08:00"], "2027-03-01T09:00:00+01:00") == "nothing"
}

test "the next meal ends a meal early, and so does the farm's midnight" {
  expect served(["08:20", "08:00"], "2027-03-01T08:20:00+01:00") == "2027-03-01 08:20:00"
  expect served(["23:45"], "2027-03-01T23:59:59+01:00") == "2027-03-01 23:45:00"
  expect served(["23:45"], "2027-03-02T00:00:00+01:00") == "nothing"
  expect served(["00:00"], "2027-03-01T23:00:00Z") == "2027-03-02 00:00:00"
}

test "when the clocks change, a meal is neither lost nor served twice" {
  expect served(["02:30"], "2027-03-28T03:29:00+02:00") == "nothing"
  expect served(["02:30"], "2027-03-28T03:30:00+02:00") == "2027-03-28 02:30:00"
  expect served(["02:30"], "2027-10-31T02:30:00+02:00") == "2027-10-31 02:30:00"
  expect served(["02:30"], "2027-10-31T02:30:00+01:00") == "nothing"
}

test "a meal whose time is skipped is still served if a later one now comes before it" {
  expect served(["02:30", "03:10"], "2027-03-28T03:10:00+02:00") == "2027-03-28 03:10:00"
  expect served(["02:30", "03:10"], "2027-03-28T03:30:00+02:00") == "2027-03-28 02:30:00"
  expect served(["02:30", "03:10"], "2027-03-28T04:29:00+02:00") == "2027-03-28 02:30:00"
}

test "of two meals that a change of the clocks puts together, the later is served" {
  expect served(["02:00", "03:00"], "2027-03-28T03:00:00+02:00") == "2027-03-28 03:00:00"
}

fn ended(times: [Str], since: Str, now: Str) -> Text {
  over = oslo().ended(meals_at(times, 900), moment(since), moment(now))
  over.map(serving => "{serving.date} {serving.meal.at}").join(", ")
}

test "meals that end unseen are found, across midnight and a change of the clocks too" {
  expect ended(["08:00"], "2027-03-01T07:59:00+01:00", "2027-03-01T08:59:00+01:00") == ""
  expect ended(["08:00"], "2027-03-01T09:00:00+01:00", "2027-03-01T10:00:00+01:00") == ""
  expect ended(
    ["00:00", "00:01", "23:59"],
    "2027-03-01T23:58:00+01:00",
    "2027-03-02T00:01:00+01:00",
  ) == "2027-03-01 23:59:00, 2027-03-02 00:00:00"
  expect ended(["02:00", "03:00"], "2027-03-28T01:59:59+01:00", "2027-03-28T03:00:00+02:00")
    == "2027-03-28 02:00:00"
}

// Days on which the clocks change: in the night, at either side of midnight, and by odd amounts.
table Change     | zone: Str             | month: time.Month | day: Int {
  oslo_forward   | "Europe/Oslo"         | 3                 | 28
  oslo_back      | "Europe/Oslo"         | 10                | 31
  nuuk_forward   | "America/Nuuk"        | 3                 | 27
  nuuk_back      | "America/Nuuk"        | 10                | 30
  havana_forward | "America/Havana"      | 3                 | 14
  havana_back    | "America/Havana"      | 11                | 7
  half_an_hour   | "Australia/Lord_Howe" | 10                | 3
  two_hours      | "Antarctica/Troll"    | 3                 | 28
}

type Quarter = Int where 0 <= it < 96
type Quarters = Set<Quarter> where 1 <= it.size <= 4
type Minutes = Int where 5 <= it <= 1200
type Gaps = List<Minutes> where 1 <= it.size <= 4

test "however the clocks change, each meal is found to have ended once, and by the end of its day" (
  quarters: Quarters,
  window: Minutes,
  gaps: Gaps,
) {
  change = each(Change.all)
  calendar = Calendar {
    zone: tzdata.load(change.zone) else panic("no zone"),
    meal_window: 1m * window,
  }

  meals =
    plan_meals(quarters.keys().map(n => TimeOfDay.from_ms_since_midnight((15m * n).ms())), 900)
  date = Date { year: 2027, month: change.month, day: change.day }

  // The pen has turns from the evening before until well into the next day.
  var now = calendar.zone.start_of_day(date) - 1h, found = List<Serving>(), turns = 0
  while now < calendar.zone.start_of_day(date) + 30h {
    since = now
    now += 1m * gaps[turns % gaps.size]
    turns += 1
    found.append(calendar.ended(meals, since, now))
    for meal in meals {
      serving = Serving { date, meal }
      is_day_over = calendar.date(now) > date
      has_begun = calendar.start(date, meal.at) <= now
      is_over = is_day_over or (has_begun and calendar.serving(meals, now) != serving)
      expect found.count(ended => ended == serving) == if is_over { 1 } else { 0 }
    }
  }
}
