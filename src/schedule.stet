// Works out which of a pen's meals is being served, and how large it is.
import time { Date, TimeOfDay }
import zone { Zone }
import ./ration { Grams, Meal, Portion }

pub type MealTimes = List<TimeOfDay>
  where not it.is_empty() and Set.of(it).size == it.size, "must list one or more different times"

// Splits the ration evenly among the meals. The earlier ones get the odd grams.
pub fn plan_meals(times: MealTimes, daily_ration: Portion) -> List<Meal> {
  claim result.sum(meal => meal.grams) == daily_ration

  var meals = List<Meal>(), left: Grams = daily_ration
  for done, at in times.sorted() {
    invariant meals.sum(meal => meal.grams) + left == daily_ration

    grams = left.ceil_div(times.size - done)
    meals.push(Meal { at, grams })
    left -= grams
  }

  meals
}

// The farm's clock, and how long each meal is served for.
pub data Calendar { zone: Zone, meal_window: Duration }

// One meal on one day.
pub data Serving { date: Date, meal: Meal }

pub fn Calendar.date(self, now: Moment) -> Date { @zone.to_local(now).date }

// A meal is served until its window closes, the next meal begins or the day ends. Meals are
// compared by when they begin, since a time that the clocks skip can come after a later one.
pub fn Calendar.serving(self, meals: [Meal], now: Moment) -> Serving? {
  // It's one of the pen's meals, which began today and whose window is open. None has begun since.
  claim if result is some(served) {
    began = @start(served.date, served.meal.at)
    served.date == @date(now)
      and meals.has(served.meal)
      and 0s <= now - began < @meal_window
      and every meal in meals { not (began < @start(served.date, meal.at) <= now) }
  }

  // A pen is never left without a meal while the window of one of today's is open.
  claim if result is none {
    every meal in meals { not (0s <= now - @start(@date(now), meal.at) < @meal_window) }
  }

  date = @date(now)
  meal = try meals.max_by(meal => {
    began = @start(date, meal.at)
    (began <= now, began, meal.at)
  })

  if 0s <= now - @start(date, meal.at) < @meal_window { Serving { date, meal } } else { none }
}

// The meals that were being served at `since` or were still to come, and are over by `now`. If the
// clock has jumped over whole days, theirs are left out.
pub fn Calendar.ended(self, meals: [Meal], since: Moment, now: Moment) -> List<Serving> {
  var due = List<Serving>()
  if @serving(meals, since) is some(earlier) { due.push(earlier) }
  today = @date(now)
  for date in Set.of([@date(since), today]) {
    for meal in meals {
      // A meal that the clocks push past midnight never begins, but it ends with its day.
      start = @start(date, meal.at)
      if since < start and (start <= now or date < today) { due.push(Serving { date, meal }) }
    }
  }

  current = @serving(meals, now)
  due.filter(serving => current != serving)
}

// When the clocks change, a time that's shown twice counts once, and one that's skipped comes late.
fn Calendar.start(self, date: Date, at: TimeOfDay) -> Moment {
  match @zone.to_moment(zone.LocalTime { date, time: at }) {
    :unique(start) | :ambiguous(start, _) | :skipped(_, start) => start
  }
}
