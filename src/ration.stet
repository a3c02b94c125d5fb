// Counts what one pen is fed on one day, and sizes its pulses to fit the meal and the ration.
import json { Json }
import time { TimeOfDay }

pub type Grams = Int where it >= 0, "can't be negative"
pub type Portion = Int where it >= 1, "must be at least 1 gram"

// A meal is known by its time, so that its count outlasts a restart with other meals added.
pub data Meal { at: TimeOfDay, grams: Grams }

// A pulse counts as fed from before it's sent, so a crash can only leave these counts too high.
// The fields have no defaults, so that a file that lacks one isn't read as a day without feed.
pub type Tally {
  pub readonly fed_grams: Grams,
  pub readonly confirmed_grams: Grams,
  grams_by_meal: Map<TimeOfDay, Grams>,
} where confirmed_grams <= fed_grams, "more is confirmed than was fed"

pub Tally is Json { is_saved = true }

pub fn Tally.new() -> Tally {
  Tally { fed_grams: 0, confirmed_grams: 0, grams_by_meal: Map() }
}

pub fn Tally.unconfirmed_grams(self) -> Int { @fed_grams - @confirmed_grams }

pub fn Tally.fed_at(self, meal_time: TimeOfDay) -> Grams { @grams_by_meal.get(meal_time) else 0 }

// The ration goes by the total alone, so that mustn't leave out feed that the meals have.
pub fn Tally.covers_its_meals(self) -> Bool {
  @grams_by_meal.values().sum(grams => i128(grams)) <= @fed_grams
}

// Adds two counts of one day, meal by meal. Returns none if a sum doesn't fit.
pub fn Tally.plus(self, other: Tally) -> Tally? {
  claim if result is some(sum) { is_sum(sum, self, other) }

  var by_meal = copy @grams_by_meal
  for at, grams in other.grams_by_meal { by_meal[at] = try @fed_at(at).checked_add(grams) }
  Tally {
    fed_grams: try @fed_grams.checked_add(other.fed_grams),
    confirmed_grams: @confirmed_grams + other.confirmed_grams,
    grams_by_meal: by_meal,
  }
}

// What this count has beyond `part`. Returns none if it doesn't include all of that.
pub fn Tally.minus(self, part: Tally) -> Tally? {
  claim if result is some(rest) { is_sum(self, rest, part) }

  var by_meal = copy @grams_by_meal
  for at, grams in part.grams_by_meal { by_meal[at] = try Grams.of(@fed_at(at) - grams) }
  fed_grams = try Grams.of(@fed_grams - part.fed_grams)
  confirmed_grams = try Grams.of(@confirmed_grams - part.confirmed_grams)
  if confirmed_grams > fed_grams { return none }
  rest = Tally { fed_grams, confirmed_grams, grams_by_meal: by_meal }
  if rest.covers_its_meals() { rest } else { none }
}

spec fn is_sum(sum: Tally, one: Tally, other: Tally) -> Bool {
  sum.fed_grams == one.fed_grams + other.fed_grams
    and sum.confirmed_grams == one.confirmed_grams + other.confirmed_grams
    and every at: TimeOfDay { sum.fed_at(at) == one.fed_at(at) + other.fed_at(at) }
}

// Notes that a pulse that was charged has gone out.
pub fn Tally.confirm(edit self, grams: Portion) {
  require grams <= @unconfirmed_grams()
  claim @fed_grams == old @fed_grams and @confirmed_grams == old @confirmed_grams + grams

  @confirmed_grams += grams
}

// Undoes the charge for a pulse that certainly didn't go out.
pub fn Tally.refund(edit self, meal_time: TimeOfDay, grams: Portion) {
  require grams <= @unconfirmed_grams() and grams <= @fed_at(meal_time)
  claim @fed_grams == old @fed_grams - grams and @confirmed_grams == old @confirmed_grams
  claim @fed_at(meal_time) == old @fed_at(meal_time) - grams

  @fed_grams -= grams
  @grams_by_meal[meal_time] = @fed_at(meal_time) - grams
}

// ## Hand feed

// What staff have given a pen on one day. It's kept as a Tally, so that the ledger's files have one
// form. Staff only record feed that they've given, so none is in doubt, and all of it is confirmed.
pub data HandFeed { tally: Tally }

// Feed that was given at one time, during the meal at `meal_time` if there was one.
pub fn HandFeed.entry(grams: Portion, meal_time: TimeOfDay?) -> HandFeed {
  var by_meal = Map<TimeOfDay, Grams>()
  if meal_time is some(at) { by_meal[at] = grams }
  HandFeed.of(grams, by_meal)
}

fn HandFeed.of(fed_grams: Grams, take grams_by_meal: Map<TimeOfDay, Grams>) -> HandFeed {
  HandFeed { tally: Tally { fed_grams, confirmed_grams: fed_grams, grams_by_meal } }
}

// Returns none if a sum doesn't fit.
pub fn HandFeed.plus(self, entry: HandFeed) -> HandFeed? {
  HandFeed { tally: try @tally.plus(entry.tally) }
}

// What's left of this hand feed once `grams` is taken back. That comes off the open meal first,
// then off what was given between meals, and then off the other meals, the most recent first.
// Returns none if there isn't that much.
pub fn HandFeed.after_take_back(self, grams: Portion, open_meal: TimeOfDay?) -> HandFeed? {
  require @tally.covers_its_meals()
  claim (result is none) == (grams > @tally.fed_grams)

  // The whole amount comes off the total, and off the open meal as far as that goes.
  claim if result is some(left) {
    left.tally.fed_grams == @tally.fed_grams - grams
      and if open_meal is some(at) {
        @tally.fed_at(at) - left.tally.fed_at(at) == min(grams, @tally.fed_at(at))
      }
  }

  // It can't starve a pen, by adding to a meal or by leaving a count that's taken as damaged.
  claim if result is some(left) {
    left.tally.covers_its_meals()
      and every at: TimeOfDay { left.tally.fed_at(at) <= @tally.fed_at(at) }
  }

  fed_grams = try Grams.of(@tally.fed_grams - grams)
  in_open_meal = if open_meal is some(at) { max(0, @tally.fed_at(at) - grams) } else { 0 }

  // The other meals keep what they had, as far as the new total goes.
  var by_meal = Map<TimeOfDay, Grams>(), unassigned: Grams = fed_grams - in_open_meal
  for at, had in @tally.grams_by_meal {
    invariant every done, kept in by_meal { not _rest.has(done) and kept <= @tally.fed_at(done) }
    invariant if open_meal is some(open) and not _rest.has(open) {
      (by_meal.get(open) else 0) == in_open_meal
        and by_meal.values().sum(kept => i128(kept)) + unassigned == fed_grams
    } else {
      by_meal.values().sum(kept => i128(kept)) + unassigned == fed_grams - in_open_meal
    }

    if at == open_meal {
      by_meal[at] = in_open_meal
    } else {
      kept = min(had, unassigned)
      by_meal[at] = kept
      unassigned -= kept
    }
  }

  HandFeed.of(fed_grams, by_meal)
}

// ## Pulses and hand feed together

// All that a pen has had on one day. Each part fits in an Int, but their sum may not.
pub data Count { pulses: Tally, by_hand: HandFeed }

pub fn Count.fed_grams(self) -> i128 { i128(@pulses.fed_grams) + @by_hand.tally.fed_grams }

pub fn Count.fed_at(self, meal_time: TimeOfDay) -> i128 {
  i128(@pulses.fed_at(meal_time)) + @by_hand.tally.fed_at(meal_time)
}

// What's still to be sent for this meal. It's less than the meal lacks if the ration would run out
// first, as it may after hand feed, or after the manager has moved a meal or cut the ration.
pub fn Count.owed(self, meal: Meal, daily_ration: Portion) -> Grams {
  Grams(max(0, min(meal.grams - @fed_at(meal.at), daily_ration - @fed_grams())))
}

// Counts the meal's next pulse as fed, and returns its size, or none if nothing is owed.
pub fn Count.charge(edit self, meal: Meal, pulse_size: Portion, daily_ration: Portion) -> Portion? {
  spec ration_room = daily_ration - (old @by_hand).tally.fed_grams
  spec meal_room = meal.grams - (old @by_hand).tally.fed_at(meal.at)
  claim if result is some(grams) {
    // The whole pulse is counted, and takes the pen past neither its ration nor its meal.
    @pulses.fed_grams == old @pulses.fed_grams + grams
      and @pulses.fed_grams <= ration_room
      and @pulses.fed_at(meal.at) == old @pulses.fed_at(meal.at) + grams
      and @pulses.fed_at(meal.at) <= meal_room
  } else {
    // A pen only goes without if it has had its ration or its meal.
    identical(self, old self)
      and (@pulses.fed_grams >= ration_room or @pulses.fed_at(meal.at) >= meal_room)
  }

  // A pulse is of the manager's size, unless a smaller one finishes the ration or the meal.
  claim if result is some(grams) {
    grams == pulse_size
      or (grams < pulse_size
        and (@pulses.fed_grams == ration_room or @pulses.fed_at(meal.at) == meal_room))
  }

  claim @pulses.confirmed_grams == old @pulses.confirmed_grams
  claim identical(@by_hand, old @by_hand)

  grams = try Portion.of(min(pulse_size, @owed(meal, daily_ration)))
  @pulses.fed_grams += grams
  @pulses.grams_by_meal[meal.at] = @pulses.fed_at(meal.at) + grams
  grams
}
