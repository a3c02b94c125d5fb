// Values that tests of several modules build. Those that need a whole farm are in fake_farm.tests.
import time
import ./ration { HandFeed, Tally }

// Takes a time such as "2027-01-06T09:00:00Z".
pub fn moment(text: Str) -> Moment { time.parse(text) else panic("a bad time") }

// A count as the ledger has it on disk, with meals such as ("08:00:00", 300). It's spelled out
// here, and not encoded from a Tally, so that a change to the saved form fails the tests.
pub fn count_json(fed: Int, confirmed: Int, by_meal: [(Text, Int)] = []) -> Text {
  meals = by_meal.map(((at, grams)) => "\"{at}\":{grams}").join(",")
  "\{\"fed_grams\":{fed},\"confirmed_grams\":{confirmed},\"grams_by_meal\":\{{meals}\}\}\n"
}

pub fn no_hand_feed() -> HandFeed { HandFeed { tally: Tally.new() } }
