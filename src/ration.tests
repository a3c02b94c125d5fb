import ./fixtures { no_hand_feed }

fn meal(hour: time.Hour, grams: Grams) -> Meal {
  Meal { at: TimeOfDay { hour, minute: 0, second: 0, ms: 0 }, grams }
}

fn no_pulses(by_hand: HandFeed = no_hand_feed()) -> Count { Count { pulses: Tally.new(), by_hand } }

fn Count.charge_all(edit self, served: Meal, pulse_size: Portion, ration: Portion) -> List<Int> {
  var pulses = List<Int>()
  while @charge(served, pulse_size, ration) is some(grams) { pulses.push(grams) }
  pulses
}

test "a meal's last pulse is cut to fit, and each meal has its own count" {
  var count = no_pulses()
  expect count.charge_all(meal(8, 1200), 500, 2400) == [500, 500, 200]
  expect count.charge_all(meal(16, 1200), 5000, 2400) == [1200]
}

test "a meal that was moved, or a ration that was cut, gets only what's left of the ration" {
  var count = no_pulses()
  expect count.charge_all(meal(8, 1000), 1000, 2000) == [1000]
  expect count.charge_all(meal(9, 400), 500, 800) == []
  expect count.charge_all(meal(9, 1000), 500, 1600) == [500, 100]
}

test "the largest ration doesn't overflow" {
  most = Portion(Int.max_value())
  var count = no_pulses()
  expect count.charge_all(meal(8, most), most - 1, most) == [most - 1, 1]
  expect count.charge_all(meal(9, most), most, most) == []
}

test "hand feed comes off the meal that it was given in, and off the ration" {
  at_eight = meal(8, 500).at
  expect no_pulses(HandFeed.entry(150, at_eight)).owed(meal(8, 500), 1000) == 350
  expect no_pulses(HandFeed.entry(150, none)).owed(meal(8, 500), 1000) == 500

  var count = no_pulses(HandFeed.entry(700, at_eight))
  expect count.charge_all(meal(8, 500), 200, 1000) == []
  expect count.charge_all(meal(16, 500), 200, 1000) == [200, 100]
}

test "the largest hand feed doesn't overflow, even on top of the largest ration" {
  most = Portion(Int.max_value())
  var count = no_pulses()
  expect count.charge_all(meal(8, most), most, most) == [most]
  count.by_hand = HandFeed.entry(most, meal(8, 0).at)
  expect count.charge_all(meal(8, 1), 1, 1) == []
  expect count.fed_grams() == i128(most) * 2
}

type Ending = confirmed | unconfirmed | refused
type FewHours = Int where 8 <= it <= 10
type SmallPortion = Int where 1 <= it <= 9

test "however pulses end, the counts match them" (pulses: List<(FewHours, SmallPortion, Ending)>) {
  var count = no_pulses(), confirmed = 0, unconfirmed = 0
  for (hour, size, ending) in pulses {
    served = meal(hour, 10)
    grams = count.charge(served, size, 25) else continue
    match ending {
      :confirmed => {
        count.pulses.confirm(grams)
        confirmed += grams
      }
      :unconfirmed => unconfirmed += grams
      :refused => count.pulses.refund(served.at, grams)
    }
  }

  tally = count.pulses
  expect tally.confirmed_grams == confirmed and tally.unconfirmed_grams() == unconfirmed
  expect confirmed + unconfirmed <= 25 and tally.covers_its_meals()
  expect json.decode_saved<Tally>(json.encode(tally)) == tally
}

// ## Taking back hand feed

fn meal_time(hour: FewHours?) -> TimeOfDay? { hour.map(known => meal(known, 0).at) }

// Each entry has the hour of the meal that it was made in, if any.
fn hand_feed(entries: [(FewHours?, SmallPortion)]) -> HandFeed {
  var by_hand = no_hand_feed()
  for (hour, grams) in entries {
    by_hand =
      by_hand.plus(HandFeed.entry(grams, meal_time(hour))) else panic("the entries are small")
  }

  by_hand
}

test "a take-back comes off the open meal, then feed between meals, then the most recent meal" {
  entered = hand_feed([(8, 4), (none, 2), (9, 3), (10, 5)])
  (grams, by_meal) = each(
    (1, [4, 3, 4]),
    (5, [4, 3, 0]),
    (7, [4, 3, 0]),
    (8, [4, 2, 0]),
    (11, [3, 0, 0]),
    (14, [0, 0, 0]),
  )

  left = entered.after_take_back(grams, meal_time(10)) else panic("there's that much")
  expect left.tally.fed_grams == 14 - grams
  expect [8, 9, 10].map(hour => left.tally.fed_at(meal(hour, 0).at)) == by_meal
  expect entered.after_take_back(15, meal_time(10)) is none
}

test "a take-back matches removing a gram at a time" (
  entries: List<(FewHours?, SmallPortion)>,
  amounts: List<SmallPortion>,
  open_hour: FewHours?,
) {
  in_order = entries.sorted_by(((hour, _)) => hour else 0)
  var by_hand = hand_feed(in_order)

  // The meal of each gram that still counts.
  var counted = in_order.flat_map(((hour, grams)) => List.filled(grams, hour))
  for grams in amounts {
    left = by_hand.after_take_back(grams, meal_time(open_hour))
    expect (left is none) == (grams > counted.size)
    by_hand = left else continue
    for _ in 0..grams {
      _ = counted.remove(counted.find(open_hour) else counted.find(none) else (counted.size - 1))
    }

    expect by_hand.tally.fed_grams == counted.size and by_hand.tally.unconfirmed_grams() == 0
    for hour in 8..=10 {
      expect by_hand.tally.fed_at(meal(hour, 0).at) == counted.count(given_at => given_at == hour)
    }
  }
}
