// Hand feed has a file of its own for each pen and day, which a run only reads, so neither a run
// nor a command can save over the other's feed.
part of ledger

pub fn Ledger.load_hand_feed(self, pen: Str, date: Date) -> HandFeed {
  claim if succeeds {
    last Ledger.read_file(file: hand_file_name(pen, date)) returned saved
      and identical(result.tally, saved)
      and last Ledger.check_in_place returned _
  }

  HandFeed { tally: @read_file(hand_file_name(pen, date)) }
}

pub fn Ledger.load_count(self, pen: Str, date: Date) -> Count {
  Count { pulses: @load(pen, date), by_hand: @load_hand_feed(pen, date) }
}

// Why the day's hand feed was left as it was.
pub type Refusal = unreadable(io.Error) | too_much_to_count | too_little_by_hand(Count)

// Returns the day's count with the entry. Once it has, every pulse that starts allows for the
// entry, and that survives a power cut.
pub fn Ledger.add_hand_feed(self, pen: Str, date: Date, entry: HandFeed) -> Count {
  // It saves once: this entry, added to the hand feed that it read after taking the pen's lock.
  claim if succeeds { Ledger.write_file returned _ }
  claim Ledger.write_file.calls.size <= 1
  claim before Ledger.write_file(_, name, saved) {
    name == hand_file_name(pen, date)
      and Ledger.lock_pen(pen: pen) returned _
      and after Ledger.lock_pen returned _ {
        last Ledger.load_hand_feed(pen: pen, date: date) returned earlier
          and saved.fed_grams == earlier.tally.fed_grams + entry.tally.fed_grams
      }
  }

  @change_hand_feed(
    pen,
    date,
    count => count.by_hand.plus(entry) else fail Refusal.too_much_to_count,
  )
}

// Returns the day's count without `grams` of its hand feed. Once it has, that survives a power cut.
// A pulse is never taken back, since a run would then send its feed again, past the ration.
pub fn Ledger.take_back(
  self,
  pen: Str,
  date: Date,
  grams: Portion,
  open_meal: TimeOfDay?,
) -> Count {
  // Its only save is of this pen's hand feed for this day, and a refusal saves nothing.
  claim never uses files except [files.read, Ledger.lock_pen, Ledger.write_file]
  claim Ledger.write_file.calls.size <= 1
  claim succeeds == (Ledger.write_file returned _)
  claim before Ledger.write_file(_, name, _) { name == hand_file_name(pen, date) }

  // That's the hand feed that it read after taking the pen's lock, less the whole amount.
  claim before Ledger.write_file(_, _, saved) {
    Ledger.lock_pen(pen: pen) returned _
      and after Ledger.lock_pen returned _ {
        last Ledger.load_hand_feed(pen: pen, date: date) returned earlier
          and saved.fed_grams == earlier.tally.fed_grams - grams
          and saved.covers_its_meals()
          and if open_meal is some(at) {
            saved.fed_at(at) == max(0, earlier.tally.fed_at(at) - grams)
          }
      }
  }

  @change_hand_feed(pen, date, count => {
    count.by_hand.after_take_back(grams, open_meal) else fail Refusal.too_little_by_hand(count)
  })
}

// Saves the hand feed that `change` makes of the day's count, and returns the new count. The pen's
// lock is kept throughout, so that no other command's change is lost.
fn Ledger.change_hand_feed(
  self,
  pen: Str,
  date: Date,
  change: fn(Count) -> HandFeed fails Refusal,
) -> Count {
  _pen_lock = @lock_pen(pen, command_wait)
  earlier = @load_count(pen, date) catch io.Error(cause) { fail Refusal.unreadable(cause) }
  by_hand = change(earlier)
  @write_file(hand_file_name(pen, date), by_hand.tally)
  Count { ..earlier, by_hand }
}
