// Feeds one pen, a pulse at a time. This is the only module that sends pulses.
import io
import tasks
import time { Date }
import web
import ./devices { Outcome }
import ./farm { Farm, Pen }
import ./hold_log { HoldLog }
import ./ledger { Ledger }
import ./monitor
import ./ration { Count, HandFeed, Meal, Portion, Tally }
import ./report { PenReport, RunTotal }
import ./schedule { Calendar, Serving }
import ./shutdown

data Day { date: Date, tally: Tally }
data Pulse { grams: Portion, outcome: Outcome }

const first_retry_delay = 5s
const max_retry_delay = 2m

// How long a pulse waits for a command on its pen. The blower's other pens are waiting too.
const lock_wait = 1s

// How long a pen's lock is kept while its pulse leaves.
const time_to_leave = 100ms

pub type Feeder {
  pub readonly pen: Pen,
  pub readonly blower: web.Site,
  day: Day? = none,
  last_turn: Moment,
  pub readonly run: RunTotal = RunTotal {},
  next_try: MonotonicTime = MonotonicTime.distant_past(),
  retry_delay: Duration = first_retry_delay,
  hold_log: HoldLog = HoldLog.new(),
}
  // A feeder stays with one pen and one blower, and its pulses go by those.
  claim every method {
    identical(@pen, old @pen) and identical(@blower, old @blower)
  }
  claim every method {
    before Turn.feed_pulse(turn, _) {
      identical(turn.pen, old @pen) and identical(turn.blower, old @blower)
    }
  }
  // A pulse is charged to this pen's tally for the meal's day.
  claim every method {
    before Turn.feed_pulse(turn, tally) {
      is_tally_for(tally, old @pen, turn.serving.date, old @day)
    }
  }
  // A turn has one pulse at most. The tally is kept as that left it, and nothing else changes it.
  claim every method { Turn.feed_pulse.calls.size <= 1 }
  claim every method {
    every Turn.feed_pulse(turn, tally) returned _ {
      identical(@day, Day { date: turn.serving.date, tally })
    }
  }
  claim every method {
    if Turn.feed_pulse never returned _ and @day is some(day) {
      is_tally_for(day.tally, @pen, day.date, old @day)
    }
  }
  // The run's total grows by each pulse that counts as fed, and by nothing else.
  claim every method {
    every devices.send_pulse(call) returned answer {
      doubtful = if devices.outcome(answer) is :unconfirmed { call.grams } else { 0 }
      @run.fed_grams == old @run.fed_grams + counted(call.grams, answer)
        and @run.unconfirmed_grams == old @run.unconfirmed_grams + doubtful
    }
  }
  claim every method {
    if devices.send_pulse never called { @run == old @run }
  }

// It's the pen's tally for this date, as it was kept or as it has just been loaded.
spec fn is_tally_for(tally: Tally, pen: Pen, date: Date, kept: Day?) -> Bool {
  (kept is some(held) and held.date == date and identical(held.tally, tally))
    or any Ledger.load(_, name, day) returned loaded {
      name == pen.name and day == date and identical(loaded, tally)
    }
}

// All that the pulses so far count for.
pub spec fn fed_so_far() -> Int {
  Turn.feed_pulse.calls.sum(call => {
    if call.result is some(some(pulse)) and pulse.outcome is not :refused { pulse.grams } else { 0 }
  })
}

pub fn Feeder.new(take pen: Pen, take blower: web.Site, now: Moment) -> Feeder {
  // It has fed nothing, and has no tally until it loads one.
  claim result.day is none and result.run.fed_grams == 0 and result.run.unconfirmed_grams == 0

  Feeder { pen, blower, last_turn: now }
}

// Sends the pen one pulse if it's due one and may have it, and returns how that ended.
pub fn Feeder.take_turn(edit self, plan: Farm, records: Ledger) -> Outcome? {
  claim @run.fed_grams == old @run.fed_grams + fed_so_far()

  now = Clock.now()
  @end_meals(plan.calendar, now, records)
  if @check_hold(records) { return none }

  serving = try plan.calendar.serving(@pen.meals, now)
  if Clock.monotonic() < @next_try or shutdown.has_begun() { return none }
  sent = @serve(serving, plan, records) catch e {
    Log.line("{@pen.name}: not fed, since the ledger can't be kept: {e}")
    @back_off()
    return none
  }

  pulse = try sent
  if pulse.outcome is :confirmed { @retry_delay = first_retry_delay } else { @back_off() }
  pulse.outcome
}

// Tells the manager of feed that the pen has missed for good. A busy blower can keep it from its
// turn for a whole meal, or several.
pub fn Feeder.end_meals(edit self, calendar: Calendar, now: Moment, records: Ledger) {
  meals = calendar.ended(@pen.meals, @last_turn, now)
  @last_turn = now
  for ended in meals {
    // Each meal comes here only once, so a shutdown mustn't cut the read short.
    count = shutdown.waits_for(() => @read_count(ended.date, records)) else continue
    missed = ended.meal.grams - count.fed_at(ended.meal.at)
    if missed > 0 {
      Log.line("{@pen.name}: the meal at {ended.meal.at} ended {missed} g short")
    }
  }
}

// Returns whether the pen is held, or has to be taken as held, and logs any change.
fn Feeder.check_hold(edit self, records: Ledger) -> Bool {
  hold = records.hold_on(@pen.name)
  @hold_log.note(@pen.name, hold)
  hold.is_held()
}

// The pen waits, and not its blower, since the fault may be in this pen's pipe alone. A retry is an
// ordinary turn, so the oxygen and the ration are checked again.
fn Feeder.back_off(edit self) {
  @next_try = Clock.monotonic() + @retry_delay
  @retry_delay = min(@retry_delay * 2, max_retry_delay)
}

pub fn Feeder.report(edit self, date: Date, records: Ledger) -> PenReport {
  claim result.pen == @pen.name and result.run == @run and result.date == date
  claim if result.today is some(count) { is_tally_for(count.pulses, @pen, date, old @day) }

  today = @read_count(date, records)
  is_held = @check_hold(records)
  PenReport { pen: @pen.name, run: @run, date, today, daily_ration: @pen.daily_ration, is_held }
}

// Returns none, and logs why, if the day's count can't be read.
fn Feeder.read_count(edit self, date: Date, records: Ledger) -> Count? {
  name = copy @pen.name
  report.count_or_log(name, () => Count {
    pulses: @tally_on(date, records),
    by_hand: records.load_hand_feed(name, date),
  })
}

// Only this feeder writes the pen's pulses, so it loads them once, and keeps them until another
// day's are needed.
fn Feeder.tally_on(edit self, date: Date, records: Ledger) -> Tally {
  if @day is some(day) and day.date == date { return day.tally }
  tally = records.load(@pen.name, date)
  @day = Day { date, tally }
  tally
}

fn Feeder.serve(edit self, serving: Serving, plan: Farm, records: Ledger) -> Pulse? {
  var tally = @tally_on(serving.date, records)
  sent = Turn { pen: @pen, blower: @blower, serving, plan, records }.feed_pulse(edit tally)
  @day = Day { date: serving.date, tally }
  pulse = try sent
  if pulse.outcome is not :refused { @run.fed_grams += pulse.grams }
  if pulse.outcome is :unconfirmed { @run.unconfirmed_grams += pulse.grams }
  pulse
}

// ## One pulse

// A pen's turn at its blower, during one of its meals.
pub data Turn {
  pen: read Pen,
  blower: read web.Site,
  serving: Serving,
  plan: read Farm,
  records: read Ledger,
}

// A pulse counts as fed unless it was refused.
spec fn counted(sent: Int, answer: web.SendResult) -> Int {
  if devices.outcome(answer) is :refused { 0 } else { sent }
}

// Both the day's count and the meal's have grown by this much.
spec fn has_more(tally: Tally, earlier: Tally, meal: Meal, grams: Int) -> Bool {
  tally.fed_grams == earlier.fed_grams + grams
    and tally.fed_at(meal.at) == earlier.fed_at(meal.at) + grams
}

// The most that the pen can get without passing its ration or its meal.
spec fn room(pen: Pen, meal: Meal, pulses: Tally, by_hand: HandFeed) -> Int {
  min(
    pen.daily_ration - pulses.fed_grams - by_hand.tally.fed_grams,
    meal.grams - pulses.fed_at(meal.at) - by_hand.tally.fed_at(meal.at),
  )
}

// Checks found the pen's oxygen safe and no shutdown begun. By a time that was read too, the meal
// was still being served, on the same day.
spec fn was_cleared(pen: Pen, serving: Serving, plan: Farm) -> Bool {
  (last monitor.verdict(pen) returned :safe)
    and (last shutdown.has_begun returned false)
    and any Clock.now returned now {
      plan.calendar.serving(pen.meals, now) == serving and plan.calendar.date(now) == serving.date
    }
}

// Returns none if no pulse was asked for. Fails, with nothing sent, if the ledger can't be kept.
fn Turn.feed_pulse(self, edit tally: Tally) -> Pulse? {
  // A pulse goes only to this pen, through this blower, which has the farm's whole timeout for it.
  claim before devices.send_pulse(call) {
    identical(call.blower, @blower)
      and call.pen == @pen.name
      and call.timeout == @plan.pulse_timeout
  }

  // The ledger first has a tally that counts it and fits the ration.
  claim before devices.send_pulse(call) {
    last Ledger.save(_, saved_pen, date, saved) returned _
      and saved_pen == @pen.name
      and date == @serving.date
      and has_more(saved, old tally, @serving.meal, call.grams)
      and saved.fed_grams <= @pen.daily_ration
  }

  // It's of the manager's size, unless a smaller one finishes the ration or the meal.
  claim before devices.send_pulse(call) {
    any Ledger.load_hand_feed(_, name, date) returned by_hand {
      name == @pen.name
        and date == @serving.date
        and call.grams == min(@pen.pulse_grams, room(@pen, @serving.meal, old tally, by_hand))
    }
  }

  // It was cleared after that save, and after the blower was reached, since either can take long.
  claim before devices.send_pulse(_) {
    after Ledger.save returned _ { was_cleared(@pen, @serving, @plan) }
  }

  claim before devices.send_pulse(_) {
    devices.connect called
      and after devices.connect returned _ { was_cleared(@pen, @serving, @plan) }
  }

  // With the pen's lock taken, it was found not to be held, and its hand feed left room for it.
  claim before devices.send_pulse(call) {
    Ledger.lock_pen(pen: @pen.name) returned _
      and after Ledger.lock_pen returned _ {
        (last Ledger.hold_on(pen: @pen.name) returned :released)
          and last Ledger.load_hand_feed(pen: @pen.name, date: @serving.date) returned by_hand
          and call.grams <= room(@pen, @serving.meal, old tally, by_hand)
      }
  }

  // The ledger was found in its place, after the blower was reached and after the lock was taken.
  claim before devices.send_pulse(_) {
    (after devices.connect returned _ { last Ledger.check_in_place returned _ })
      and after Ledger.lock_pen returned _ { last Ledger.check_in_place returned _ }
  }

  // At most one pulse is sent, and it stays counted unless it was refused.
  claim devices.send_pulse.calls.size <= 1
  claim every devices.send_pulse(call) returned answer {
    has_more(tally, old tally, @serving.meal, counted(call.grams, answer))
  }

  claim if devices.send_pulse never called { has_more(tally, old tally, @serving.meal, 0) }

  // No save goes to another pen or day, loses earlier feed, or leaves out a pulse that counts.
  claim before Ledger.save(_, name, date, saved) {
    name == @pen.name
      and date == @serving.date
      and saved.fed_grams >= old tally.fed_grams
      and every devices.send_pulse(call) returned answer {
        has_more(saved, old tally, @serving.meal, counted(call.grams, answer))
      }
  }

  // The result says what was sent.
  claim every devices.send_pulse(call) returned answer {
    succeeds and result == Pulse { grams: call.grams, outcome: devices.outcome(answer) }
  }

  claim if succeeds and devices.send_pulse never called { result is none }

  // A failure has sent nothing and counted nothing.
  claim if fails {
    devices.send_pulse never called and identical(tally, old tally)
  }

  var charged = @count_with(tally)
  grams = try charged.charge(@serving.meal, @pen.pulse_grams, @pen.daily_ration)
  if not @clear_or_log_pause() { return none }
  @save(charged.pulses)

  call = devices.connect(@blower, @pen.name, grams, @plan.pulse_timeout)

  cleared = @last_check(grams, tally) catch e {
    @save_settled(tally)
    fail e
  }

  pen_lock = take cleared else {
    @save_settled(tally)
    return none
  }

  tally = charged.pulses
  answer = send_and_unlock(call, pen_lock)
  outcome = devices.outcome(answer)
  match outcome {
    :confirmed => tally.confirm(grams)
    :refused => tally.refund(@serving.meal.at, grams)
    :unconfirmed => {}
  }

  Log.line("{@pen.name}: a pulse of {grams} g was {outcome}: {answer}")
  if outcome is not :unconfirmed { @save_settled(tally) }
  Pulse { grams, outcome }
}

// A hold, hand feed, a low reading, the meal's end or a signal may have come during the save or the
// connect. Returns the pen's lock if a pulse of `grams`, which isn't in `tally`, may still start.
fn Turn.last_check(self, grams: Portion, tally: Tally) -> io.Lock? {
  pen_lock = shutdown.waits_for(() => @records.lock_pen(@pen.name, lock_wait))
  if @records.hold_on(@pen.name).is_held() { return none }
  if @count_with(tally).owed(@serving.meal, @pen.daily_ration) < grams { return none }
  if @clear_or_log_pause() { pen_lock } else { none }
}

// Returns whether a pulse that's owed may start now. If only oxygen keeps it back, that's logged.
fn Turn.clear_or_log_pause(self) -> Bool {
  if @plan.calendar.serving(@pen.meals, Clock.now()) != @serving or shutdown.has_begun() {
    return false
  }

  verdict = monitor.verdict(@pen)
  if verdict is not :safe { monitor.log_pause(@pen, verdict) }
  verdict is :safe
}

// These pulses, and the hand feed as it stands now.
fn Turn.count_with(self, pulses: Tally) -> Count {
  by_hand = shutdown.waits_for(() => @records.load_hand_feed(@pen.name, @serving.date))
  Count { pulses, by_hand }
}

fn Turn.save(self, tally: Tally) {
  shutdown.waits_for(() => @records.save(@pen.name, @serving.date, tally))
}

// If this fails, the ledger just has the pulse as unconfirmed until the next save.
fn Turn.save_settled(self, tally: Tally) {
  @save(tally) catch e {
    Log.line("{@pen.name}: the ledger may still have the last pulse as unconfirmed: {e}")
  }
}

// The client sends a request's last byte and waits for the answer in one call. So the lock is let
// go by a second task, which only gets on while this one waits. Its end can't cut the pulse's wait
// short, since that's shielded.
fn send_and_unlock(take call: devices.PulseCall, take pen_lock: io.Lock) -> web.SendResult {
  var unsent: devices.PulseCall? = call, kept: io.Lock? = pen_lock
  tasks.cancel_when_with(
    edit kept,
    () => devices.send_pulse(unsent.take() else panic("this closure runs once")),
    (edit lock) => {
      // It sleeps in parts, so that one stall of the process can't use up the time.
      for _ in 0..4 { _ = tasks.sleep(time_to_leave / 4) }
      lock = none
    },
  )
}
