// Feeds one pen, a pulse at a time. This is the only module that sends pulses.
import tasks
import time { Date }
import web
import ./devices { Outcome }
import ./farm { Farm, Pen }
import ./ledger { Ledger }
import ./monitor
import ./ration { Portion, Tally }
import ./report { PenReport, RunTotal }
import ./schedule { Serving }

data Day { date: Date, tally: Tally }
data Pulse { grams: Portion, outcome: Outcome }

const first_retry_delay = 5s
const max_retry_delay = 2m

pub type Feeder {
  pen: Pen,
  blower: web.Site,
  day: Day? = none,
  serving: Serving? = none,  // as of the pen's last turn
  run: RunTotal = RunTotal {},
  next_try: MonotonicTime = MonotonicTime.distant_past(),
  retry_delay: Duration = first_retry_delay,
}

pub fn Feeder.new(take pen: Pen, take blower: web.Site) -> Feeder { Feeder { pen, blower } }

// Sends the pen one pulse if it's due one and may have it, and returns how that ended.
pub fn Feeder.take_turn(edit self, plan: Farm, records: Ledger) -> Outcome? {
  current = plan.calendar.serving(@pen.meals, Clock.now())
  if replace(edit @serving, current) is some(last) and current != last { @end_meal(last, records) }

  serving = try current
  if Clock.monotonic() < @next_try or not may_start(@pen, serving, plan) { return none }
  sent = @serve(serving, plan, records) catch e {
    Log.line("{@pen.name}: not fed, since the ledger can't be kept: {e}")
    @back_off()
    return none
  }

  pulse = try sent
  if pulse.outcome is not :refused { @run.fed_grams += pulse.grams }
  if pulse.outcome is :unconfirmed { @run.unconfirmed_grams += pulse.grams }
  if pulse.outcome is :confirmed { @retry_delay = first_retry_delay } else { @back_off() }
  pulse.outcome
}

// Tells the manager of feed that the pen has missed for good.
fn Feeder.end_meal(edit self, ended: Serving, records: Ledger) {
  tally = @read_tally(ended.date, records) else return
  missed = ended.meal.grams - tally.fed_at(ended.meal.at)
  if missed > 0 {
    Log.line("{@pen.name}: the meal at {ended.meal.at} ended {missed} g short")
  }
}

// The pen waits, and not its blower, since the fault may be in this pen's pipe alone. A retry is an
// ordinary turn, so the oxygen and the ration are checked again.
fn Feeder.back_off(edit self) {
  @next_try = Clock.monotonic() + @retry_delay
  @retry_delay = min(@retry_delay * 2, max_retry_delay)
}

pub fn Feeder.report(edit self, date: Date, records: Ledger) -> PenReport {
  today = @read_tally(date, records)
  PenReport { pen: @pen.name, run: @run, date, today, daily_ration: @pen.daily_ration }
}

// Returns none, and logs why, if the day's tally can't be read.
fn Feeder.read_tally(edit self, date: Date, records: Ledger) -> Tally? {
  @turn_to(date, records) catch e {
    Log.line("{@pen.name}: can't read the ledger: {e}")
    return none
  }

  @day?.tally
}

fn Feeder.turn_to(edit self, date: Date, records: Ledger) {
  if @day?.date != date { @day = Day { date, tally: records.load(@pen.name, date) } }
}

fn Feeder.serve(edit self, serving: Serving, plan: Farm, records: Ledger) -> Pulse? {
  @turn_to(serving.date, records)
  edit day = @day else panic("the day was just loaded")
  feed_pulse(edit day.tally, @pen, @blower, serving, plan, records)
}

fn may_start(pen: Pen, serving: Serving, plan: Farm) -> Bool {
  plan.calendar.serving(pen.meals, Clock.now()) == serving
    and monitor.verdict(pen) is :safe
    and not is_stopping()
}

// This has a name of its own so that a claim can ask about it.
fn is_stopping() -> Bool { tasks.is_canceled() }

// Returns none if no pulse was asked for. Fails, with nothing sent, if the pulse can't be saved.
fn feed_pulse(
  edit tally: Tally,
  pen: Pen,
  blower: web.Site,
  serving: Serving,
  plan: Farm,
  records: Ledger,
) -> Pulse? {
  // A pulse goes only to this pen, once the ledger has a tally that counts it and fits the ration.
  claim before devices.send_pulse(_, name, sent, _) {
    name == pen.name
      and last Ledger.save(_, saved_pen, date, saved) returned _
      and saved_pen == pen.name
      and date == serving.date
      and saved.fed_grams == old tally.fed_grams + sent
      and saved.fed_grams <= pen.daily_ration
  }

  // It's of the manager's size, unless a smaller one finishes the ration or the meal.
  claim before devices.send_pulse(_, _, sent, _) {
    ration_left = pen.daily_ration - old tally.fed_grams
    meal_left = serving.meal.grams - (old tally).fed_at(serving.meal.at)
    sent == min(pen.pulse_grams, min(ration_left, meal_left))
  }

  // Checks made since that save found the pen's oxygen safe, and no shutdown begun.
  claim before devices.send_pulse(_, _, _, _) {
    after Ledger.save returned _ {
      (last monitor.verdict(pen) returned :safe) and (last is_stopping returned false)
    }
  }

  // By a time that was read since that save, the meal was still being served, on the same day.
  claim before devices.send_pulse(_, _, _, _) {
    after Ledger.save returned _ {
      any Clock.now returned now {
        plan.calendar.serving(pen.meals, now) == serving and plan.calendar.date(now) == serving.date
      }
    }
  }

  // At most one pulse is sent, and it stays counted unless it was refused.
  claim devices.send_pulse.calls.size <= 1
  claim every devices.send_pulse(_, _, sent, _) returned answer {
    tally.fed_grams
      == old tally.fed_grams + if devices.outcome(answer) is :refused { 0 } else { sent }
  }

  claim if devices.send_pulse never called { tally.fed_grams == old tally.fed_grams }

  var charged = copy tally
  grams = try charged.charge(serving.meal, pen.pulse_grams, pen.daily_ration)
  tasks.uncanceled(forever, () => records.save(pen.name, serving.date, charged))
  tally = charged

  // A low reading, the end of the meal or a signal may have come while the disk was busy.
  if not may_start(pen, serving, plan) {
    tally.refund(serving.meal.at, grams)
    save_settled(tally, pen, serving.date, records)
    return none
  }

  // A shutdown waits for the answer, since hanging up wouldn't stop the pellets.
  answer = tasks.uncanceled(forever, () => {
    devices.send_pulse(blower, pen.name, grams, plan.pulse_timeout)
  })

  outcome = devices.outcome(answer)
  match outcome {
    :confirmed => tally.confirm(grams)
    :refused => tally.refund(serving.meal.at, grams)
    :unconfirmed => {}
  }

  Log.line("{pen.name}: a pulse of {grams} g was {outcome}: {answer}")
  if outcome is not :unconfirmed { save_settled(tally, pen, serving.date, records) }
  Pulse { grams, outcome }
}

// If this fails, the ledger just has the pulse as unconfirmed until the next save.
fn save_settled(tally: Tally, pen: Pen, date: Date, records: Ledger) {
  tasks.uncanceled(forever, () => records.save(pen.name, date, tally)) catch e {
    Log.line("{pen.name}: the ledger may still have the last pulse as unconfirmed: {e}")
  }
}
