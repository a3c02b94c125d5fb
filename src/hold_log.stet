// Logs each change in a pen's hold once.
import ./ledger { Hold }

// What the log last said. No hold can be read while the ledger is away, so the one from before is
// kept, to compare with when it's back.
pub type HoldLog = known(is_held: Bool) | ledger_away(was_held: Bool)

pub fn HoldLog.new() -> HoldLog { :known(false) }

pub fn HoldLog.note(edit self, pen: Str, hold: Hold) {
  match (self, hold) {
    (:known(is_held), :no_ledger(cause)) => {
      Log.line("{pen}: not fed, since {cause}")
      self = :ledger_away(is_held)
    }
    (:ledger_away(_), :no_ledger(_)) => {}
    (:known(was_held) | :ledger_away(was_held), _) => {
      if self is :ledger_away(_) { Log.line("{pen}: the ledger is back") }
      if hold.is_held() != was_held { Log.line("{pen}: {hold}") }
      self = :known(hold.is_held())
    }
  }
}
