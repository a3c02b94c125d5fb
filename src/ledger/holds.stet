// A pen is held while it has a hold file, which has no date.
part of ledger

pub type Hold = released | held | unreadable(io.Error) | no_ledger(Away)

pub Hold is Shown {
  fn text(self) -> LogLine {
    match self {
      :released => "released"
      :held => "held"
      :unreadable(cause) => "held, since its hold can't be read: {cause}"
      :no_ledger(cause) => "taken as held, since {cause}"
    }
  }
}

pub fn Hold.is_held(self) -> Bool { self is not :released }

// What's in the file doesn't matter, so no damage to it can release the pen.
pub fn Ledger.hold_on(self, pen: Str) -> Hold {
  claim (result is :released)
    == (io.Folder.exists returned false and Ledger.check_in_place returned _)

  hold: Hold = {
    if @folder.exists(hold_file_name(pen)) { :held } else { :released }
  } catch e {
    :unreadable(e)
  }

  @check_in_place() catch e { return :no_ledger(e) }
  hold
}

// The hold has been saved, but a pulse that was cleared before then couldn't be waited for.
pub data PulseMayStart { cause: io.Error }

// Once this has returned, no pulse starts, and the hold survives a power cut.
pub fn Ledger.hold(self, pen: Str) {
  // It has had the pen's lock, and only after the hold was safely on the disk.
  claim if succeeds { Ledger.lock_pen(pen: pen) returned _ }
  claim before Ledger.lock_pen(_, _, _) {
    io.save_new returned _
      or (io.save_new failed io.Error { reason: :exists, .. } and io.sync_parent returned _)
  }

  // This goes by the path, since a Folder's `save_new` fails if another hold is being saved.
  file: Path = "{@path}/{hold_file_name(pen)}"

  // The command that made the file may have been killed before it was synced.
  io.save_new(file, "") catch io.Error { reason: :exists, .. } { io.sync_parent(file) }

  // This waits for a pulse that was cleared before the file was there.
  pen_lock = @lock_pen(pen, command_wait) catch cause { fail PulseMayStart { cause } }
  _ = take pen_lock
}

pub fn Ledger.release(self, pen: Str) { @folder.remove(hold_file_name(pen)) }
