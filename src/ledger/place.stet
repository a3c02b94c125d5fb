// The folder is kept open, so what's read and saved is its own, even if it's moved or replaced. But
// staff and other runs can't find it then, so nothing that's read counts unless it's still in
// place.
part of ledger

pub type Away = missing | replaced | unreachable(io.Error)

pub Away is Shown {
  fn text(self) -> LogLine {
    match self {
      :missing => "the ledger is missing"
      :replaced => "the ledger has been replaced"
      :unreachable(cause) => "the ledger can't be reached: {cause}"
    }
  }
}

// Fails unless the ledger's path still leads to the folder that was opened. A deleted folder seems
// empty, so this has to follow a read, and not come before it.
pub fn Ledger.check_in_place(self) {
  claim if succeeds {
    any io.stat(path) returned some(found) {
      identical(path, @path) and any io.Folder.stat(_, name) returned some(own) {
        name == "" and found.device == own.device and found.inode == own.inode
      }
    }
  }

  stats = (io.stat(@path), @folder.stat()) catch e { fail Away.unreachable(e) }
  (some(found), some(own)) = stats else fail Away.missing
  if not found.is_same_file(own) { fail Away.replaced }
  has_moved = @has_moved() catch e { fail Away.unreachable(e) }
  if has_moved { fail Away.missing }
}

// A relative path still finds a ledger that has been moved with the working folder, though staff
// can't. They can if a link was left in its place.
fn Ledger.has_moved(self) -> Bool {
  io.real_path(@path) != @real_path and io.stat_no_follow(@path)?.kind != :link
}
