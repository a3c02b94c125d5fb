// How a run and commands take turns with a pen.
part of ledger

// How long a command waits for other commands on its pen, and for a pulse that's just starting.
const command_wait = 30s

// The permissions of a lock, less the umask. Runs and commands may belong to different users.
const open_to_all = 0o777

// A run has this lock from a pulse's last check until the blower has been told. So a command that
// has had it too knows that every later pulse will see its change. Fails with `busy` after `wait`.
pub fn Ledger.lock_pen(self, pen: Str, wait: Duration) -> io.Lock {
  // It's a folder, since a lock file would shut out every user but the one who made it.
  name = lock_name(pen)
  @folder.make_folders(name, mode: open_to_all, durable: false)
  @folder.subfolder(name).lock(wait)
}
