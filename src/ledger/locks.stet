// How a run and commands take turns with a pen.
part of ledger

// How long a command waits for other commands on its pen, and for a pulse that's just starting.
const command_wait = 30s

// A run has this lock from a pulse's last check until the blower has been told. So a command that
// has had it too knows that every later pulse will see its change. Fails with `busy` after `wait`.
pub fn Ledger.lock_pen(self, pen: Str, wait: Duration) -> io.Lock {
  // It's a folder, since a lock file would shut out every user but the one who made it.
  name = "{pen.lower_ascii()}.lock"
  @folder.make_folders(name, mode: 0x1ff, durable: false)
  @folder.subfolder(name).lock(wait)
}
