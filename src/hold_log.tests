import system { FakeLog }

with Log = FakeLog {}

test "a hold is only logged after its ledger was away if it has changed since before" {
  (earlier, later, wanted) = each(
    (Hold.released, Hold.released, ""),
    (Hold.released, Hold.held, `"A1": held`),
    (Hold.held, Hold.held, ""),
    (Hold.held, Hold.released, `"A1": released`),
  )

  var log = HoldLog.new()
  log.note("A1", earlier)
  Log.lines.clear()
  for hold in [Hold.no_ledger(:missing), Hold.no_ledger(:replaced), later, later] {
    log.note("A1", hold)
  }

  expect Log.lines[..2]
    == [`"A1": not fed, since the ledger is missing`, `"A1": the ledger is back`]
  expect Log.lines[2..].join("\n") == wanted
}
