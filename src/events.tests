test "a flood is counted in full, but only logged in part, and hides no other event"
    with Counts = Tally {} {
  id = Id { branch: "b1", sender: "eve", method: "PING" }
  now = Clock.monotonic()
  for _ in 0..1500 { report(:duplicate_request, id, now) }
  expect Counts.total(:duplicate_request) == 1500 and Log.record.calls.size == 1000

  report(:timeout, id, now)
  expect Log.record.calls.size == 1001

  report(:duplicate_request, id, now + 2s)
  expect Log.record.calls.size == 1002
}
