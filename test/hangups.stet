// Checks that hang-ups get through on the built server when it's full, and that nothing else does.
import net
import ./harness {
  Ids, Phone, check, no_address_limit, no_resends, read_count, table_size, with_server,
}

fn hang_up_one_call_when_memory_is_short(port: net.Port) {
  (ann, bob) = (Phone(port, "127.0.0.2"), Phone(port))
  bob.register("bob")
  var rings = List<Text>()
  calls = ann.call_until_dropped(:short, _ => rings.push(bob.receive(10s)))
  check(calls > 1000, "many calls ring at once")
  ann.hang_up(Ids.short.nth(0))
  bob.expect_cancel(rings[0])
  check(read_count(port, "hangups") == 1, "the hang-up is counted")
  check(read_count(port, "dropped_requests") == 1, "only the last INVITE is dropped")
}

// Rings up to `max_calls` calls, fills whatever room is left with PINGs, and then hangs up every
// call. All of them have the largest ids and bodies, and the callee answers no CANCEL.
fn hang_up_every_call(port: net.Port, max_calls: Int) {
  (ann, bob) = (Phone(port), Phone(port))
  body = "b".repeat(1200)
  bob.register("bob")
  var rings = List<Text>()
  calls = ann.call_until_dropped(
    :largest,
    max_calls,
    call => rings.push(bob.start_ringing(ann, call, body)),
  )

  var pings = 0
  while ann.is_admitted("{Ids.largest.nth(pings)} PING", body, "200\n{body}") { pings += 1 }

  dropped = read_count(port, "dropped_requests")
  check(calls > 1000 and dropped > 0, "the server is full, with many calls ringing")
  for n, ring in rings {
    ann.hang_up(Ids.largest.nth(n), body)
    bob.expect_cancel(ring)
  }

  check(read_count(port, "hangups") == calls, "each hang-up is counted")
  check(read_count(port, "dropped_requests") == dropped, "no hang-up is dropped")
}

// A call that was just hung up has the table's last place.
fn flood_with_cancels(port: net.Port) {
  (ann, bob) = (Phone(port), Phone(port))
  bob.register("bob")
  check(ann.ask("REQUEST c ann INVITE\nbob") == "RESPONSE c ann INVITE 100\n", "the call starts")
  ring = bob.receive(10s)
  ann.hang_up("c ann")
  bob.expect_cancel(ring)
  for n in 0..table_size {
    ann.send("REQUEST c{n} ann CANCEL\n")
    check(ann.ask("REQUEST c ann CANCEL\n") == "RESPONSE c ann CANCEL 200\n", "it only replays")
  }

  check(read_count(port, "dropped_requests") == table_size, "every other CANCEL is dropped")
  check(read_count(port, "hangups") == 1, "the call is hung up once")
}

fn main() {
  slow_timers: List<Text> = ["--first-interval", "20s", "--ceiling", "20s", "--deadline", "20s"]
  with_server(slow_timers, memory: "64M", hang_up_one_call_when_memory_is_short)

  // Calls use up the memory, then calls and PINGs do, and then they fill the table instead.
  patient = no_resends + no_address_limit + ["--deadline", "1h", "--grace", "1h"]
  with_server(patient, memory: "100M", port => hang_up_every_call(port, table_size))
  with_server(patient, memory: "100M", port => hang_up_every_call(port, 1500))
  with_server(patient + ["--max-transactions", "5000"], port => hang_up_every_call(port, 4999))

  with_server(patient + ["--max-transactions", "2"], memory: "20M", flood_with_cancels)
}
