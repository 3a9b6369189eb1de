// Checks the built server on real sockets, at its largest sizes.
import net
import tasks
import ./harness {
  Ids, Phone, check, cancel_of, no_address_limit, read_count, table_size, with_server,
}

// A full table of the largest requests replays every one of them, and drops one more.
fn fill_the_table(port: net.Port) {
  body = "b".repeat(1200)

  // A PING's second copy has no body, so only a replay gets the same response.
  for sent_body in [body[..], ""] {
    _ = tasks.map_index(20, first => {
      phone = Phone(port)
      for n in first..table_size by 20 {
        id = "{Ids.largest.nth(n)} PING"
        reply = phone.ask("REQUEST {id}\n{sent_body}")
        check(reply == "RESPONSE {id} 200\n{body}", "each request gets its first response")
      }
    })
  }

  check(Phone(port).ask("REQUEST b1 ann PING\n", 1s) == "", "a full table takes no more")
  check(read_count(port, "duplicate_requests") == table_size, "each duplicate is counted")
  check(read_count(port, "dropped_requests") == 1, "the dropped request is counted")
}

fn call_a_silent_phone(port: net.Port) {
  (ann, bob) = (Phone(port), Phone(port))
  bob.register("bob")
  start = Clock.monotonic()
  check(ann.ask("REQUEST c1 ann INVITE\nbob") == "RESPONSE c1 ann INVITE 100\n", "the call starts")
  check(ann.receive(20s) == "RESPONSE c1 ann INVITE 408\n", "the caller hears of the timeout")
  check(Clock.monotonic() - start >= 5900ms, "the timeout isn't early")

  // It rings at 0, 200, 600, 1,400 and 3,000 ms.
  rings = List.filled_by(6, _ => bob.receive(5s))
  check(rings[..5].all(ring => ring.ends_with(" ann RING\n") and ring == rings[0]), "it rings")
  cancel = cancel_of(rings[0])
  check(rings[5] == cancel, "it rings only five times, and then the callee is told")
  for _ in 0..4 { check(bob.receive(20s) == cancel, "the CANCEL is resent") }
  check(bob.receive(4s) == "", "the CANCEL is given up")
  check(read_count(port, "retransmissions") == 8, "each retransmission is counted")
  check(read_count(port, "timeouts") == 2, "each timeout is counted")
}

// There's room in the table for these calls, but not in memory for all of their tasks.
fn ring_until_memory_is_short(port: net.Port) {
  (ann, bob) = (Phone(port), Phone(port))
  bob.register("bob")
  calls = ann.call_until_dropped(:short, _ => {})
  check(calls > 5000 and read_count(port, "dropped_requests") == 1, "a new call is dropped")
  check(ann.ask("REQUEST c0 ann INVITE\n") == "RESPONSE c0 ann INVITE 100\n", "it still replays")
}

fn main() {
  roomy = no_address_limit + ["--grace", "1h", "--deadline", "1h"]
  with_server(roomy, fill_the_table)
  with_server(roomy, ring_until_memory_is_short)
  with_server(
    ["--first-interval", "200ms", "--ceiling", "3s", "--deadline", "5900ms"],
    call_a_silent_phone,
  )
}
