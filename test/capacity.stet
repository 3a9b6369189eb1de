// Checks that the built server drops new requests once its table is full or its memory is short.
import net
import tasks
import ./harness {
  Ids, Phone, check, no_address_limit, no_resends, read_count, table_size, with_server,
}

// A full table of the largest requests replays every one of them, and drops one more.
fn fill_the_table(port: net.Port) {
  body = "b".repeat(1200)

  // A PING's second copy has no body, so only a replay gets the same response.
  for sent_body in [body[..], ""] {
    _ = tasks.map_index(20, first => {
      phone = Phone(port)
      for n in first..table_size by 20 {
        id = "{Ids.largest.nth(n)} PING"
        reply = phone.ask("REQUEST {id}\n{sent_body}")
        check(reply == "RESPONSE {id} 200\n{body}", "each request gets its first response")
      }
    })
  }

  check(Phone(port).ask("REQUEST b1 ann PING\n", 1s) == "", "a full table takes no more")
  check(read_count(port, "duplicate_requests") == table_size, "each duplicate is counted")
  check(read_count(port, "dropped_requests") == 1, "the dropped request is counted")
}

// There's room in the table for these calls, but not in memory for all of their tasks.
fn ring_until_memory_is_short(port: net.Port) {
  (ann, bob) = (Phone(port), Phone(port))
  bob.register("bob")
  calls = ann.call_until_dropped(:short, _ => {})
  check(calls > 5000 and read_count(port, "dropped_requests") == 1, "a new call is dropped")
  check(ann.ask("REQUEST c0 ann INVITE\n") == "RESPONSE c0 ann INVITE 100\n", "it still replays")
}

// These calls leave the table at once, but their callee never answers the CANCELs.
fn hang_up_until_memory_is_short(port: net.Port) {
  (ann, bob) = (Phone(port), Phone(port))
  bob.register("bob")
  calls = ann.call_until_dropped(:short, call => {
    ann.hang_up(call)
    bob.expect_cancel(bob.receive(10s))
  })

  check(calls > 1000 and read_count(port, "dropped_requests") == 1, "a new request is dropped")
  check(read_count(port, "hangups") == calls, "each hang-up is counted")
}

fn main() {
  roomy = no_address_limit + ["--grace", "1h", "--deadline", "1h"]
  with_server(roomy, fill_the_table)
  with_server(roomy, ring_until_memory_is_short)
  with_server(
    no_resends + ["--deadline", "1h", "--grace", "10ms"],
    memory: "100M",
    hang_up_until_memory_is_short,
  )
}
