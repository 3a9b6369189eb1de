// Checks ringing and hanging up on the built server, with as many calls as it can hold.
import net
import tasks
import ./harness {
  Ids, Phone, check, no_address_limit, no_resends, read_count, table_size, with_server,
}

// As many calls as memory allows ring with the largest ids and bodies, and then they all time out
// together. Each callee is still told.
fn time_out_a_full_switchboard(port: net.Port) {
  (ann, bob) = (Phone(port), Phone(port))
  tone = "t".repeat(1200)
  bob.register("bob")
  calls = ann.call_until_dropped(:largest, call => { _ = bob.start_ringing(ann, call, tone) })
  check(calls > 1000, "many calls ring at once")

  // Each call's RING times out, and then its CANCEL does.
  for _ in 0..600 {
    if read_count(port, "timeouts") == 2 * calls { return }
    _ = tasks.sleep(100ms)
  }

  panic("expected that each callee is sent CANCEL")
}

// These calls leave the table at once, but their callee never answers the CANCELs.
fn hang_up_until_memory_is_short(port: net.Port) {
  (ann, bob) = (Phone(port), Phone(port))
  bob.register("bob")
  calls = ann.call_until_dropped(:short, call => {
    ann.hang_up(call)
    bob.expect_cancel(bob.receive(10s))
  })

  check(calls > 1000 and read_count(port, "dropped_requests") == 1, "a new request is dropped")
  check(read_count(port, "hangups") == calls, "each hang-up is counted")
}

// Each INVITE is sent right behind its CANCEL, until they fill the table.
fn overtake_every_call(port: net.Port) {
  bob = Phone(port)
  bob.register("bob")
  _ = tasks.map_index(20, first => {
    phone = Phone(port)
    for n in first..(table_size - 1) / 2 by 20 {
      call = Ids.short.nth(n)
      phone.send("REQUEST {call} CANCEL\n")
      phone.send("REQUEST {call} INVITE\nbob")
      phone.expect_hung_up(call)
    }
  })

  check(bob.receive(100ms) == "", "nobody is rung")
}

fn main() {
  with_server(no_address_limit + ["--grace", "1h"], overtake_every_call)

  with_server(
    no_resends + ["--deadline", "5s", "--ring-time", "15s"],
    memory: "100M",
    time_out_a_full_switchboard,
  )
  with_server(
    no_resends + ["--deadline", "1h", "--grace", "10ms"],
    memory: "100M",
    hang_up_until_memory_is_short,
  )
}
