// Checks that the built server gives 487 to any number of INVITEs that come behind their CANCELs.
import net
import tasks
import ./harness { Ids, Phone, check, no_address_limit, read_count, table_size, with_server }

// Each INVITE is sent right behind its CANCEL, until they fill the table.
fn overtake_every_call(port: net.Port) {
  bob = Phone(port)
  bob.register("bob")
  _ = tasks.map_index(20, first => {
    phone = Phone(port)
    for n in first..(table_size - 1) / 2 by 20 {
      call = Ids.short.nth(n)
      phone.send("REQUEST {call} CANCEL\n")
      phone.send("REQUEST {call} INVITE\nbob")
      phone.expect_hung_up(call)
    }
  })

  check(bob.receive(100ms) == "", "nobody is rung")
}

// CANCELs use up the memory, and then the INVITE for each of them arrives, twice.
fn overtake_until_memory_is_short(port: net.Port, sender: Str) {
  (ann, bob) = (Phone(port, "127.0.0.2"), Phone(port))
  bob.register("bob")
  var calls = 0
  while ann.is_admitted("{calls.zero_pad(64)} {sender} CANCEL", "", "200\n") { calls += 1 }
  check(calls > 10_000, "many CANCELs are taken")

  for _ in 0..2 {
    for n in 0..calls {
      id = "{n.zero_pad(64)} {sender} INVITE"
      check(ann.ask("REQUEST {id}\nbob") == "RESPONSE {id} 487\n", "each INVITE gets 487")
    }
  }

  check(bob.receive(100ms) == "", "nobody is rung")
  check(read_count(port, "dropped_requests") == 1, "only the last CANCEL is dropped")
  check(read_count(port, "duplicate_requests") == calls, "each resend is replayed")
}

fn main() {
  with_server(no_address_limit + ["--grace", "1h"], overtake_every_call)

  roomy = no_address_limit + ["--grace", "60s"]
  with_server(roomy, memory: "32M", port => overtake_until_memory_is_short(port, "ann"))
  with_server(roomy, memory: "64M", port => overtake_until_memory_is_short(port, "s".repeat(64)))
}
