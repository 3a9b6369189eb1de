// Checks ringing and hanging up on the built server, with as many calls as it can hold.
import net
import tasks
import ./harness { Phone, check, read_count, response_to, table_size, with_server }

// As many calls as memory allows ring with the largest ids and bodies, and then they all time out
// together. Each callee is still told.
fn time_out_a_full_switchboard(port: net.Port) {
  (ann, bob) = (Phone(port), Phone(port))
  (sender, tone) = ("s".repeat(64), "180\n{"t".repeat(1200)}")
  bob.register("bob")
  var calls = 0
  loop {
    id = "{calls.zero_pad(64)} {sender} INVITE"
    reply = ann.ask("REQUEST {id}\nbob", 5s)
    if reply.is_empty() { break }
    bob.send(response_to(bob.receive(10s), tone))
    check(ann.receive(10s) == "RESPONSE {id} {tone}", "each caller hears the ringing")
    calls += 1
  }

  check(calls > 1000, "many calls ring at once")

  // Each call's RING times out, and then its CANCEL does.
  for _ in 0..600 {
    if read_count(port, "timeouts") == 2 * calls { return }
    _ = tasks.sleep(100ms)
  }

  panic("expected that each callee is sent CANCEL")
}

// These calls leave the table at once, but their callee never answers the CANCELs.
fn hang_up_until_memory_is_short(port: net.Port) {
  (ann, bob) = (Phone(port), Phone(port))
  bob.register("bob")
  var calls = 0
  loop {
    if ann.ask("REQUEST c{calls} ann INVITE\nbob", 5s).is_empty() { break }
    check(not ann.ask("REQUEST c{calls} ann CANCEL\n").is_empty(), "no hang-up is dropped")
    check(not ann.receive(10s).is_empty(), "both requests are answered")
    ring = bob.receive(10s)
    check(bob.receive(10s) == ring.replace("RING", "CANCEL"), "each callee is told")
    calls += 1
  }

  check(calls > 1000 and read_count(port, "dropped_requests") == 1, "a new request is dropped")
  check(read_count(port, "hangups") == calls, "each hang-up is counted")
}

// Each INVITE is sent right behind its CANCEL, until they fill the table.
fn overtake_every_call(port: net.Port) {
  bob = Phone(port)
  bob.register("bob")
  _ = tasks.map_index(20, first => {
    phone = Phone(port)
    for n in first..(table_size - 1) / 2 by 20 {
      phone.send("REQUEST c{n} ann CANCEL\n")
      replies: List<Text> = [phone.ask("REQUEST c{n} ann INVITE\nbob"), phone.receive(10s)]
      check(
        replies.sorted() == ["RESPONSE c{n} ann CANCEL 200\n", "RESPONSE c{n} ann INVITE 487\n"],
        "the hang-up comes first",
      )
    }
  })

  check(bob.receive(100ms) == "", "nobody is rung")
}

fn main() {
  with_server(["--max-per-address", "{table_size}", "--grace", "1h"], overtake_every_call)

  no_resends: List<Text> = ["--first-interval", "1h", "--ceiling", "1h"]
  with_server(
    no_resends + ["--deadline", "5s", "--ring-time", "15s"],
    memory: "100M",
    time_out_a_full_switchboard,
  )
  with_server(
    no_resends + ["--deadline", "1h", "--grace", "10ms"],
    memory: "100M",
    hang_up_until_memory_is_short,
  )
}
