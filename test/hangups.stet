// Checks that hang-ups get through on the built server when it's full, and that nothing else does.
import net
import ./harness { Phone, check, read_count, response_to, table_size, with_server }

// `call` is a branch and a sender, and `ring` is the RING that bob got for it.
fn hang_up(ann: Phone, bob: Phone, call: Str, ring: Str, body: Str = "") {
  replies: List<Text> = [ann.ask("REQUEST {call} CANCEL\n{body}"), ann.receive(10s)]
  check(
    replies.sorted() == ["RESPONSE {call} CANCEL 200\n", "RESPONSE {call} INVITE 487\n"],
    "the hang-up gets through",
  )
  check(bob.receive(10s) == ring.replace("RING", "CANCEL"), "the callee is told")
}

fn hang_up_one_call_when_memory_is_short(port: net.Port) {
  (ann, bob) = (Phone(port, "127.0.0.2"), Phone(port))
  bob.register("bob")
  var rings = List<Text>()
  while not ann.ask("REQUEST c{rings.size + 1} ann INVITE\nbob", 5s).is_empty() {
    rings.push(bob.receive(10s))
  }

  check(rings.size > 1000, "many calls ring at once")
  hang_up(ann, bob, "c1 ann", rings[0])
  check(read_count(port, "hangups") == 1, "the hang-up is counted")
  check(read_count(port, "dropped_requests") == 1, "only the last INVITE is dropped")
}

// Rings up to `max_calls` calls, fills whatever room is left with PINGs, and then hangs up every
// call. All of them have the largest ids and bodies, and the callee answers no CANCEL.
fn hang_up_every_call(port: net.Port, max_calls: Int) {
  (ann, bob) = (Phone(port), Phone(port))
  (sender, body) = ("s".repeat(64), "b".repeat(1200))
  bob.register("bob")
  var calls = List<(Text, Text)>()
  while calls.size < max_calls {
    call = "{calls.size.zero_pad(64)} {sender}"
    if ann.ask("REQUEST {call} INVITE\nbob", 5s).is_empty() { break }
    ring = bob.receive(10s)
    bob.send(response_to(ring, "180\n{body}"))
    check(ann.receive(10s) == "RESPONSE {call} INVITE 180\n{body}", "each caller hears the ringing")
    calls.push((call, ring))
  }

  var pings = 0
  while not ann.ask("REQUEST {pings.zero_pad(64)} {sender} PING\n{body}", 5s).is_empty() {
    pings += 1
  }

  dropped = read_count(port, "dropped_requests")
  check(calls.size > 1000 and dropped > 0, "the server is full, with many calls ringing")
  for (call, ring) in calls { hang_up(ann, bob, call, ring, body) }
  check(read_count(port, "hangups") == calls.size, "each hang-up is counted")
  check(read_count(port, "dropped_requests") == dropped, "no hang-up is dropped")
}

// A call that was just hung up has the table's last place.
fn flood_with_cancels(port: net.Port) {
  (ann, bob) = (Phone(port), Phone(port))
  bob.register("bob")
  check(ann.ask("REQUEST c ann INVITE\nbob") == "RESPONSE c ann INVITE 100\n", "the call starts")
  hang_up(ann, bob, "c ann", bob.receive(10s))
  for n in 0..table_size {
    ann.send("REQUEST c{n} ann CANCEL\n")
    check(ann.ask("REQUEST c ann CANCEL\n") == "RESPONSE c ann CANCEL 200\n", "it only replays")
  }

  check(read_count(port, "dropped_requests") == table_size, "every other CANCEL is dropped")
  check(read_count(port, "hangups") == 1, "the call is hung up once")
}

// CANCELs use up the memory, and then the INVITE for each of them arrives, twice.
fn overtake_until_memory_is_short(port: net.Port, sender: Str) {
  (ann, bob) = (Phone(port, "127.0.0.2"), Phone(port))
  bob.register("bob")
  var calls = 0
  while not ann.ask("REQUEST {calls.zero_pad(64)} {sender} CANCEL\n", 5s).is_empty() { calls += 1 }
  check(calls > 10_000, "many CANCELs are taken")

  for _ in 0..2 {
    for n in 0..calls {
      id = "{n.zero_pad(64)} {sender} INVITE"
      check(ann.ask("REQUEST {id}\nbob") == "RESPONSE {id} 487\n", "each INVITE gets 487")
    }
  }

  check(bob.receive(100ms) == "", "nobody is rung")
  check(read_count(port, "dropped_requests") == 1, "only the last CANCEL is dropped")
  check(read_count(port, "duplicate_requests") == calls, "each resend is replayed")
}

fn timers(time: Str) -> List<Text> {
  ["--first-interval", time, "--ceiling", time, "--deadline", time]
}

fn main() {
  with_server(timers("20s"), memory: "64M", hang_up_one_call_when_memory_is_short)

  // Calls use up the memory, then calls and PINGs do, and then they fill the table instead.
  patient = timers("1h") + ["--grace", "1h", "--max-per-address", "{table_size}"]
  with_server(patient, memory: "100M", port => hang_up_every_call(port, table_size))
  with_server(patient, memory: "100M", port => hang_up_every_call(port, 1500))
  with_server(patient + ["--max-transactions", "5000"], port => hang_up_every_call(port, 4999))

  with_server(patient + ["--max-transactions", "2"], memory: "20M", flood_with_cancels)

  roomy: List<Text> = ["--grace", "60s", "--max-per-address", "{table_size}"]
  with_server(roomy, memory: "32M", port => overtake_until_memory_is_short(port, "ann"))
  with_server(roomy, memory: "64M", port => overtake_until_memory_is_short(port, "s".repeat(64)))
}
