// Checks that the built server loses nothing that's waiting when it's paused, and that a flood
// doesn't hold up its timers.
import exec
import net
import tasks
import ./harness { Phone, cancel_of, check, no_resends, response_to, with_process, with_server }

// Runs `meanwhile` with the server paused, and lets it go on once `time` has passed.
fn stall(server: exec.Child, time: Duration, meanwhile: fn()) {
  check(Exec.signal(server, :stop, false) is :done, "the server is paused")
  _ = tasks.sleep(100ms)
  meanwhile()
  _ = tasks.sleep(time - 100ms)
  check(Exec.signal(server, :cont, false) is :done, "the server goes on")
}

// Of 102 calls, 100 are picked up and one is hung up. Those datagrams wait behind `junk`.
fn pick_up_during_a_stall(port: net.Port, server: exec.Child, junk: [Text]) {
  (ann, bob) = (Phone(port, "127.0.0.2"), Phone(port))
  bob.register("bob")
  rings = List.filled_by(102, n => {
    check(ann.ask("REQUEST c{n} ann INVITE\nbob").ends_with(" 100\n"), "each call starts")
    bob.receive(10s)
  })

  stall(server, 3500ms, () => {
    for datagram in junk { bob.send(datagram) }
    for ring in rings[..100] { bob.send(response_to(ring, "200\n")) }
    ann.send("REQUEST c100 ann CANCEL\n")
  })

  endings = List.filled_by(100, n => "RESPONSE c{n} ann INVITE 200\n")
    + ["RESPONSE c100 ann CANCEL 200\n", "RESPONSE c100 ann INVITE 487\n"]
    + ["RESPONSE c101 ann INVITE 408\n"]
  heard = endings.map(_ => ann.receive(10s))
  check(heard.sorted() == endings.sorted(), "only the call that nobody answered times out")

  cancels = rings[100..].map(ring => cancel_of(ring))
  told = cancels.map(_ => bob.receive(10s))
  check(told.sorted() == cancels.sorted(), "the calls that didn't connect are canceled")
  check(bob.receive(200ms) == "", "the callee is sent nothing else")
}

fn resend_during_a_stall(port: net.Port, server: exec.Child) {
  ann = Phone(port)
  (request, reply) = ("REQUEST p ann PING\n", "RESPONSE p ann PING 200\n")
  check(ann.ask("{request}first") == "{reply}first", "the request is answered")

  // A pause right after that reply could come before its grace period has started.
  check(not ann.ask("REQUEST q ann PING\n").is_empty(), "the server has moved on")
  stall(server, 2400ms, () => ann.send("{request}second"))
  check(ann.receive(10s) == "{reply}first", "the resend is replayed")
  _ = tasks.sleep(1s)
  check(ann.ask("{request}third") == "{reply}third", "the request then expires")
}

// Other phones resend one PING as fast as they can, until ann's call has ended.
fn time_out_in_a_flood(port: net.Port) {
  (ann, bob) = (Phone(port, "127.0.0.2"), Phone(port))
  bob.register("bob")
  start = Clock.monotonic()
  check(ann.ask("REQUEST c1 ann INVITE\nbob").ends_with(" 100\n"), "the call starts")
  ending = tasks.cancel_when(
    () => ann.receive(10s),
    () => {
      phones = List.filled_by(4, _ => Phone(port))
      while tasks.yield_now() {
        for phone in phones { phone.send("REQUEST p eve PING\n") }
      }
    },
  )

  check(ending == "RESPONSE c1 ann INVITE 408\n", "the call times out")
  check(1s <= Clock.monotonic() - start < 2s, "that's less than a second late")
}

fn main() {
  timers = no_resends + ["--deadline", "3s"]

  // A socket drops datagrams that are too large, and after enough of them it seems to be empty.
  for junk in [[], List.filled(300, "x".repeat(2000))] {
    with_process(timers, (port, server) => pick_up_during_a_stall(port, server, junk))
  }

  with_process(["--grace", "2s"], resend_during_a_stall)
  with_server(["--deadline", "1s"], time_out_in_a_flood)
}
