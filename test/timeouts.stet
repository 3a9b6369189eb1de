// Checks that the built server resends and gives up on time, for one call and for all that fit.
import net
import tasks
import ./harness { Phone, cancel_of, check, no_resends, read_count, with_server }

fn call_a_silent_phone(port: net.Port) {
  (ann, bob) = (Phone(port), Phone(port))
  bob.register("bob")
  start = Clock.monotonic()
  check(ann.ask("REQUEST c1 ann INVITE\nbob") == "RESPONSE c1 ann INVITE 100\n", "the call starts")
  check(ann.receive(20s) == "RESPONSE c1 ann INVITE 408\n", "the caller hears of the timeout")
  check(Clock.monotonic() - start >= 5900ms, "the timeout isn't early")

  // It rings at 0, 200, 600, 1,400 and 3,000 ms.
  rings = List.filled_by(6, _ => bob.receive(5s))
  check(rings[..5].all(ring => ring.ends_with(" ann RING\n") and ring == rings[0]), "it rings")
  cancel = cancel_of(rings[0])
  check(rings[5] == cancel, "it rings only five times, and then the callee is told")
  for _ in 0..4 { check(bob.receive(20s) == cancel, "the CANCEL is resent") }
  check(bob.receive(4s) == "", "the CANCEL is given up")
  check(read_count(port, "retransmissions") == 8, "each retransmission is counted")
  check(read_count(port, "timeouts") == 2, "each timeout is counted")
}

// As many calls as memory allows ring with the largest ids and bodies, and then they all time out
// together. Each callee is still told.
fn time_out_a_full_switchboard(port: net.Port) {
  (ann, bob) = (Phone(port), Phone(port))
  tone = "t".repeat(1200)
  bob.register("bob")
  calls = ann.call_until_dropped(:largest, call => { _ = bob.start_ringing(ann, call, tone) })
  check(calls > 1000, "many calls ring at once")

  // Each call's RING times out, and then its CANCEL does.
  for _ in 0..600 {
    if read_count(port, "timeouts") == 2 * calls { return }
    _ = tasks.sleep(100ms)
  }

  panic("expected that each callee is sent CANCEL")
}

fn main() {
  with_server(
    ["--first-interval", "200ms", "--ceiling", "3s", "--deadline", "5900ms"],
    call_a_silent_phone,
  )
  with_server(
    no_resends + ["--deadline", "5s", "--ring-time", "15s"],
    memory: "100M",
    time_out_a_full_switchboard,
  )
}
