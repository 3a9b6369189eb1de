// Checks that the built server can be sized: it refuses a table that doesn't fit, and README.md's
// figures give a memory limit that's enough.
import exec
import net
import ./harness { Ids, Phone, check, no_resends, read_count, with_server }

const memory_limits: List<Setting> = ["16M", "23M", "32M", "100M", "256M"]

// Returns false if the server starts, and otherwise checks that it failed as for any bad option.
fn is_refused(places: Int, memory: Setting) -> Bool {
  (_, server) = harness.start(["--max-transactions", "{places}"], memory, :pipe)
  output = Exec.stream(server, :output) else panic("the output is a pipe")
  errors = Exec.stream(server, :error) else panic("the log is a pipe")
  if output.next() is not none {
    _ = exec.stop(server, :kill, 10s)
    return false
  }

  var logged = List<u8>()
  while errors.next() is some(bytes) { logged.extend(bytes) }
  check(logged.contains("--max-transactions"), "it names the option")
  check(Exec.wait(server) is :exited(2), "it exits with 2")
  true
}

fn answer_a_ping(port: net.Port) {
  check(Phone(port).ask("REQUEST p ann PING\n") == "RESPONSE p ann PING 200\n", "it serves")
  check(read_count(port, "dropped_requests") == 0, "the status port answers")
}

// Whatever the sizes, a server that starts can serve. This searches for the largest table that
// isn't refused, and tries each one on the way.
fn serve_or_refuse(memory: Setting) {
  var fits = 1, too_large = 100_000_000
  while too_large - fits > 1 {
    places = (fits + too_large) / 2
    if is_refused(places, memory) {
      too_large = places
    } else {
      with_server(["--max-transactions", "{places}"], memory, answer_a_ping)
      fits = places
    }
  }

  check(fits > 100_000, "a large table is allowed")
}

type Load = ringing | hung_up

// The callee answers no CANCEL. Calls with the largest ids also have the largest bodies, and he
// says that each of those is ringing.
fn make_10_000_calls(port: net.Port, load: Load, ids: Ids) {
  (ann, bob) = (Phone(port, "127.0.0.2"), Phone(port))
  bob.register("bob")
  body = if ids is :largest { " ".repeat(1197) } else { "" }
  for n in 0..10_000 {
    call = ids.nth(n)
    reply = ann.ask("REQUEST {call} INVITE\nbob{body}")
    check(reply == "RESPONSE {call} INVITE 100\n", "no call is dropped")
    ring: Text? = if ids is :largest { bob.start_ringing(ann, call, body) } else { none }
    if load is :hung_up {
      ann.hang_up(call, body)
      if ring is some(answered) { bob.expect_cancel(answered) }
    }
  }

  check(read_count(port, "dropped_requests") == 0, "nothing is dropped")
}

fn check_load(load: Load, memory: Setting) {
  flags: List<Text> = ["--deadline", "60s", "--grace", "60s"]
  with_server(flags, memory, port => make_10_000_calls(port, load, :short))
  with_server(flags + no_resends, memory, port => make_10_000_calls(port, load, :largest))
}

fn main() {
  for memory in memory_limits { serve_or_refuse(memory) }
  for places in [4_000_000, 10_000_000, 100_000_000] {
    check(is_refused(places, "256M"), "a table that's too large is refused")
  }

  with_server(["--max-transactions", "3000000"], memory: "256M", answer_a_ping)
  with_server([], memory: "16M", answer_a_ping)

  // These are the limits that README.md gives.
  check_load(:ringing, "510M")
  check_load(:hung_up, "435M")
}
