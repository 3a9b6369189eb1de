// Checks the built server on real sockets, at its largest sizes. It's run with the program's path
// in PROGRAM, and a free port in PORT.
import error
import exec
import net
import settings
import tasks

const table_size = 100_000

fn check(is_true: Bool, expectation: Str) {
  if not is_true { panic("expected that {expectation}") }
}

// Starts the server, runs `scenario` on its port, and stops it. The counts are on the next port.
fn with_server(flags: [Text], memory: Setting = "400M", scenario: fn(net.Port) fails error.Error) {
  program = Env.get("PROGRAM") else panic("PROGRAM isn't set")
  port = settings.port("PORT") else panic("PORT isn't set")
  addresses: List<Text> = ["--listen", "127.0.0.1:{port}", "--status", "127.0.0.1:{port + 1}"]
  start = exec.Start {
    output: :pipe,
    error: :inherit,
    settings: [
      exec.EnvVar { name: "STET_MEMORY", value: memory },
      exec.EnvVar { name: "LOG_LEVEL", value: "error" },
    ],
  }

  :started(server) = exec.start(exec.any_program(program, addresses + flags), start)
    else panic("the server didn't start")
  output = Exec.stream(server, :output) else panic("the output is a pipe")
  var printed = List<u8>()
  while not printed.contains("status on") {
    printed.extend(output.next() else panic("the server didn't start"))
  }

  scenario(port)
  check(exec.stop(server, :term, 10s) is :exited(0), "the server stops cleanly")
}

fn read_count(port: net.Port, name: Str) -> Int {
  connection = net.connect("127.0.0.1", port + 1)
  var counts = List<u8>()
  while connection.next() is some(bytes) { counts.extend(bytes) }
  for line in counts.split('\n') {
    if line.strip_prefix("{name} ")?.to_int() is some(count) { return count }
  }

  panic("there's no such count")
}

type Phone { socket: net.Socket, server_port: net.Port }

fn Phone.new(server_port: net.Port, address: Str = "127.0.0.1") -> Phone {
  :ok(socket) = Udp.listen(net.any_host(address), 0) else panic("there's no socket to spare")
  Phone { socket, server_port }
}

fn Phone.send(self, datagram: Str) { _ = Udp.send(@socket, "127.0.0.1", @server_port, datagram) }

// Returns the next datagram, or "" if none arrives within the time limit.
fn Phone.receive(self, limit: Duration) -> Text {
  var datagram = List<u8>()
  _ = tasks.limit_waits(limit, () => Udp.receive(@socket, edit datagram, 2000))
  datagram.utf8_lossy()
}

fn Phone.ask(self, datagram: Str, limit: Duration = 10s) -> Text {
  @send(datagram)
  @receive(limit)
}

fn Phone.register(self, name: Str) {
  reply = @ask("REQUEST r1 {name} REGISTER\n")
  check(reply == "RESPONSE r1 {name} REGISTER 200\n", "a phone can register")
}

// A full table of the largest requests replays every one of them, and drops one more.
fn fill_the_table(port: net.Port) {
  (sender, body) = ("s".repeat(64), "b".repeat(1200))

  // A PING's second copy has no body, so only a replay gets the same response.
  for sent_body in [body[..], ""] {
    _ = tasks.map_index(20, first => {
      phone = Phone(port)
      for n in first..table_size by 20 {
        id = "{n.zero_pad(64)} {sender} PING"
        reply = phone.ask("REQUEST {id}\n{sent_body}")
        check(reply == "RESPONSE {id} 200\n{body}", "each request gets its first response")
      }
    })
  }

  check(Phone(port).ask("REQUEST b1 ann PING\n", 1s) == "", "a full table takes no more")
  check(read_count(port, "duplicate_requests") == table_size, "each duplicate is counted")
  check(read_count(port, "dropped_requests") == 1, "the dropped request is counted")
}

fn call_a_silent_phone(port: net.Port) {
  (ann, bob) = (Phone(port), Phone(port))
  bob.register("bob")
  start = Clock.monotonic()
  check(ann.ask("REQUEST c1 ann INVITE\nbob") == "RESPONSE c1 ann INVITE 100\n", "the call starts")
  check(ann.receive(20s) == "RESPONSE c1 ann INVITE 408\n", "the caller hears of the timeout")
  check(Clock.monotonic() - start >= 5900ms, "the timeout isn't early")

  // It rings at 0, 200, 600, 1,400 and 3,000 ms.
  rings = List.filled_by(6, _ => bob.receive(5s))
  check(rings[..5].all(ring => ring.ends_with(" ann RING\n") and ring == rings[0]), "it rings")
  cancel = rings[0].replace("RING", "CANCEL")
  check(rings[5] == cancel, "it rings only five times, and then the callee is told")
  for _ in 0..4 { check(bob.receive(20s) == cancel, "the CANCEL is resent") }
  check(bob.receive(4s) == "", "the CANCEL is given up")
  check(read_count(port, "retransmissions") == 8, "each retransmission is counted")
  check(read_count(port, "timeouts") == 2, "each timeout is counted")
}

// There's room in the table for these calls, but not in memory for all of their tasks.
fn ring_until_memory_is_short(port: net.Port) {
  (ann, bob) = (Phone(port), Phone(port))
  bob.register("bob")
  var calls = 0
  loop {
    reply = ann.ask("REQUEST c{calls} ann INVITE\nbob", 5s)
    if reply.is_empty() { break }
    check(reply == "RESPONSE c{calls} ann INVITE 100\n", "no call is stopped")
    calls += 1
  }

  check(calls > 5000 and read_count(port, "dropped_requests") == 1, "a new call is dropped")
  check(ann.ask("REQUEST c0 ann INVITE\n") == "RESPONSE c0 ann INVITE 100\n", "it still replays")
}

// The table is never near full, but most of its buckets get used.
fn serve_a_steady_stream(port: net.Port) {
  _ = tasks.map_index(20, first => {
    phone = Phone(port)
    for n in first..table_size by 20 {
      reply = phone.ask("REQUEST b{n} ann PING\n")
      check(reply == "RESPONSE b{n} ann PING 200\n", "expired requests leave room for new ones")
    }
  })
}

type Traffic = junk | answered_call | unanswered_call

// Every id that this sends is new to the server.
fn Phone.make_traffic(self, traffic: Traffic, name: Str, n: Int) {
  registered = @ask("REQUEST r{n} {name} REGISTER\n")
  check(registered == "RESPONSE r{n} {name} REGISTER 200\n", "the server still has room")

  id = "c{n} {name} INVITE"
  match traffic {
    :junk => {
      @send("nonsense {n}")
      @send("RESPONSE {id} 200\n")
      check(@ask("REQUEST {id}\nnobody{n}") == "RESPONSE {id} 404\n", "the server still has room")
    }
    :answered_call => {
      check(@ask("REQUEST {id}\n{name}") == "RESPONSE {id} 100\n", "the server still has room")
      answer = @receive(10s).replace("REQUEST", "RESPONSE").replace("\n", " 200\n")
      check(@ask(answer) == "RESPONSE {id} 200\n", "the call is answered")
    }
    :unanswered_call => {
      check(@ask("REQUEST {id}\nbob") == "RESPONSE {id} 100\n", "the server still has room")
      check(@receive(10s) == "RESPONSE {id} 408\n", "the call times out")
    }
  }
}

// Whatever has expired takes no memory, however it ended and wherever it came from. The server has
// only a few MB to spare, so keeping 100 bytes from each round would fill it.
fn keep_nothing_of(traffic: Traffic) {
  deadline = if traffic is :unanswered_call { "1ms" } else { "1h" }
  flags: List<Text> = ["--grace", "10ms", "--deadline", deadline, "--ceiling", "1h"]
  with_server(flags + ["--first-interval", "1h"], memory: "20M", port => {
    bob = Phone(port)
    bob.register("bob")
    _ = tasks.map_index(20, first => {
      for n in first..table_size by 20 {
        phone = Phone(port, "127.{1 + (n >> 16)}.{(n >> 8) & 255}.{n & 255}")
        phone.make_traffic(traffic, "phone{first}", n)
      }
    })
  })
}

fn main() {
  roomy: List<Text> = ["--max-per-address", "{table_size}", "--grace", "1h", "--deadline", "1h"]
  with_server(roomy, fill_the_table)
  with_server(roomy, ring_until_memory_is_short)
  with_server(["--grace", "10ms"], memory: "20M", serve_a_steady_stream)
  for traffic in Traffic.all { keep_nothing_of(traffic) }
  with_server(
    ["--first-interval", "200ms", "--ceiling", "3s", "--deadline", "5900ms"],
    call_a_silent_phone,
  )
}
