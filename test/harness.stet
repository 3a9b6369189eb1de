// Starts the built server and plays its phones, for the scripts beside this. They're run with the
// program's path in PROGRAM, and a free port in PORT.
import error
import exec
import net
import settings
import tasks

pub const table_size = 100_000

// With these flags, each datagram that a callee gets is for the latest call.
pub const no_resends: List<Text> = ["--first-interval", "1h", "--ceiling", "1h"]

// With these, one address may fill the table.
pub const no_address_limit: List<Text> = ["--max-per-address", "{table_size}"]

pub type Ids = short | largest

// Returns the branch and the sender of a caller's nth request. The helpers below take that as
// `call`.
pub fn Ids.nth(self, n: Int) -> Text {
  match self {
    :short => "c{n} ann"
    :largest => "{n.zero_pad(64)} {"s".repeat(64)}"
  }
}

pub fn check(is_true: Bool, expectation: Str) {
  if not is_true { panic("expected that {expectation}") }
}

pub fn start(flags: [Text], memory: Setting, errors: exec.Stdio) -> (net.Port, exec.Child) {
  program = Env.get("PROGRAM") else panic("PROGRAM isn't set")
  port = settings.port("PORT") else panic("PORT isn't set")
  addresses: List<Text> = ["--listen", "127.0.0.1:{port}", "--status", "127.0.0.1:{port + 1}"]
  options = exec.Start {
    output: :pipe,
    error: errors,
    settings: [
      exec.EnvVar { name: "STET_MEMORY", value: memory },
      exec.EnvVar { name: "LOG_LEVEL", value: "error" },
    ],
  }

  :started(server) = exec.start(exec.any_program(program, addresses + flags), options)
    else panic("the server didn't start")
  (port, server)
}

// Starts the server, runs `scenario` on its port, and stops it. The counts are on the next port.
pub fn with_server(
  flags: [Text],
  memory: Setting = "400M",
  scenario: fn(net.Port) fails error.Error,
) {
  with_process(flags, memory, (port, _) => scenario(port))
}

// The same, for a scenario that sends the server signals.
pub fn with_process(
  flags: [Text],
  memory: Setting = "400M",
  scenario: fn(net.Port, exec.Child) fails error.Error,
) {
  (port, server) = start(flags, memory, :inherit)
  output = Exec.stream(server, :output) else panic("the output is a pipe")
  var printed = List<u8>()
  while not printed.contains("status on") {
    printed.extend(output.next() else panic("the server didn't start"))
  }

  scenario(port, server)
  check(exec.stop(server, :term, 10s) is :exited(0), "the server stops cleanly")
}

pub fn read_count(port: net.Port, name: Str) -> Int {
  connection = net.connect("127.0.0.1", port + 1)
  var counts = List<u8>()
  while connection.next() is some(bytes) { counts.extend(bytes) }
  for line in counts.split('\n') {
    if line.strip_prefix("{name} ")?.to_int() is some(count) { return count }
  }

  panic("there's no such count")
}

pub type Phone { socket: net.Socket, server_port: net.Port }

pub fn Phone.new(server_port: net.Port, address: Str = "127.0.0.1") -> Phone {
  :ok(socket) = Udp.listen(net.any_host(address), 0) else panic("there's no socket to spare")
  Phone { socket, server_port }
}

pub fn Phone.send(self, datagram: Str) {
  _ = Udp.send(@socket, "127.0.0.1", @server_port, datagram)
}

// Returns the next datagram, or "" if none arrives within the time limit.
pub fn Phone.receive(self, limit: Duration) -> Text {
  var datagram = List<u8>()
  _ = tasks.limit_waits(limit, () => Udp.receive(@socket, edit datagram, 2000))
  datagram.utf8_lossy()
}

pub fn Phone.ask(self, datagram: Str, limit: Duration = 10s) -> Text {
  @send(datagram)
  @receive(limit)
}

pub fn Phone.register(self, name: Str) {
  reply = @ask("REQUEST r1 {name} REGISTER\n")
  check(reply == "RESPONSE r1 {name} REGISTER 200\n", "a phone can register")
}

// Returns a phone's response to a request of the server's that has no body.
pub fn response_to(request: Str, ending: Str) -> Text {
  request.replace("REQUEST", "RESPONSE").replace("\n", " {ending}")
}

// Sends a new request, and returns false if it's dropped. Otherwise its first response has to have
// this ending.
pub fn Phone.is_admitted(self, id: Str, body: Str, ending: Str) -> Bool {
  reply = @ask("REQUEST {id}\n{body}", 5s)
  check(reply.is_empty() or reply == "RESPONSE {id} {ending}", "a request isn't stopped")
  not reply.is_empty()
}

// Calls bob until a call is dropped or `max_calls` have started, and runs `then` after each that
// starts. Returns how many did.
pub fn Phone.call_until_dropped(self, ids: Ids, max_calls: Int = table_size, then: fn(Str)) -> Int {
  for n in 0..max_calls {
    call = ids.nth(n)
    if not @is_admitted("{call} INVITE", "bob", "100\n") { return n }
    then(call)
  }

  max_calls
}

// Has this callee answer its next RING with 180, and checks that the caller hears that. Returns the
// RING.
pub fn Phone.start_ringing(self, caller: Phone, call: Str, tone: Str) -> Text {
  ring = @receive(10s)
  @send(response_to(ring, "180\n{tone}"))
  check(caller.receive(10s) == "RESPONSE {call} INVITE 180\n{tone}", "the caller hears the ringing")
  ring
}

// Checks that this caller gets the two responses that end a call, which may come in either order.
pub fn Phone.expect_hung_up(self, call: Str) {
  replies: List<Text> = [@receive(10s), @receive(10s)]
  check(
    replies.sorted() == ["RESPONSE {call} CANCEL 200\n", "RESPONSE {call} INVITE 487\n"],
    "the call is hung up",
  )
}

pub fn Phone.hang_up(self, call: Str, body: Str = "") {
  @send("REQUEST {call} CANCEL\n{body}")
  @expect_hung_up(call)
}

// Checks that this callee's next datagram is the CANCEL for a RING.
pub fn Phone.expect_cancel(self, ring: Str) {
  check(@receive(10s) == cancel_of(ring), "the callee is told")
}

pub fn cancel_of(ring: Str) -> Text { ring.replace("RING", "CANCEL") }
