// The phones of every simulated test. Each has a socket of its own on the simulated network.
import fake_net
import net
import tasks
import test_peers { Event }
import ../message { Response }

// A scene waits for the server to listen on this port.
pub const server_port: net.Port = 8090

pub type Phone { socket: net.Socket }

pub fn Phone.new(address: Str = "192.0.2.1") -> Phone {
  fake_net.at(address)
  Phone.connect("127.0.0.1", server_port)
}

// Makes a phone for a server that isn't at the usual address.
pub fn Phone.connect(host: net.Host, port: net.Port) -> Phone {
  :ok(socket) = Udp.connect(host, port) else panic("a test has sockets to spare")
  Phone { socket }
}

// Only a datagram can make a Peer, so this has to be called while nothing else reads `server`.
pub fn Phone.as_seen_by(self, server: net.Socket) -> net.Peer {
  @send("hello")
  var datagram = List<u8>()
  :ok(_, peer) = Udp.receive(server, edit datagram, 100) else panic("nothing is lost here")
  peer
}

pub fn Phone.send(self, datagram: [u8]) { _ = Udp.write(@socket, datagram) }

// Returns the next datagram, or none if that time comes first.
pub fn Phone.receive_by(self, until: MonotonicTime) -> Text? {
  var datagram = List<u8>()
  :ok(_, _) = tasks.limit_waits(
    until - Clock.monotonic(),
    () => Udp.receive(@socket, edit datagram, 2000),
  ) else return none
  datagram.utf8_lossy()
}

// Returns the next datagram, or "" if none arrives within the time limit.
pub fn Phone.receive(self, limit: Duration = 10ms) -> Text {
  @receive_by(Clock.monotonic() + limit) else ""
}

pub fn Phone.ask(self, datagram: Str) -> Text {
  @send(datagram)
  @receive()
}

// Returns all that arrives within this time.
pub fn Phone.listen_for(self, time: Duration) -> List<Text> {
  until = Clock.monotonic() + time
  var heard = List<Text>()
  while @receive_by(until) is some(text) { heard.push(text) }
  heard
}

// Sends a datagram, and returns all that arrives in the next 100 ms.
pub fn Phone.replies_to(self, datagram: [u8]) -> List<Text> {
  @send(datagram)
  @listen_for(100ms)
}

// Returns each datagram that arrives, with its time, until a minute passes without one.
pub fn Phone.listen(self) -> List<Event> {
  start = Clock.monotonic()
  var arrivals = List<Event>()
  while @receive_by(Clock.monotonic() + 1m) is some(text) {
    arrivals.push(Event { at_ms: (Clock.monotonic() - start).ms(), text })
  }

  arrivals
}

// Returns a phone's response to one of the server's requests.
pub fn response_to(datagram: Str, status: message.Status) -> List<u8> {
  some(:request(request)) = message.parse(datagram) else panic("that isn't a request")
  Response { status }.encode(request.id)
}

// Datagrams, each with its time in milliseconds. In them, <B> stands for the branch of the RING.
pub type Timeline = List<(Int, Text)>

pub fn at(times: [Int], datagram: Str) -> Timeline { times.map(time => (time, "{datagram}")) }

pub fn later(timeline: Timeline, delay: Int) -> Timeline {
  timeline.map(((time, datagram)) => (time + delay, datagram))
}

// Sends each datagram of `script` at its time, and `ring_reply` for each RING if that's given.
// Returns what the phone heard.
pub fn Phone.play(self, script: Timeline, end: Int, ring_reply: Str? = none) -> Timeline {
  start = Clock.monotonic()
  var heard = Timeline(), branch: Text = "<B>"
  for (time, datagram) in script + [(end, "")] {
    while @receive_by(start + time * 1ms) is some(text) {
      if text.split(' ').list()[..] is ["REQUEST", first, "ann", "RING\n"] {
        if branch == "<B>" { branch = first }
        if ring_reply is some(reply) { @send(reply.replace("<B>", branch)) }
      }

      heard.push(((Clock.monotonic() - start).ms(), text.replace(branch, "<B>")))
    }

    if not datagram.is_empty() { @send(datagram.replace("<B>", branch)) }
  }

  heard
}
