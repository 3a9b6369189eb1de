// Scenes that run the real main, in which ann calls bob, and the datagrams that they share.
import tasks
import server/scenarios { close, connect_to, main_host, write_bytes }
import ../main { status_port, with_server }
import ./phones { Phone, Timeline, at }

pub const invite_bob = "REQUEST c1 ann INVITE\nbob"
pub const hang_up = "REQUEST c1 ann CANCEL\n"
pub const ring_request = "REQUEST <B> ann RING\n"
pub const cancel_request = "REQUEST <B> ann CANCEL\n"
pub const cancel_is_answered = "RESPONSE <B> ann CANCEL 200\n"

pub fn invite_gets(ending: Str) -> Text { "RESPONSE c1 ann INVITE {ending}" }
pub fn cancel_gets(ending: Str) -> Text { "RESPONSE c1 ann CANCEL {ending}" }
pub fn ring_gets(ending: Str) -> Text { "RESPONSE <B> ann RING {ending}" }

pub fn ping(time: Int) -> Timeline { at([time], "REQUEST p{time} ann PING\n") }
pub fn pong(time: Int) -> Timeline { at([time], "RESPONSE p{time} ann PING 200\n") }

// Copies of one PING, and its responses, each with a body.
pub fn ping_with(bodies: Timeline) -> Timeline {
  bodies.map(((time, body)) => (time, "REQUEST p ann PING\n{body}"))
}

pub fn pong_with(bodies: Timeline) -> Timeline {
  bodies.map(((time, body)) => (time, "RESPONSE p ann PING 200\n{body}"))
}

pub const short_resends: List<Text> = [
  "--first-interval", "100ms", "--ceiling", "400ms", "--deadline", "1s",
]

pub fn short_timers(ring_time: Text = "3s", grace: Text = "2s") -> List<Text> {
  short_resends + ["--ring-time", ring_time, "--grace", grace]
}

pub fn with_bob_registered(flags: [Text], scenario: fn(Phone, Phone, Phone)) {
  with_server(flags, (ann, bob, eve) => {
    expect bob.play(at([0], "REQUEST r1 bob REGISTER\n"), 10)
      == at([0], "RESPONSE r1 bob REGISTER 200\n")
    scenario(ann, bob, eve)
  })
}

// Has ann call bob, and returns the branch id of the RING that bob gets.
pub fn ring_bob(ann: Phone, bob: Phone) -> Text {
  expect bob.replies_to("REQUEST r1 bob REGISTER\n") == ["RESPONSE r1 bob REGISTER 200\n"]
  expect ann.replies_to(invite_bob) == [invite_gets("100\n")]
  [ring] = bob.listen_for(1ms)[..] else panic("not one datagram")
  ["REQUEST", branch, "ann", "RING\n"] = ring.split(' ').list()[..] else panic("no RING")
  branch
}

// Stalls the server between two times, which are in milliseconds from now.
pub fn stall_between(from: Int, until: Int) {
  _ = tasks.sleep(from * 1ms)
  main_host().pause((until - from) * 1ms)
}

pub fn read_counts() -> List<Text> {
  connect_to("operator", status_port)
  reply = write_bytes("operator", "", 1s)
  expect reply.is_closed()
  close("operator")
  reply.bytes().utf8_lossy().lines().map(line => "{line}")
}

pub fn nonzero_counts() -> List<Text> { read_counts().filter(line => not line.ends_with(" 0")) }

// Starts a server where bob has registered. Has each phone play a script, and checks all that they
// hear and then the counts. Any count that isn't listed has to be 0.
pub data Case {
  timers: List<Text> = short_timers(),
  limits: List<Text> = [],
  stall: (Int, Int)? = none,
  ann_sends: Timeline,
  bob_sends: Timeline = [],
  eve_sends: Timeline = [],
  ring_reply: Text? = none,
  ann_hears: Timeline,
  bob_hears: Timeline,
  eve_hears: Timeline = [],
  counts: List<Text>,
  end: Int = 10_000,
}

pub fn Case.check(self) {
  with_bob_registered(@timers + @limits, (ann, bob, eve) => {
    (ann_heard, bob_heard, eve_heard, _) = tasks.all(
      () => ann.play(@ann_sends, @end),
      () => bob.play(@bob_sends, @end, @ring_reply),
      () => eve.play(@eve_sends, @end),
      () => {
        if @stall is some((from, until)) { stall_between(from, until) }
      },
    )

    // A CANCEL's 200 and its INVITE's 487 may come in either order.
    expect ann_heard.sorted() == @ann_hears.sorted()
    expect bob_heard == @bob_hears and eve_heard == @eve_hears
    expect nonzero_counts() == @counts
  })
}
