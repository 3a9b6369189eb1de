// These tests run the real main on a simulated network and clock.
import server/scenarios {
  checkpoint, close, connect_to, main_host, send_sigterm, start_command, wait, write_bytes,
}
import ./tests/phones { Phone, Timeline, at, later, server_port }

with scenarios

// Starts the server, and gives the scenario three phones: ann, bob and eve.
pub fn with_server(flags: [Text] = [], scenario: fn(Phone, Phone, Phone)) {
  addresses: List<Text> = ["--listen", "127.0.0.1:{server_port}", "--status", "127.0.0.1:9100"]
  settings = addresses + flags
  scenarios.run(main, settings: settings.map(setting => setting[..]), () => {
    scenario(Phone("127.0.0.2"), Phone("127.0.0.1"), Phone("127.0.0.3"))
  })
}

test "a request gets the call logic's response" {
  with_server((ann, _, _) => {
    expect ann.replies_to("REQUEST b1 ann PING\nhello") == ["RESPONSE b1 ann PING 200\nhello"]
    expect ann.replies_to("REQUEST b2 ann DANCE\n") == ["RESPONSE b2 ann DANCE 501\n"]
  })
}

test "a datagram that isn't a request gets no reply" {
  with_server((_, _, eve) => {
    expect eve.replies_to("hello") == []
    expect eve.replies_to("RESPONSE b1 ann PING 200\n") == []
    expect eve.replies_to("REQUEST b1 eve PING\n{"x".repeat(2000)}") == []
    expect eve.replies_to("REQUEST b1 eve PING\n") == ["RESPONSE b1 eve PING 200\n"]
  })
}

test "SIGTERM stops the server cleanly, even while a phone is ringing" {
  with_server((ann, bob, _) => {
    _ = ring_bob(ann, bob)
    since = checkpoint()
    send_sigterm()
    expect since.exit_codes() == [0] and checkpoint().at - since.at < 1000
  })
}

test "both phones of a call that's ringing are told when the server stops" {
  with_server((ann, bob, _) => {
    branch = ring_bob(ann, bob)
    send_sigterm()
    expect ann.listen_for(100ms) == ["RESPONSE c1 ann INVITE 503\n"]
    expect bob.listen_for(1m) == ["REQUEST {branch} ann CANCEL\n"]
  })
}

// Copies of one PING, and its responses, each with a body.
pub fn ping_with(bodies: Timeline) -> Timeline {
  bodies.map(((time, body)) => (time, "REQUEST p ann PING\n{body}"))
}

pub fn pong_with(bodies: Timeline) -> Timeline {
  bodies.map(((time, body)) => (time, "RESPONSE p ann PING 200\n{body}"))
}

// Has ann call bob, and returns the branch id of the RING that bob gets.
pub fn ring_bob(ann: Phone, bob: Phone) -> Text {
  expect bob.replies_to("REQUEST r1 bob REGISTER\n") == ["RESPONSE r1 bob REGISTER 200\n"]
  expect ann.replies_to(invite_bob) == [invite_gets("100\n")]
  [ring] = bob.listen_for(1ms)[..] else panic("not one datagram")
  ["REQUEST", branch, "ann", "RING\n"] = ring.split(' ').list()[..] else panic("no RING")
  branch
}

test "the defaults are the ones that README.md lists" {
  Env.args.answer_next(["--listen", "127.0.0.1:5060"])
  options = cli.read<Options>("switchboard")
  expect options.timers()
    == Timers { first_interval: 500ms, ceiling: 4s, deadline: 32s, ring_time: 120s }
  expect options.limits() == Limits { total: 100_000, per_source: 10_000 }
  expect options.grace == 32s
}

test "a call to nobody is refused" {
  with_server((ann, _, _) => {
    expect ann.replies_to("REQUEST c1 ann INVITE\nbob") == ["RESPONSE c1 ann INVITE 404\n"]
    expect ann.replies_to("REQUEST c2 ann INVITE\n") == ["RESPONSE c2 ann INVITE 400\n"]
  })
}

test "timers that make no sense are refused" {
  scenarios.run(main, autostart: false, () => {
    flags = each(
      "--first-interval 0s",
      "--ceiling 100ms",
      "--deadline 0s",
      "--ring-time 0s",
      "--grace 0s",
    )
    expect start_command("--listen 127.0.0.1:{server_port} {flags}").wait_for_exit(1s) == 2
  })
}

pub fn read_counts() -> List<Text> {
  connect_to("operator", 9100)
  reply = write_bytes("operator", "", 1s)
  expect reply.is_closed()
  close("operator")
  reply.bytes().utf8_lossy().lines().map(line => "{line}")
}

pub fn nonzero_counts() -> List<Text> { read_counts().filter(line => not line.ends_with(" 0")) }

test "operators can read the counts, and each event is logged without its body" {
  with_server(["--deadline", "4s", "--ring-time", "4s"], (ann, bob, eve) => {
    since = checkpoint()
    expect read_counts().all(line => line.ends_with(" 0"))

    branch = ring_bob(ann, bob)
    for _ in 0..4 { eve.send("REQUEST b1 eve PING\nprivate") }
    for _ in 0..3 { bob.send("RESPONSE {branch} ann RING 180\n") }
    while bob.receive(5s).ends_with(" RING\n") {}
    bob.send("RESPONSE {branch} ann CANCEL 200\n")
    wait(5s)
    expect read_counts() == [
      "duplicate_requests 3",
      "duplicate_responses 0",
      "retransmissions 3",
      "timeouts 1",
      "dropped_requests 0",
      "hangups 0",
    ]

    for (message, id, times) in [
      ("duplicate request absorbed", `"branch":"b1","sender":"eve","method":"PING"`, 3),
      ("request retransmitted", branch[..], 3),
      ("request timed out", branch[..], 1),
    ] {
      expect since.log_lines().count(line => line.contains(message) and line.contains(id)) == times
    }

    expect not since.was_logged("private")
  })
}

// Starts a server where bob has registered. Has ann and bob each play a script, and checks all that
// they hear and then the counts. Any count that isn't listed has to be 0.
pub data Case {
  timers: List<Text> = short_timers(),
  limits: List<Text> = [],
  stall: (Int, Int)? = none,
  ann_sends: Timeline,
  bob_sends: Timeline = [],
  ring_reply: Text? = none,
  ann_hears: Timeline,
  bob_hears: Timeline,
  counts: List<Text>,
  end: Int = 10_000,
}

// Pauses the server between two times, which are in milliseconds from now.
fn stall_between(from: Int, until: Int) {
  _ = tasks.sleep(from * 1ms)
  main_host().pause((until - from) * 1ms)
}

const short_resends: List<Text> = [
  "--first-interval", "100ms", "--ceiling", "400ms", "--deadline", "1s",
]

pub fn short_timers(ring_time: Text = "3s", grace: Text = "2s") -> List<Text> {
  short_resends + ["--ring-time", ring_time, "--grace", grace]
}

fn with_bob_registered(flags: [Text], scenario: fn(Phone, Phone, Phone)) {
  with_server(flags, (ann, bob, eve) => {
    expect bob.play(at([0], "REQUEST r1 bob REGISTER\n"), 10)
      == at([0], "RESPONSE r1 bob REGISTER 200\n")
    scenario(ann, bob, eve)
  })
}

pub fn Case.check(self) {
  with_bob_registered(@timers + @limits, (ann, bob, _) => {
    (ann_heard, bob_heard, _) = tasks.all(
      () => ann.play(@ann_sends, @end),
      () => bob.play(@bob_sends, @end, @ring_reply),
      () => {
        if @stall is some((from, until)) { stall_between(from, until) }
      },
    )

    // A CANCEL's 200 and its INVITE's 487 may come in either order.
    expect ann_heard.sorted() == @ann_hears.sorted()
    expect bob_heard == @bob_hears
    expect nonzero_counts() == @counts
  })
}

pub const invite_bob = "REQUEST c1 ann INVITE\nbob"
pub const hang_up = "REQUEST c1 ann CANCEL\n"
pub const ring_request = "REQUEST <B> ann RING\n"
pub const cancel_request = "REQUEST <B> ann CANCEL\n"

pub fn invite_gets(ending: Str) -> Text { "RESPONSE c1 ann INVITE {ending}" }
pub fn cancel_gets(ending: Str) -> Text { "RESPONSE c1 ann CANCEL {ending}" }
pub fn ring_gets(ending: Str) -> Text { "RESPONSE <B> ann RING {ending}" }

pub fn ping(time: Int) -> Timeline { at([time], "REQUEST p{time} ann PING\n") }
pub fn pong(time: Int) -> Timeline { at([time], "RESPONSE p{time} ann PING 200\n") }

pub const cancel_is_answered = "RESPONSE <B> ann CANCEL 200\n"

test "a resend that came during a stall is replayed, even if the grace period has passed since" {
  sends: Timeline = [(0, "first"), (500, "second"), (5000, "third")]
  hears: Timeline = [(0, "first"), (2500, "first"), (5000, "third")]
  Case {
    stall: (100, 2500),
    ann_sends: ping_with(sends),
    ann_hears: pong_with(hears),
    bob_hears: [],
    counts: ["duplicate_requests 1"],
  }.check()
}

test "with no stall, a resend after the grace period is new, however quiet the server was" {
  copies: Timeline = [(0, "first"), (2200, "second")]
  Case {
    ann_sends: ping_with(copies),
    ann_hears: pong_with(copies),
    bob_hears: [],
    counts: [],
  }.check()
}

test "calls that were picked up during a stall connect, even if their deadline has passed since" {
  with_bob_registered(short_resends, (ann, bob, _) => {
    for n in 0..101 { ann.send("REQUEST c{n} ann INVITE\nbob") }
    rings = bob.listen_for(50ms)
    expect rings.size == 101 and ann.listen_for(1ms).size == 101
    stall_between(0, 1450)
    expect bob.listen_for(150ms).is_empty()
    for ring in rings[..100] {
      bob.send(ring.replace("REQUEST", "RESPONSE").replace("\n", " 200\n"))
    }

    endings = ann.listen_for(2300ms)
    expect endings.size == 101 and endings.count(text => text.ends_with(" INVITE 200\n")) == 100
    expect endings.count(text => text.ends_with(" INVITE 408\n")) == 1
    expect Set.of(bob.listen_for(1ms)).keys() == [rings[100].replace("RING", "CANCEL")]
  })
}

// Each way that a datagram can race a timer. ann's first request starts one that runs out at 1000.
type Race = pick_up | ringing | hang_up | resend | overtaken_invite | late_hang_up

// Returns what ann and bob send, with the racing datagram at `time`, and the last responses that
// ann should then get.
fn Race.script(self, time: Int) -> (Timeline, Timeline, List<Text>) {
  call = at([0], invite_bob)
  match self {
    :pick_up => (call, at([time], ring_gets("200\n")), [invite_gets("200\n")])
    :ringing =>
      (call, [(time, ring_gets("180\n")), (2900, ring_gets("200\n"))], [invite_gets("200\n")])
    :hang_up => (call + at([time], hang_up), [], [cancel_gets("200\n"), invite_gets("487\n")])
    :resend => (
      [(0, "REQUEST c1 ann PING\nfirst"), (time, "REQUEST c1 ann PING\nsecond")],
      [],
      List.filled(2, "RESPONSE c1 ann PING 200\nfirst"),
    )
    :overtaken_invite =>
      ([(0, hang_up), (time, invite_bob)], [], [cancel_gets("200\n"), invite_gets("487\n")])
    :late_hang_up => (
      [(0, "REQUEST c1 ann INVITE\nnobody"), (time, hang_up)],
      [],
      [cancel_gets("409\n"), invite_gets("404\n")],
    )
  }
}

// What else eve may send just ahead of the racing datagram. She registers as cy, and calls herself.
table Noise | text: Str {
  register  | "REQUEST e1 cy REGISTER\n"
  call      | "REQUEST e2 eve INVITE\ncy"
  hang_up   | "REQUEST e2 eve CANCEL\n"
  stray     | "RESPONSE e3 eve RING 200\n"
  nonsense  | "hello"
}

type Noises = List<Noise> where it.size <= 20
type Tenths = Int where 0 <= it <= 8
data Stall { after: Tenths, length: Tenths }
type Stalls = List<Stall> where it.size <= 3

test "whenever the server stalls, a datagram that came in time has the effect that it would have had" (
  race: Race,
  sent_after: Tenths,
  noise: Noises,
  stalls: Stalls,
) {
  time = 100 + sent_after * 100
  (ann_sends, bob_sends, endings) = race.script(time)
  with_bob_registered(short_timers(grace: "1s"), (ann, bob, eve) => {
    (heard, _, _, _) = tasks.all(
      () => ann.play(ann_sends, 20_000),
      () => bob.play(bob_sends, 20_000),
      () => eve.play(noise.map(each => (time - 1, "{each.text}")), time),
      () => {
        _ = tasks.sleep(50ms)
        for stall in stalls {
          (from, length) = (stall.after * 100, (stall.length + 1) * 500)
          stall_between(from, from + length)
          _ = tasks.sleep((length + 1) * 1ms)
        }
      },
    )
    progress = [invite_gets("100\n"), invite_gets("180\n")]
    expect heard.map(((_, text)) => text).filter(text => not progress.has(text)).sorted() == endings
  })
}

// Starts the server on this address, checks that it serves, and returns the warnings that it
// logged.
fn warnings_when_listening_on(address: Str, reached_at: net.Host) -> List<Text> {
  var warnings = List<Text>()
  scenarios.run(main, autostart: false, () => {
    server = start_command("--listen {address}")
    wait(1s)
    expect Phone.connect(reached_at, 5060).play(ping(0), 100) == pong(0)
    warnings = server.stderr().lines().filter_map(line => {
      if line.contains(`"level":"warn"`) { "{line}" } else { none }
    })
  })

  warnings
}

test "a wildcard address works, and one warning says to use the exact one" {
  warnings = warnings_when_listening_on(each("0.0.0.0:5060", ":5060", "[::]:5060"), "127.0.0.1")
  expect warnings.size == 1 and warnings[0].contains("--listen") and warnings[0].contains("exact")
}

test "an exact address gets no warning" {
  expect warnings_when_listening_on("127.0.0.1:5060", "127.0.0.1").is_empty()
}

test "nor does an exact IPv6 address" {
  expect warnings_when_listening_on("[::1]:5060", "::1").is_empty()
}

type Zeros = Int where 1 <= it <= 4

test "an address gets the warning if it's a wildcard, however it's spelled" (
  zeros: Zeros,
  is_exact: Bool,
) {
  zero = "0".repeat(zeros)
  (group, quad) = if is_exact { ("1", "127.0.0.1") } else { (zero[..], "0.0.0.0") }
  (host, is_ipv4) = each<(Text, Bool)>(
    ("[::{group}]", false),
    ("[{zero}::{zero}:{group}]", false),
    ("[{"{zero}:".repeat(7)}{group}]", false),
    ("[::ffff:{quad}]", true),
  )
  warnings = warnings_when_listening_on("{host}:5060", if is_ipv4 { "127.0.0.1" } else { "::1" })
  expect warnings.size == Int(not is_exact)
}

test "on port 0, the server prints the port that it got" {
  scenarios.run(main, autostart: false, () => {
    server = start_command("--listen 127.0.0.1:0")
    wait(1s)
    port = server.stdout().trim().strip_prefix("listening on 127.0.0.1:")?.to_int()
      else panic("it prints its address")
    expect port != 0
    expect Phone.connect("127.0.0.1", net.Port(port)).play(ping(0), 100) == pong(0)
  })
}
