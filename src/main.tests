// These tests run the real main on a simulated network and clock.
import server/scenarios {
  checkpoint, close, connect_to, main_host, send_sigterm, start_command, wait, write_bytes,
}
import ./tests/phones { Phone, Timeline, at, later, server_port }

with scenarios

// Starts the server, and gives the scenario three phones: ann, bob and eve.
pub fn with_server(flags: [Text] = [], scenario: fn(Phone, Phone, Phone)) {
  addresses: List<Text> = ["--listen", "127.0.0.1:{server_port}", "--status", "127.0.0.1:9100"]
  settings = addresses + flags
  scenarios.run(main, settings: settings.map(setting => setting[..]), () => {
    scenario(Phone("127.0.0.2"), Phone("127.0.0.1"), Phone("127.0.0.3"))
  })
}

// Copies of one PING, and its responses, each with a body.
pub fn ping_with(bodies: Timeline) -> Timeline {
  bodies.map(((time, body)) => (time, "REQUEST p ann PING\n{body}"))
}

pub fn pong_with(bodies: Timeline) -> Timeline {
  bodies.map(((time, body)) => (time, "RESPONSE p ann PING 200\n{body}"))
}

// Has ann call bob, and returns the branch id of the RING that bob gets.
pub fn ring_bob(ann: Phone, bob: Phone) -> Text {
  expect bob.replies_to("REQUEST r1 bob REGISTER\n") == ["RESPONSE r1 bob REGISTER 200\n"]
  expect ann.replies_to(invite_bob) == [invite_gets("100\n")]
  [ring] = bob.listen_for(1ms)[..] else panic("not one datagram")
  ["REQUEST", branch, "ann", "RING\n"] = ring.split(' ').list()[..] else panic("no RING")
  branch
}

test "the defaults are the ones that README.md lists" {
  Env.args.answer_next(["--listen", "127.0.0.1:5060"])
  options = cli.read<Options>("switchboard")
  expect options.timers()
    == Timers { first_interval: 500ms, ceiling: 4s, deadline: 32s, ring_time: 120s }
  expect options.limits() == Limits { total: 100_000, per_source: 10_000 }
  expect options.grace == 32s
}

test "timers that make no sense are refused" {
  scenarios.run(main, autostart: false, () => {
    flags = each(
      "--first-interval 0s",
      "--ceiling 100ms",
      "--deadline 0s",
      "--ring-time 0s",
      "--grace 0s",
    )
    expect start_command("--listen 127.0.0.1:{server_port} {flags}").wait_for_exit(1s) == 2
  })
}

pub fn read_counts() -> List<Text> {
  connect_to("operator", 9100)
  reply = write_bytes("operator", "", 1s)
  expect reply.is_closed()
  close("operator")
  reply.bytes().utf8_lossy().lines().map(line => "{line}")
}

pub fn nonzero_counts() -> List<Text> { read_counts().filter(line => not line.ends_with(" 0")) }

// Starts a server where bob has registered. Has ann and bob each play a script, and checks all that
// they hear and then the counts. Any count that isn't listed has to be 0.
pub data Case {
  timers: List<Text> = short_timers(),
  limits: List<Text> = [],
  stall: (Int, Int)? = none,
  ann_sends: Timeline,
  bob_sends: Timeline = [],
  ring_reply: Text? = none,
  ann_hears: Timeline,
  bob_hears: Timeline,
  counts: List<Text>,
  end: Int = 10_000,
}

// Stalls the server between two times, which are in milliseconds from now.
pub fn stall_between(from: Int, until: Int) {
  _ = tasks.sleep(from * 1ms)
  main_host().pause((until - from) * 1ms)
}

pub const short_resends: List<Text> = [
  "--first-interval", "100ms", "--ceiling", "400ms", "--deadline", "1s",
]

pub fn short_timers(ring_time: Text = "3s", grace: Text = "2s") -> List<Text> {
  short_resends + ["--ring-time", ring_time, "--grace", grace]
}

pub fn with_bob_registered(flags: [Text], scenario: fn(Phone, Phone, Phone)) {
  with_server(flags, (ann, bob, eve) => {
    expect bob.play(at([0], "REQUEST r1 bob REGISTER\n"), 10)
      == at([0], "RESPONSE r1 bob REGISTER 200\n")
    scenario(ann, bob, eve)
  })
}

pub fn Case.check(self) {
  with_bob_registered(@timers + @limits, (ann, bob, _) => {
    (ann_heard, bob_heard, _) = tasks.all(
      () => ann.play(@ann_sends, @end),
      () => bob.play(@bob_sends, @end, @ring_reply),
      () => {
        if @stall is some((from, until)) { stall_between(from, until) }
      },
    )

    // A CANCEL's 200 and its INVITE's 487 may come in either order.
    expect ann_heard.sorted() == @ann_hears.sorted()
    expect bob_heard == @bob_hears
    expect nonzero_counts() == @counts
  })
}

pub const invite_bob = "REQUEST c1 ann INVITE\nbob"
pub const hang_up = "REQUEST c1 ann CANCEL\n"
pub const ring_request = "REQUEST <B> ann RING\n"
pub const cancel_request = "REQUEST <B> ann CANCEL\n"

pub fn invite_gets(ending: Str) -> Text { "RESPONSE c1 ann INVITE {ending}" }
pub fn cancel_gets(ending: Str) -> Text { "RESPONSE c1 ann CANCEL {ending}" }
pub fn ring_gets(ending: Str) -> Text { "RESPONSE <B> ann RING {ending}" }

pub fn ping(time: Int) -> Timeline { at([time], "REQUEST p{time} ann PING\n") }
pub fn pong(time: Int) -> Timeline { at([time], "RESPONSE p{time} ann PING 200\n") }

pub const cancel_is_answered = "RESPONSE <B> ann CANCEL 200\n"

// Starts the server on this address, checks that it serves, and returns the warnings that it
// logged.
fn warnings_when_listening_on(address: Str, reached_at: net.Host) -> List<Text> {
  var warnings = List<Text>()
  scenarios.run(main, autostart: false, () => {
    server = start_command("--listen {address}")
    wait(1s)
    expect Phone.connect(reached_at, 5060).play(ping(0), 100) == pong(0)
    warnings = server.stderr().lines().filter_map(line => {
      if line.contains(`"level":"warn"`) { "{line}" } else { none }
    })
  })

  warnings
}

test "a wildcard address works, and one warning says to use the exact one" {
  warnings = warnings_when_listening_on(each("0.0.0.0:5060", ":5060", "[::]:5060"), "127.0.0.1")
  expect warnings.size == 1 and warnings[0].contains("--listen") and warnings[0].contains("exact")
}

test "an exact address gets no warning" {
  expect warnings_when_listening_on("127.0.0.1:5060", "127.0.0.1").is_empty()
}

test "nor does an exact IPv6 address" {
  expect warnings_when_listening_on("[::1]:5060", "::1").is_empty()
}

type Zeros = Int where 1 <= it <= 4

test "an address gets the warning if it's a wildcard, however it's spelled" (
  zeros: Zeros,
  is_exact: Bool,
) {
  zero = "0".repeat(zeros)
  (group, quad) = if is_exact { ("1", "127.0.0.1") } else { (zero[..], "0.0.0.0") }
  (host, is_ipv4) = each<(Text, Bool)>(
    ("[::{group}]", false),
    ("[{zero}::{zero}:{group}]", false),
    ("[{"{zero}:".repeat(7)}{group}]", false),
    ("[::ffff:{quad}]", true),
  )
  warnings = warnings_when_listening_on("{host}:5060", if is_ipv4 { "127.0.0.1" } else { "::1" })
  expect warnings.size == Int(not is_exact)
}

test "on port 0, the server prints the port that it got" {
  scenarios.run(main, autostart: false, () => {
    server = start_command("--listen 127.0.0.1:0")
    wait(1s)
    port = server.stdout().trim().strip_prefix("listening on 127.0.0.1:")?.to_int()
      else panic("it prints its address")
    expect port != 0
    expect Phone.connect("127.0.0.1", net.Port(port)).play(ping(0), 100) == pong(0)
  })
}
