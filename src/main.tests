// These tests run the real main on a simulated network and clock.
import fake_net
import server/scenarios {
  checkpoint, close, connect_to, send_sigterm, start_command, udp_connect_to, wait, write_bytes,
}

with scenarios

// Starts the server, with a UDP socket for each of three phones.
fn with_server(flags: [Str] = [], scenario: fn()) {
  scenarios.run(
    main,
    settings: ["--listen", "127.0.0.1:8090", "--status", "127.0.0.1:9100"] + flags,
    () => {
      for phone in ["ann", "bob", "eve"] { udp_connect_to(phone, 8090) }
      scenario()
    },
  )
}

// Sends a datagram, unless it's empty, and returns the next one that arrives within the time limit.
fn send(phone: Str, datagram: Str, limit: Duration = 50ms) -> Text {
  write_bytes(phone, datagram, limit).bytes().utf8_lossy()
}

test "a request gets the call logic's response" {
  with_server(() => {
    expect send("ann", "REQUEST b1 ann PING\nhello") == "RESPONSE b1 ann PING 200\nhello"
    expect send("ann", "REQUEST b2 ann DANCE\n") == "RESPONSE b2 ann DANCE 501\n"
  })
}

test "a datagram that isn't a request gets no reply" {
  with_server(() => {
    expect send("eve", "hello") == ""
    expect send("eve", "RESPONSE b1 ann PING 200\n") == ""
    expect send("eve", "REQUEST b1 eve PING\n{"x".repeat(2000)}") == ""
    expect send("eve", "REQUEST b1 eve PING\n") == "RESPONSE b1 eve PING 200\n"
  })
}

test "SIGTERM stops the server cleanly, even while a phone is ringing" {
  with_server(() => {
    _ = ring_bob()
    since = checkpoint()
    send_sigterm()
    expect since.exit_codes() == [0] and checkpoint().at - since.at < 1000
  })
}

test "a caller whose call is ringing is told when the server stops" {
  with_server(() => {
    _ = ring_bob()
    send_sigterm()
    expect receive("ann") == "RESPONSE c1 ann INVITE 503\n"
  })
}

test "--grace sets how long a response is replayed" {
  with_server(["--grace", "5s"], () => {
    expect send("ann", "REQUEST b1 ann PING\nfirst") == "RESPONSE b1 ann PING 200\nfirst"
    wait(4s)
    expect send("ann", "REQUEST b1 ann PING\nsecond") == "RESPONSE b1 ann PING 200\nfirst"
    wait(1s)
    expect send("ann", "REQUEST b1 ann PING\nthird") == "RESPONSE b1 ann PING 200\nthird"
  })
}

test "without --grace, a response is replayed for 32 seconds" {
  with_server(() => {
    expect send("ann", "REQUEST b1 ann PING\nfirst") == "RESPONSE b1 ann PING 200\nfirst"
    wait(31_500ms)
    expect send("ann", "REQUEST b1 ann PING\nsecond") == "RESPONSE b1 ann PING 200\nfirst"
    wait(500ms)
    expect send("ann", "REQUEST b1 ann PING\nthird") == "RESPONSE b1 ann PING 200\nthird"
  })
}

// Sends four new requests from an address, and returns how many of them are answered. It has a
// socket of its own, since all of a scene's are at 127.0.0.1.
fn count_admitted(address: Str) -> Int {
  fake_net.at(address)
  :ok(socket) = Udp.connect("127.0.0.1", 8090) else panic("a test has sockets to spare")
  var answered = 0
  for n in 0..4 {
    _ = Udp.write(socket, "REQUEST b{n} {address} PING\n")
    var reply = List<u8>()
    if tasks.limit_waits(50ms, () => Udp.receive(socket, edit reply, 2000)) is :ok(_, _) {
      answered += 1
    }
  }

  answered
}

test "--max-per-address limits each address, and --max-transactions all of them together" {
  with_server(["--max-transactions", "5", "--max-per-address", "2"], () => {
    expect List.filled_by(4, n => count_admitted("127.0.0.{n + 2}")) == [2, 2, 1, 0]
  })
}

fn receive(phone: Str, limit: Duration = 50ms) -> Text { send(phone, "", limit) }

// Has ann call bob, and returns the branch id of the RING that bob gets.
fn ring_bob() -> Text {
  expect send("bob", "REQUEST r1 bob REGISTER\n") == "RESPONSE r1 bob REGISTER 200\n"
  expect send("ann", "REQUEST c1 ann INVITE\nbob") == "RESPONSE c1 ann INVITE 100\n"
  ["REQUEST", branch, "ann", "RING\n"] = receive("bob").split(' ').list()[..] else panic("no RING")
  branch
}

test "a call rings once, however often its INVITE is resent" {
  with_server(() => {
    branch = ring_bob()
    expect send("ann", "REQUEST c1 ann INVITE\nbob") == "RESPONSE c1 ann INVITE 100\n"
    expect send("bob", "RESPONSE {branch} ann RING 200\nhi") == ""
    expect receive("ann") == "RESPONSE c1 ann INVITE 200\nhi"
    expect send("ann", "REQUEST c1 ann INVITE\nbob") == "RESPONSE c1 ann INVITE 200\nhi"
    expect receive("bob", 1m) == ""
  })
}

test "a call to a phone that never answers ends with 408, by the timers that the flags set" {
  with_server(["--first-interval", "1s", "--ceiling", "3s", "--deadline", "10s"], () => {
    start = checkpoint().at
    ring = "REQUEST {ring_bob()} ann RING\n"
    for second in [1, 3, 6, 9] {
      expect receive("bob", 5s) == ring and (checkpoint().at - start) / 1000 == second
    }

    expect receive("ann", 5s) == "RESPONSE c1 ann INVITE 408\n"
    expect (checkpoint().at - start) / 1000 == 10
    expect receive("bob", 1m) == ""
  })
}

test "without flags, a request is resent after 500 ms, then at most 4 s apart, for 32 s" {
  with_server(() => {
    start = checkpoint().at
    ring = "REQUEST {ring_bob()} ann RING\n"
    for half_seconds in [1, 3, 7, 15, 23, 31, 39, 47, 55, 63] {
      expect receive("bob", 5s) == ring and (checkpoint().at - start) / 500 == half_seconds
    }

    expect receive("ann", 5s) == "RESPONSE c1 ann INVITE 408\n"
    expect (checkpoint().at - start) / 500 == 64
    expect receive("bob", 1m) == ""
  })
}

test "the defaults are the ones that README.md lists" {
  Env.args.answer_next(["--listen", "127.0.0.1:5060"])
  options = cli.read<Options>("switchboard")
  expect options.timers() == Timers { first_interval: 500ms, ceiling: 4s, deadline: 32s }
  expect options.limits() == Limits { total: 100_000, per_source: 10_000 }
  expect options.grace == 32s
}

test "a call to nobody is refused" {
  with_server(() => {
    expect send("ann", "REQUEST c1 ann INVITE\nbob") == "RESPONSE c1 ann INVITE 404\n"
    expect send("ann", "REQUEST c2 ann INVITE\n") == "RESPONSE c2 ann INVITE 400\n"
  })
}

test "timers that make no sense are refused" {
  scenarios.run(main, autostart: false, () => {
    flags = each("--first-interval 0s", "--ceiling 100ms", "--deadline 0s", "--grace 0s")
    expect start_command("--listen 127.0.0.1:8090 {flags}").wait_for_exit(1s) == 2
  })
}

fn read_counts() -> List<Text> {
  connect_to("operator", 9100)
  reply = write_bytes("operator", "", 1s)
  expect reply.is_closed()
  close("operator")
  reply.bytes().utf8_lossy().lines().map(line => "{line}")
}

test "operators can read the counts, and each event is logged without its body" {
  with_server(["--deadline", "4s"], () => {
    since = checkpoint()
    expect read_counts().all(line => line.ends_with(" 0"))

    branch = ring_bob()
    for _ in 0..4 { _ = send("eve", "REQUEST b1 eve PING\nprivate") }
    for _ in 0..3 { _ = send("bob", "RESPONSE {branch} ann RING 180\n") }
    wait(5s)
    expect read_counts() == [
      "duplicate_requests 3",
      "duplicate_responses 0",
      "retransmissions 3",
      "timeouts 1",
      "dropped_requests 0",
    ]

    for (message, id, times) in [
      ("duplicate request absorbed", `"branch":"b1","sender":"eve","method":"PING"`, 3),
      ("request retransmitted", branch[..], 3),
      ("request timed out", branch[..], 1),
    ] {
      expect since.log_lines().count(line => line.contains(message) and line.contains(id)) == times
    }

    expect not since.was_logged("private")
  })
}

test "a repeated response is absorbed until its transaction expires" {
  with_server(["--grace", "5s"], () => {
    answer = "RESPONSE {ring_bob()} ann RING 200\n"
    for _ in 0..3 {
      expect send("bob", answer) == ""
      wait(3s)
    }

    expect read_counts().has("duplicate_responses 1")
  })
}
