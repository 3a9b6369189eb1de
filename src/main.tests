// Runs the real main on a simulated network and clock, for the tests in tests/. The ones here are
// about its options, and how it starts.
import server/scenarios { start_command, wait }
import ./tests/phones { Phone, server_port }
import ./tests/scenes { ping, pong }

with scenarios

pub const status_port: net.Port = 9100

// Starts the server, and gives the scenario three phones: ann, bob and eve.
pub fn with_server(flags: [Text] = [], scenario: fn(Phone, Phone, Phone)) {
  addresses: List<Text> = [
    "--listen",
    "127.0.0.1:{server_port}",
    "--status",
    "127.0.0.1:{status_port}",
  ]
  settings = addresses + flags
  scenarios.run(main, settings: settings.map(setting => setting[..]), () => {
    scenario(Phone("127.0.0.2"), Phone("127.0.0.1"), Phone("127.0.0.3"))
  })
}

// Starts the server on this address, checks that it serves, and returns the warnings that it
// logged.
fn warnings_when_listening_on(address: Str, reached_at: net.Host) -> List<Text> {
  var warnings = List<Text>()
  scenarios.run(main, autostart: false, () => {
    server = start_command("--listen {address}")
    wait(1s)
    expect Phone.connect(reached_at, 5060).play(ping(0), 100) == pong(0)
    warnings = server.stderr().lines().filter_map(line => {
      if line.contains(`"level":"warn"`) { "{line}" } else { none }
    })
  })

  warnings
}

type Zeros = Int where 1 <= it <= 4

// Checks that the server exits with this code, and that all it says is why, on standard error.
fn expect_refusal(arguments: Str, exit_code: Int, reason: Str) {
  server = start_command(arguments)
  expect server.wait_for_exit(1s) == exit_code
  expect server.stderr().contains(reason) and server.stdout() == ""
}

test "the defaults are the ones that README.md lists" {
  Env.args.answer_next(["--listen", "127.0.0.1:5060"])
  options = cli.read<Options>("switchboard")
  expect options.timers()
    == Timers { first_interval: 500ms, ceiling: 4s, deadline: 32s, ring_time: 120s }
  expect options.limits() == Limits { total: 100_000, per_source: 10_000 }
  expect options.grace == 32s
}

test "timers that make no sense are refused" {
  scenarios.run(main, autostart: false, () => {
    flags = each(
      "--first-interval 0s",
      "--ceiling 100ms",
      "--deadline 0s",
      "--ring-time 0s",
      "--grace 0s",
    )
    expect start_command("--listen 127.0.0.1:{server_port} {flags}").wait_for_exit(1s) == 2
  })
}

test "a limit of 0 is refused, and so is a missing address" {
  scenarios.run(main, autostart: false, () => {
    for flag in ["--max-transactions", "--max-per-address"] {
      expect_refusal("--listen 127.0.0.1:{server_port} {flag} 0", 2, flag)
    }

    expect_refusal("", 2, "--listen")
  })
}

test "a second server on the same port exits with 1, and the first goes on" {
  with_server((ann, _, _) => {
    expect_refusal("--listen 127.0.0.1:{server_port}", 1, "{server_port}")
    expect ann.play(ping(0), 100) == pong(0)
  })
}

test "a wildcard address works, and one warning says to use the exact one" {
  warnings = warnings_when_listening_on(each("0.0.0.0:5060", ":5060", "[::]:5060"), "127.0.0.1")
  expect warnings.size == 1 and warnings[0].contains("--listen") and warnings[0].contains("exact")
}

test "an exact address gets no warning" {
  expect warnings_when_listening_on("127.0.0.1:5060", "127.0.0.1").is_empty()
}

test "nor does an exact IPv6 address" {
  expect warnings_when_listening_on("[::1]:5060", "::1").is_empty()
}

test "an address gets the warning if it's a wildcard, however it's spelled" (
  zeros: Zeros,
  is_exact: Bool,
) {
  zero = "0".repeat(zeros)
  (group, quad) = if is_exact { ("1", "127.0.0.1") } else { (zero[..], "0.0.0.0") }
  (host, is_ipv4) = each<(Text, Bool)>(
    ("[::{group}]", false),
    ("[{zero}::{zero}:{group}]", false),
    ("[{"{zero}:".repeat(7)}{group}]", false),
    ("[::ffff:{quad}]", true),
  )
  warnings = warnings_when_listening_on("{host}:5060", if is_ipv4 { "127.0.0.1" } else { "::1" })
  expect warnings.size == Int(not is_exact)
}

test "on port 0, the server prints the port that it got" {
  scenarios.run(main, autostart: false, () => {
    server = start_command("--listen 127.0.0.1:0")
    wait(1s)
    port = server.stdout().trim().strip_prefix("listening on 127.0.0.1:")?.to_int()
      else panic("it prints its address")
    expect port != 0
    expect Phone.connect("127.0.0.1", net.Port(port)).play(ping(0), 100) == pong(0)
  })
}
