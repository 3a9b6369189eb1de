// These tests run the real main on a simulated network and clock.
import server/scenarios { checkpoint, send_sigterm, udp_connect_to, wait, write_bytes }

with scenarios

// Starts the server, with a UDP socket for each of three phones.
fn with_server(flags: [Str] = [], scenario: fn()) {
  scenarios.run(main, settings: ["--listen", "127.0.0.1:8090"] + flags, () => {
    for phone in ["ann", "bob", "eve"] { udp_connect_to(phone, 8090) }
    scenario()
  })
}

// Sends a datagram, unless it's empty, and returns the next one that arrives within the time limit.
fn send(phone: Str, datagram: Str, limit: Duration = 50ms) -> Text {
  write_bytes(phone, datagram, limit).bytes().utf8_lossy()
}

test "a request gets the call logic's response" {
  with_server(() => {
    expect send("ann", "REQUEST b1 ann PING\nhello") == "RESPONSE b1 ann PING 200\nhello"
    expect send("ann", "REQUEST b2 ann DANCE\n") == "RESPONSE b2 ann DANCE 501\n"
  })
}

test "a datagram that isn't a request gets no reply" {
  with_server(() => {
    expect send("eve", "hello") == ""
    expect send("eve", "RESPONSE b1 ann PING 200\n") == ""
    expect send("eve", "REQUEST b1 eve PING\n{"x".repeat(2000)}") == ""
    expect send("eve", "REQUEST b1 eve PING\n") == "RESPONSE b1 eve PING 200\n"
  })
}

test "SIGTERM stops the server cleanly" {
  with_server(() => {
    since = checkpoint()
    send_sigterm()
    expect since.exit_codes() == [0] and checkpoint().at - since.at < 1000
  })
}

test "--grace sets how long a response is replayed" {
  with_server(["--grace", "5s"], () => {
    expect send("ann", "REQUEST b1 ann PING\nfirst") == "RESPONSE b1 ann PING 200\nfirst"
    wait(4s)
    expect send("ann", "REQUEST b1 ann PING\nsecond") == "RESPONSE b1 ann PING 200\nfirst"
    wait(1s)
    expect send("ann", "REQUEST b1 ann PING\nthird") == "RESPONSE b1 ann PING 200\nthird"
  })
}
