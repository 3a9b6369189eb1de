// What operators can see, in the counts and the log.
import server/scenarios { checkpoint, wait }
import ../main { with_server }
import ./scenes { read_counts, ring_bob }

with scenarios

test "operators can read the counts, and each event is logged without its body" {
  with_server(["--deadline", "4s", "--ring-time", "4s"], (ann, bob, eve) => {
    since = checkpoint()
    expect read_counts().all(line => line.ends_with(" 0"))

    branch = ring_bob(ann, bob)
    for _ in 0..4 { eve.send("REQUEST b1 eve PING\nprivate") }
    for _ in 0..3 { bob.send("RESPONSE {branch} ann RING 180\n") }
    while bob.receive(5s).ends_with(" RING\n") {}
    bob.send("RESPONSE {branch} ann CANCEL 200\n")
    wait(5s)
    expect read_counts() == [
      "duplicate_requests 3",
      "duplicate_responses 0",
      "retransmissions 3",
      "timeouts 1",
      "dropped_requests 0",
      "hangups 0",
    ]

    for (message, id, times) in [
      ("duplicate request absorbed", `"branch":"b1","sender":"eve","method":"PING"`, 3),
      ("request retransmitted", branch[..], 3),
      ("request timed out", branch[..], 1),
    ] {
      expect since.log_lines().count(line => line.contains(message) and line.contains(id)) == times
    }

    expect not since.was_logged("private")
  })
}
