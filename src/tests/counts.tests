// What operators can see, in the counts and the log.
import server/scenarios { checkpoint, wait }
import ../main { with_server }
import ./scenes {
  Case, cancel_gets, cancel_is_answered, cancel_request, hang_up, invite_bob, invite_gets,
  nonzero_counts, ping, read_counts, ring_bob, ring_gets, ring_request, short_timers,
  with_bob_registered,
}
import ./phones { at }

with scenarios

test "operators can read the counts, and each event is logged without its body" {
  with_server(["--deadline", "4s", "--ring-time", "4s"], (ann, bob, eve) => {
    since = checkpoint()
    expect read_counts().all(line => line.ends_with(" 0"))

    branch = ring_bob(ann, bob)
    for _ in 0..4 { eve.send("REQUEST b1 eve PING\nprivate") }
    for _ in 0..3 { bob.send("RESPONSE {branch} ann RING 180\n") }
    while bob.receive(5s).ends_with(" RING\n") {}
    bob.send("RESPONSE {branch} ann CANCEL 200\n")
    wait(5s)
    expect read_counts() == [
      "duplicate_requests 3",
      "duplicate_responses 0",
      "retransmissions 3",
      "timeouts 1",
      "dropped_requests 0",
      "hangups 0",
    ]

    for (message, id, times) in [
      ("duplicate request absorbed", `"branch":"b1","sender":"eve","method":"PING"`, 3),
      ("request retransmitted", branch[..], 3),
      ("request timed out", branch[..], 1),
    ] {
      expect since.log_lines().count(line => line.contains(message) and line.contains(id)) == times
    }

    expect not since.was_logged("private")
  })
}

test "repeated answers to a callee's CANCEL count, and those to a RING that was hung up don't" {
  Case {
    ann_sends: [(0, invite_bob), (50, hang_up)],
    bob_sends: at([100, 100], ring_gets("200\n")) + at([100, 100, 100], cancel_is_answered),
    ann_hears: [(0, invite_gets("100\n")), (50, cancel_gets("200\n")), (50, invite_gets("487\n"))],
    bob_hears: [(0, ring_request), (50, cancel_request)],
    counts: ["duplicate_responses 2", "hangups 1"],
  }.check()
}

test "LOG_LEVEL=warn logs only what's dropped or times out, and the rest is still counted" {
  with_bob_registered(
    short_timers() + ["--max-per-address", "1", "LOG_LEVEL=warn"],
    (ann, _, _) => {
      since = checkpoint()
      _ = ann.play(at([0, 20], invite_bob) + ping(20) + at([50], hang_up), 1500)
      [dropped, timed_out] = since.log_lines()[..] else panic("the log doesn't have two lines")
      expect dropped.contains("request dropped for lack of room") and dropped.contains(`"PING"`)
      expect timed_out.contains("request timed out") and timed_out.contains(`"CANCEL"`)
      expect nonzero_counts() == [
        "duplicate_requests 1",
        "retransmissions 3",
        "timeouts 1",
        "dropped_requests 1",
        "hangups 1",
      ]
    },
  )
}
