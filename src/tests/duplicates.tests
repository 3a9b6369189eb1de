// A request is acted on once, and its resends are replayed until its grace period is over.
import tasks
import server/scenarios
import ../layer { Handled, grace, with_layer }
import ../main { with_server }
import ./phones { Phone, Timeline, at, response_to }
import ./scenes {
  invite_bob, invite_gets, nonzero_counts, ping_with, pong_with, ring_bob, short_timers,
  with_bob_registered,
}

// Resends a PING just before this many milliseconds have passed, and again just after.
fn expect_replays_until(ann: Phone, time: Int) {
  sends: Timeline = [(0, "first"), (time - 1, "second"), (time + 1, "third")]
  hears: Timeline = [(0, "first"), (time - 1, "first"), (time + 1, "third")]
  expect ann.play(ping_with(sends), time + 100) == pong_with(hears)
}

test "a duplicate gets the stored response, whatever its body and its address" with layer {
  with_layer(() => {
    (phone, moved) = (Phone(), Phone())
    expect phone.ask("REQUEST b1 ann GO\n") == "RESPONSE b1 ann GO 200\nrun 1"
    expect phone.ask("REQUEST b1 ann GO\n") == "RESPONSE b1 ann GO 200\nrun 1"
    expect moved.ask("REQUEST b1 ann GO\nother") == "RESPONSE b1 ann GO 200\nrun 1"
    expect phone.receive() == ""
  })

  expect Handled.size() == 1
}

test "a request that differs in any one word is new" with layer {
  with_layer(() => {
    phone = Phone()
    for id in ["b1 ann GO", "b2 ann GO", "b1 bob GO", "b1 ann STOP", "b1a nn GO", "b1 Ann GO"] {
      expect phone.ask("REQUEST {id}\n") == "RESPONSE {id} 200\nrun 1"
    }
  })

  expect Handled.size() == 6
}

test "while the call logic works, a duplicate gets the last response that was sent, if any"
    with layer {
  with_layer(() => {
    phone = Phone()
    for _ in 0..2 { expect phone.ask("REQUEST b1 ann SLOW\n") == "" }
    for ending in ["100\n", "180\n", "200\nrun 1"] {
      expect phone.receive(2s) == "RESPONSE b1 ann SLOW {ending}"
      expect phone.ask("REQUEST b1 ann SLOW\n") == "RESPONSE b1 ann SLOW {ending}"
    }
  })

  expect Handled.size() == 1
}

test "a call rings once, however often its INVITE is resent" with scenarios {
  with_server((ann, bob, _) => {
    branch = ring_bob(ann, bob)
    expect ann.replies_to("REQUEST c1 ann INVITE\nbob") == ["RESPONSE c1 ann INVITE 100\n"]
    expect bob.replies_to("RESPONSE {branch} ann RING 200\nhi") == []
    expect ann.listen_for(100ms) == ["RESPONSE c1 ann INVITE 200\nhi"]
    expect ann.replies_to("REQUEST c1 ann INVITE\nbob") == ["RESPONSE c1 ann INVITE 200\nhi"]
    expect bob.listen_for(1m) == []
  })
}

test "a resend and an answer from another address leave the call with its first one"
    with scenarios {
  with_bob_registered(short_timers(), (ann, bob, eve) => {
    ann.send(invite_bob)
    ring = bob.receive()
    busy = response_to(ring, 486).utf8_lossy()
    (ann_heard, bob_heard, eve_heard) = tasks.all(
      () => ann.play([], 10_000),
      () => bob.listen().map(event => (event.at_ms, event.text)),
      () => eve.play([(150, invite_bob), (200, busy)], 10_000),
    )
    expect ann_heard == [(0, invite_gets("100\n")), (200, invite_gets("486\n"))]
    expect bob_heard == at([100], ring) and eve_heard == at([150], invite_gets("100\n"))
    expect nonzero_counts() == ["duplicate_requests 1", "retransmissions 1"]
  })
}

test "a finished transaction expires after the grace period, which duplicates don't extend"
    with layer {
  with_layer(() => {
    phone = Phone()
    expect phone.ask("REQUEST b1 ann GO\n") == "RESPONSE b1 ann GO 200\nrun 1"
    _ = tasks.sleep(grace - 10ms)
    expect phone.ask("REQUEST b1 ann GO\n") == "RESPONSE b1 ann GO 200\nrun 1"
    _ = tasks.sleep(10ms)
    expect phone.ask("REQUEST b1 ann GO\n") == "RESPONSE b1 ann GO 200\nrun 2"
  })
}

test "the grace period doesn't start until the call logic has finished" with layer {
  with_layer(() => {
    phone = Phone()
    expect phone.ask("REQUEST b1 ann STUCK\n") == ""
    _ = tasks.sleep(59m)
    expect phone.ask("REQUEST b1 ann STUCK\n") == ""
    expect phone.receive(2m) == "RESPONSE b1 ann STUCK 200\nrun 1"
    _ = tasks.sleep(grace - 10ms)
    expect phone.ask("REQUEST b1 ann STUCK\n") == "RESPONSE b1 ann STUCK 200\nrun 1"
  })
}

test "--grace sets how long a response is replayed" with scenarios {
  with_server(["--grace", "5s"], (ann, _, _) => expect_replays_until(ann, 5000))
}

test "without --grace, a response is replayed for 32 seconds" with scenarios {
  with_server((ann, _, _) => expect_replays_until(ann, 32_000))
}
