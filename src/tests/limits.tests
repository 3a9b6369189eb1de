// The table keeps to its limits, and a call can be hung up however full it is.
import sim
import tasks
import server/scenarios { checkpoint }
import ../events { Counts }
import ../layer { Handled, grace, with_layer }
import ../main { with_server }
import ../quota
import ./phones { Phone, Timeline, at, later, response_to }
import ./scenes {
  Case, cancel_gets, cancel_is_answered, cancel_request, hang_up, invite_bob, invite_gets,
  nonzero_counts, ping, pong, ring_bob, ring_gets, ring_request,
}

// Sends four new requests from an address, and returns how many of them are answered.
fn count_admitted(address: Str) -> Int {
  phone = Phone(address)
  List.filled_by(4, n => phone.ask("REQUEST b{n} {address} PING\n")).count(reply => reply != "")
}

// What ann sends and hears when she calls bob and hangs up at 200.
fn call_and_hang_up() -> Timeline { [(0, invite_bob), (200, hang_up)] }

fn call_is_hung_up() -> Timeline {
  [(0, invite_gets("100\n")), (200, cancel_gets("200\n")), (200, invite_gets("487\n"))]
}

test "--max-per-address limits each address, and --max-transactions all of them together"
    with scenarios {
  with_server(["--max-transactions", "5", "--max-per-address", "2"], (_, _, _) => {
    expect List.filled_by(4, n => count_admitted("127.0.0.{n + 2}")) == [2, 2, 1, 0]
  })
}

test "an address that floods the server leaves room for others" with layer {
  with_layer(quota.Limits { total: 5, per_source: 2 }, () => {
    (eve, other_port, ann) = (Phone("192.0.2.66"), Phone("192.0.2.66"), Phone("192.0.2.1"))
    for n in 0..10 {
      expect eve.ask("REQUEST b{n} eve GO\n").is_empty() == (n >= 2)
    }

    expect other_port.ask("REQUEST b1 mallory GO\n") == ""
    expect ann.ask("REQUEST b1 ann GO\n") == "RESPONSE b1 ann GO 200\nrun 1"
  })

  expect Handled.size() == 3 and Counts.total(:dropped_request) == 9
}

test "a full table still replays and takes responses, and has room again after an expiry"
    with layer {
  with_layer(quota.Limits { total: 2, per_source: 2 }, () => {
    (ann, bob) = (Phone("192.0.2.1"), Phone("192.0.2.2"))
    expect ann.ask("REQUEST b1 ann GO\n") == "RESPONSE b1 ann GO 200\nrun 1"
    question = bob.ask("REQUEST b1 bob ASK\n")
    expect ann.ask("REQUEST b2 ann GO\n") == ""
    expect ann.ask("REQUEST b1 ann GO\n") == "RESPONSE b1 ann GO 200\nrun 1"
    bob.send(response_to(question, 200))
    expect bob.receive() == "RESPONSE b1 bob ASK 200\nanswered 200"

    _ = tasks.sleep(grace + 1ms)
    for id in ["b2 ann GO", "b3 ann GO"] {
      expect ann.ask("REQUEST {id}\n") == "RESPONSE {id} 200\nrun 1"
    }
  })
}

test "a hang-up gets through a full table, and nothing else does" with scenarios {
  Case {
    limits: ["--max-transactions", "2"],
    ann_sends: (call_and_hang_up() + ping(150) + ping(250)).sorted(),
    ann_hears: call_is_hung_up(),
    bob_hears: at([0, 100], ring_request) + at([200, 300, 500, 900], cancel_request),
    counts: ["retransmissions 4", "timeouts 1", "dropped_requests 2", "hangups 1"],
  }.check()
}

test "a hang-up gets through from any address that has used its share" with scenarios {
  (request, reply) = (at([200], hang_up), at([200], cancel_gets("200\n")))
  is_from_bob = each(false, true)
  Case {
    limits: ["--max-per-address", "1"],
    ann_sends: at([0], invite_bob) + if is_from_bob { [] } else { request },
    bob_sends: at([10], ring_gets("180\n"))
      + (if is_from_bob { request } else { [] })
      + at([250], ring_gets("200\n")),
    ann_hears: [(0, invite_gets("100\n")), (10, invite_gets("180\n")), (200, invite_gets("487\n"))]
      + if is_from_bob { [] } else { reply },
    bob_hears: at([0, 100], ring_request)
      + (if is_from_bob { reply } else { [] })
      + at([200, 300, 500, 900], cancel_request),
    counts: ["retransmissions 4", "timeouts 1", "hangups 1"],
  }.check()
}

test "on a full table, a hang-up is logged and its resend is replayed, as on an idle one"
    with scenarios {
  with_server(["--max-transactions", "2"], (ann, bob, eve) => {
    since = checkpoint()
    _ = ring_bob(ann, bob)
    for _ in 0..2 { expect eve.replies_to(hang_up) == [cancel_gets("200\n")] }
    expect since.log_lines().count(line => line.contains("call hung up")) == 1
    expect not since.was_logged("dropped")
    expect nonzero_counts() == ["duplicate_requests 1", "hangups 1"]
  })
}

test "of many phones' CANCELs at once, a full server takes just one for each waiting call"
    with layer {
  sim.set_max_delay(0ms)
  with_layer(quota.Limits { total: 2, per_source: 2 }, () => {
    caller = Phone()
    for sender in ["ann", "bob"] { expect caller.ask("REQUEST stuck {sender} INVITE\n") == "" }
    phones = List.filled_by(3, n => Phone("192.0.2.{n + 1}"))
    simulate(only: [], () => {
      _ = tasks.map(phones, phone => {
        for id in ["stuck cy", "stuck ann", "b1 ann", "stuck bob"] {
          phone.send("REQUEST {id} CANCEL\n")
        }
      })
    })

    expect caller.listen().map(event => event.text).sorted()
      == ["RESPONSE stuck ann INVITE 487\n", "RESPONSE stuck bob INVITE 487\n"]
  })

  expect Handled.size() == 4 and Counts.total(:hangup) == 2
  expect Counts.total(:duplicate_request) == 4 and Counts.total(:dropped_request) == 6
}

test "call logic can refuse a hang-up on a full server, and is asked again after the grace period"
    with layer {
  with_layer(quota.Limits { total: 1, per_source: 1 }, () => {
    phone = Phone()
    expect phone.ask("REQUEST stuck eve INVITE\n") == ""
    for asked in 1..=3 {
      for _ in 0..2 {
        expect phone.ask("REQUEST stuck eve CANCEL\n") == "RESPONSE stuck eve CANCEL 403\n"
      }

      expect Handled.size() == 1 + asked
      _ = tasks.sleep(grace)
      expect phone.ask("REQUEST b1 eve GO\n") == ""
    }

    expect phone.receive(1h) == "RESPONSE stuck eve INVITE 200\nrun 1"
  })

  expect Counts.total(:hangup) == 0 and Counts.total(:dropped_request) == 3
}

test "a hang-up takes no room, even when there's room to take" with scenarios {
  Case {
    limits: each<List<Text>>(["--max-transactions", "3"], ["--max-per-address", "2"]),
    ann_sends: call_and_hang_up() + ping(300) + ping(350),
    bob_sends: at([210], cancel_is_answered),
    ann_hears: call_is_hung_up() + pong(300),
    bob_hears: at([0, 100], ring_request) + at([200], cancel_request),
    counts: ["retransmissions 1", "dropped_requests 1", "hangups 1"],
  }.check()
}

test "a call that was hung up gives back its own place, and no more" with scenarios {
  Case {
    limits: ["--max-transactions", "2"],
    ann_sends: call_and_hang_up() + ping(2500) + ping(2550) + ping(2600),
    bob_sends: at([210], cancel_is_answered),
    ann_hears: call_is_hung_up() + pong(2500) + pong(2550),
    bob_hears: at([0, 100], ring_request) + at([200], cancel_request),
    counts: ["retransmissions 1", "dropped_requests 1", "hangups 1"],
  }.check()
}

test "a CANCEL for no call takes a place" with scenarios {
  Case {
    limits: ["--max-transactions", "2"],
    ann_sends: at([0], "REQUEST c9 ann CANCEL\n") + ping(100),
    ann_hears: at([0], "RESPONSE c9 ann CANCEL 200\n"),
    bob_hears: [],
    counts: ["dropped_requests 1", "hangups 1"],
  }.check()
}

test "a CANCEL for no call, or for one that has ended, is dropped if there's no room"
    with scenarios {
  Case {
    limits: ["--max-transactions", "2"],
    ann_sends: [
      (0, invite_bob),
      (150, "REQUEST c9 ann CANCEL\n"),
      (150, "REQUEST c1 eve CANCEL\n"),
      (500, hang_up),
    ],
    bob_sends: at([400], ring_gets("486\n")),
    ann_hears: [(0, invite_gets("100\n")), (400, invite_gets("486\n"))],
    bob_hears: at([0, 100, 300], ring_request),
    counts: ["retransmissions 2", "dropped_requests 3"],
  }.check()
}

test "an INVITE that was hung up before it found room gets 487, and rings nobody" with scenarios {
  // A table with one place has to wait for bob's REGISTER to expire.
  (flag, delay) = each<(Text, Int)>(("--max-per-address", 0), ("--max-transactions", 2100))
  sends = ping(0)
    + [(1700, invite_bob), (2100, hang_up), (3700, invite_bob)]
    + at([3900], "REQUEST c2 ann INVITE\nbob")
    + at([4300, 5500], invite_bob)
    + ping(6000)
    + ping(6100)
  hears = pong(0)
    + at([2100], cancel_gets("200\n"))
    + at([3700, 4300, 5500], invite_gets("487\n"))
    + pong(6000)
  Case {
    limits: [flag, "1"],
    ann_sends: later(sends, delay),
    ann_hears: later(hears, delay),
    bob_hears: [],
    counts: ["duplicate_requests 2", "dropped_requests 3", "hangups 1"],
  }.check()
}

test "an INVITE that got 487 with no room expires on time, and so does its CANCEL" with scenarios {
  Case {
    limits: ["--max-per-address", "1"],
    ann_sends: [(0, hang_up), (1000, invite_bob)]
      + ping(1900)
      + [(2100, hang_up), (2900, invite_bob), (3100, invite_bob)],
    ann_hears: [(0, cancel_gets("200\n")), (2100, cancel_gets("409\n"))]
      + at([1000, 2900], invite_gets("487\n")),
    bob_hears: [],
    counts: ["duplicate_requests 1", "dropped_requests 2", "hangups 1"],
  }.check()
}
