// What came in time isn't treated as late after a stall, and a flood doesn't hold up the timers.
import sim
import tasks
import server/scenarios
import ../layer { Datagram, Handled, logic, new_layer, table_of, timers, with_layer }
import ../message { Id, Response }
import ../schedule { Timers }
import ../state { Shared }
import ./phones { Phone, Timeline, at, response_to }
import ./scenes {
  Case, cancel_gets, cancel_is_answered, cancel_request, hang_up, invite_bob, invite_gets, ping,
  ping_with, pong, pong_with, ring_gets, ring_request, short_resends, short_timers, stall_between,
  with_bob_registered,
}

// Each way that a datagram can race a timer. ann's first request starts one that runs out at 1000.
type Race = pick_up | ringing | hang_up | resend | overtaken_invite | late_hang_up

// Returns what ann and bob send, with the racing datagram at `time`, and the last responses that
// ann should then get.
fn Race.script(self, time: Int) -> (Timeline, Timeline, List<Text>) {
  call = at([0], invite_bob)
  match self {
    :pick_up => (call, at([time], ring_gets("200\n")), [invite_gets("200\n")])
    :ringing =>
      (call, [(time, ring_gets("180\n")), (2900, ring_gets("200\n"))], [invite_gets("200\n")])
    :hang_up => (call + at([time], hang_up), [], [cancel_gets("200\n"), invite_gets("487\n")])
    :resend => (
      [(0, "REQUEST c1 ann PING\nfirst"), (time, "REQUEST c1 ann PING\nsecond")],
      [],
      List.filled(2, "RESPONSE c1 ann PING 200\nfirst"),
    )
    :overtaken_invite =>
      ([(0, hang_up), (time, invite_bob)], [], [cancel_gets("200\n"), invite_gets("487\n")])
    :late_hang_up => (
      [(0, "REQUEST c1 ann INVITE\nnobody"), (time, hang_up)],
      [],
      [cancel_gets("409\n"), invite_gets("404\n")],
    )
  }
}

// What else eve may send just ahead of the racing datagram. She registers as cy, and calls herself.
table Noise | text: Str {
  register  | "REQUEST e1 cy REGISTER\n"
  call      | "REQUEST e2 eve INVITE\ncy"
  hang_up   | "REQUEST e2 eve CANCEL\n"
  stray     | "RESPONSE e3 eve RING 200\n"
  nonsense  | "hello"
}

type Noises = List<Noise> where it.size <= 20
type Tenths = Int where 0 <= it <= 8
data Stall { after: Tenths, length: Tenths }

type Stalls = List<Stall> where it.size <= 3

// All of them together fit in a simulated socket's buffer, which holds 256 datagrams.
type Computations = Int where 1 <= it <= 4
type Traffic = List<Datagram> where it.size <= 60

test "a resend that came during a stall is replayed, even if the grace period has passed since"
    with scenarios {
  sends: Timeline = [(0, "first"), (500, "second"), (5000, "third")]
  hears: Timeline = [(0, "first"), (2500, "first"), (5000, "third")]
  Case {
    stall: (100, 2500),
    ann_sends: ping_with(sends),
    ann_hears: pong_with(hears),
    bob_hears: [],
    counts: ["duplicate_requests 1"],
  }.check()
}

test "calls that were picked up during a stall connect, even if their deadline has passed since"
    with scenarios {
  with_bob_registered(short_resends, (ann, bob, _) => {
    for n in 0..101 { ann.send("REQUEST c{n} ann INVITE\nbob") }
    rings = bob.listen_for(50ms)
    expect rings.size == 101 and ann.listen_for(1ms).size == 101
    stall_between(0, 1450)
    expect bob.listen_for(150ms).is_empty()
    for ring in rings[..100] {
      bob.send(ring.replace("REQUEST", "RESPONSE").replace("\n", " 200\n"))
    }

    endings = ann.listen_for(2300ms)
    expect endings.size == 101 and endings.count(text => text.ends_with(" INVITE 200\n")) == 100
    expect endings.count(text => text.ends_with(" INVITE 408\n")) == 1
    expect Set.of(bob.listen_for(1ms)).keys() == [rings[100].replace("RING", "CANCEL")]
  })
}

test "whenever the server stalls, a datagram that came in time has the effect that it would have had" (
  race: Race,
  sent_after: Tenths,
  noise: Noises,
  stalls: Stalls,
) with scenarios {
  time = 100 + sent_after * 100
  (ann_sends, bob_sends, endings) = race.script(time)
  with_bob_registered(short_timers(grace: "1s"), (ann, bob, eve) => {
    (heard, _, _, _) = tasks.all(
      () => ann.play(ann_sends, 20_000),
      () => bob.play(bob_sends, 20_000),
      () => eve.play(noise.map(each => (time - 1, "{each.text}")), time),
      () => {
        _ = tasks.sleep(50ms)
        for stall in stalls {
          (from, length) = (stall.after * 100, (stall.length + 1) * 500)
          stall_between(from, from + length)
          _ = tasks.sleep((length + 1) * 1ms)
        }
      },
    )
    progress = [invite_gets("100\n"), invite_gets("180\n")]
    expect heard.map(((_, text)) => text).filter(text => not progress.has(text)).sorted() == endings
  })
}

test "however long call logic computes, what's waiting behind it counts as having come in time" (
  computations: Computations,
  between: Traffic,
) with layer {
  with_layer(() => {
    (ann, eve) = (Phone(), Phone())
    question = ann.ask("REQUEST q ann ASK\n")
    expect ann.ask("REQUEST g ann GO\n") == "RESPONSE g ann GO 200\nrun 1"
    for n in 0..computations {
      eve.send("REQUEST c{n} eve COMPUTE\n")
      for datagram in between { eve.send(datagram.text) }
    }

    ann.send(response_to(question, 486))
    ann.send("REQUEST g ann GO\n")
    _ = tasks.sleep(2m)
    expect ann.listen().map(event => event.text).sorted()
      == ["RESPONSE g ann GO 200\nrun 1", "RESPONSE q ann ASK 200\nanswered 486"]
  })
}

test "a stall makes no room early" with scenarios {
  request = "REQUEST p2 ann PING\n"
  Case {
    limits: ["--max-per-address", "1"],
    stall: (100, 2500),
    ann_sends: ping(0) + at([500, 3000], request),
    ann_hears: pong(0) + at([3000], "RESPONSE p2 ann PING 200\n"),
    bob_hears: [],
    counts: ["dropped_requests 1"],
  }.check()
}

// The table is empty when this call is made, so the reader has no expiry to wait for until it's
// told of one. If it weren't, it would take the quiet time for a stall, and keep the INVITE.
test "on a quiet server, a CANCEL long after its call connected finds that expired" with scenarios {
  Case {
    ann_sends: [(2500, invite_bob), (5000, hang_up)],
    bob_sends: at([2550], ring_gets("200\n")),
    ann_hears: [
      (2500, invite_gets("100\n")),
      (2550, invite_gets("200\n")),
      (5000, cancel_gets("200\n")),
    ],
    bob_hears: at([2500], ring_request),
    counts: ["hangups 1"],
  }.check()
}

test "on a quiet server, a request of the server's expires on time too" with scenarios {
  Case {
    timers: short_timers(grace: "200ms"),
    ann_sends: at([0], invite_bob),
    bob_sends: at([1500, 2500], cancel_is_answered),
    ann_hears: [(0, invite_gets("100\n")), (1000, invite_gets("408\n"))],
    bob_hears: at([0, 100, 300, 700], ring_request) + at([1000, 1100, 1300], cancel_request),
    counts: ["retransmissions 5", "timeouts 1"],
  }.check()
}

test "with no stall, a resend after the grace period is new, however quiet the server was"
    with scenarios {
  copies: Timeline = [(0, "first"), (2200, "second")]
  Case {
    ann_sends: ping_with(copies),
    ann_hears: pong_with(copies),
    bob_hears: [],
    counts: [],
  }.check()
}

test "a flood of requests that compute puts off a timeout and an expiry by less than a second"
    with layer {
  server = new_layer(Timers { ..timers, deadline: 1s })
  (ann, eve) = (Phone(), Phone())
  peer = ann.as_seen_by(server.socket)
  start = Clock.monotonic()
  work = each(1ms, 15ms)
  ann.send("REQUEST b1 ann GO\n")
  with Shared = table_of(10_000, 1100ms) {
    tasks.cancel_when(
      () => {
        expect server.request(peer, "server", "QUESTION") == :timed_out
        expect 1s < Clock.monotonic() - start < 2s
        _ = tasks.sleep(start + 2100ms - Clock.monotonic())
        expect Shared.last_sent(Id { branch: "b1", sender: "ann", method: "GO" }) is none
      },
      // Each request has another sent, so the socket is never empty.
      () => server.serve(exchange => {
        eve.send("REQUEST b{Handled.size()} eve GO\n")
        Handled.add(exchange.request.id)
        sim.block_core(work)
        Response { status: 200 }
      }),
    )
  }
}

test "a request still times out once the socket has failed" with layer {
  server = new_layer()
  phone = Phone()
  phone.send("REQUEST b1 ann ASK\n")
  with Shared = table_of(2) {
    _ = tasks.all(
      () => server.serve(logic),
      () => {
        _ = tasks.sleep(1s)
        Udp.receive.answer_next(:closed)
        phone.send("hello")
      },
    )
  }

  expect phone.listen().last()?.text == "RESPONSE b1 ann ASK 200\ntimed out"
}

test "so it does at a shutdown, if the call logic has shielded it from that" with layer {
  server = new_layer()
  phone = Phone()
  phone.send("REQUEST b1 ann ASK\n")
  with Shared = table_of(2) {
    tasks.limit_waits(
      1s,
      () => server.serve(exchange => tasks.uncanceled(1m, () => logic(exchange))),
    )
  }

  expect phone.listen().last()?.text == "RESPONSE b1 ann ASK 200\ntimed out"
}
