// Whole calls under the kinds of call logic that a team might write, while the phones' datagrams
// cross. These tests only look at what the phones hear.
import sim
import tasks
import ./events { Counts }
import ./layer { Exchange, Outcome, new_layer, table_of }
import ./message { Final }
import ./quota
import ./schedule { Timers }
import ./state { Shared }
import ./tests/phones { Phone }

with layer

const timers = Timers { first_interval: 100ms, ceiling: 400ms, deadline: 400ms, ring_time: 600ms }

type Logic =
  | relay
  | look_up_first
  | think_it_over
  | overrule
  | hurry
  | hunt
  | ring_both
  | crash_after
  | crash_meanwhile

fn ending(outcome: Outcome) -> Final {
  match outcome {
    :answered(response) => response
    :timed_out => Response { status: 408 }
    :canceled => Response { status: 503 }
  }
}

fn Logic.invite(self, exchange: Exchange, bob: net.Peer, cy: net.Peer) -> Final {
  if self is :look_up_first { _ = tasks.sleep(200ms) }
  exchange.report_progress(Response { status: 100 })
  outcome = match self {
    :hurry => tasks.limit_waits(200ms, () => exchange.ring(bob))
    :ring_both => {
      (first, second) = tasks.race(() => exchange.ring(bob), () => exchange.ring(cy))
      if first is :canceled { second } else { first }
    }
    :crash_meanwhile => tasks.cancel_when(
      () => exchange.ring(bob),
      () => {
        if tasks.sleep(200ms) is :woke { panic("a bug in the call logic") }
      },
    )
    else => exchange.ring(bob)
  }

  match self {
    :think_it_over => _ = tasks.sleep(200ms)
    :overrule => return Response { status: 603 }
    :hunt if ending(outcome).status != 200 => return ending(exchange.ring(cy))
    :crash_after => panic("a bug in the call logic")
    else => {}
  }

  ending(outcome)
}

// Times are in tenths of a second, and there are few of them, so that many things coincide.
type Tenths = Int where 0 <= it <= 7

// What a callee does, at a time that counts from its first RING.
data Callee { rings: Bool = false, answers_after: Tenths? = none, is_busy: Bool = false }

data Story {
  logic: Logic,
  invite_at: Tenths = 0,
  cancel_at: Tenths? = none,
  cancel_takes: Tenths = 0,  // How long the call logic takes to accept it.
  bob: Callee = Callee {},
  cy: Callee = Callee {},
  stop_at: Tenths? = none,
}

data Heard { at_ms: Int, message: message.Message }

fn Phone.send_after(self, time: Tenths?, datagram: [u8]) {
  tenths = time else return
  if tenths > 0 { _ = tasks.sleep(tenths * 100ms) }
  @send(datagram)
}

// Returns none after a long silence.
fn Phone.hear(self, start: MonotonicTime) -> Heard? {
  datagram = try @receive_by(Clock.monotonic() + 5s)
  Heard {
    at_ms: (Clock.monotonic() - start).ms(),
    message: message.parse(datagram) else panic("the server's datagrams are well formed"),
  }
}

fn Phone.hear_all(self, start: MonotonicTime) -> List<Heard> {
  var heard = List<Heard>()
  while @hear(start) is some(next) { heard.push(next) }
  heard
}

// A callee's answer has its name as its body.
fn Callee.play(self, phone: Phone, name: Str, start: MonotonicTime) -> List<Heard> {
  first = phone.hear(start) else return []
  :request(ring) = first.message else panic("a callee is only sent requests")
  if @rings {
    phone.send_after(0, Response { status: 180 }.encode(ring.id))
  }

  answer = Response { status: if @is_busy { 486 } else { 200 }, body: copy name.bytes }
  (rest, _) = tasks.all(
    () => phone.hear_all(start),
    () => phone.send_after(@answers_after, answer.encode(ring.id)),
  )
  [first] + rest
}

// Returns what ann, bob and cy hear. A shutdown comes after ann's INVITE has arrived.
fn Story.play(self, places: quota.Limit = 2) -> (List<Heard>, List<Heard>, List<Heard>) {
  server = new_layer(timers)
  (ann, bob, cy) = (Phone(), Phone(), Phone())
  (to_bob, to_cy) = (bob.as_seen_by(server.socket), cy.as_seen_by(server.socket))
  start = Clock.monotonic()
  run_time = @stop_at.map(tenths => (@invite_at + tenths + 1) * 100ms) else 5s
  with Shared = table_of(places, 10s) {
    (ann_heard, bob_heard, cy_heard, _, _, _) = tasks.all(
      () => ann.hear_all(start),
      () => @bob.play(bob, "bob", start),
      () => @cy.play(cy, "cy", start),
      () => ann.send_after(@invite_at, "REQUEST c1 ann INVITE\n"),
      () => ann.send_after(@cancel_at, "REQUEST c1 ann CANCEL\n"),
      () => tasks.limit_waits(run_time, () => server.serve(exchange => {
        if exchange.request.id.method == "INVITE" { return @logic.invite(exchange, to_bob, to_cy) }

        if @cancel_takes > 0 { _ = tasks.sleep(@cancel_takes * 100ms) }
        Response { status: 200, body: copy "this isn't sent".bytes }
      })),
    )
    expect Shared.in_progress() == 0
    (ann_heard, bob_heard, cy_heard)
  }
}

fn finals(heard: [Heard], method: Str) -> List<(Int, Response)> {
  heard.filter_map(each => match each.message {
    :response(id, response) if id.method == method and response.is_final() => (each.at_ms, response)
    else => none
  })
}

fn requests(heard: [Heard], method: Str) -> List<(Int, Id)> {
  heard.filter_map(each => match each.message {
    :request(request) if request.id.method == method => (each.at_ms, request.id)
    else => none
  })
}

fn Story.check(self, places: quota.Limit = 2) {
  (ann, bob, cy) = @play(places)
  [(ended_at, final)] = finals(ann, "INVITE")[..] else panic("there's one final response")
  hang_up = finals(ann, "CANCEL").first()
  expect hang_up is not none or @cancel_at is none or @stop_at is not none

  // A call that's hung up never connects, and ends at once. Only one that has ended gets 409.
  is_hung_up = hang_up is some((_, response)) and response.status == 200
  expect (final == Response { status: 487 }) == is_hung_up
  expect Counts.total(:hangup) == Int(is_hung_up)
  if hang_up is some((answered_at, response)) {
    expect response == Response { status: if is_hung_up { 200 } else { 409 } }
    expect if is_hung_up {
      ended_at == max(answered_at, @invite_at * 100)
    } else {
      ended_at <= answered_at
    }

    if @cancel_at is some(cancel_at) and cancel_at < @invite_at {
      expect is_hung_up and ann.size == 2 and bob.is_empty() and cy.is_empty()
    }
  }

  // No phone is left ringing, and none that's connected is told to stop.
  for (name, heard) in [("bob", bob), ("cy", cy)] {
    (rings, cancels) = (requests(heard, "RING"), requests(heard, "CANCEL"))
    expect rings.all(((at_ms, _)) => at_ms <= ended_at)
    expect cancels.is_empty() == (rings.is_empty() or final.body == name.bytes)
    if cancels.first() is some((at_ms, id)) {
      expect at_ms <= ended_at and rings.all(((rung_at, _)) => rung_at <= at_ms)
      expect id == Id { branch: rings[0].1.branch, sender: "ann", method: "CANCEL" }
    }
  }
}

test "whatever the call logic, a hung-up call never connects and no phone is left ringing" (
  story: Story,
) {
  sim.allow_panics(1)
  sim.set_max_delay(0ms)
  story.check()
}

test "the same holds for a hang-up when its call has filled the table" {
  sim.allow_panics(1)
  sim.set_max_delay(0ms)
  callee = Callee { rings: true, answers_after: 2 }
  story = Story {
    logic: each(Logic.all),
    cancel_at: 1,
    cancel_takes: each(0, 4),
    bob: callee,
    cy: callee,
  }

  story.check(places: 1)
}

test "the same holds in any order, when a pick-up crosses a hang-up or a shutdown" {
  sim.allow_panics(1)
  sim.set_max_delay(0ms)
  callee = Callee { rings: true, answers_after: 2 }
  story = Story { logic: each(Logic.all), bob: callee, cy: callee }
  crossing = each(Story { ..story, cancel_at: 2 }, Story { ..story, stop_at: 1 })
  simulate(only: [], () => crossing.check())
}

test "the same holds in any order, when an INVITE crosses its own hang-up" {
  sim.set_max_delay(0ms)
  story = Story { logic: :relay, cancel_at: 0, bob: Callee { answers_after: 0 } }
  simulate(only: [], () => story.check())
}

test "an INVITE that arrives while its hang-up is being decided rings nobody" {
  Story { logic: :relay, cancel_at: 0, cancel_takes: 3, invite_at: 1 }.check()
}

test "call logic can try a second phone, and the first is told as soon as it's given up" {
  (ann, bob, cy) = Story { logic: :hunt, cy: Callee { answers_after: 2 } }.play()
  expect finals(ann, "INVITE") == [(600, Response { status: 200, body: copy "cy".bytes })]
  expect requests(bob, "CANCEL")[0].0 == 400 and requests(cy, "CANCEL").is_empty()
}

test "of two callees who give the same answer, only one is connected" {
  server = new_layer(timers)
  answers = ["b1", "b2", "b3"].map(branch => Answer {
    ring: Ring {
      id: Id { branch, sender: "ann", method: "RING" },
      callee: Phone().as_seen_by(server.socket),
    },
    response: Response { status: if branch == "b1" { 486 } else { 200 } },
  })

  expect cancels_for(answers, Response { status: 200 })
    == [:cancel(answers[0].ring), :cancel(answers[2].ring)]
}
