// What the server does while a send has to wait for room in the socket's buffer.
import net
import tasks
import ../layer { Datagram, Outcome, logic, new_layer, table_of, timers }
import ../message { Response }
import ../schedule { Timers }
import ../state { Shared }
import ./phones { Phone, response_to }

with layer

// A socket whose buffer is full for a while, so that a send has to wait for room.
type FullBuffer { from: MonotonicTime, until: MonotonicTime }

FullBuffer is Udp {
  forward listen,
    connect,
    connect_public,
    write,
    write_all,
    send,
    send_public,
    receive,
    receive_now,
    reply_all,
    close

  fn reply(self, socket: net.Socket, to: net.Peer, bytes: [u8]) -> Udp.reply {
    now = Clock.monotonic()
    if @from <= now < @until and tasks.sleep(@until - now) is not :woke { return :timed_out }
    Udp.reply(socket, to, bytes)
  }
}

// Sends a request with a deadline of 5 s to a silent phone. Returns the milliseconds at which its
// copies arrive, and the one at which it times out.
fn timetable_with_full_buffer(from: Duration, until: Duration) -> (List<Int>, Int) {
  server = new_layer(Timers { ..timers, deadline: 5s })
  phone = Phone()
  peer = phone.as_seen_by(server.socket)
  start = Clock.monotonic()
  with Shared = table_of(1), Udp = FullBuffer { from: start + from, until: start + until } {
    tasks.all(
      () => phone.listen().map(event => event.at_ms),
      () => {
        expect server.request(peer, "server", "QUESTION") == :timed_out
        (Clock.monotonic() - start).ms()
      },
    )
  }
}

// Sends a request with a deadline of 5 s, and has the phone answer it at `answer_at`. Until then
// the phone sends each of `earlier` at its time. Returns how the request ended.
fn outcome_with_full_buffer(
  from: Duration,
  until: Duration,
  earlier: [(Duration, Text)],
  answer_at: Duration,
) -> Outcome {
  server = new_layer(Timers { ..timers, deadline: 5s })
  phone = Phone()
  peer = phone.as_seen_by(server.socket)
  start = Clock.monotonic()
  with Shared = table_of(100), Udp = FullBuffer { from: start + from, until: start + until } {
    tasks.cancel_when(
      () => server.request(peer, "server", "QUESTION"),
      () => {
        _ = tasks.all(
          () => server.serve(logic),
          () => {
            question = phone.receive()
            for (at, datagram) in earlier {
              _ = tasks.sleep(start + at - Clock.monotonic())
              phone.send(datagram)
            }

            _ = tasks.sleep(start + answer_at - Clock.monotonic())
            phone.send(response_to(question, 200))
          },
        )
      },
    )
  }
}

// Has ann call bob, who says at 1 s that he's ringing, while the buffer is full from 400 ms until
// `until`. Returns what each then hears, and when the server has stopped.
fn call_with_full_buffer(
  until: Duration,
  hang_up_at: Duration?,
  stop_at: Duration,
  first_interval: Duration = 10s,
) -> (List<Text>, List<Text>, Int) {
  server = new_layer(Timers { ..timers, first_interval, ceiling: 10s })
  (ann, bob) = (Phone(), Phone())
  callee = bob.as_seen_by(server.socket)
  start = Clock.monotonic()
  with Shared = table_of(2), Udp = FullBuffer { from: start + 400ms, until: start + until } {
    (stopped_at, _) = tasks.all(
      () => {
        tasks.limit_waits(stop_at, () => server.serve(exchange => {
          if exchange.request.id.method == "CANCEL" { return Response { status: 200 } }
          if exchange.ring(callee) is :answered(answer) { answer } else { Response { status: 503 } }
        }))

        (Clock.monotonic() - start).ms()
      },
      () => {
        ann.send("REQUEST c1 ann INVITE\n")
        ring = bob.receive()
        _ = tasks.sleep(1s)
        bob.send(response_to(ring, 180))
        if hang_up_at is some(time) {
          _ = tasks.sleep(time - 1s)
          ann.send("REQUEST c1 ann CANCEL\n")
        }
      },
    )
    (ann.endings(), bob.endings(), stopped_at)
  }
}

// Returns what follows the sender in each datagram that arrives.
fn Phone.endings(self) -> List<Text> {
  @listen().map(event => "{event.text.cut_text(" ann ").1?.trim() else ""}")
}

type Tenths = Int where 0 <= it <= 60
type Burst = List<Datagram> where it.size <= 100

fn spread_out(burst: Burst, from: Duration) -> List<(Duration, Text)> {
  List.filled_by(burst.size, n => (from + n * 1ms, "{burst[n].text}"))
}

test "a copy that waits on a full buffer may go out until the deadline, but not after it" {
  (from, until, copies) = each<(Duration, Duration, List<Int>)>(
    (3s, 4999ms, [0, 500, 1500, 4999]),
    (3s, 5001ms, [0, 500, 1500]),
    (0s, 5001ms, []),
  )
  expect timetable_with_full_buffer(from, until) == (copies, 5000)
}

test "after a copy that had to wait, the next one still waits its whole interval" {
  expect timetable_with_full_buffer(400ms, 2s) == ([0, 2000, 3000], 5000)
  expect timetable_with_full_buffer(400ms, 1s) == ([0, 1000, 2000, 4000], 5000)
}

test "whenever the buffer is full, no two copies reach the phone closer than their interval" (
  from: Tenths,
  length: Tenths,
) {
  (times, timeout) = timetable_with_full_buffer(from * 100ms, (from + length) * 100ms + 1ms)
  expect timeout == 5000 and times.all(time => time < 5000)
  for n in 1..times.size {
    expect times[n] - times[n - 1] >= [500, 1000, 2000, 4000][n - 1]
  }
}

test "an answer is heard even if a replay has just found the buffer full" {
  request: Text = "REQUEST b1 ann GO\n"
  expect outcome_with_full_buffer(4s, 6s, [(1s, request), (4100ms, request)], 4200ms)
    == :answered(Response { status: 200 })
}

test "an answer that comes in time is heard, whatever came before the buffer filled or since" (
  before: Burst,
  since: Burst,
) {
  full_at = each(200ms, 4s)
  earlier = spread_out(before, 0s) + spread_out(since, full_at)
  expect outcome_with_full_buffer(full_at, 6s, earlier, 4200ms)
    == :answered(Response { status: 200 })
}

test "progress that was waiting for room at a hang-up isn't sent after the 487" {
  (ann, bob, _) = call_with_full_buffer(3s, 2s, 5s)
  expect ann.sorted() == ["CANCEL 200", "INVITE 487"] and bob == ["CANCEL"]
}

test "a RING that was waiting for room at a hang-up isn't sent after the callee's CANCEL" {
  (ann, bob, _) = call_with_full_buffer(3s, 2s, 3200ms, first_interval: 500ms)
  expect ann.sorted() == ["CANCEL 200", "INVITE 487"] and bob == ["RING", "CANCEL"]
}

test "a shutdown waits for room to tell both phones of a hang-up" {
  (ann, bob, stopped_at) = call_with_full_buffer(3s, 1500ms, 2s)
  expect ann.sorted() == ["CANCEL 200", "INVITE 487"] and bob == ["CANCEL"] and stopped_at == 3000
}

test "a shutdown ends even if the buffer stays full" {
  expect call_with_full_buffer(1h, none, 2s) == ([], [], 13_000)
}
