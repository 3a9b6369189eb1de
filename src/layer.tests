// These tests run the layer on a simulated network and clock, under call logic of their own.
import addr
import sim
import ./events { Counts }
import ./tests/phones { Phone, response_to, server_port }

with layer

pub const grace = 32s
pub const timers = Timers { first_interval: 500ms, ceiling: 4s, deadline: 15s, ring_time: 1m }

pub fn new_layer(layer_timers: Timers = timers) -> Layer {
  Layer { socket: net.listen_udp("127.0.0.1", server_port), timers: layer_timers }
}

// Returns the value to provide `Shared` with. One address may take all of its places.
pub fn table_of(places: quota.Limit, table_grace: Duration = grace) -> State {
  new_state(table_grace, quota.Limits { total: places, per_source: places })
}

fn text_response(status: message.Status, text: Str) -> Response {
  Response { status, body: copy text.bytes }
}

// Sends a request to the phone, and tells it how that ended.
fn ask_back(exchange: Exchange) -> Final {
  match exchange.layer.request(exchange.phone, "server", "QUESTION") {
    :answered(response) => text_response(200, "answered {response.status}")
    :timed_out => text_response(200, "timed out")
    :canceled => text_response(200, "canceled")
  }
}

// No two runs of this give the same response, so a second run can't pass for a replay.
pub fn logic(exchange: Exchange) -> Final {
  id = exchange.request.id
  Handled.add(id)
  if id.method == "CRASH" { panic("a bug in the call logic") }
  if id.method == "UNFINISHED" { return text_response(180, "") }
  if id.method == "HASTY" { exchange.report_progress(text_response(200, "")) }
  if id.method == "ASK" { return ask_back(exchange) }
  if id.method == "HURRY" { return tasks.limit_waits(1s, () => ask_back(exchange)) }
  if id.method == "COMPUTE" { sim.block_core(20s) }
  if id.method == "DIAL" { _ = exchange.ring(exchange.phone) }
  if id.method == "CANCEL" and id.sender == "eve" { return text_response(403, "") }
  if id.method == "STUCK" or (id.method == "INVITE" and id.branch == "stuck") {
    _ = tasks.sleep(1h)
  }

  if id.method == "SLOW" {
    for status in [100, 180] {
      _ = tasks.sleep(1s)
      exchange.report_progress(text_response(status, ""))
    }

    _ = tasks.sleep(1s)
  }

  text_response(200, "run {Handled.times(id)}")
}

pub fn with_layer(
  limits: quota.Limits = quota.Limits { total: 100, per_source: 100 },
  scenario: fn(),
) {
  server = new_layer()
  with Shared = new_state(grace, limits) { tasks.cancel_when(scenario, () => server.serve(logic)) }
}

test "a panic in the call logic is answered with 500, and isn't run again" {
  sim.allow_panics(1)
  with_layer(() => {
    phone = Phone()
    for _ in 0..2 {
      expect phone.ask("REQUEST b1 ann CRASH\n") == "RESPONSE b1 ann CRASH 500\n"
    }

    expect phone.ask("REQUEST b2 ann GO\n") == "RESPONSE b2 ann GO 200\nrun 1"
  })

  expect Handled.size() == 2
}

test "a request whose task ends without responding is answered with 500, and gives its place back" {
  server = new_layer()
  with Shared = table_of(1) {
    phone = Phone()
    phone.send("REQUEST b1 ann GO\n")
    {
      arrival = server.next_arrival()
      expect arrival is :ok(_) and Shared.in_progress() == 1
    }

    expect Shared.in_progress() == 0 and phone.receive() == "RESPONSE b1 ann GO 500\n"
    tasks.cancel_when(
      () => {
        expect phone.ask("REQUEST b1 ann GO\n") == "RESPONSE b1 ann GO 500\n"
        _ = tasks.sleep(grace)
        expect phone.ask("REQUEST b2 ann GO\n") == "RESPONSE b2 ann GO 200\nrun 1"
      },
      () => server.serve(logic),
    )
  }
}

// A piece of call logic, which works for a while and then reports its progress. With a time limit,
// it may do that long after its waits were canceled.
type Seconds = Int where 0 <= it <= 8
type Stage { work: Seconds, time_limit: Seconds?, response: Provisional }

fn run_stages(exchange: Exchange, stages: [Stage], panics: Bool) -> Final {
  for stage in stages {
    tasks.limit_waits(stage.time_limit.map(seconds => seconds * 1s) else forever, () => {
      _ = tasks.uncanceled(forever, () => tasks.sleep(stage.work * 1s))
      exchange.report_progress(stage.response)
    })
  }

  if panics { panic("a bug in the call logic") }
  Response { status: 200 }
}

test "a phone hears each response that's stored, whatever cancels the call logic" (
  stages: List<Stage>,
  panics: Bool,
  shutdown_after: Seconds,
) {
  sim.allow_panics(1)
  server = new_layer()
  phone = Phone()
  peer = phone.as_seen_by(server.socket)
  phone.send("REQUEST b1 ann GO\n")
  with Shared = table_of(1) {
    tasks.limit_waits(
      shutdown_after * 1s + 10ms,
      () => server.serve(exchange => run_stages(exchange, stages, panics)),
    )

    id = Id { branch: "b1", sender: "ann", method: "GO" }
    ending = Response { status: if panics { 500 } else { 200 } }
    expect Shared.admit(id, quota.source_of(addr.Addr.v4(0)), true, peer) == :duplicate(ending)
    for stage in stages {
      expect phone.receive() == stage.response.encode(id).utf8_lossy()
    }

    expect phone.listen().map(event => event.text) == [ending.encode(id).utf8_lossy()]
  }
}

// A socket whose buffer is full for a while, so that a send has to wait for room.
type FullBuffer { from: MonotonicTime, until: MonotonicTime }

FullBuffer is Udp {
  forward listen,
    connect,
    connect_public,
    write,
    write_all,
    send,
    send_public,
    receive,
    receive_now,
    reply_all,
    close

  fn reply(self, socket: net.Socket, to: net.Peer, bytes: [u8]) -> Udp.reply {
    now = Clock.monotonic()
    if @from <= now < @until and tasks.sleep(@until - now) is not :woke { return :timed_out }
    Udp.reply(socket, to, bytes)
  }
}

// Sends a request with a deadline of 5 s to a silent phone. Returns the milliseconds at which its
// copies arrive, and the one at which it times out.
fn timetable_with_full_buffer(from: Duration, until: Duration) -> (List<Int>, Int) {
  server = new_layer(Timers { ..timers, deadline: 5s })
  phone = Phone()
  peer = phone.as_seen_by(server.socket)
  start = Clock.monotonic()
  with Shared = table_of(1), Udp = FullBuffer { from: start + from, until: start + until } {
    tasks.all(
      () => phone.listen().map(event => event.at_ms),
      () => {
        expect server.request(peer, "server", "QUESTION") == :timed_out
        (Clock.monotonic() - start).ms()
      },
    )
  }
}

test "a copy that waits on a full buffer may go out until the deadline, but not after it" {
  (from, until, copies) = each<(Duration, Duration, List<Int>)>(
    (3s, 4999ms, [0, 500, 1500, 4999]),
    (3s, 5001ms, [0, 500, 1500]),
    (0s, 5001ms, []),
  )
  expect timetable_with_full_buffer(from, until) == (copies, 5000)
}

test "after a copy that had to wait, the next one still waits its whole interval" {
  expect timetable_with_full_buffer(400ms, 2s) == ([0, 2000, 3000], 5000)
  expect timetable_with_full_buffer(400ms, 1s) == ([0, 1000, 2000, 4000], 5000)
}

type Tenths = Int where 0 <= it <= 60

test "whenever the buffer is full, no two copies reach the phone closer than their interval" (
  from: Tenths,
  length: Tenths,
) {
  (times, timeout) = timetable_with_full_buffer(from * 100ms, (from + length) * 100ms + 1ms)
  expect timeout == 5000 and times.all(time => time < 5000)
  for n in 1..times.size {
    expect times[n] - times[n - 1] >= [500, 1000, 2000, 4000][n - 1]
  }
}

// Sends a request with a deadline of 5 s, and has the phone answer it at `answer_at`. Until then
// the phone sends each of `earlier` at its time. Returns how the request ended.
fn outcome_with_full_buffer(
  from: Duration,
  until: Duration,
  earlier: [(Duration, Text)],
  answer_at: Duration,
) -> Outcome {
  server = new_layer(Timers { ..timers, deadline: 5s })
  phone = Phone()
  peer = phone.as_seen_by(server.socket)
  start = Clock.monotonic()
  with Shared = table_of(100), Udp = FullBuffer { from: start + from, until: start + until } {
    tasks.cancel_when(
      () => server.request(peer, "server", "QUESTION"),
      () => {
        _ = tasks.all(
          () => server.serve(logic),
          () => {
            question = phone.receive()
            for (at, datagram) in earlier {
              _ = tasks.sleep(start + at - Clock.monotonic())
              phone.send(datagram)
            }

            _ = tasks.sleep(start + answer_at - Clock.monotonic())
            phone.send(response_to(question, 200))
          },
        )
      },
    )
  }
}

test "an answer is heard even if a replay has just found the buffer full" {
  request: Text = "REQUEST b1 ann GO\n"
  expect outcome_with_full_buffer(4s, 6s, [(1s, request), (4100ms, request)], 4200ms)
    == :answered(Response { status: 200 })
}

pub table Datagram | text: Str {
  quick_request    | "REQUEST b1 ann GO\n"
  slow_request     | "REQUEST b2 ann SLOW\n"
  calling_request  | "REQUEST b3 ann ASK\n"
  stray_response   | "RESPONSE b1 ann GO 200\n"
  nonsense         | "hello"
}

type Burst = List<Datagram> where it.size <= 100

fn spread_out(burst: Burst, from: Duration) -> List<(Duration, Text)> {
  List.filled_by(burst.size, n => (from + n * 1ms, "{burst[n].text}"))
}

test "an answer that comes in time is heard, whatever came before the buffer filled or since" (
  before: Burst,
  since: Burst,
) {
  full_at = each(200ms, 4s)
  earlier = spread_out(before, 0s) + spread_out(since, full_at)
  expect outcome_with_full_buffer(full_at, 6s, earlier, 4200ms)
    == :answered(Response { status: 200 })
}

// Has ann call bob, who says at 1 s that he's ringing, while the buffer is full from 400 ms until
// `until`. Returns what each then hears, and when the server has stopped.
fn call_with_full_buffer(
  until: Duration,
  hang_up_at: Duration?,
  stop_at: Duration,
  first_interval: Duration = 10s,
) -> (List<Text>, List<Text>, Int) {
  server = new_layer(Timers { ..timers, first_interval, ceiling: 10s })
  (ann, bob) = (Phone(), Phone())
  callee = bob.as_seen_by(server.socket)
  start = Clock.monotonic()
  with Shared = table_of(2), Udp = FullBuffer { from: start + 400ms, until: start + until } {
    (stopped_at, _) = tasks.all(
      () => {
        tasks.limit_waits(stop_at, () => server.serve(exchange => {
          if exchange.request.id.method == "CANCEL" { return Response { status: 200 } }
          if exchange.ring(callee) is :answered(answer) { answer } else { Response { status: 503 } }
        }))

        (Clock.monotonic() - start).ms()
      },
      () => {
        ann.send("REQUEST c1 ann INVITE\n")
        ring = bob.receive()
        _ = tasks.sleep(1s)
        bob.send(response_to(ring, 180))
        if hang_up_at is some(time) {
          _ = tasks.sleep(time - 1s)
          ann.send("REQUEST c1 ann CANCEL\n")
        }
      },
    )
    (ann.endings(), bob.endings(), stopped_at)
  }
}

// Returns what follows the sender in each datagram that arrives.
fn Phone.endings(self) -> List<Text> {
  @listen().map(event => "{event.text.cut_text(" ann ").1?.trim() else ""}")
}

test "progress that was waiting for room at a hang-up isn't sent after the 487" {
  (ann, bob, _) = call_with_full_buffer(3s, 2s, 5s)
  expect ann.sorted() == ["CANCEL 200", "INVITE 487"] and bob == ["CANCEL"]
}

test "a RING that was waiting for room at a hang-up isn't sent after the callee's CANCEL" {
  (ann, bob, _) = call_with_full_buffer(3s, 2s, 3200ms, first_interval: 500ms)
  expect ann.sorted() == ["CANCEL 200", "INVITE 487"] and bob == ["RING", "CANCEL"]
}

test "a shutdown waits for room to tell both phones of a hang-up" {
  (ann, bob, stopped_at) = call_with_full_buffer(3s, 1500ms, 2s)
  expect ann.sorted() == ["CANCEL 200", "INVITE 487"] and bob == ["CANCEL"] and stopped_at == 3000
}

test "a shutdown ends even if the buffer stays full" {
  expect call_with_full_buffer(1h, none, 2s) == ([], [], 13_000)
}

test "each start files its transactions under a new key" {
  limits = quota.Limits { total: 1, per_source: 1 }
  (first, second) = (new_state(grace, limits), new_state(grace, limits))
  expect first != second and first == copy first
}

test "each of 16 random bytes is part of the key" {
  limits = quota.Limits { total: 1, per_source: 1 }
  key = [u8(1), 2, 3, 4, 5, 6, 7, 8, 9, 10, 11, 12, 13, 14, 15, 16]
  Random.bytes.answer_next(copy key[..])
  expect new_state(grace, limits) == State(key, grace, limits)
}

// Fills a small table under this key. Returns all that a phone then hears, and all that's logged.
fn overhear(key: Str) -> (List<Text>, List<Text>) {
  Random.bytes.answer_next(copy key.bytes)
  Random.bytes.answer_next(copy "a branch, always".bytes)
  earlier = Log.lines.size
  var heard = List<Text>()
  with Handled = Journal {} {
    with_layer(quota.Limits { total: 8, per_source: 8 }, () => {
      phone = Phone()
      heard.push(phone.ask("REQUEST b0 eve ASK\n"))
      for _ in 0..2 {
        for n in 0..12 { heard.push(phone.ask("REQUEST b{n} eve GO\n")) }
      }

      heard.append(phone.listen().map(event => "{event.at_ms} {event.text}"))
    })
  }

  (heard, copy Log.lines[earlier..])
}

test "nothing that's sent or logged depends on the key" {
  (heard, logged) = overhear("the first secret")
  expect heard.has("RESPONSE b6 eve GO 200\nrun 1") and not logged.is_empty()
  expect overhear(each("a second secret!", "and a third one!")) == (heard, logged)
}

test "each of the server's requests has a branch of its own, made of 16 random bytes" {
  with_layer(() => {
    phone = Phone()
    for (id, drawn) in [("b1", "sixteen at first"), ("b2", "and sixteen more")] {
      Random.bytes.answer_next(copy drawn.bytes)
      expect phone.ask("REQUEST {id} ann ASK\n") == "REQUEST {codec.hex(drawn)} server QUESTION\n"
    }
  })
}

test "call logic that rings a phone for anything but an INVITE is answered with 500" {
  sim.allow_panics(1)
  with_layer(() => {
    phone = Phone()
    expect phone.ask("REQUEST b1 ann DIAL\n") == "RESPONSE b1 ann DIAL 500\n"
    expect phone.listen().is_empty()
  })
}

test "call logic that mixes up provisional and final responses is answered with 500" {
  sim.allow_panics(1)
  with_layer(() => {
    id = "b1 ann {each("UNFINISHED", "HASTY")}"
    expect Phone().ask("REQUEST {id}\n") == "RESPONSE {id} 500\n"
  })
}
