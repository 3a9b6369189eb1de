// These tests run the layer on a simulated network and clock, under call logic of their own.
import addr
import sim
import ./events { Counts }
import ./tests/phones { Phone, response_to, server_port }

with layer

pub const grace = 32s
pub const timers = Timers { first_interval: 500ms, ceiling: 4s, deadline: 15s, ring_time: 1m }

pub fn new_layer(layer_timers: Timers = timers) -> Layer {
  Layer { socket: net.listen_udp("127.0.0.1", server_port), timers: layer_timers }
}

// Returns the value to provide `Shared` with. One address may take all of its places.
pub fn table_of(places: quota.Limit, table_grace: Duration = grace) -> State {
  new_state(table_grace, quota.Limits { total: places, per_source: places })
}

fn text_response(status: message.Status, text: Str) -> Response {
  Response { status, body: copy text.bytes }
}

// Sends a request to the phone, and tells it how that ended.
fn ask_back(exchange: Exchange) -> Final {
  match exchange.layer.request(exchange.phone, "server", "QUESTION") {
    :answered(response) => text_response(200, "answered {response.status}")
    :timed_out => text_response(200, "timed out")
    :canceled => text_response(200, "canceled")
  }
}

// No two runs of this give the same response, so a second run can't pass for a replay.
pub fn logic(exchange: Exchange) -> Final {
  id = exchange.request.id
  Handled.add(id)
  if id.method == "CRASH" { panic("a bug in the call logic") }
  if id.method == "UNFINISHED" { return text_response(180, "") }
  if id.method == "HASTY" { exchange.report_progress(text_response(200, "")) }
  if id.method == "ASK" { return ask_back(exchange) }
  if id.method == "HURRY" { return tasks.limit_waits(1s, () => ask_back(exchange)) }
  if id.method == "COMPUTE" { sim.block_core(20s) }
  if id.method == "DIAL" { _ = exchange.ring(exchange.phone) }
  if id.method == "CANCEL" and id.sender == "eve" { return text_response(403, "") }
  if id.method == "STUCK" or (id.method == "INVITE" and id.branch == "stuck") {
    _ = tasks.sleep(1h)
  }

  if id.method == "SLOW" {
    for status in [100, 180] {
      _ = tasks.sleep(1s)
      exchange.report_progress(text_response(status, ""))
    }

    _ = tasks.sleep(1s)
  }

  text_response(200, "run {Handled.times(id)}")
}

pub fn with_layer(
  limits: quota.Limits = quota.Limits { total: 100, per_source: 100 },
  scenario: fn(),
) {
  server = new_layer()
  with Shared = new_state(grace, limits) { tasks.cancel_when(scenario, () => server.serve(logic)) }
}

test "a panic in the call logic is answered with 500, and isn't run again" {
  sim.allow_panics(1)
  with_layer(() => {
    phone = Phone()
    for _ in 0..2 {
      expect phone.ask("REQUEST b1 ann CRASH\n") == "RESPONSE b1 ann CRASH 500\n"
    }

    expect phone.ask("REQUEST b2 ann GO\n") == "RESPONSE b2 ann GO 200\nrun 1"
  })

  expect Handled.size() == 2
}

test "a request whose task ends without responding is answered with 500, and gives its place back" {
  server = new_layer()
  with Shared = table_of(1) {
    phone = Phone()
    phone.send("REQUEST b1 ann GO\n")
    {
      arrival = server.next_arrival()
      expect arrival is :ok(_) and Shared.in_progress() == 1
    }

    expect Shared.in_progress() == 0 and phone.receive() == "RESPONSE b1 ann GO 500\n"
    tasks.cancel_when(
      () => {
        expect phone.ask("REQUEST b1 ann GO\n") == "RESPONSE b1 ann GO 500\n"
        _ = tasks.sleep(grace)
        expect phone.ask("REQUEST b2 ann GO\n") == "RESPONSE b2 ann GO 200\nrun 1"
      },
      () => server.serve(logic),
    )
  }
}

// A piece of call logic, which works for a while and then reports its progress. With a time limit,
// it may do that long after its waits were canceled.
type Seconds = Int where 0 <= it <= 8
type Stage { work: Seconds, time_limit: Seconds?, response: Provisional }

fn run_stages(exchange: Exchange, stages: [Stage], panics: Bool) -> Final {
  for stage in stages {
    tasks.limit_waits(stage.time_limit.map(seconds => seconds * 1s) else forever, () => {
      _ = tasks.uncanceled(forever, () => tasks.sleep(stage.work * 1s))
      exchange.report_progress(stage.response)
    })
  }

  if panics { panic("a bug in the call logic") }
  Response { status: 200 }
}

test "a phone hears each response that's stored, whatever cancels the call logic" (
  stages: List<Stage>,
  panics: Bool,
  shutdown_after: Seconds,
) {
  sim.allow_panics(1)
  server = new_layer()
  phone = Phone()
  peer = phone.as_seen_by(server.socket)
  phone.send("REQUEST b1 ann GO\n")
  with Shared = table_of(1) {
    tasks.limit_waits(
      shutdown_after * 1s + 10ms,
      () => server.serve(exchange => run_stages(exchange, stages, panics)),
    )

    id = Id { branch: "b1", sender: "ann", method: "GO" }
    ending = Response { status: if panics { 500 } else { 200 } }
    expect Shared.admit(id, quota.source_of(addr.Addr.v4(0)), true, peer) == :duplicate(ending)
    for stage in stages {
      expect phone.receive() == stage.response.encode(id).utf8_lossy()
    }

    expect phone.listen().map(event => event.text) == [ending.encode(id).utf8_lossy()]
  }
}

pub table Datagram | text: Str {
  quick_request    | "REQUEST b1 ann GO\n"
  slow_request     | "REQUEST b2 ann SLOW\n"
  calling_request  | "REQUEST b3 ann ASK\n"
  stray_response   | "RESPONSE b1 ann GO 200\n"
  nonsense         | "hello"
}

test "each start files its transactions under a new key" {
  limits = quota.Limits { total: 1, per_source: 1 }
  (first, second) = (new_state(grace, limits), new_state(grace, limits))
  expect first != second and first == copy first
}

test "each of 16 random bytes is part of the key" {
  limits = quota.Limits { total: 1, per_source: 1 }
  key = [u8(1), 2, 3, 4, 5, 6, 7, 8, 9, 10, 11, 12, 13, 14, 15, 16]
  Random.bytes.answer_next(copy key[..])
  expect new_state(grace, limits) == State(key, grace, limits)
}

// Fills a small table under this key. Returns all that a phone then hears, and all that's logged.
fn overhear(key: Str) -> (List<Text>, List<Text>) {
  Random.bytes.answer_next(copy key.bytes)
  Random.bytes.answer_next(copy "a branch, always".bytes)
  earlier = Log.lines.size
  var heard = List<Text>()
  with Handled = Journal {} {
    with_layer(quota.Limits { total: 8, per_source: 8 }, () => {
      phone = Phone()
      heard.push(phone.ask("REQUEST b0 eve ASK\n"))
      for _ in 0..2 {
        for n in 0..12 { heard.push(phone.ask("REQUEST b{n} eve GO\n")) }
      }

      heard.append(phone.listen().map(event => "{event.at_ms} {event.text}"))
    })
  }

  (heard, copy Log.lines[earlier..])
}

test "nothing that's sent or logged depends on the key" {
  (heard, logged) = overhear("the first secret")
  expect heard.has("RESPONSE b6 eve GO 200\nrun 1") and not logged.is_empty()
  expect overhear(each("a second secret!", "and a third one!")) == (heard, logged)
}

test "each of the server's requests has a branch of its own, made of 16 random bytes" {
  with_layer(() => {
    phone = Phone()
    for (id, drawn) in [("b1", "sixteen at first"), ("b2", "and sixteen more")] {
      Random.bytes.answer_next(copy drawn.bytes)
      expect phone.ask("REQUEST {id} ann ASK\n") == "REQUEST {codec.hex(drawn)} server QUESTION\n"
    }
  })
}

test "call logic that rings a phone for anything but an INVITE is answered with 500" {
  sim.allow_panics(1)
  with_layer(() => {
    phone = Phone()
    expect phone.ask("REQUEST b1 ann DIAL\n") == "RESPONSE b1 ann DIAL 500\n"
    expect phone.listen().is_empty()
  })
}

test "call logic that mixes up provisional and final responses is answered with 500" {
  sim.allow_panics(1)
  with_layer(() => {
    id = "b1 ann {each("UNFINISHED", "HASTY")}"
    expect Phone().ask("REQUEST {id}\n") == "RESPONSE {id} 500\n"
  })
}
