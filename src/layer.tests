// Runs the layer on a simulated network and clock, under call logic that's made for the tests in
// tests/. The test here needs the layer's private functions.
import sim
import ./events
import ./state { State }
import ./tests/phones { Phone, server_port }

with layer

pub const grace = 32s
pub const timers = Timers { first_interval: 500ms, ceiling: 4s, deadline: 15s, ring_time: 1m }

pub fn new_layer(layer_timers: Timers = timers) -> Layer {
  Layer { socket: net.listen_udp("127.0.0.1", server_port), timers: layer_timers }
}

// Returns the value to provide `Shared` with. One address may take all of its places.
pub fn table_of(places: quota.Limit, table_grace: Duration = grace) -> State {
  State.with_random_key(table_grace, quota.Limits { total: places, per_source: places })
}

fn text_response(status: message.Status, text: Str) -> Response {
  Response { status, body: copy text.bytes }
}

// Sends a request to the phone, and tells it how that ended.
fn ask_back(exchange: Exchange) -> Final {
  match exchange.layer.request(exchange.phone, "server", "QUESTION") {
    :answered(response) => text_response(200, "answered {response.status}")
    :timed_out => text_response(200, "timed out")
    :canceled => text_response(200, "canceled")
  }
}

// No two runs of this give the same response, so a second run can't pass for a replay.
pub fn logic(exchange: Exchange) -> Final {
  id = exchange.request.id
  Handled.add(id)
  if id.method == "CRASH" { panic("a bug in the call logic") }
  if id.method == "UNFINISHED" { return text_response(180, "") }
  if id.method == "HASTY" { exchange.report_progress(text_response(200, "")) }
  if id.method == "ASK" { return ask_back(exchange) }
  if id.method == "HURRY" { return tasks.limit_waits(1s, () => ask_back(exchange)) }
  if id.method == "COMPUTE" { sim.block_core(20s) }
  if id.method == "DIAL" { _ = exchange.ring(exchange.phone) }
  if id.method == "CANCEL" and id.sender == "eve" { return text_response(403, "") }
  if id.method == "STUCK" or (id.method == "INVITE" and id.branch == "stuck") {
    _ = tasks.sleep(1h)
  }

  if id.method == "SLOW" {
    for status in [100, 180] {
      _ = tasks.sleep(1s)
      exchange.report_progress(text_response(status, ""))
    }

    _ = tasks.sleep(1s)
  }

  text_response(200, "run {Handled.times(id)}")
}

pub fn with_layer(
  limits: quota.Limits = quota.Limits { total: 100, per_source: 100 },
  scenario: fn(),
) {
  server = new_layer()
  with Shared = State.with_random_key(grace, limits) {
    tasks.cancel_when(scenario, () => server.serve(logic))
  }
}

// What a phone may send to that logic, for generated traffic.
pub table Datagram | text: Str {
  quick_request    | "REQUEST b1 ann GO\n"
  slow_request     | "REQUEST b2 ann SLOW\n"
  calling_request  | "REQUEST b3 ann ASK\n"
  stray_response   | "RESPONSE b1 ann GO 200\n"
  nonsense         | "hello"
}

test "a request whose task ends without responding is answered with 500, and gives its place back" {
  server = new_layer()
  with Shared = table_of(1) {
    phone = Phone()
    phone.send("REQUEST b1 ann GO\n")
    {
      arrival = server.next_arrival()
      expect arrival is :ok(_) and Shared.in_progress() == 1
    }

    expect Shared.in_progress() == 0 and phone.receive() == "RESPONSE b1 ann GO 500\n"
    tasks.cancel_when(
      () => {
        expect phone.ask("REQUEST b1 ann GO\n") == "RESPONSE b1 ann GO 500\n"
        _ = tasks.sleep(grace)
        expect phone.ask("REQUEST b2 ann GO\n") == "RESPONSE b2 ann GO 200\nrun 1"
      },
      () => server.serve(logic),
    )
  }
}
