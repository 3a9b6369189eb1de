import addr
import fake_net
import ./tests/phones { Phone, server_port }

with fake_net.Network = fake_net.new_fake_network(fake_net.no_faults), Udp = fake_net.FakeUdp {}

fn some_peer() -> net.Peer { Phone().as_seen_by(net.listen_udp("127.0.0.1", server_port)) }

table Name | branch: Str | method: Str {
  a        | "a"         | "GO"
  b        | "b"         | "GO"
  call_a   | "a"         | "INVITE"
  call_b   | "b"         | "INVITE"
  cancel_a | "a"         | "CANCEL"
  cancel_b | "b"         | "CANCEL"
}

type Address = home | office
type Seconds = Int where 0 <= it <= 12

type Step =
  | ask(Name, Address)
  | ask_without_memory(Name)
  | answer(Name)
  | finish(Name)
  | wait(Seconds)

fn Name.id(self) -> Id { Id { branch: @branch, sender: "ann", method: @method } }

fn Address.source(self) -> Source { quota.source_of(addr.Addr.v4(u32(Int(self)))) }

// No request changes another here, since each hang-up is refused.
const refusal = Response { status: 403 }

// The model keeps no counts. It looks through its rows each time.
type Row {
  name: Name,
  address: Address,
  counts: Bool,
  response: Response? = none,
  finished_at: Int? = none,
}

fn admit_row(edit rows: List<Row>, name: Name, address: Address, has_memory: Bool) -> Admission {
  if rows.first_where(row => row.name == name) is some(row) { return :duplicate(row.response) }

  waiting_calls = rows.filter(row => row.name.method == "INVITE" and row.response is none)
  counts = name.method != "CANCEL" or not waiting_calls.any(row => row.name.branch == name.branch)
  counted = rows.filter(row => row.counts)
  is_full = counted.size == 3 or counted.count(row => row.address == address) == 2
  if counts and (is_full or not has_memory) { return :no_room }

  rows.push(Row { name, address, counts })
  :new
}

test "requests are admitted as a plain list would, whatever the key" (
  key: HashKey,
  steps: List<Step>,
) {
  (phone, start) = (some_peer(), Clock.monotonic())
  var state = State(key, 10s, Limits { total: 3, per_source: 2 }), rows = List<Row>(), second = 0
  for step in steps {
    match step {
      :ask(name, address) => {
        expected = admit_row(edit rows, name, address, true)
        expect state.admit(name.id(), address.source(), true, phone) == expected
      }
      :ask_without_memory(name) => {
        expected = admit_row(edit rows, name, :home, false)
        expect state.admit(name.id(), Address.home.source(), false, phone) == expected
      }
      :answer(name) | :finish(name) => {
        _ = state.record_sent(name.id(), refusal)
        if step is :finish(_) { state.finish_incoming(name.id(), start + second * 1s) }
        if edit rows.first_where(row => row.name == name) is some(row) {
          row.response = refusal
          if step is :finish(_) and row.finished_at is none { row.finished_at = second }
        }
      }
      :wait(seconds) => {
        second += seconds
        state.expire(start + second * 1s)
        rows.retain(row => not (row.finished_at is some(at) and second >= at + 10))
      }
    }

    expect state.in_progress() == rows.count(row => row.finished_at is none)
  }
}

test "hang-ups that outlast their calls take no place, but the memory check sees them until they end" {
  (phone, start) = (some_peer(), Clock.monotonic())
  (home, limits) = (Address.home.source(), Limits { total: 1, per_source: 1 })
  var state = State([0; 16], 10s, limits)
  calls = List.filled_by(5, n => Id { branch: "c{n}", sender: "ann", method: "INVITE" })
  for n, call in calls {
    expect state.admit(call, home, true, phone) is :new
    expect state.admit(call.with_method("CANCEL"), home, false, phone) is :new
    expect state.record_sent(call, refusal)
    state.finish_incoming(call, start + n * 10s)
    state.expire(start + (n + 1) * 10s)
    expect state.in_progress() == n + 1
  }

  for call in calls {
    state.finish_incoming(call.with_method("CANCEL"), start + 1m)
  }

  expect state.in_progress() == 0
  state.expire(start + 1m + 10s)
  expect state == State([0; 16], 10s, limits)
}

type Method = invite | cancel

type CallStep =
  | arrive(Method, has_memory: Bool)
  | respond(Method, is_final: Bool)
  | finish(Method)
  | wait(Seconds)

fn Method.id(self) -> Id {
  Id { branch: "c1", sender: "ann", method: @name.upper_ascii() }
}

// The model holds one call's two requests, each with its latest status or 0.
type Entry { status: Int = 0, finished_at: Int? = none }

test "hang-ups follow a plain model, through expiries and requests that come again" (
  steps: List<CallStep>,
) {
  (phone, start) = (some_peer(), Clock.monotonic())
  var state = State([0; 16], 10s, Limits { total: 2, per_source: 2 })
  var model = Map<Method, Entry>(), second = 0
  for step in steps {
    var hangs_up = false
    match step {
      :arrive(method, has_memory) => {
        admission = state.admit(method.id(), Address.home.source(), has_memory, phone)
        is_overtaken = method is :invite and model.get(:cancel)?.status == 200
        is_for_waiting_call = model.get(:invite) is some(invite) and invite.status < 200
        if model.has(method) {
          expect admission is :duplicate(_)
        } else if has_memory or is_for_waiting_call {
          expect admission is :new
          model[method] = Entry {}
          hangs_up = is_overtaken
        } else if is_overtaken {
          expect admission is :ended_without_room
          model[method] = Entry { status: 487 }
        } else {
          expect admission is :no_room
        }
      }
      :respond(method, is_final) => {
        status = if is_final { 200 } else { 180 }
        is_waiting = model.get(method) is some(entry) and entry.status < 200
        is_hang_up = is_waiting and method is :cancel and is_final
        is_too_late = is_hang_up and (model.get(:invite)?.status else 0) >= 200
        expect state.record_sent(method.id(), Response { status })
          == (is_waiting and not is_too_late)
        if is_waiting and not is_too_late { model[method].status = status }
        hangs_up = is_hang_up and not is_too_late and model.has(:invite)
      }
      :finish(method) => {
        _ = state.record_sent(method.id(), Response { status: 500 })
        state.finish_incoming(method.id(), start + second * 1s)
        if edit model.get(method) is some(entry) and entry.finished_at is none {
          if entry.status < 200 { entry.status = 500 }
          entry.finished_at = second
        }
      }
      :wait(seconds) => {
        second += seconds
        state.expire(start + second * 1s)
        model.retain((_, entry) => not (entry.finished_at is some(at) and second >= at + 10))
      }
    }

    if hangs_up {
      model[:invite].status = 487
      expect state.take_notice() == :hung_up(Method.invite.id(), phone)
    }

    expect state.take_notice() is none
    expect state.lingering_cancels() == Int(model.get(:cancel)?.finished_at is not none)
    for method in Method.all {
      expect (state.last_sent(method.id())?.status else 0) == (model.get(method)?.status else 0)
    }
  }
}

test "a CANCEL of the server's counts as in progress until it's finished" {
  var state = State([0; 16], 10s, Limits { total: 2, per_source: 2 })
  expect state.begin_outgoing(Method.cancel.id()) and state.in_progress() == 1
  for _ in 0..2 {
    state.finish_outgoing(Method.cancel.id(), Clock.monotonic())
    expect state.in_progress() == 0
  }
}
