// The transaction layer, which sits between a UDP socket and the call logic.
import codec
import logging
import net
import tasks
import ./backlog { Reading, Received }
import ./calls { Notice, Ring }
import ./events
import ./memory
import ./message { Body, Final, Id, Provisional, Request, Response, Word }
import ./quota
import ./schedule { Schedule, Timers }
import ./state { Shared }

// How long a response may wait for room in the socket's buffer, and so hold up a shutdown.
const max_response_wait = 4s

pub data Layer { socket: net.Socket, timers: Timers }

// A new request, and where it came from. Its transaction finishes however its task ends.
unique type Arrival { request: Request, phone: net.Peer, socket: net.SocketId }
  cleanup finish_incoming(socket, phone, request)

fn finish_incoming(socket: net.Socket, phone: net.Peer, request: Request) {
  // The grace period starts now, and not at some earlier time.
  claim before Shared.finish_incoming(id, now) {
    id == request.id and last Clock.monotonic returned reading and now == reading
  }

  claim Shared.finish_incoming called

  // This does nothing unless the task was stopped before its final response.
  _ = respond(socket, phone, request.id, Response { status: 500 })
  Shared.finish_incoming(request.id, Clock.monotonic())
}

// What the call logic is given for each new request.
pub type Exchange {
  pub readonly request: Request,
  pub readonly phone: net.Peer,
  pub readonly layer: read Layer,
}

// A datagram that can't be sent is as good as lost, which the protocol already allows for.
fn send(socket: net.Socket, phone: net.Peer, datagram: [u8]) {
  _ = Udp.reply(socket, phone, datagram)
}

// Drops the datagram if the socket's buffer is full. The send runs up to its first wait, and is
// then canceled.
fn send_without_waiting(socket: net.Socket, phone: net.Peer, datagram: [u8]) {
  tasks.cancel_when(() => {}, () => send(socket, phone, datagram))
}

// Stores a response and sends it. Returns false, and does neither, if it's too late for another.
fn respond(socket: net.Socket, phone: net.Peer, id: Id, response: Response) -> Bool {
  // A response is stored before it's sent, so a duplicate can't be given an older one.
  claim before Udp.reply(_, to, bytes) {
    last Shared.record_sent(id, response) returned true
      and to == phone
      and bytes == response.encode(id)
  }

  // And one that's stored is sent.
  claim Shared.record_sent.calls.size == 1 and Shared.record_sent(id, response) returned result
  claim Udp.reply.calls.size == Int(result)

  if not Shared.record_sent(id, response) { return false }

  // The task may have been canceled, by a shutdown or by a time limit in the call logic.
  tasks.uncanceled(max_response_wait, () => {
    if response.is_final() {
      send(socket, phone, response.encode(id))
    } else {
      // If this is waiting for room at a hang-up, it mustn't go out after the 487.
      tasks.cancel_on_wake(state.on_response(id), () => send(socket, phone, response.encode(id)))
    }
  })

  true
}

fn Exchange.respond(self, response: Response) -> Bool {
  claim respond.calls.size == 1 and respond(_, @phone, @request.id, response) returned result

  respond(@layer.socket, @phone, @request.id, response)
}

// Tells the phone that its request is being worked on, unless it has hung up.
pub fn Exchange.report_progress(self, response: Provisional) { _ = @respond(response) }

// Sends the call logic's final response, unless the phone has hung up.
fn Exchange.conclude(self, response: Final) {
  // A hang-up gets 200, or 409 if the table refuses that. Any other response is sent as it is.
  spec hangs_up = @request.id.method == "CANCEL" and response.status == 200
  claim Exchange.respond called
  claim before Exchange.respond(_, sent) {
    if not hangs_up {
      sent == response
    } else if Exchange.respond never called {
      sent == Response { status: 200 }
    } else {
      sent == Response { status: 409 } and last Exchange.respond returned false
    }
  }

  if not calls.is_hang_up(@request.id, response) {
    _ = @respond(response)
  } else if @respond(Response { status: 200 }) {
    events.report(:hangup, @request.id, Clock.monotonic())
  } else {
    _ = @respond(Response { status: 409 })
  }
}

// Returns true if the request is new, and otherwise deals with it.
fn Layer.receive_request(self, phone: net.Peer, id: Id, now: MonotonicTime) -> Bool {
  claim result == (Shared.admit(id: id) returned :new)
  claim before Shared.admit(phone: from) { from == phone }

  // All that's sent here is a duplicate's stored response, or the first 487 of an INVITE that found
  // no room. Either goes to the address that this copy came from.
  claim before Udp.reply(_, to, bytes) {
    last Shared.admit(id: id) returned admission and to == phone and match admission {
      :duplicate(some(stored)) => bytes == stored.encode(id)
      :ended_without_room => bytes == Response { status: 487 }.encode(id)
      else => false
    }
  }

  claim after Shared.admit(_, _, _, _) returned :duplicate(some(_)) { Udp.reply called }

  // An INVITE that gets no task is still sent its 487, and its grace period starts now.
  claim after Shared.admit(_, _, _, _) returned :ended_without_room {
    Udp.reply called and Shared.finish_incoming(id) called
  }

  claim before Shared.finish_incoming(finished, at) {
    finished == id
      and last Shared.admit(id: id) returned :ended_without_room
      and last Clock.monotonic returned reading
      and at == reading
  }

  endpoint = phone.endpoint() else panic("a UDP datagram has a sender")
  match Shared.admit(id, quota.source_of(endpoint.address), memory.is_enough_for_request(), phone) {
    :new => return true
    :duplicate(stored) => {
      events.report(:duplicate_request, id, now)

      // Nothing is read until this returns, so a wait here could make an answered call time out.
      if stored is some(response) { send_without_waiting(@socket, phone, response.encode(id)) }
    }

    // There may be no memory for a task, so this can't wait either.
    :ended_without_room => {
      Shared.finish_incoming(id, Clock.monotonic())
      send_without_waiting(@socket, phone, calls.request_terminated.encode(id))
    }

    // A refusal that isn't stored could reach the phone after a resend had been admitted, and
    // contradict the real response. So say nothing, and let the phone resend.
    :no_room => events.report(:dropped_request, id, now)
  }

  false
}

fn receive_response(id: Id, response: Response, now: MonotonicTime) {
  if Shared.record_received(id, response) is :duplicate {
    events.report(:duplicate_response, id, now)
  }
}

// Deals with datagrams until one is a new request. Returns `:done` if the task was canceled or the
// socket failed.
fn Layer.next_arrival(self) -> tasks.Next<Arrival> {
  // Only a request that the table has just taken as new goes on to the call logic.
  claim if result is :ok(arrival) {
    last Shared.admit(id: id) returned :new and id == arrival.request.id
  }

  // What's due has just been expired, so a request is never taken for a duplicate of that.
  claim before Shared.admit(_, _, _, _) {
    last Clock.monotonic returned now
      and last Reading.caught_up_to(now) returned caught_up
      and last Shared.expire(caught_up) returned _
  }

  // And none that it takes as new is left behind.
  claim Shared.admit.calls.count(call => call.result == :new) == Int(result is :ok(_))

  var datagram = List<u8>()
  loop {
    Received { sender: phone, at: now } =
      backlog.next_datagram(@socket, edit datagram) else return :done

    // Only requests are answered. Two servers that replied to each other's errors would never stop.
    match message.parse(datagram) {
      some(:request(request)) => {
        if @receive_request(phone, request.id, now) {
          return :ok(Arrival { request, phone, socket: @socket.id() })
        }
      }
      some(:response(id, response)) => receive_response(id, response, now)
      none => {}
    }
  }
}

// An INVITE that's right behind its CANCEL mustn't ring anyone while that's being decided.
fn wait_for_earlier_cancel(invite: Id) {
  cancel = invite.with_method("CANCEL")
  _ = state.on_response(cancel).wait_until(forever, () => not Shared.is_waiting(cancel))
}

// A request whose logic panics still gets a final response, so its phone stops resending it.
fn run_logic(exchange: Exchange, logic: concurrent fn(Exchange) -> Final) {
  if exchange.request.id.method == "INVITE" { wait_for_earlier_cancel(exchange.request.id) }

  response = tasks.isolated(limits: tasks.request_limits, () => logic(exchange)) catch stop {
    logging.error(
      "the call logic was stopped",
      events.log_fields(exchange.request.id) + [("why", "{stop}")],
    )
    Response { status: 500 }
  }

  exchange.conclude(response)
}

// Runs `logic` once for each new request, in a task of its own, and sends the response that it
// returns. Returns once it's canceled, or if the socket fails.
//
// If `logic` returns 200 for a CANCEL, its INVITE is hung up, or if that has already ended, the
// CANCEL gets 409 instead. An INVITE that's hung up gets 487 at once, whatever its logic returns.
pub fn Layer.serve(self, logic: concurrent fn(Exchange) -> Final) {
  // The call logic is only started for a request that the table took as new.
  claim before run_logic(exchange, _) {
    Shared.admit(id: exchange.request.id) returned :new
  } except [logic]

  // No 487 or CANCEL is sent that the table didn't call for.
  claim before send_notice(_, notice) { Shared.take_notice returned some(notice) }
  claim before Layer.cancel_ring(_, ring) { Shared.take_notice returned some(:cancel(ring)) }

  backlog.while_reading(() => {
    tasks.cancel_when(() => @handle_requests(logic), () => @deliver_notices())
  })

  // What's left is for the calls that the shutdown ended, and is only sent once.
  tasks.uncanceled(max_response_wait, () => {
    while Shared.take_notice() is some(notice) { send_notice(@socket, notice) }
  })
}

fn Layer.handle_requests(self, logic: concurrent fn(Exchange) -> Final) {
  // A full pool would stop reading the socket, and so stop absorbing duplicates.
  tasks.workers<Arrival>(
    max_tasks: tasks.unlimited,
    () => @next_arrival(),
    arrival => {
      claim run_logic.calls.size == 1 except [logic]

      run_logic(Exchange { request: arrival.request, phone: arrival.phone, layer: self }, logic)
    },
  )
}

fn next_notice() -> tasks.Next<Notice> {
  claim if result is :ok(notice) { Shared.take_notice returned some(notice) }

  loop {
    if tasks.is_canceled() { return :done }
    if Shared.take_notice() is some(notice) { return :ok(notice) }
    if state.notice_added.wait() is not :woke { return :done }
  }
}

// Each notice has a task of its own, so no call waits for one.
fn Layer.deliver_notices(self) {
  tasks.workers<Notice>(max_tasks: tasks.unlimited, next_notice, notice => match notice {
    :cancel(ring) => @cancel_ring(ring)
    :hung_up(_, _) => tasks.uncanceled(max_response_wait, () => send_notice(@socket, notice))
  })
}

fn send_notice(socket: net.Socket, notice: Notice) {
  claim Udp.reply.calls.size == 1
  claim before Udp.reply(_, to, bytes) {
    match notice {
      :cancel(ring) =>
        to == ring.callee and bytes == Request { id: Id { ..ring.id, method: "CANCEL" } }.encode()
      :hung_up(invite, caller) => to == caller and bytes == Response { status: 487 }.encode(invite)
    }
  }

  match notice {
    :cancel(ring) =>
      send(socket, ring.callee, Request { id: ring.id.with_method("CANCEL") }.encode())
    :hung_up(invite, caller) => send(socket, caller, calls.request_terminated.encode(invite))
  }
}

// How a request of the server's ended. It's `:canceled` if its task was, as at a shutdown, or if
// it's a RING whose caller has hung up.
pub type Outcome = answered(Response) | timed_out | canceled

// Finishes a transaction of the server's, however its task ends.
unique type Outgoing { id: Id } cleanup finish_outgoing(id)

fn finish_outgoing(id: Id) { Shared.finish_outgoing(id, Clock.monotonic()) }

fn new_id(sender: Word, method: Word) -> Id {
  Id { branch: codec.hex(Random.bytes(16)), sender, method }
}

fn begin_outgoing(id: Id) -> Outgoing {
  // The server may send many requests while it hears nothing, and they have to expire too.
  backlog.expire(Clock.monotonic())

  if not Shared.begin_outgoing(id) { panic("a request of the server's has a new id") }
  Outgoing { id }
}

// Why the server is sending a request. A RING comes with the INVITE that it's for.
type Purpose = plain | ring(read Exchange) | cancel

// Sends a request to a phone, and resends it until its final response comes or its deadline passes.
pub fn Layer.request(
  self,
  phone: net.Peer,
  sender: Word,
  method: Word,
  body: Body = [],
) -> Outcome {
  // Every copy goes to this phone, and is this request with a branch of 16 random bytes. So only
  // someone who saw it can answer it.
  claim before Udp.reply(_, to, bytes) {
    to == phone
      and any Random.bytes(size) returned drawn {
        size == 16
          and bytes
            == Request { id: Id { branch: codec.hex(drawn), sender, method }, body }.encode()
      }
  }

  // It waits for an answer to the id that it sends, which stays in the table as waiting meanwhile.
  claim before Layer.transmit_until_answered(_, _, id, datagram) {
    datagram == Request { id, body }.encode()
      and Shared.begin_outgoing(id) returned true
      and Shared.finish_outgoing never called
  }

  claim Layer.transmit_until_answered.calls.size == 1
  claim Layer.transmit_until_answered(self) returned result

  id = new_id(sender, method)
  _outgoing = begin_outgoing(id)
  @transmit_until_answered(phone, id, Request { id, body }.encode(), :plain)
}

// Sees that a callee isn't left ringing, however the task that rang it ends.
unique type Ringing { invite: Id, ring: Ring } cleanup Shared.end_ring(invite, ring)

// Sends RING to a phone for this INVITE, as `Layer.request` would, and passes the phone's progress
// on to the caller. The phone is sent CANCEL unless its answer becomes the INVITE's final response.
pub fn Exchange.ring(self, callee: net.Peer) -> Outcome {
  require @request.id.method == "INVITE"

  // It rings this phone for the caller, with a branch of 16 random bytes, and waits for that id.
  claim before Layer.transmit_until_answered(_, to, id, datagram, purpose) {
    to == callee
      and datagram == Request { id }.encode()
      and any Random.bytes(size) returned drawn {
        size == 16
          and id == Id { branch: codec.hex(drawn), sender: @request.id.sender, method: "RING" }
      }
      and purpose is :ring(invite)
      and invite.request.id == @request.id
      and Shared.begin_outgoing(id) returned true
      and Shared.finish_outgoing never called
  }

  // Nobody is rung for an INVITE that has ended.
  claim before Layer.transmit_until_answered { last Shared.is_waiting(@request.id) returned true }
  claim Layer.transmit_until_answered.calls.size <= 1
  claim result is :canceled or Layer.transmit_until_answered returned result

  // Whoever is rung is dealt with once, after the last RING.
  claim if succeeds { Shared.end_ring.calls.size <= 1 }
  claim after Layer.transmit_until_answered(_, _, id) returned _ {
    Shared.end_ring(@request.id, Ring { id, callee }) called
  }

  if tasks.is_canceled() or not Shared.is_waiting(@request.id) { return :canceled }
  id = new_id(@request.id.sender, "RING")
  _outgoing = begin_outgoing(id)
  _ringing = Ringing { invite: @request.id, ring: Ring { id, callee } }
  @layer.transmit_until_answered(callee, id, Request { id }.encode(), :ring(self))
}

fn Layer.cancel_ring(self, ring: Ring) {
  claim Layer.transmit_until_answered.calls.size == 1
  claim before Layer.transmit_until_answered(_, to, id, datagram, purpose) {
    to == ring.callee
      and id == Id { ..ring.id, method: "CANCEL" }
      and datagram == Request { id }.encode()
      and purpose is :cancel
      and Shared.begin_outgoing(id) returned true
      and Shared.finish_outgoing never called
  }

  id = ring.id.with_method("CANCEL")
  _outgoing = begin_outgoing(id)
  _ = @transmit_until_answered(ring.callee, id, Request { id }.encode(), :cancel)
}

// Sends one copy of a request of the server's, and returns the time at which the send ended. `now`
// is what the clock has just read.
fn Layer.transmit(
  self,
  phone: net.Peer,
  datagram: [u8],
  now: MonotonicTime,
  deadline: MonotonicTime,
  purpose: Purpose,
) -> MonotonicTime {
  claim Udp.reply.calls.size == 1
  claim before Udp.reply(_, to, bytes) { to == phone and bytes == datagram }
  claim last Clock.monotonic returned ended and result == ended
  claim after Udp.reply(_, _, _) returned _ { Clock.monotonic called }

  // A send waits while the socket's buffer is full, which mustn't take it past the deadline.
  if purpose is :cancel {
    // A shutdown mustn't stop this, since it may be the only copy that the callee gets.
    tasks.uncanceled(min(deadline - now, max_response_wait), () => send(@socket, phone, datagram))
  } else {
    tasks.limit_waits(deadline - now, () => send(@socket, phone, datagram))
  }

  Clock.monotonic()
}

// A RING's wait also ends at a hang-up, or if its progress is no longer what was last `seen`.
fn wait_for_answer(id: Id, time: Duration, purpose: Purpose, seen: Response?) {
  news = state.on_answer(id)
  _ = if purpose is :ring(invite) {
    tasks.cancel_on_wake(
      state.on_response(invite.request.id),
      () => news.wait_until(
        time,
        () => Shared.answer(id) is not none or Shared.progress(id) != seen,
      ),
    )
  } else {
    news.wait_until(time, () => Shared.answer(id) is not none)
  }
}

// Tells the caller of a callee's progress, unless that's what they were last told.
fn Exchange.pass_on(self, progress: Response) {
  claim never uses Udp except [Exchange.respond]
  claim before Exchange.respond(_, response) {
    response == progress
      and last Shared.last_sent(@request.id) returned latest
      and latest != progress
  }

  if Shared.last_sent(@request.id) != progress { _ = @respond(progress) }
}

// A request's deadline counts from the clock's first reading, just before its first copy.
spec fn deadline_in_force(timers: Timers) -> MonotonicTime {
  start = Clock.monotonic.calls.first()?.result else MonotonicTime.distant_past()
  is_ringing = Exchange.pass_on called
  start + if is_ringing { max(timers.deadline, timers.ring_time) } else { timers.deadline }
}

// These claims don't mention the Schedule. They compare the copies that are really sent with the
// timers, so they also hold the loop to following it.
fn Layer.transmit_until_answered(
  self,
  phone: net.Peer,
  id: Id,
  datagram: [u8],
  purpose: Purpose,
) -> Outcome {
  claim never uses Udp except [Layer.transmit, Exchange.pass_on]
  claim Shared.finish_outgoing never called
  claim before Layer.transmit(_, to, bytes) { to == phone and bytes == datagram }
  claim before Layer.transmit(now: now) { last Clock.monotonic returned reading and now == reading }

  // Only a RING's own progress is passed on, to its own caller, and so can move its deadline.
  claim before Exchange.pass_on(caller, progress) {
    purpose is :ring(invite)
      and caller.request.id == invite.request.id
      and last Shared.progress(id) returned some(latest)
      and latest == progress
  }

  // A RING isn't resent once its INVITE is known to have ended, and that's checked for each copy.
  claim before Layer.transmit {
    if purpose is :ring(invite) {
      after Layer.transmit returned _ { Shared.is_waiting(invite.request.id) returned true }
        and Shared.is_waiting never returned false
    }
  }

  // The first copy sets the deadline. No other is sent after that, or once the answer is known.
  claim before Layer.transmit(now: now, deadline: deadline) {
    deadline == deadline_in_force(@timers)
      and if Layer.transmit never called {
        deadline == now + @timers.deadline
      } else {
        now < deadline and last Shared.answer(id) returned none
      }
  }

  // No copy is sent before its interval is over, which counts from the end of the previous send.
  claim before Layer.transmit(now: now) {
    Layer.transmit never called
      or (last Layer.transmit returned previous
        and now - previous >= @timers.interval_after(Layer.transmit.calls.size))
  }

  // No wait is set to run past the next copy or the deadline. After that, it only waits while
  // something that came in time may be unread.
  claim before wait_for_answer(_, time) {
    last Clock.monotonic returned now
      and if now < deadline_in_force(@timers) {
        last Layer.transmit returned previous
          and now + time <= previous + @timers.interval_after(Layer.transmit.calls.size)
          and now + time <= deadline_in_force(@timers)
      } else {
        last Reading.caught_up_to returned until and until < deadline_in_force(@timers)
      }
  }

  // The caller isn't told of a timeout early, or given any answer but this request's.
  claim if result is :timed_out {
    Layer.transmit called
      and last Clock.monotonic returned now
      and now >= deadline_in_force(@timers)
  }

  // Nor while its answer may be waiting to be read.
  claim if result is :timed_out {
    last Reading.caught_up_to returned until
      and until >= deadline_in_force(@timers)
      and last Shared.answer(id) returned none
  }

  claim if result is :answered(response) {
    last Shared.answer(id) returned some(answer) and answer == response
  }

  start = Clock.monotonic()
  give_up_at = start + @timers.deadline
  var schedule =
    Schedule(@timers, @transmit(phone, datagram, start, give_up_at, purpose), give_up_at)
  var seen: Response? = none
  loop {
    invariant schedule.interval == @timers.interval_after(Layer.transmit.calls.size)
    invariant last Layer.transmit returned sent_at and sent_at == schedule.sent_at
    invariant schedule.deadline == deadline_in_force(@timers)

    if purpose is :ring(invite) and Shared.progress(id) is some(progress) and progress != seen {
      schedule.extend_to(start + @timers.ring_time)
      invite.pass_on(progress)
      seen = progress
    }

    if purpose is :ring(invite) and not Shared.is_waiting(invite.request.id) { return :canceled }
    if Shared.answer(id) is some(response) { return :answered(response) }
    if tasks.is_canceled() { return :canceled }
    now = Clock.monotonic()
    match schedule.step(now) {
      :retransmit => {
        schedule.back_off(@transmit(phone, datagram, now, schedule.deadline, purpose))
        events.report(:retransmission, id, now)
      }
      :wait(time) => wait_for_answer(id, time, purpose, seen)
      :give_up if backlog.is_behind(schedule.deadline, now) => backlog.wait_for_sweep(
        schedule.deadline,
        now,
        () => wait_for_answer(id, forever, purpose, seen),
      )
      :give_up => {
        events.report(:timeout, id, now)
        return :timed_out
      }
    }
  }
}
