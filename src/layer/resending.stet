// Sends a request of the server's, and resends it until it's answered or its deadline passes.
part of layer

// Finishes a transaction of the server's, however its task ends.
unique type Outgoing { id: Id } cleanup finish_outgoing(id)

fn finish_outgoing(id: Id) { Shared.finish_outgoing(id, Clock.monotonic()) }

fn new_id(sender: Word, method: Word) -> Id {
  Id { branch: codec.hex(Random.bytes(16)), sender, method }
}

fn begin_outgoing(id: Id) -> Outgoing {
  // The server may send many requests while it hears nothing, and they have to expire too.
  backlog.expire(Clock.monotonic())

  if not Shared.begin_outgoing(id) { panic("a request of the server's has a new id") }
  Outgoing { id }
}

// What each copy of a request of the server's is, and where it goes.
type Outbound {
  phone: net.Peer,
  id: read Id,
  datagram: [u8],
  outlasts_shutdown: Bool = false,  // Whether a copy that's waiting for room goes on waiting.
}

fn Layer.transmit_until_answered(self, outbound: Outbound) -> Outcome {
  claim never uses Udp except [Layer.transmit]
  claim Shared.finish_outgoing never called
  claim before Layer.transmit(_, sent, now, deadline) {
    sent == outbound and is_copy_on_time(@timers, outbound.id, now, deadline)
  }

  claim before wait_for_answer(_, time) { is_wait_on_time(@timers, time) }
  claim is_true_outcome(@timers, outbound.id, result)

  var schedule = @transmit_first(outbound, Clock.monotonic())
  loop {
    invariant is_up_to_date(schedule, @timers)

    ending = @take_turn(outbound, edit schedule, time => wait_for_answer(outbound.id, time))
    if ending is some(outcome) { return outcome }
  }
}

// Sends the first copy, and returns the schedule for the rest.
fn Layer.transmit_first(self, outbound: Outbound, now: MonotonicTime) -> Schedule {
  deadline = now + @timers.deadline
  Schedule(@timers, @transmit(outbound, now, deadline), deadline)
}

// Does the one thing that's due, and returns the outcome if the request has ended. `wait` waits for
// up to the time that it's given, and has to return as soon as the answer comes.
fn Layer.take_turn(
  self,
  outbound: Outbound,
  edit schedule: Schedule,
  wait: fn(Duration),
) -> Outcome? {
  if Shared.answer(outbound.id) is some(response) { return :answered(response) }
  if tasks.is_canceled() { return :canceled }

  now = Clock.monotonic()
  match schedule.step(now) {
    :wait(time) => wait(time)
    :retransmit => {
      schedule.back_off(@transmit(outbound, now, schedule.deadline))
      events.report(:retransmission, outbound.id, now)
    }
    :give_up if backlog.is_behind(schedule.deadline, now) =>
      backlog.wait_for_sweep(schedule.deadline, now, () => wait(forever))
    :give_up => {
      events.report(:timeout, outbound.id, now)
      return :timed_out
    }
  }

  none
}

// Sends one copy, and returns the time at which the send ended. `now` is what the clock has just
// read.
fn Layer.transmit(
  self,
  outbound: Outbound,
  now: MonotonicTime,
  deadline: MonotonicTime,
) -> MonotonicTime {
  claim Udp.reply.calls.size == 1
  claim before Udp.reply(_, to, bytes) { to == outbound.phone and bytes == outbound.datagram }
  claim last Clock.monotonic returned ended and result == ended
  claim after Udp.reply(_, _, _) returned _ { Clock.monotonic called }

  // A send waits while the socket's buffer is full, which mustn't take it past the deadline.
  if outbound.outlasts_shutdown {
    tasks.uncanceled(
      min(deadline - now, max_response_wait),
      () => send(@socket, outbound.phone, outbound.datagram),
    )
  } else {
    tasks.limit_waits(deadline - now, () => send(@socket, outbound.phone, outbound.datagram))
  }

  Clock.monotonic()
}

fn wait_for_answer(id: Id, time: Duration) {
  _ = state.on_answer(id).wait_until(time, () => Shared.answer(id) is not none)
}
