// Sends a request of the server's, and resends it until it's answered or its deadline passes.
part of layer

// Finishes a transaction of the server's, however its task ends.
unique type Outgoing { id: Id } cleanup finish_outgoing(id)

fn finish_outgoing(id: Id) { Shared.finish_outgoing(id, Clock.monotonic()) }

fn new_id(sender: Word, method: Word) -> Id {
  Id { branch: codec.hex(Random.bytes(16)), sender, method }
}

fn begin_outgoing(id: Id) -> Outgoing {
  // The server may send many requests while it hears nothing, and they have to expire too.
  backlog.expire(Clock.monotonic())

  if not Shared.begin_outgoing(id) { panic("a request of the server's has a new id") }
  Outgoing { id }
}

// Why the server is sending a request. A RING comes with the INVITE that it's for.
type Purpose = plain | ring(read Exchange) | cancel

// Sends one copy of a request of the server's, and returns the time at which the send ended. `now`
// is what the clock has just read.
fn Layer.transmit(
  self,
  phone: net.Peer,
  datagram: [u8],
  now: MonotonicTime,
  deadline: MonotonicTime,
  purpose: Purpose,
) -> MonotonicTime {
  claim Udp.reply.calls.size == 1
  claim before Udp.reply(_, to, bytes) { to == phone and bytes == datagram }
  claim last Clock.monotonic returned ended and result == ended
  claim after Udp.reply(_, _, _) returned _ { Clock.monotonic called }

  // A send waits while the socket's buffer is full, which mustn't take it past the deadline.
  if purpose is :cancel {
    // A shutdown mustn't stop this, since it may be the only copy that the callee gets.
    tasks.uncanceled(min(deadline - now, max_response_wait), () => send(@socket, phone, datagram))
  } else {
    tasks.limit_waits(deadline - now, () => send(@socket, phone, datagram))
  }

  Clock.monotonic()
}

// A RING's wait also ends at a hang-up, or if its progress is no longer what was last `seen`.
fn wait_for_answer(id: Id, time: Duration, purpose: Purpose, seen: Response?) {
  news = state.on_answer(id)
  _ = if purpose is :ring(invite) {
    tasks.cancel_on_wake(
      state.on_response(invite.request.id),
      () => news.wait_until(
        time,
        () => Shared.answer(id) is not none or Shared.progress(id) != seen,
      ),
    )
  } else {
    news.wait_until(time, () => Shared.answer(id) is not none)
  }
}

// Tells the caller of a callee's progress, unless that's what they were last told.
fn Exchange.pass_on(self, progress: Response) {
  claim never uses Udp except [Exchange.respond]
  claim before Exchange.respond(_, response) {
    response == progress
      and last Shared.last_sent(@request.id) returned latest
      and latest != progress
  }

  if Shared.last_sent(@request.id) != progress { _ = @respond(progress) }
}

// A request's deadline counts from the clock's first reading, just before its first copy.
spec fn deadline_in_force(timers: Timers) -> MonotonicTime {
  start = Clock.monotonic.calls.first()?.result else MonotonicTime.distant_past()
  is_ringing = Exchange.pass_on called
  start + if is_ringing { max(timers.deadline, timers.ring_time) } else { timers.deadline }
}

// These claims don't mention the Schedule. They compare the copies that are really sent with the
// timers, so they also hold the loop to following it.
fn Layer.transmit_until_answered(
  self,
  phone: net.Peer,
  id: Id,
  datagram: [u8],
  purpose: Purpose,
) -> Outcome {
  claim never uses Udp except [Layer.transmit, Exchange.pass_on]
  claim Shared.finish_outgoing never called
  claim before Layer.transmit(_, to, bytes) { to == phone and bytes == datagram }
  claim before Layer.transmit(now: now) { last Clock.monotonic returned reading and now == reading }

  // Only a RING's own progress is passed on, to its own caller, and so can move its deadline.
  claim before Exchange.pass_on(caller, progress) {
    purpose is :ring(invite)
      and caller.request.id == invite.request.id
      and last Shared.progress(id) returned some(latest)
      and latest == progress
  }

  // A RING isn't resent once its INVITE is known to have ended, and that's checked for each copy.
  claim before Layer.transmit {
    if purpose is :ring(invite) {
      after Layer.transmit returned _ { Shared.is_waiting(invite.request.id) returned true }
        and Shared.is_waiting never returned false
    }
  }

  // The first copy sets the deadline. No other is sent after that, or once the answer is known.
  claim before Layer.transmit(now: now, deadline: deadline) {
    deadline == deadline_in_force(@timers)
      and if Layer.transmit never called {
        deadline == now + @timers.deadline
      } else {
        now < deadline and last Shared.answer(id) returned none
      }
  }

  // No copy is sent before its interval is over, which counts from the end of the previous send.
  claim before Layer.transmit(now: now) {
    Layer.transmit never called
      or (last Layer.transmit returned previous
        and now - previous >= @timers.interval_after(Layer.transmit.calls.size))
  }

  // No wait is set to run past the next copy or the deadline. After that, it only waits while
  // something that came in time may be unread.
  claim before wait_for_answer(_, time) {
    last Clock.monotonic returned now
      and if now < deadline_in_force(@timers) {
        last Layer.transmit returned previous
          and now + time <= previous + @timers.interval_after(Layer.transmit.calls.size)
          and now + time <= deadline_in_force(@timers)
      } else {
        last Reading.caught_up_to returned until and until < deadline_in_force(@timers)
      }
  }

  // The caller isn't told of a timeout early, or given any answer but this request's.
  claim if result is :timed_out {
    Layer.transmit called
      and last Clock.monotonic returned now
      and now >= deadline_in_force(@timers)
  }

  // Nor while its answer may be waiting to be read.
  claim if result is :timed_out {
    last Reading.caught_up_to returned until
      and until >= deadline_in_force(@timers)
      and last Shared.answer(id) returned none
  }

  claim if result is :answered(response) {
    last Shared.answer(id) returned some(answer) and answer == response
  }

  start = Clock.monotonic()
  give_up_at = start + @timers.deadline
  var schedule =
    Schedule(@timers, @transmit(phone, datagram, start, give_up_at, purpose), give_up_at)
  var seen: Response? = none
  loop {
    invariant schedule.interval == @timers.interval_after(Layer.transmit.calls.size)
    invariant last Layer.transmit returned sent_at and sent_at == schedule.sent_at
    invariant schedule.deadline == deadline_in_force(@timers)

    if purpose is :ring(invite) and Shared.progress(id) is some(progress) and progress != seen {
      schedule.extend_to(start + @timers.ring_time)
      invite.pass_on(progress)
      seen = progress
    }

    if purpose is :ring(invite) and not Shared.is_waiting(invite.request.id) { return :canceled }
    if Shared.answer(id) is some(response) { return :answered(response) }
    if tasks.is_canceled() { return :canceled }
    now = Clock.monotonic()
    match schedule.step(now) {
      :retransmit => {
        schedule.back_off(@transmit(phone, datagram, now, schedule.deadline, purpose))
        events.report(:retransmission, id, now)
      }
      :wait(time) => wait_for_answer(id, time, purpose, seen)
      :give_up if backlog.is_behind(schedule.deadline, now) => backlog.wait_for_sweep(
        schedule.deadline,
        now,
        () => wait_for_answer(id, forever, purpose, seen),
      )
      :give_up => {
        events.report(:timeout, id, now)
        return :timed_out
      }
    }
  }
}
