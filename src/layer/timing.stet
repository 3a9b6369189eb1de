// The rules on timing that both loops claim: the plain one in resending.stet, and a RING's in
// ringing.stet. They compare the copies that are really sent with the timers, and don't mention the
// Schedule, so they also hold each loop to following it.
part of layer

// A request's deadline counts from the clock's first reading, just before its first copy.
spec fn deadline_in_force(timers: Timers) -> MonotonicTime {
  start = Clock.monotonic.calls.first()?.result else MonotonicTime.distant_past()
  is_ringing = Exchange.pass_on called
  start + if is_ringing { max(timers.deadline, timers.ring_time) } else { timers.deadline }
}

// The first copy sets the deadline. No other is sent after that, or once the answer is known, or
// before its interval is over, which counts from the end of the previous send.
spec fn is_copy_on_time(
  timers: Timers,
  id: Id,
  now: MonotonicTime,
  deadline: MonotonicTime,
) -> Bool {
  (last Clock.monotonic returned reading and now == reading)
    and deadline == deadline_in_force(timers)
    and if Layer.transmit never called {
      deadline == now + timers.deadline
    } else {
      now < deadline
        and last Shared.answer(id) returned none
        and last Layer.transmit returned previous
        and now - previous >= timers.interval_after(Layer.transmit.calls.size)
    }
}

// No wait is set to run past the next copy or the deadline. After that, it only waits while
// something that came in time may be unread.
spec fn is_wait_on_time(timers: Timers, time: Duration) -> Bool {
  last Clock.monotonic returned now
    and if now < deadline_in_force(timers) {
      last Layer.transmit returned previous
        and now + time <= previous + timers.interval_after(Layer.transmit.calls.size)
        and now + time <= deadline_in_force(timers)
    } else {
      last Reading.caught_up_to returned until and until < deadline_in_force(timers)
    }
}

// The caller isn't given any answer but this request's. They aren't told of a timeout early, or
// while the answer may be waiting to be read.
spec fn is_true_outcome(timers: Timers, id: Id, outcome: Outcome) -> Bool {
  match outcome {
    :answered(response) => last Shared.answer(id) returned some(answer) and answer == response
    :timed_out => Layer.transmit called
      and last Clock.monotonic returned now
      and now >= deadline_in_force(timers)
      and last Reading.caught_up_to returned until
      and until >= deadline_in_force(timers)
      and last Shared.answer(id) returned none
    :canceled => true
  }
}

// This is each loop's invariant, from which the rules above follow.
spec fn is_up_to_date(schedule: Schedule, timers: Timers) -> Bool {
  schedule.interval == timers.interval_after(Layer.transmit.calls.size)
    and schedule.deadline == deadline_in_force(timers)
    and last Layer.transmit returned sent_at
    and sent_at == schedule.sent_at
}
