// What a RING adds to a plain request: its callee's progress, and its caller's hang-up.
part of layer

// Sees that a callee isn't left ringing, however the task that rang it ends.
unique type Ringing { invite: Id, ring: Ring } cleanup Shared.end_ring(invite, ring)

fn Exchange.ring_until_answered(self, ring: Outbound) -> Outcome {
  claim never uses Udp except [Layer.transmit, Exchange.pass_on]
  claim Shared.finish_outgoing never called
  claim before Layer.transmit(_, sent, now, deadline) {
    sent == ring and is_copy_on_time(@layer.timers, ring.id, now, deadline)
  }

  claim before Exchange.wait_for_callee(_, _, _, time) { is_wait_on_time(@layer.timers, time) }
  claim is_true_outcome(@layer.timers, ring.id, result)

  // Only a RING's own progress is passed on, to its own caller, and so can move its deadline.
  claim before Exchange.pass_on(caller, progress) {
    caller.request.id == @request.id
      and last Shared.progress(ring.id) returned some(latest)
      and latest == progress
  }

  // A RING isn't resent once its INVITE is known to have ended, and that's checked for each copy.
  claim before Layer.transmit {
    after Layer.transmit returned _ { Shared.is_waiting(@request.id) returned true }
      and Shared.is_waiting never returned false
  }

  start = Clock.monotonic()
  var schedule = @layer.transmit_first(ring, start)
  var last_progress: Response? = none
  loop {
    invariant is_up_to_date(schedule, @layer.timers)

    if Shared.progress(ring.id) is some(progress) and progress != last_progress {
      schedule.extend_to(start + @layer.timers.ring_time)
      @pass_on(progress)
      last_progress = progress
    }

    if not Shared.is_waiting(@request.id) { return :canceled }
    ending =
      @layer.take_turn(ring, edit schedule, time => @wait_for_callee(ring.id, last_progress, time))
    if ending is some(outcome) { return outcome }
  }
}

// Waits for the callee's answer, for a change in their progress, or for a hang-up.
fn Exchange.wait_for_callee(self, ring: Id, last_progress: Response?, time: Duration) {
  _ = tasks.cancel_on_wake(
    state.on_response(@request.id),
    () => state.on_answer(ring).wait_until(
      time,
      () => Shared.answer(ring) is not none or Shared.progress(ring) != last_progress,
    ),
  )
}

// Tells the caller of a callee's progress, unless that's what they were last told.
fn Exchange.pass_on(self, progress: Response) {
  claim never uses Udp except [Exchange.respond]
  claim before Exchange.respond(_, response) {
    response == progress
      and last Shared.last_sent(@request.id) returned latest
      and latest != progress
  }

  if Shared.last_sent(@request.id) != progress { _ = @respond(progress) }
}
