// Sends the 487s and the CANCELs that the table has queued.
part of layer

// Each notice has a task of its own, so no call waits for one.
fn Layer.deliver_notices(self) {
  tasks.workers<Notice>(max_tasks: tasks.unlimited, next_notice, notice => match notice {
    :cancel(ring) => @cancel_ring(ring)
    :hung_up(_, _) => tasks.uncanceled(max_response_wait, () => send_notice(@socket, notice))
  })
}

fn next_notice() -> tasks.Next<Notice> {
  claim if result is :ok(notice) { Shared.take_notice returned some(notice) }

  loop {
    if tasks.is_canceled() { return :done }
    if Shared.take_notice() is some(notice) { return :ok(notice) }
    if state.notice_added.wait() is not :woke { return :done }
  }
}

fn send_notice(socket: net.Socket, notice: Notice) {
  claim Udp.reply.calls.size == 1
  claim before Udp.reply(_, to, bytes) {
    match notice {
      :cancel(ring) =>
        to == ring.callee and bytes == Request { id: Id { ..ring.id, method: "CANCEL" } }.encode()
      :hung_up(invite, caller) => to == caller and bytes == Response { status: 487 }.encode(invite)
    }
  }

  match notice {
    :cancel(ring) =>
      send(socket, ring.callee, Request { id: ring.id.with_method("CANCEL") }.encode())
    :hung_up(invite, caller) => send(socket, caller, calls.request_terminated.encode(invite))
  }
}

fn Layer.cancel_ring(self, ring: Ring) {
  claim Layer.transmit_until_answered.calls.size == 1
  claim before Layer.transmit_until_answered(_, cancel) {
    cancel.phone == ring.callee
      and cancel.id == Id { ..ring.id, method: "CANCEL" }
      and cancel.datagram == Request { id: cancel.id }.encode()
      and cancel.outlasts_shutdown
      and Shared.begin_outgoing(cancel.id) returned true
      and Shared.finish_outgoing never called
  }

  id = ring.id.with_method("CANCEL")
  _outgoing = begin_outgoing(id)

  // A shutdown mustn't stop a copy, since it may be the only one that the callee gets.
  _ = @transmit_until_answered(Outbound {
    phone: ring.callee,
    id,
    datagram: Request { id }.encode(),
    outlasts_shutdown: true,
  })
}
