// Stores the responses to the phones' requests, and sends them.
part of layer

// How long a response or a callee's CANCEL may wait for room in the socket's buffer, and so hold up
// a shutdown.
const max_response_wait = 4s

// A datagram that can't be sent is as good as lost, which the protocol already allows for.
fn send(socket: net.Socket, phone: net.Peer, datagram: [u8]) {
  _ = Udp.reply(socket, phone, datagram)
}

// Drops the datagram if the socket's buffer is full. The send runs up to its first wait, and is
// then canceled.
fn send_without_waiting(socket: net.Socket, phone: net.Peer, datagram: [u8]) {
  tasks.cancel_when(() => {}, () => send(socket, phone, datagram))
}

// Stores a response and sends it. Returns false, and does neither, if it's too late for another.
fn respond(socket: net.Socket, phone: net.Peer, id: Id, response: Response) -> Bool {
  // A response is stored before it's sent, so a duplicate can't be given an older one.
  claim before Udp.reply(_, to, bytes) {
    last Shared.record_sent(id, response) returned true
      and to == phone
      and bytes == response.encode(id)
  }

  // And one that's stored is sent.
  claim Shared.record_sent.calls.size == 1 and Shared.record_sent(id, response) returned result
  claim Udp.reply.calls.size == Int(result)

  if not Shared.record_sent(id, response) { return false }

  // The task may have been canceled, by a shutdown or by a time limit in the call logic.
  tasks.uncanceled(max_response_wait, () => {
    if response.is_final() {
      send(socket, phone, response.encode(id))
    } else {
      // If this is waiting for room at a hang-up, it mustn't go out after the 487.
      tasks.cancel_on_wake(state.on_response(id), () => send(socket, phone, response.encode(id)))
    }
  })

  true
}

fn Exchange.respond(self, response: Response) -> Bool {
  claim respond.calls.size == 1 and respond(_, @phone, @request.id, response) returned result

  respond(@layer.socket, @phone, @request.id, response)
}

// Sends the call logic's final response, unless the phone has hung up.
fn Exchange.conclude(self, response: Final) {
  // A hang-up gets 200, or 409 if the table refuses that. Any other response is sent as it is.
  spec hangs_up = @request.id.method == "CANCEL" and response.status == 200
  claim Exchange.respond called
  claim before Exchange.respond(_, sent) {
    if not hangs_up {
      sent == response
    } else if Exchange.respond never called {
      sent == Response { status: 200 }
    } else {
      sent == Response { status: 409 } and last Exchange.respond returned false
    }
  }

  if not calls.is_hang_up(@request.id, response) {
    _ = @respond(response)
  } else if @respond(Response { status: 200 }) {
    events.report(:hangup, @request.id, Clock.monotonic())
  } else {
    _ = @respond(Response { status: 409 })
  }
}
