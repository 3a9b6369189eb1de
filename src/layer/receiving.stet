// Takes each datagram to the table, and runs the call logic for each new request.
part of layer

// A new request, and where it came from. Its transaction finishes however its task ends.
unique type Arrival { request: Request, phone: net.Peer, socket: net.SocketId }
  cleanup finish_incoming(socket, phone, request)

fn finish_incoming(socket: net.Socket, phone: net.Peer, request: Request) {
  // The grace period starts now, and not at some earlier time.
  claim before Shared.finish_incoming(id, now) {
    id == request.id and last Clock.monotonic returned reading and now == reading
  }

  claim Shared.finish_incoming called

  // This does nothing unless the task was stopped before its final response.
  _ = respond(socket, phone, request.id, Response { status: 500 })
  Shared.finish_incoming(request.id, Clock.monotonic())
}

fn Layer.handle_requests(self, logic: concurrent fn(Exchange) -> Final) {
  // A full pool would stop reading the socket, and so stop absorbing duplicates.
  tasks.workers<Arrival>(
    max_tasks: tasks.unlimited,
    () => @next_arrival(),
    arrival => {
      claim run_logic.calls.size == 1 except [logic]

      run_logic(Exchange { request: arrival.request, phone: arrival.phone, layer: self }, logic)
    },
  )
}

// Deals with datagrams until one is a new request. Returns `:done` if the task was canceled or the
// socket failed.
fn Layer.next_arrival(self) -> tasks.Next<Arrival> {
  // Only a request that the table has just taken as new goes on to the call logic.
  claim if result is :ok(arrival) {
    last Shared.admit(id: id) returned :new and id == arrival.request.id
  }

  // What's due has just been expired, so a request is never taken for a duplicate of that.
  claim before Shared.admit(_, _, _, _) {
    last Clock.monotonic returned now
      and last Reading.caught_up_to(now) returned caught_up
      and last Shared.expire(caught_up) returned _
  }

  // And none that it takes as new is left behind.
  claim Shared.admit.calls.count(call => call.result == :new) == Int(result is :ok(_))

  var datagram = List<u8>()
  loop {
    Received { sender: phone, at: now } =
      backlog.next_datagram(@socket, edit datagram) else return :done

    // Only requests are answered. Two servers that replied to each other's errors would never stop.
    match message.parse(datagram) {
      some(:request(request)) => {
        if @receive_request(phone, request.id, now) {
          return :ok(Arrival { request, phone, socket: @socket.id() })
        }
      }
      some(:response(id, response)) => receive_response(id, response, now)
      none => {}
    }
  }
}

// Returns true if the request is new, and otherwise deals with it.
fn Layer.receive_request(self, phone: net.Peer, id: Id, now: MonotonicTime) -> Bool {
  claim result == (Shared.admit(id: id) returned :new)
  claim before Shared.admit(phone: from) { from == phone }

  // All that's sent here is a duplicate's stored response, or the first 487 of an INVITE that found
  // no room. Either goes to the address that this copy came from.
  claim before Udp.reply(_, to, bytes) {
    last Shared.admit(id: id) returned admission and to == phone and match admission {
      :duplicate(some(stored)) => bytes == stored.encode(id)
      :ended_without_room => bytes == Response { status: 487 }.encode(id)
      else => false
    }
  }

  claim after Shared.admit(_, _, _, _) returned :duplicate(some(_)) { Udp.reply called }

  // An INVITE that gets no task is still sent its 487, and its grace period starts now.
  claim after Shared.admit(_, _, _, _) returned :ended_without_room {
    Udp.reply called and Shared.finish_incoming(id) called
  }

  claim before Shared.finish_incoming(finished, at) {
    finished == id
      and last Shared.admit(id: id) returned :ended_without_room
      and last Clock.monotonic returned reading
      and at == reading
  }

  endpoint = phone.endpoint() else panic("a UDP datagram has a sender")
  match Shared.admit(id, quota.source_of(endpoint.address), memory.is_enough_for_request(), phone) {
    :new => return true
    :duplicate(stored) => {
      events.report(:duplicate_request, id, now)

      // Nothing is read until this returns, so a wait here could make an answered call time out.
      if stored is some(response) { send_without_waiting(@socket, phone, response.encode(id)) }
    }

    // There may be no memory for a task, so this can't wait either.
    :ended_without_room => {
      Shared.finish_incoming(id, Clock.monotonic())
      send_without_waiting(@socket, phone, calls.request_terminated.encode(id))
    }

    // A refusal that isn't stored could reach the phone after a resend had been admitted, and
    // contradict the real response. So say nothing, and let the phone resend.
    :no_room => events.report(:dropped_request, id, now)
  }

  false
}

fn receive_response(id: Id, response: Response, now: MonotonicTime) {
  if Shared.record_received(id, response) is :duplicate {
    events.report(:duplicate_response, id, now)
  }
}

// A request whose logic panics still gets a final response, so its phone stops resending it.
fn run_logic(exchange: Exchange, logic: concurrent fn(Exchange) -> Final) {
  if exchange.request.id.method == "INVITE" { wait_for_earlier_cancel(exchange.request.id) }

  response = tasks.isolated(limits: tasks.request_limits, () => logic(exchange)) catch stop {
    logging.error(
      "the call logic was stopped",
      events.log_fields(exchange.request.id) + [("why", "{stop}")],
    )
    Response { status: 500 }
  }

  exchange.conclude(response)
}

// An INVITE that's right behind its CANCEL mustn't ring anyone while that's being decided.
fn wait_for_earlier_cancel(invite: Id) {
  cancel = invite.with_method("CANCEL")
  _ = state.on_response(cancel).wait_until(forever, () => not Shared.is_waiting(cancel))
}
