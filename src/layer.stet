// The transaction layer, which sits between a UDP socket and the call logic.
import arrays
import logging
import net
import tasks
import ./message { Final, Id, Provisional, Request, Response }
import ./state { Shared, State }

// A new request, and where it came from.
type Arrival { request: Request, phone: net.Peer }

// What the call logic is given for each new request.
pub type Exchange {
  pub readonly request: Request,
  pub readonly phone: net.Peer,
  socket: read net.Socket,
}

// Returns the value to provide `Shared` with.
pub fn new_state(grace: Duration) -> State {
  key = Random.bytes(16)
  State(arrays.filled_by(at => key[at]), grace)
}

// A datagram that can't be sent is as good as lost, which the protocol already allows for.
fn send(socket: net.Socket, phone: net.Peer, datagram: [u8]) {
  _ = Udp.reply(socket, phone, datagram)
}

fn log_fields(id: Id) -> List<(LogLine, LogLine)> {
  [("branch", "{id.branch}"), ("sender", "{id.sender}"), ("method", "{id.method}")]
}

fn Exchange.respond(self, response: Response) {
  if not Shared.record_sent(@request.id, response) { panic("the final response comes last") }
  send(@socket, @phone, response.encode(@request.id))
}

// Tells the phone that its request is being worked on.
pub fn Exchange.report_progress(self, response: Provisional) { @respond(response) }

// Returns true if the request is new, and otherwise deals with it.
fn receive_request(socket: net.Socket, phone: net.Peer, id: Id) -> Bool {
  claim result == (Shared.admit(id: id) returned :new)

  :duplicate(stored) = Shared.admit(id) else return true
  logging.info("duplicate request absorbed", log_fields(id))
  if stored is some(response) { send(socket, phone, response.encode(id)) }
  false
}

// Deals with datagrams until one is a new request. Returns `:done` if the task was canceled or the
// socket failed.
fn next_arrival(socket: net.Socket) -> tasks.Next<Arrival> {
  // Only a request that the table has just taken as new goes on to the call logic.
  claim if result is :ok(arrival) {
    last Shared.admit(id) returned :new and id == arrival.request.id
  }

  var datagram = List<u8>()
  loop {
    datagram.clear()
    phone = match Udp.receive(socket, edit datagram, message.max_datagram_size) {
      :ok(_, sender) => sender
      :refused | :timed_out => return :not_yet
      :closed | :canceled | :malformed => return :done
    }

    // Only a datagram can tell whether a transaction is still there, so expiry needs no timer.
    Shared.expire(Clock.monotonic())

    // Only requests are answered. Two servers that replied to each other's errors would never stop.
    if message.parse(datagram) is some(:request(request))
        and receive_request(socket, phone, request.id) {
      return :ok(Arrival { request, phone })
    }
  }
}

// A request whose logic panics still gets a final response, so its phone stops resending it.
fn run_logic(exchange: Exchange, logic: concurrent fn(Exchange) -> Final) {
  response = tasks.isolated(limits: tasks.request_limits, () => logic(exchange)) catch stop {
    logging.error(
      "the call logic was stopped",
      log_fields(exchange.request.id) + [("why", "{stop}")],
    )
    Response { status: 500 }
  }

  exchange.respond(response)
  Shared.finish_incoming(exchange.request.id, Clock.monotonic())
}

// Runs `logic` once for each new request, in a task of its own, and sends the response that it
// returns. Returns once it's canceled, or if the socket fails.
pub fn serve(socket: net.Socket, logic: concurrent fn(Exchange) -> Final) {
  // A full pool would stop reading the socket, and so stop absorbing duplicates.
  tasks.workers<Arrival>(
    max_tasks: tasks.unlimited,
    () => next_arrival(socket),
    arrival => run_logic(
      Exchange { request: arrival.request, phone: arrival.phone, socket },
      logic,
    ),
  )
}
