// The transaction layer, which sits between a UDP socket and the call logic.
import net
import tasks
import ./message { Request, Response }

// A request for the call logic to handle, and where it came from.
type Arrival { request: Request, phone: net.Peer }

// Returns the next request, or `:done` if the task was canceled or the socket failed.
fn next_request(socket: net.Socket) -> tasks.Next<Arrival> {
  var datagram = List<u8>()
  loop {
    datagram.clear()
    phone = match Udp.receive(socket, edit datagram, message.max_datagram_size) {
      :ok(_, sender) => sender
      :refused | :timed_out => return :not_yet
      :closed | :canceled | :malformed => return :done
    }

    // Only requests are answered. Two servers that replied to each other's errors would never stop.
    if message.parse(datagram) is some(:request(request)) { return :ok(Arrival { request, phone }) }
  }
}

// Runs `logic` for each request, in a task of its own, and sends the response that it returns.
// Returns once it's canceled, or if the socket fails.
pub fn serve(socket: net.Socket, logic: concurrent fn(Request) -> Response) {
  tasks.workers<Arrival>(
    limits: tasks.request_limits,
    () => next_request(socket),
    arrival => {
      _ = Udp.reply(socket, arrival.phone, logic(arrival.request).encode(arrival.request.id))
    },
  )
}
