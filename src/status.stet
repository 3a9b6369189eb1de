// The operators' TCP port. It sends the counts to whoever connects, one to a line, and hangs up.
import error
import net
import server/listener
import ./events { Counts, Event }

const options: listener.Options = listener.Options { files_per_connection: 0, shutdown_timeout: 4s }

fn counts_text() -> Text {
  Event.all.map(event => "{event.count_name} {Counts.total(event)}\n").join("")
}

// Returns at SIGTERM.
pub fn serve(address: net.Address) {
  has_listened = listener.serve(
    address.host,
    address.port,
    options,
    port => Console.line("status on {address.line_with_port(port)}"),
    connection => connection.send(counts_text()),
    (_, _) => {},
  )
  if not has_listened { fail error.other("couldn't open the status port") }
}
