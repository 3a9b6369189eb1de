// Runs the sample switchboard on the transaction layer.
import cli
import error
import net
import serving
import tasks
import ./layer
import ./state { Shared }
import ./switchboard

// A call-signaling server on UDP.
data Options is cli.Cli {
  listen: net.Address,    // where phones send their datagrams
  grace: Duration = 32s,  // how long a finished transaction absorbs duplicates
} where grace > 0s, "--grace has to be more than 0s"

// The exit code is 2 for a bad option, and 1 for any other failure.
fn main() {
  options = cli.read<Options>("switchboard")
  _serving = serving.begin()
  socket = net.listen_udp(options.listen.host, options.listen.port)
  Console.line("listening on {options.listen}")
  with Shared = layer.new_state(options.grace) { serve_until_told_to_stop(socket) }
}

fn serve_until_told_to_stop(socket: net.Socket) {
  tasks.cancel_when(
    () => {
      layer.serve(socket, switchboard.handle)
      if not tasks.is_canceled() { fail error.other("the socket failed") }
    },
    () => { _ = Signal.wait_for_term() },
  )
}
