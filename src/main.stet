// Runs the sample switchboard on the transaction layer.
import cli
import error
import net
import serving
import tasks
import ./layer { Layer }
import ./schedule { Timers }
import ./state { Shared }
import ./switchboard { Directory, Phones }

// A call-signaling server on UDP.
data Options is cli.Cli {
  listen: net.Address,               // where phones send their datagrams
  first_interval: Duration = 500ms,  // how long before a request is first retransmitted
  ceiling: Duration = 4s,            // the longest interval between retransmissions
  deadline: Duration = 32s,          // how long before a request is abandoned
  grace: Duration = 32s,             // how long a finished transaction absorbs duplicates
}
  where first_interval > 0s and deadline > 0s and grace > 0s, "each time has to be more than 0s",
    first_interval <= ceiling, "--first-interval is above --ceiling"

// The exit code is 2 for a bad option, and 1 for any other failure.
fn main() {
  options = cli.read<Options>("switchboard")
  _serving = serving.begin()
  server = Layer {
    socket: net.listen_udp(options.listen.host, options.listen.port),
    timers: Timers {
      first_interval: options.first_interval,
      ceiling: options.ceiling,
      deadline: options.deadline,
    },
  }

  Console.line("listening on {options.listen}")
  with Shared = layer.new_state(options.grace), Phones = Directory() {
    serve_until_told_to_stop(server)
  }
}

fn serve_until_told_to_stop(server: Layer) {
  tasks.cancel_when(
    () => {
      server.serve(switchboard.handle)
      if not tasks.is_canceled() { fail error.other("the socket failed") }
    },
    () => { _ = Signal.wait_for_term() },
  )
}
