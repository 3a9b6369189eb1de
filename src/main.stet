// Runs the sample switchboard on the transaction layer.
import addr
import cli
import error
import logging
import net
import serving
import tasks
import ./backlog { Reading }
import ./events { Counts, Tally }
import ./layer { Exchange, Layer }
import ./memory
import ./quota { Limit, Limits }
import ./schedule { Timers }
import ./state { Shared, State }
import ./status
import ./switchboard { Directory, Phones }

// A call-signaling server on UDP.
data Options is cli.Cli {
  listen: net.Address,                // where phones send their datagrams
  status: net.Address?,               // where operators read the counts, over TCP
  first_interval: Duration = 500ms,   // how long before a request is first retransmitted
  ceiling: Duration = 4s,             // the longest interval between retransmissions
  deadline: Duration = 32s,           // how long before a request is abandoned
  ring_time: Duration = 120s,         // how long a phone that says it's ringing is rung
  grace: Duration = 32s,              // how long a finished transaction absorbs duplicates
  max_transactions: Limit = 100_000,  // the most requests from phones that the table holds
  max_per_address: Limit = 10_000,    // the most of those from one address
}
  where first_interval > 0s and deadline > 0s and ring_time > 0s and grace > 0s,
    "each time has to be more than 0s",
    first_interval <= ceiling, "--first-interval is above --ceiling"

// Each option reaches the part of the layer that it's named for.
claim before State.with_random_key(grace, limits) {
  any cli.read<Options>(_, _, _, _, _) returned options {
    grace == options.grace
      and limits.total == options.max_transactions
      and limits.per_source == options.max_per_address
  }
}

claim before Layer.transmit_until_answered(server) { are_from_options(server.timers) }
claim before Exchange.ring_until_answered(invite) { are_from_options(invite.layer.timers) }

spec fn are_from_options(timers: Timers) -> Bool {
  any cli.read<Options>(_, _, _, _, _) returned options {
    timers.first_interval == options.first_interval
      and timers.ceiling == options.ceiling
      and timers.deadline == options.deadline
      and timers.ring_time == options.ring_time
  }
}

// There's one table for the whole run.
claim before State.with_random_key(_, _) { State.with_random_key never called }
claim never uses State.new except [State.with_random_key]

// Requests are admitted and responses are stored only where claims say what follows.
claim never uses State.admit except [Layer.next_arrival]
claim never uses State.record_sent except [layer.respond]

// A grace period only starts where claims say that it starts at the clock's reading.
claim never uses State.finish_incoming except [layer.finish_incoming, Layer.receive_request]

// Nothing is expired by a time that's yet to come, or by one that the server hasn't caught up to.
claim before Reading.caught_up_to(now) { Clock.monotonic returned now }
claim before State.expire(_, time) { Reading.caught_up_to returned time }
claim never uses Reading.note_empty except [backlog.read]

// Only its own caller ends a request of the server's.
claim never uses State.finish_outgoing except [Layer.request, Exchange.ring, Layer.cancel_ring]

// Only a RING that has ended leads to a CANCEL, and only the server's loop takes one to send.
claim never uses State.end_ring except [Exchange.ring]
claim never uses State.take_notice except [Layer.serve]
claim never uses layer.send_notice except [Layer.serve]
claim never uses Layer.cancel_ring except [Layer.serve]

// Every datagram leaves through one of five functions, whose claims say what it may be.
claim never uses Udp except [Udp.listen, Udp.receive, Udp.receive_now, Udp.reply]

claim never uses Udp.reply except [
  layer.respond,
  Layer.receive_request,
  Layer.transmit_until_answered,
  Exchange.ring_until_answered,
  layer.send_notice,
]

fn Options.timers(self) -> Timers {
  Timers {
    first_interval: @first_interval,
    ceiling: @ceiling,
    deadline: @deadline,
    ring_time: @ring_time,
  }
}

fn Options.limits(self) -> Limits {
  Limits { total: @max_transactions, per_source: @max_per_address }
}

// The first check avoids making a table that's far too large. The second sees what it really took.
fn Options.new_state(self) -> State {
  if memory.is_enough_for_table(@max_transactions) {
    empty = State.with_random_key(@grace, @limits())
    if memory.is_enough_to_serve() { return empty }
  }

  fail cli.invalid("switchboard", "--max-transactions is too large for the memory limit")
}

// The exit code is 2 for a bad option, and 1 for any other failure.
fn main() {
  options = cli.read<Options>("switchboard")
  log_level = logging.level_setting("LOG_LEVEL") else :info
  _serving = serving.begin()
  empty = options.new_state()
  server = Layer {
    socket: net.listen_udp(options.listen.host, options.listen.port),
    timers: options.timers(),
  }

  port = net.LocalPort.of_socket(server.socket) else panic("a UDP socket has a port")
  Console.line("listening on {options.listen.line_with_port(port)}")
  with Log = logging.JsonLogger.new(min_level: log_level),
      Shared = take empty,
      Counts = Tally {},
      Phones = Directory() {
    warn_if_wildcard(options.listen.host)
    _ = tasks.all(
      () => serve_until_told_to_stop(server),
      () => {
        if options.status is some(address) { status.serve(address) }
      },
    )
  }
}

// The runtime only remembers which address its latest senders wrote to (`stet doc Udp.reply`).
fn warn_if_wildcard(host: Str) {
  if host.is_empty() or addr.parse(host)?.scope() == :unspecified {
    logging.warn(
      "on a host with several addresses, --listen should be the exact one that phones send to"
    )
  }
}

fn serve_until_told_to_stop(server: Layer) {
  tasks.cancel_when(
    () => {
      server.serve(switchboard.handle)
      if not tasks.is_canceled() { fail error.other("the socket failed") }
    },
    () => { _ = Signal.wait_for_term() },
  )
}
