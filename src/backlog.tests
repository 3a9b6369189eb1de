// README.md says that the socket holds at most this many datagrams. A sweep takes one more, which
// can't have been waiting when it began, and so shows that the rest have all been read.
const full_buffer = 4096

// A backlog whose sweep has just begun, for a deadline that passed `late` ago. The socket was last
// read `quiet` ago.
fn sweeping(now: MonotonicTime, late: Duration, quiet: Duration) -> Backlog {
  var backlog = Backlog {}
  backlog.start()
  backlog.note_datagram(now - quiet)
  backlog.ask_for_sweep(now - late, now)
  backlog
}

// Reads from a socket that never empties. Returns how many datagrams the sweep took.
fn Backlog.flood(edit self, from: MonotonicTime, each_takes: Duration) -> Int {
  var count = 0
  while @is_sweeping() {
    count += 1
    @note_datagram(from + each_takes * count)
  }

  count
}

type Micros = Int where 0 <= it <= 20_000

test "a flood makes a sweep last under half a second, however slowly it's read" (micros: Micros) {
  now = Clock.monotonic()
  var backlog = sweeping(now, 0s, 0s)
  expect micros * 1us * backlog.flood(now, micros * 1us) < 500ms
  expect backlog.caught_up_to(now + 1h) == now
}

test "after a stall, a sweep reads all that the buffer can hold, however slowly" (micros: Micros) {
  now = Clock.monotonic()
  var backlog = sweeping(now, 1s, 2s)
  expect backlog.flood(now, micros * 1us) == full_buffer + 1
  expect backlog.caught_up_to(now + 1h) == now
}

test "so it does if the stall comes during the sweep, or one of its deadlines was in a stall" {
  now = Clock.monotonic()
  var interrupted = sweeping(now, 0s, 0s)
  expect interrupted.flood(now + 1s, 1ms) == full_buffer + 1

  // This sweep has already read one datagram when the flood begins.
  var joined = sweeping(now, 0s, 2s)
  joined.note_datagram(now)
  joined.ask_for_sweep(now - 1s, now)
  expect joined.flood(now, 1ms) == full_buffer
}

test "a time isn't reached until the socket is found empty after it, unless nobody is reading" {
  now = Clock.monotonic()
  expect Backlog {}.caught_up_to(now) == now

  var backlog = sweeping(now, 1s, 2s)
  expect backlog.caught_up_to(now) < now - 1s
  backlog.note_empty(now)
  expect backlog.caught_up_to(now + 1s) == now and not backlog.is_sweeping()
  backlog.stop()
  expect backlog.caught_up_to(now + 1s) == now + 1s
}
