// Reads the socket, and catches up with it after a stall.
//
// After a stall, the clock is past deadlines and expiries that a waiting datagram may have beaten.
// So a time that has passed only counts once the server has *caught up* to it:
//
// 1. Whoever finds that a time has passed asks for a *sweep*. The reader does that for an expiry,
//    and a request of the server's does it for its deadline, with `wait_for_sweep`.
// 2. In a sweep, the reader reads without waiting, until the socket is empty or it has read enough.
// 3. Then `Reading.caught_up_to` moves on, and what was due expires or times out.
must only panic explicitly

import net
import tasks
import ./message
import ./state { Shared }
import ./transactions { Transactions }

// The socket's buffer holds no more than this. Linux makes it at most 2 MiB, and counts each
// datagram as more than 512 bytes.
const max_waiting = 4096

// A longer gap between two datagrams may have been a stall.
const max_gap = 20ms

// A time can fall just after a sweep has begun, so a flood may put it off by two of these.
const max_sweep_time = 400ms

// No UDP datagram is larger.
const max_udp_size = 65_535

// Wakes the reader, if there's a sweep to make or a new expiry to wait for.
const reader_needed = tasks.Notify.new()
const sweep_ended = tasks.Notify.new()

// Runs `serve`, which calls `next_datagram` until it's canceled or the socket fails. Its other work
// may go on after either of those, and then has no reader to wait for.
pub fn while_reading(serve: concurrent fn()) {
  Reading.start()
  tasks.cancel_when(serve, () => {
    _ = tasks.sleep(forever)
    Reading.stop()
  })
}

pub data Received { sender: net.Peer, at: MonotonicTime }

// Waits for a datagram, and expires transactions meanwhile. Returns none if the task was canceled
// or the socket failed.
pub fn next_datagram(socket: net.Socket, edit datagram: List<u8>) -> Received? {
  loop {
    datagram.clear()
    next = read(socket, edit datagram)
    if next is :done { return none }

    now = Clock.monotonic()
    if next is :ok(_) { Reading.note_datagram(now) }
    expire(now)
    if next is :ok(sender) { return Received { sender, at: now } }
  }
}

// Reads a datagram, and returns its sender. Without a timer, a datagram that came after an expiry
// would look like one that had waited through a stall, so this also returns when one is due.
fn read(socket: net.Socket, edit datagram: List<u8>) -> tasks.Next<net.Peer> {
  // The socket only counts as empty at a time that was read before it was found to be.
  claim before Reading.note_empty(since) {
    last Udp.receive_now returned :empty and last Clock.monotonic returned now and since == now
  }

  claim before Clock.monotonic { Udp.receive_now never called }

  // After a cancel, expiries no longer wait for the reader, so a resend could be taken as new.
  if tasks.is_canceled() or (Reading.is_sweeping() and not tasks.yield_now()) { return :done }
  (now, expiry) = (Clock.monotonic(), Shared.next_expiry())
  if expiry <= now { Reading.ask_for_sweep(expiry, now) }
  if Reading.is_sweeping() {
    // With a lower limit, a run of datagrams that are over it would pass for an empty socket.
    match Udp.receive_now(socket, edit datagram, max_udp_size) {
      :ok(_, sender) => return :ok(sender)
      :empty => Reading.note_empty(now)
      :refused => {}
      :closed => return socket_failed()
    }
  } else {
    received = tasks.cancel_on_wake(
      reader_needed,
      () => tasks.limit_waits(
        expiry - now,
        () => Udp.receive(socket, edit datagram, message.max_datagram_size),
      ),
    )

    match received {
      :ok(_, sender) => return :ok(sender)
      :refused | :timed_out | :canceled => {}
      :closed | :malformed => return socket_failed()
    }
  }

  if tasks.is_canceled() { :done } else { :not_yet }
}

fn socket_failed() -> tasks.Next<net.Peer> {
  Reading.note_failure()
  :done
}

// Removes the transactions whose grace period is over, unless a resend may be waiting to be read.
pub fn expire(now: MonotonicTime) { Shared.expire(Reading.caught_up_to(now)) }

// The table calls this just before a transaction starts to linger. If others are lingering, they
// expire first, and the reader's timer is already set for one of them.
pub fn announce_expiry(among: Transactions) {
  if not among.has_lingering() { reader_needed.wake_all() }
}

// Whether something that came before a deadline, which has passed, may still be waiting to be read.
pub fn is_behind(deadline: MonotonicTime, now: MonotonicTime) -> Bool {
  Reading.caught_up_to(now) < deadline
}

// Asks for a sweep, and runs `wait` until that ends. It may end short of the deadline, so check
// `is_behind` again.
pub fn wait_for_sweep(deadline: MonotonicTime, now: MonotonicTime, wait: fn()) {
  Reading.ask_for_sweep(deadline, now)
  tasks.cancel_on_wake(sweep_ended, wait)
}

pub shared port Reading = Backlog {
  start,
  stop,
  caught_up_to,
  ask_for_sweep,
  is_sweeping,
  note_datagram,
  note_empty,
  note_failure,
}

default Reading = Backlog {}

// `due` is the earliest deadline or expiry that's waiting for it.
type Sweep { due: MonotonicTime, began: MonotonicTime, datagrams: Size = 0 }

pub type Backlog {
  has_reader: Bool = false,
  swept_until: MonotonicTime = MonotonicTime.distant_past(),
  sweep: Sweep? = none,
  last_read: MonotonicTime = MonotonicTime.distant_past(),
  gap_ended: MonotonicTime = MonotonicTime.distant_past(),
}

pub fn Backlog.start(edit self) { self = Backlog { has_reader: true } }

pub fn Backlog.stop(edit self) {
  @has_reader = false
  @end_sweep(@swept_until)
}

// The time to compare deadlines and expiries with. What came before it has been read, unless
// there's no reader, in which case it never will be.
pub fn Backlog.caught_up_to(self, now: MonotonicTime) -> MonotonicTime {
  claim result <= now and if @has_reader { result <= @swept_until }

  if @has_reader { min(@swept_until, now) } else { now }
}

// Starts a sweep, or joins the one in progress, since `due` has passed.
pub fn Backlog.ask_for_sweep(edit self, due: MonotonicTime, now: MonotonicTime) {
  claim @swept_until == old @swept_until and @has_reader == old @has_reader
  claim @sweep is some(sweep) and sweep.due <= due

  if edit @sweep is some(sweep) {
    sweep.due = min(sweep.due, due)
  } else {
    @sweep = Sweep { due, began: now }
    reader_needed.wake_all()
  }
}

pub fn Backlog.is_sweeping(self) -> Bool { @sweep is not none }

// A flood keeps the socket from emptying, so a sweep also ends with the datagram that follows a
// buffer's worth. If the call logic is too slow for that to be soon, the sweep gives up, but never
// after a stall.
pub fn Backlog.note_datagram(edit self, now: MonotonicTime) {
  // After a stall, no time is reached while the socket may still hold something from before it.
  claim @swept_until == old @swept_until
    or (old @sweep is some(was)
      and @swept_until == was.began
      and (was.datagrams >= 4096 or (@gap_ended <= was.due and now - was.began >= 400ms)))
  claim @has_reader == old @has_reader

  if now - @last_read > max_gap { @gap_ended = now }
  @last_read = now

  edit sweep = @sweep else return
  has_stalled = @gap_ended > sweep.due
  if sweep.datagrams >= max_waiting or (not has_stalled and now - sweep.began >= max_sweep_time) {
    @end_sweep(sweep.began)
  } else {
    sweep.datagrams += 1
  }
}

// The socket was found to be empty, after the clock had read `since`.
pub fn Backlog.note_empty(edit self, since: MonotonicTime) { @end_sweep(since) }

// Nothing more can be read from a socket that has failed.
pub fn Backlog.note_failure(edit self) { @stop() }

fn Backlog.end_sweep(edit self, until: MonotonicTime) {
  @swept_until = until
  @sweep = none
  sweep_ended.wake_all()
}
