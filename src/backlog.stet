// How far the server has got with reading its socket.
//
// After a stall, the clock is past deadlines and expiries that a waiting datagram may have beaten.
// So a time that has passed only counts once a *sweep* has read whatever was waiting by then.
must only panic explicitly

import tasks

// The socket's buffer holds no more than this. Linux makes it at most 2 MiB, and counts each
// datagram as more than 512 bytes.
const max_waiting = 4096

// A longer gap between two datagrams may have been a stall.
const max_gap = 20ms

// A time can fall just after a sweep has begun, so a flood may put it off by two of these.
const max_sweep_time = 400ms

// Wakes the task that reads the socket, if there's a sweep to make or a new expiry to wait for.
pub const reader_needed = tasks.Notify.new()
pub const sweep_ended = tasks.Notify.new()

pub shared port Reading = Backlog {
  start,
  stop,
  heard_until,
  catch_up,
  is_sweeping,
  note_datagram,
  note_empty,
}

default Reading = Backlog {}

// `due` is the earliest deadline or expiry that's waiting for it.
type Sweep { due: MonotonicTime, began: MonotonicTime, datagrams: Size = 0 }

pub type Backlog {
  swept_until: MonotonicTime = MonotonicTime.distant_future(),
  sweep: Sweep? = none,
  last_read: MonotonicTime = MonotonicTime.distant_past(),
  gap_ended: MonotonicTime = MonotonicTime.distant_past(),
}

// There's nothing to wait for except between these two calls, since nobody reads the socket.
pub fn Backlog.start(edit self) { @swept_until = MonotonicTime.distant_past() }
pub fn Backlog.stop(edit self) { @end_sweep(MonotonicTime.distant_future()) }

// The time to compare deadlines and expiries with. What came before it has been read.
pub fn Backlog.heard_until(self, now: MonotonicTime) -> MonotonicTime {
  claim result <= now and result <= @swept_until

  min(@swept_until, now)
}

// Asks for a sweep, since `due` has passed. Ask again if the one in progress ends short of it.
pub fn Backlog.catch_up(edit self, due: MonotonicTime, now: MonotonicTime) {
  claim @swept_until == old @swept_until
  claim @sweep is some(sweep) and sweep.due <= due

  if edit @sweep is some(sweep) {
    sweep.due = min(sweep.due, due)
  } else {
    @sweep = Sweep { due, began: now }
    reader_needed.wake_all()
  }
}

pub fn Backlog.is_sweeping(self) -> Bool { @sweep is not none }

// A flood keeps the socket from emptying, so a sweep also ends once it has read a buffer's worth.
// If the call logic is too slow for that to be soon, it gives up, but never after a stall.
pub fn Backlog.note_datagram(edit self, now: MonotonicTime) {
  // After a stall, no time is reached while the socket may still hold something from before it.
  claim @swept_until == old @swept_until
    or (old @sweep is some(was)
      and @swept_until == was.began
      and (was.datagrams >= 4096 or (@gap_ended <= was.due and now - was.began >= 400ms)))

  if now - @last_read > max_gap { @gap_ended = now }
  @last_read = now

  edit sweep = @sweep else return
  has_stalled = @gap_ended > sweep.due
  if sweep.datagrams >= max_waiting or (not has_stalled and now - sweep.began >= max_sweep_time) {
    @end_sweep(sweep.began)
  } else {
    sweep.datagrams += 1
  }
}

// The socket was found to be empty, after the clock had read `since`.
pub fn Backlog.note_empty(edit self, since: MonotonicTime) { @end_sweep(since) }

fn Backlog.end_sweep(edit self, until: MonotonicTime) {
  @swept_until = until
  @sweep = none
  sweep_ended.wake_all()
}
