// When a request of the server's is sent again, and when it's abandoned.
must not panic

pub data Timers {
  first_interval: Duration,  // From the first transmission to the second.
  ceiling: Duration,         // The longest interval.
  deadline: Duration,        // From the first transmission until the request is abandoned.
  ring_time: Duration,       // The same for a RING whose callee says that it's ringing, if longer.
} where 0s < first_interval <= ceiling and deadline > 0s and ring_time > 0s

// The interval that follows a request's nth copy. Each is double the previous one or the ceiling,
// whichever is smaller.
pub spec fn Timers.interval_after(self, n: Int) -> Duration {
  claim 0s < result <= @ceiling

  if n <= 1 { @first_interval } else { min(@interval_after(n - 1) * 2, @ceiling) }
}

// `interval` is the time from the latest transmission to the next. It counts from `sent_at`, when
// that send ended, so a server that's held up doesn't catch up with a burst.
pub type Schedule {
  pub readonly sent_at: MonotonicTime,
  pub readonly interval: Duration,
  pub readonly ceiling: Duration,
  pub readonly deadline: MonotonicTime,
}
  claim 0s < @interval <= @ceiling
  claim every method { @ceiling == old @ceiling }
  claim every method except [extend_to] { @deadline == old @deadline }

// Returns the schedule for a request whose first copy has been sent.
pub fn Schedule.new(timers: Timers, sent_at: MonotonicTime, deadline: MonotonicTime) -> Schedule {
  claim result.sent_at == sent_at and result.deadline == deadline
  claim result.interval == timers.first_interval and result.ceiling == timers.ceiling

  Schedule { sent_at, interval: timers.first_interval, ceiling: timers.ceiling, deadline }
}

// Moves the deadline, if this one is later.
pub fn Schedule.extend_to(edit self, deadline: MonotonicTime) {
  claim @deadline == max(old @deadline, deadline)
  claim @sent_at == old @sent_at and @interval == old @interval

  @deadline = max(@deadline, deadline)
}

pub type Step = retransmit | wait(Duration) | give_up

// Says what to do at `now` about a request that has no final response.
pub fn Schedule.step(self, now: MonotonicTime) -> Step {
  claim (result is :give_up) == (now >= @deadline)
  claim (result is :retransmit) == (now < @deadline and now - @sent_at >= @interval)

  // A wait never spins, and never oversleeps a retransmission or the deadline.
  claim if result is :wait(time) {
    time > 0s and now + time <= @deadline and now + time <= @sent_at + @interval
  }

  if now >= @deadline { return :give_up }
  elapsed = now - @sent_at
  if elapsed < @interval { return :wait(min(@interval - elapsed, @deadline - now)) }
  :retransmit
}

// Starts the next interval, after a retransmission.
pub fn Schedule.back_off(edit self, sent_at: MonotonicTime) {
  claim @sent_at == sent_at
  claim @interval.micros() == min(2 * (old @interval).micros(), @ceiling.micros())

  @sent_at = sent_at
  @interval = min(@interval * 2, @ceiling)
}
