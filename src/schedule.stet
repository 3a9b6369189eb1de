// When a request of the server's is sent again, and when it's abandoned.
must not panic

pub data Timers {
  first_interval: Duration,  // From the first transmission to the second.
  ceiling: Duration,         // The longest interval.
  deadline: Duration,        // From the first transmission until the request is abandoned.
} where 0s < first_interval <= ceiling and deadline > 0s

// The interval that follows a request's nth copy. Each is double the previous one or the ceiling,
// whichever is smaller.
pub spec fn Timers.interval_after(self, n: Int) -> Duration {
  claim 0s < result <= @ceiling

  if n <= 1 { @first_interval } else { min(@interval_after(n - 1) * 2, @ceiling) }
}

// `interval` is the time from the latest transmission to the next.
pub type Schedule {
  pub readonly sent_at: MonotonicTime,
  pub readonly interval: Duration,
  pub readonly ceiling: Duration,
  pub readonly deadline: MonotonicTime,
}
  claim 0s < @interval <= @ceiling
  claim every method { @ceiling == old @ceiling and @deadline == old @deadline }

// Returns the schedule for a request that's first sent at `now`.
pub fn Schedule.new(timers: Timers, now: MonotonicTime) -> Schedule {
  claim result.sent_at == now and result.deadline == now + timers.deadline
  claim result.interval == timers.first_interval and result.ceiling == timers.ceiling

  Schedule {
    sent_at: now,
    interval: timers.first_interval,
    ceiling: timers.ceiling,
    deadline: now + timers.deadline,
  }
}

pub type Step = retransmit | wait(Duration) | give_up

// Says what to do at `now` about a request that has no final response. An interval counts from when
// the latest send really began, so a server that falls behind doesn't catch up with a burst.
pub fn Schedule.step(edit self, now: MonotonicTime) -> Step {
  claim (result is :give_up) == (now >= @deadline)
  claim (result is :retransmit) == (now < @deadline and now - old @sent_at >= old @interval)
  claim if result is :retransmit {
    @sent_at == now and @interval.micros() == min(2 * (old @interval).micros(), @ceiling.micros())
  } else {
    self == old self
  }

  // A wait never spins, and never oversleeps a retransmission or the deadline.
  claim if result is :wait(time) {
    time > 0s and now + time <= @deadline and now + time <= @sent_at + @interval
  }

  if now >= @deadline { return :give_up }
  elapsed = now - @sent_at
  if elapsed < @interval { return :wait(min(@interval - elapsed, @deadline - now)) }
  @sent_at = now
  @interval = min(@interval * 2, @ceiling)
  :retransmit
}
