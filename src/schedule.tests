// Follows a schedule to its end. Returns the milliseconds at which the request is sent again, and
// the one at which it's abandoned.
fn timetable(first_interval: Duration, ceiling: Duration, deadline: Duration) -> (List<Int>, Int) {
  start = Clock.monotonic()
  var schedule =
    Schedule(Timers { first_interval, ceiling, deadline, ring_time: 1h }, start, start + deadline)
  var now = start, times = List<Int>()
  loop {
    match schedule.step(now) {
      :retransmit => {
        times.push((now - start).ms())
        schedule.back_off(now)
      }
      :wait(time) => now += time
      :give_up => return (times, (now - start).ms())
    }
  }
}

test "intervals double up to the ceiling" {
  expect timetable(500ms, 4s, 20s) == ([500, 1500, 3500, 7500, 11_500, 15_500, 19_500], 20_000)
  expect timetable(300ms, 1s, 3s) == ([300, 900, 1900, 2900], 3000)
  expect timetable(1s, 1s, 3500ms) == ([1000, 2000, 3000], 3500)
}

test "nothing is sent at the deadline or after it" {
  expect timetable(1s, 4s, 3s) == ([1000], 3000)
  expect timetable(1s, 4s, 100ms) == ([], 100)
}

test "a server that falls behind sends one retransmission, or none if it has missed the deadline" {
  start = Clock.monotonic()
  timers = Timers { first_interval: 1s, ceiling: 8s, deadline: 30s, ring_time: 1h }
  var schedule = Schedule(timers, start, start + timers.deadline)
  expect schedule.step(start + 20s) == :retransmit
  schedule.back_off(start + 20s)
  expect schedule.step(start + 20s) == :wait(2s)
  expect schedule.step(start + 31s) == :give_up
}

test "timers that never run out don't overflow" {
  start = Clock.monotonic()
  timers = Timers { first_interval: 1h, ceiling: forever, deadline: forever, ring_time: forever }
  var schedule = Schedule(timers, start, start + timers.deadline)
  expect schedule.step(start + 1h) == :retransmit
  schedule.back_off(start + 1h)
  expect schedule.step(start + 1h) == :wait(2h)
}
