// A callee's progress goes to the caller, and gives the call longer to ring.
import server/scenarios
import ./phones { Timeline, at }
import ./scenes {
  Case, cancel_gets, cancel_request, hang_up, invite_bob, invite_gets, ring_gets, ring_request,
  short_timers,
}

with scenarios

test "a caller hears the ringing once, and the callee may pick up after the usual deadline" {
  Case {
    ann_sends: at([0, 500], invite_bob) + at([2100], hang_up) + at([2200], invite_bob),
    bob_sends: at([2000], ring_gets("200\nhi")),
    ring_reply: ring_gets("180\ntone"),
    ann_hears: at([0], invite_gets("100\n"))
      + at([0, 500], invite_gets("180\ntone"))
      + at([2000, 2200], invite_gets("200\nhi"))
      + at([2100], cancel_gets("409\n")),
    bob_hears: at([0, 100, 300, 700, 1100, 1500, 1900], ring_request),
    counts: ["duplicate_requests 2", "retransmissions 6"],
  }.check()
}

test "a call that rings is given up after --ring-time" {
  Case {
    ann_sends: at([0], invite_bob),
    bob_sends: at([10], ring_gets("180\n")),
    ann_hears: [
      (0, invite_gets("100\n")),
      (10, invite_gets("180\n")),
      (3000, invite_gets("408\n")),
    ],
    bob_hears: at([0, 100, 300, 700, 1100, 1500, 1900, 2300, 2700], ring_request)
      + at([3000, 3100, 3300, 3700], cancel_request),
    counts: ["retransmissions 11", "timeouts 2"],
  }.check()
}

test "a callee's 100 isn't passed on, and doesn't move the deadline" {
  Case {
    ann_sends: at([0], invite_bob),
    bob_sends: at([10], ring_gets("100\nwait")),
    ann_hears: [(0, invite_gets("100\n")), (1000, invite_gets("408\n"))],
    bob_hears: at([0, 100, 300, 700], ring_request) + at([1000, 1100, 1300, 1700], cancel_request),
    counts: ["retransmissions 6", "timeouts 2"],
  }.check()
}

test "a --ring-time that's shorter than --deadline doesn't cut a call short" {
  Case {
    timers: short_timers(ring_time: "500ms"),
    ann_sends: at([0], invite_bob),
    bob_sends: at([10], ring_gets("180\n")),
    ann_hears: [
      (0, invite_gets("100\n")),
      (10, invite_gets("180\n")),
      (1000, invite_gets("408\n")),
    ],
    bob_hears: at([0, 100, 300, 700], ring_request) + at([1000, 1100, 1300, 1700], cancel_request),
    counts: ["retransmissions 6", "timeouts 2"],
  }.check()
}

test "each change of progress is passed on, and the ring time counts from the first RING" {
  changes: Timeline = [(990, "101\n"), (1200, "199\na"), (1400, "199\nb"), (2900, "101\n")]
  repeats: Timeline = [(1600, "100\n"), (1800, "199\nb")]
  Case {
    ann_sends: at([0], invite_bob),
    bob_sends: (changes + repeats).sorted().map(((time, ending)) => (time, ring_gets(ending))),
    ann_hears: at([0], invite_gets("100\n"))
      + changes.map(((time, ending)) => (time, invite_gets(ending)))
      + at([3000], invite_gets("408\n")),
    bob_hears: at([0, 100, 300, 700, 1100, 1500, 1900, 2300, 2700], ring_request)
      + at([3000, 3100, 3300, 3700], cancel_request),
    counts: ["retransmissions 11", "timeouts 2"],
  }.check()
}

test "the callee's CANCEL has a deadline that never moves, and doesn't put off the INVITE's expiry" {
  Case {
    timers: short_timers(grace: "200ms"),
    ann_sends: at([0, 1150], invite_bob) + at([1250], "REQUEST c1 ann INVITE\nnobody"),
    bob_sends: at([1050], "RESPONSE <B> ann CANCEL 180\n") + at([1060], ring_gets("200\n")),
    ann_hears: at([0], invite_gets("100\n"))
      + at([1000, 1150], invite_gets("408\n"))
      + at([1250], invite_gets("404\n")),
    bob_hears: at([0, 100, 300, 700], ring_request) + at([1000, 1100, 1300, 1700], cancel_request),
    counts: ["duplicate_requests 1", "retransmissions 6", "timeouts 2"],
  }.check()
}
