// A CANCEL ends its call, even if it comes first. limits.tests has hang-ups on a full server.
import server/scenarios { checkpoint }
import ../events { Counts }
import ../layer { Handled, with_layer }
import ../main { with_server }
import ./phones { Phone, at }
import ./scenes {
  Case, cancel_gets, cancel_request, hang_up, invite_bob, invite_gets, ring_bob, ring_gets,
  ring_request,
}

test "a hang-up ends the call at once, even if the callee picks up just after it" with scenarios {
  too_late = at([240], ring_gets("180\n")) + at([250], ring_gets("200\n"))
  Case {
    ann_sends: at([0], invite_bob) + at([200, 700], hang_up) + at([700], invite_bob),
    bob_sends: each([], too_late) + at([600], "RESPONSE <B> ann CANCEL 200\n"),
    ann_hears: at([0], invite_gets("100\n"))
      + at([200, 700], cancel_gets("200\n"))
      + at([200, 700], invite_gets("487\n")),
    bob_hears: at([0, 100], ring_request) + at([200, 300, 500], cancel_request),
    counts: ["duplicate_requests 2", "retransmissions 3", "hangups 1"],
  }.check()
}

test "a hang-up may come from any address and have any body, and is logged like a duplicate"
    with scenarios {
  with_server((ann, bob, eve) => {
    since = checkpoint()
    _ = ring_bob(ann, bob)
    expect eve.replies_to("{hang_up}private") == [cancel_gets("200\n")]
    expect ann.listen_for(100ms) == [invite_gets("487\n")] and eve.listen_for(100ms) == []
    [line] =
      since.log_lines().filter(each => each.contains("call hung up"))[..] else panic("not once")
    expect line.contains(`"level":"info"`) and line.contains(`"branch":"c1","sender":"ann"`)
    expect not since.was_logged("private")
  })
}

test "a hang-up with another sender or branch leaves a call alone" with scenarios {
  Case {
    ann_sends: [
      (0, invite_bob),
      (200, "REQUEST c1 eve CANCEL\n"),
      (200, "REQUEST c9 ann CANCEL\n"),
    ],
    bob_sends: at([400], ring_gets("486\n")),
    ann_hears: [
      (0, invite_gets("100\n")),
      (200, "RESPONSE c1 eve CANCEL 200\n"),
      (200, "RESPONSE c9 ann CANCEL 200\n"),
      (400, invite_gets("486\n")),
    ],
    bob_hears: at([0, 100, 300], ring_request),
    counts: ["retransmissions 2", "hangups 2"],
  }.check()
}

test "call logic can refuse a hang-up, and the INVITE then gets its own response" with layer {
  with_layer(() => {
    phone = Phone()
    expect phone.ask("REQUEST b1 eve CANCEL\n") == "RESPONSE b1 eve CANCEL 403\n"
    expect phone.ask("REQUEST b1 eve INVITE\n") == "RESPONSE b1 eve INVITE 200\nrun 1"
  })

  expect Counts.total(:hangup) == 0
}

test "an INVITE that its hang-up overtook rings nobody, until that has expired" with scenarios {
  arrival = each(0, 500)
  Case {
    ann_sends: [
      (0, hang_up),
      (0, "REQUEST c2 ann CANCEL\n"),
      (arrival, "REQUEST c1 ann INVITE\n{each("bob", "nobody", "")}"),
      (2500, "REQUEST c2 ann INVITE\nbob"),
    ],
    ann_hears: [
      (0, cancel_gets("200\n")),
      (0, "RESPONSE c2 ann CANCEL 200\n"),
      (arrival, invite_gets("487\n")),
      (2500, "RESPONSE c2 ann INVITE 100\n"),
    ],
    bob_hears: at([2500], ring_request),
    counts: ["hangups 2"],
    end: 2550,
  }.check()
}

test "a hang-up and the INVITE that it overtook each reach the call logic once" with layer {
  with_layer(() => {
    phone = Phone()
    for _ in 0..2 {
      expect phone.ask("REQUEST b1 ann CANCEL\n") == "RESPONSE b1 ann CANCEL 200\n"
      expect phone.ask("REQUEST b1 ann INVITE\n") == "RESPONSE b1 ann INVITE 487\n"
    }

    expect phone.listen().is_empty()
  })

  expect Handled.size() == 2 and Counts.total(:hangup) == 1
}

test "a hang-up that came too late doesn't stop a later INVITE with the same branch"
    with scenarios {
  Case {
    ann_sends: [(0, "REQUEST c1 ann INVITE\nnobody"), (1500, hang_up), (2500, invite_bob)],
    ann_hears: [
      (0, invite_gets("404\n")),
      (1500, cancel_gets("409\n")),
      (2500, invite_gets("100\n")),
    ],
    bob_hears: at([2500], ring_request),
    counts: [],
    end: 2550,
  }.check()
}
