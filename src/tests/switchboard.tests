// What the sample switchboard answers.
import server/scenarios
import ../main { with_server }
import ./phones { at }
import ./scenes { Case, cancel_request, invite_bob, invite_gets, ring_request }

with scenarios

test "a request gets the call logic's response" {
  with_server((ann, _, _) => {
    expect ann.replies_to("REQUEST b1 ann PING\nhello") == ["RESPONSE b1 ann PING 200\nhello"]
    expect ann.replies_to("REQUEST b2 ann DANCE\n") == ["RESPONSE b2 ann DANCE 501\n"]
  })
}

test "a datagram that isn't a request gets no reply" {
  with_server((_, _, eve) => {
    expect eve.replies_to("hello") == []
    expect eve.replies_to("RESPONSE b1 ann PING 200\n") == []
    expect eve.replies_to("REQUEST b1 eve PING\n{"x".repeat(2000)}") == []
    expect eve.replies_to("REQUEST b1 eve PING\n") == ["RESPONSE b1 eve PING 200\n"]
  })
}

test "a call to nobody is refused" {
  with_server((ann, _, _) => {
    expect ann.replies_to("REQUEST c1 ann INVITE\nbob") == ["RESPONSE c1 ann INVITE 404\n"]
    expect ann.replies_to("REQUEST c2 ann INVITE\n") == ["RESPONSE c2 ann INVITE 400\n"]
  })
}

test "a name may have whitespace around it, and case matters in names and methods" {
  Case {
    ann_sends: [
      (0, "REQUEST c1 ann INVITE\n bob\r\n"),
      (0, "REQUEST c2 ann INVITE\nbob cy"),
      (0, "REQUEST c3 ann INVITE\nBob"),
      (0, "REQUEST c4 ann invite\nbob"),
    ],
    ann_hears: [
      (0, "RESPONSE c1 ann INVITE 100\n"),
      (0, "RESPONSE c2 ann INVITE 400\n"),
      (0, "RESPONSE c3 ann INVITE 404\n"),
      (0, "RESPONSE c4 ann invite 501\n"),
    ],
    bob_hears: at([0], ring_request),
    counts: [],
    end: 50,
  }.check()
}

test "a callee who moves gets new calls at the new address, and the old call stays at the old" {
  Case {
    ann_sends: [(0, invite_bob), (2500, "REQUEST c2 ann INVITE\nbob")],
    bob_sends: at([200], "REQUEST r1 bob REGISTER\n"),
    eve_sends: at([150], "REQUEST r2 bob REGISTER\n"),
    ann_hears: [
      (0, invite_gets("100\n")),
      (1000, invite_gets("408\n")),
      (2500, "RESPONSE c2 ann INVITE 100\n"),
    ],
    bob_hears: at([0, 100], ring_request)
      + at([200], "RESPONSE r1 bob REGISTER 200\n")
      + at([300, 700], ring_request)
      + at([1000, 1100, 1300, 1700], cancel_request),
    eve_hears: [(150, "RESPONSE r2 bob REGISTER 200\n"), (2500, ring_request)],
    counts: ["duplicate_requests 1", "retransmissions 6", "timeouts 2"],
    end: 2550,
  }.check()
}
