// The server resends its own request until it's answered or its deadline passes.
import tasks
import test_peers { Event }
import server/scenarios { wait }
import ../events { Counts }
import ../layer { grace, new_layer, table_of, with_layer }
import ../main { with_server }
import ../message
import ../state { Shared }
import ./phones { Phone, at, later, response_to }
import ./scenes {
  Case, cancel_request, invite_bob, invite_gets, read_counts, ring_bob, ring_request,
}

test "a request with no final response is resent on time, and then its caller hears it timed out"
    with layer {
  with_layer(() => {
    phone = Phone()
    question = phone.ask("REQUEST b1 ann ASK\n")
    if each(false, true) { phone.send(response_to(question, 180)) }

    copies = [500, 1500, 3500, 7500, 11_500].map(at_ms => Event { at_ms, text: question })
    ending = Event { at_ms: 15_000, text: "RESPONSE b1 ann ASK 200\ntimed out" }
    expect test_peers.describe_differences(copies + [ending], phone.listen(), 0, []) == ""
  })
}

test "a call to a phone that never answers ends with 408, by the timers that the flags set"
    with scenarios {
  copies = [0, 1000, 3000, 6000, 9000]
  Case {
    timers: ["--first-interval", "1s", "--ceiling", "3s", "--deadline", "10s"],
    ann_sends: at([0], invite_bob),
    ann_hears: [(0, invite_gets("100\n")), (10_000, invite_gets("408\n"))],
    bob_hears: at(copies, ring_request) + later(at(copies, cancel_request), 10_000),
    counts: ["retransmissions 8", "timeouts 2"],
    end: 90_000,
  }.check()
}

test "without flags, a request is resent after 500 ms, then at most 4 s apart, for 32 s"
    with scenarios {
  copies = [0, 500, 1500, 3500, 7500, 11_500, 15_500, 19_500, 23_500, 27_500, 31_500]
  Case {
    timers: [],
    ann_sends: at([0], invite_bob),
    ann_hears: [(0, invite_gets("100\n")), (32_000, invite_gets("408\n"))],
    bob_hears: at(copies, ring_request) + later(at(copies, cancel_request), 32_000),
    counts: ["retransmissions 20", "timeouts 2"],
    end: 130_000,
  }.check()
}

test "the first final response stops the retransmissions, and later ones are absorbed" with layer {
  with_layer(() => {
    phone = Phone()
    question = phone.ask("REQUEST b1 ann ASK\n")
    expect phone.receive(1s) == question
    for status in [486, 486, 200] { phone.send(response_to(question, status)) }
    expect phone.receive() == "RESPONSE b1 ann ASK 200\nanswered 486"
    expect phone.listen().is_empty()
  })

  expect Counts.total(:retransmission) == 1 and Counts.total(:duplicate_response) == 2
}

test "a repeated response is absorbed until its transaction expires" with scenarios {
  with_server(["--grace", "5s"], (ann, bob, _) => {
    answer = "RESPONSE {ring_bob(ann, bob)} ann RING 200\n"
    for _ in 0..3 {
      expect bob.replies_to(answer) == []
      wait(3s)
    }

    expect read_counts().has("duplicate_responses 1")
  })
}

test "only a response with all of a request's id answers it" with layer {
  with_layer(() => {
    phone = Phone()
    question = phone.ask("REQUEST b1 ann ASK\n")
    for (word, other) in [("REQUEST ", "REQUEST 0"), ("server", "eve"), ("QUESTION", "OTHER")] {
      phone.send(response_to(question.replace(word, other), 200))
    }

    // The server's own request, sent back to it, is a new one from the phone.
    expect phone.ask(question).ends_with(" server QUESTION 200\nrun 1")
    expect phone.receive(1s) == question

    // And the server's is still waiting for its answer.
    phone.send(response_to(question, 486))
    expect phone.receive() == "RESPONSE b1 ann ASK 200\nanswered 486"
  })
}

test "a response that comes after the deadline changes nothing" with layer {
  with_layer(() => {
    phone = Phone()
    question = phone.ask("REQUEST b1 ann ASK\n")
    for _ in 0..5 { expect phone.receive(5s) == question }
    expect phone.receive(5s) == "RESPONSE b1 ann ASK 200\ntimed out"
    phone.send(response_to(question, 200))
    expect phone.ask("REQUEST b1 ann ASK\n") == "RESPONSE b1 ann ASK 200\ntimed out"
    expect phone.listen().is_empty()
  })
}

test "a request isn't resent once its caller has stopped waiting" with layer {
  with_layer(() => {
    phone = Phone()
    question = phone.ask("REQUEST b1 ann HURRY\n")
    expect phone.listen().map(event => event.text)
      == [question, "RESPONSE b1 ann HURRY 200\ncanceled"]
  })
}

test "the server's own requests expire even if no datagram arrives" with layer {
  server = new_layer()
  phone = Phone()
  peer = phone.as_seen_by(server.socket)
  with Shared = table_of(1) {
    expect server.request(peer, "server", "QUESTION") == :timed_out
    some(:request(first)) = message.parse(phone.receive()) else panic("that isn't a request")
    expect not Shared.begin_outgoing(first.id)

    _ = tasks.sleep(grace)
    expect server.request(peer, "server", "QUESTION") == :timed_out
    expect Shared.begin_outgoing(first.id)
  }
}
