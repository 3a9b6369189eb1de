// What the sample switchboard answers.
import server/scenarios
import ../main { with_server }

with scenarios

test "a request gets the call logic's response" {
  with_server((ann, _, _) => {
    expect ann.replies_to("REQUEST b1 ann PING\nhello") == ["RESPONSE b1 ann PING 200\nhello"]
    expect ann.replies_to("REQUEST b2 ann DANCE\n") == ["RESPONSE b2 ann DANCE 501\n"]
  })
}

test "a datagram that isn't a request gets no reply" {
  with_server((_, _, eve) => {
    expect eve.replies_to("hello") == []
    expect eve.replies_to("RESPONSE b1 ann PING 200\n") == []
    expect eve.replies_to("REQUEST b1 eve PING\n{"x".repeat(2000)}") == []
    expect eve.replies_to("REQUEST b1 eve PING\n") == ["RESPONSE b1 eve PING 200\n"]
  })
}

test "a call to nobody is refused" {
  with_server((ann, _, _) => {
    expect ann.replies_to("REQUEST c1 ann INVITE\nbob") == ["RESPONSE c1 ann INVITE 404\n"]
    expect ann.replies_to("REQUEST c2 ann INVITE\n") == ["RESPONSE c2 ann INVITE 400\n"]
  })
}
