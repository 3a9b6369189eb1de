const invite = Id { branch: "b1", sender: "ann", method: "INVITE" }

expect parse("REQUEST b1 ann INVITE\nbob")
  == :request(Request { id: invite, body: copy "bob".bytes })

expect parse("RESPONSE b1 ann INVITE 180\n") == :response(invite, Response { status: 180 })

test "a datagram that breaks the format is refused" {
  datagram = each(
    "",
    "REQUEST b1 ann INVITE",
    "REQUEST b1 ann\n",
    "REQUEST b1  INVITE\n",
    "REQUEST b1 ann INVITE 200\n",
    "REQUEST b1 ann INVITE\r\n",
    "REQUEST b1 änn INVITE\n",
    "request b1 ann INVITE\n",
    "RESPONSE b1 ann INVITE\n",
    "RESPONSE b1 ann INVITE 099\n",
    "RESPONSE b1 ann INVITE 700\n",
    "RESPONSE b1 ann INVITE 0200\n",
    "RESPONSE b1 ann INVITE +20\n",
  )
  expect parse(datagram) is none
}

test "the largest message is accepted, and one more byte isn't" {
  (word, body) = ("w".repeat(64), "b".repeat(1200))
  largest = "RESPONSE {word} {word} {word} 200\n{body}"
  expect largest.size == max_datagram_size and parse(largest) is not none
  expect parse("{largest}b") is none
  expect parse("REQUEST {word}w ann INVITE\n") is none
}

test "a message reads back as it was written" (id: Id, body: Body, status: Status) {
  (request, response) = (Request { id, body }, Response { status, body })
  expect parse(request.encode()) == :request(request)
  expect parse(response.encode(id)) == :response(id, response)
}
