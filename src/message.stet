// The datagrams of the protocol. Each has one line of words, and after it a body of any bytes:
//
//     REQUEST <branch> <sender> <method>\n<body>
//     RESPONSE <branch> <sender> <method> <status>\n<body>
//
// A response repeats the three words of the request that it answers.
must not panic

pub const max_word_size = 64

// With its first line, a message this large still fits in one packet of 1,500 bytes.
pub const max_body_size = 1200
pub const max_datagram_size = "RESPONSE 200\n".size + 3 * (1 + max_word_size) + max_body_size

// Printable ASCII with no spaces.
pub type Word = Text where 1 <= it.size <= max_word_size and it.bytes.all(b => '!' <= b <= '~')
pub type Body = List<u8> where it.size <= max_body_size

pub type Status = Int where 100 <= it <= 699

// The identity of a transaction.
pub data Id { branch: Word, sender: Word, method: Word }

// The request that has the same branch and sender. That's how a CANCEL names what it ends.
pub fn Id.with_method(self, method: Word) -> Id { Id { ..self, method } }

pub data Request { id: Id, body: Body = [] }
pub data Response { status: Status, body: Body = [] }
pub type Message = request(Request) | response(Id, Response)

// A request may get any number of provisional responses, and then gets one final response.
pub fn Response.is_final(self) -> Bool { @status >= 200 }

// Whether it's worth passing on to a caller. A 100 only says that the request arrived.
pub fn Response.is_progress(self) -> Bool { 101 <= @status <= 199 }

pub type Provisional = Response where not it.is_final()
pub type Final = Response where it.is_final()

// Words have no spaces, so different ids have different texts.
pub fn Id.joined(self) -> Text { "{@branch} {@sender} {@method}" }

pub fn Request.encode(self) -> List<u8> { concat(["REQUEST {@id.joined()}\n", @body]) }

pub fn Response.encode(self, id: Id) -> List<u8> {
  concat(["RESPONSE {id.joined()} {@status}\n", @body])
}

pub fn parse_word(bytes: [u8]) -> Word? { Word.of(try bytes.utf8()) }

fn parse_id(branch: [u8], sender: [u8], method: [u8]) -> Id? {
  Id {
    branch: try parse_word(branch),
    sender: try parse_word(sender),
    method: try parse_word(method),
  }
}

fn parse_status(digits: [u8]) -> Status? {
  if digits.size != 3 { return none }
  Status.of(try digits.parse_digits(10))
}

pub fn parse(datagram: [u8]) -> Message? {
  (line, rest) = datagram.cut('\n')
  body = try Body.of(copy try rest)
  match line.split(' ').list() {
    [kind, branch, sender, method] if kind == "REQUEST" =>
      :request(Request { id: try parse_id(branch, sender, method), body })
    [kind, branch, sender, method, status] if kind == "RESPONSE" => :response(
      try parse_id(branch, sender, method),
      Response { status: try parse_status(status), body },
    )
    else => none
  }
}
