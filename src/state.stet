// The state that the layer's tasks share. It's edited in place, where a panic would end the server.
must not panic

import ./message { Id, Response }
import ./table { HashKey }
import ./transactions { Transactions }

const bucket_count = 100_000

pub shared port Shared = State { expire, admit, record_sent, finish_incoming }

pub type State { incoming: Transactions }

pub fn State.new(key: HashKey, grace: Duration) -> State {
  State { incoming: Transactions(key, bucket_count, grace) }
}

pub fn State.expire(edit self, now: MonotonicTime) { @incoming.expire(now) }

// A duplicate comes with the response to replay, if one has been sent.
pub type Admission = new | duplicate(Response?)

// Decides whether a phone's request goes to the call logic.
pub fn State.admit(edit self, id: Id) -> Admission {
  claim match (old @incoming).get(id) {
    some(known) => result == :duplicate(known.response) and @incoming.get(id) == known
    none => result is :new and @incoming.get(id) is not none
  }

  if @incoming.begin(id) { :new } else { :duplicate(@incoming.get(id)?.response) }
}

// Stores a response that's about to be sent. Returns false if it's too late for another.
pub fn State.record_sent(edit self, id: Id, response: Response) -> Bool {
  claim if result { @incoming.get(id)?.response == response }

  @incoming.record(id, response)
}

pub fn State.finish_incoming(edit self, id: Id, now: MonotonicTime) { @incoming.finish(id, now) }
