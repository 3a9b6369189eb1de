// The state that the layer's tasks share. It's edited in place, where a panic would end the server.
must only panic explicitly

import net
import tasks
import ./backlog
import ./calls { Answer, Notice, Ring }
import ./message { Id, Response }
import ./quota { Limits, Quota, Source }
import ./table { HashKey }
import ./transactions { Standing, Transaction, Transactions }

const answer_arrived = tasks.Notify.new()
const response_stored = tasks.Notify.new()
pub const notice_added = tasks.Notify.new()

pub shared port Shared = State {
  expire,
  next_expiry,
  in_progress,
  lingering_cancels,
  admit,
  record_sent,
  last_sent,
  is_waiting,
  finish_incoming,
  begin_outgoing,
  record_received,
  progress,
  answer,
  finish_outgoing,
  end_ring,
  take_notice,
}

// The two directions are kept apart, so a phone's request can't take the id of one of the server's.
pub type State {
  incoming: Transactions,
  outgoing: Transactions,
  quota: Quota,
  uncounted: Size = 0,  // How many of the phones' requests have no place in the quota.
  notices: Deque<Notice> = Deque(),
  cancels_in_progress: Size = 0,  // The server's own, which may outlast their INVITEs.
}
  // Only a CANCEL or an INVITE that has 487 can be without a place, and the table holds no more
  // other requests than the limits allow.
  claim every id: Id {
    if @incoming.get(id) is some(known) {
      match known.standing {
        :counted(_) => true
        :cancel_of_waiting_call => id.method == "CANCEL"
        :invite_without_room => id.method == "INVITE" and known.response?.status == 487
        :sent_by_server => false
      }
    }
  }

  claim @counted() <= @quota.limits.total
  claim every source: Source { @incoming.count_from(source) <= @quota.limits.per_source }

  // Each that counts has one place, and nothing else has any, so none is lost or shared.
  claim @quota.total == @counted() and @uncounted == @incoming.count_from(none)
  claim every source: Source { @quota.held_by(source) == @incoming.count_from(source) }

  // Only an expiry forgets a phone's request, and its final response never changes.
  claim every method except [expire] {
    every id: Id {
      if (old @incoming).get(id) is some(was) {
        @incoming.get(id) is some(known)
          and (was.final_response() is none or known.response == was.response)
      }
    }
  }

  // While a CANCEL that was answered 200 is in the table, its INVITE is absent or has 487.
  claim every cancel: Id {
    if cancel.method == "CANCEL" and @incoming.get(cancel)?.response?.status == 200 {
      if @incoming.get(cancel.with_method("INVITE")) is some(invite) {
        invite.response == Response { status: 487 }
      }
    }
  }

  // What a duplicate is given changes only when a new response is stored.
  claim every method except [expire, admit, record_sent] {
    every id: Id {
      @incoming.get(id)?.response == (old @incoming).get(id)?.response
    }
  }

  // No callee's answer is still being kept once the INVITE has ended.
  claim every id: Id {
    if id.method == "INVITE" and @incoming.get(id) is some(known) and not known.answers.is_empty() {
      known.final_response() is none
    }
  }

  // Only these methods, whose claims say how, add or remove a notice or a kept answer.
  claim every method except [admit, record_sent, end_ring, take_notice] {
    @notices.items() == (old @notices).items()
  }

  claim every method except [expire, record_sent, end_ring] {
    every id: Id {
      if (old @incoming).get(id) is some(was) { @incoming.get(id)?.answers == was.answers }
    }
  }

  // Only a phone's response answers a request of the server's.
  claim every method except [expire, record_received] {
    every id: Id { @answer(id) == (old self).answer(id) }
  }

  // Nothing that a phone asks for can disturb a request of the server's, even one with the same id.
  claim every method except [expire, begin_outgoing, record_received, finish_outgoing] {
    every id: Id { @outgoing.get(id) == (old @outgoing).get(id) }
  }

  // Only finishing starts a grace period, and nothing shortens it.
  claim every method except [expire, finish_incoming] {
    every id: Id {
      @incoming.get(id)?.expires == (old @incoming).get(id)?.expires
    }
  }

  // The settings never change.
  claim every method {
    @incoming.grace == (old @incoming).grace
      and @incoming.secret_key() == (old @incoming).secret_key()
      and @outgoing.secret_key() == (old @outgoing).secret_key()
      and @quota.limits == (old @quota).limits
  }

// How many of the phones' requests count toward the limits.
spec fn State.counted(self) -> Int { @incoming.size() - @incoming.count_from(none) }

pub spec fn State.has_key(self, key: [u8]) -> Bool {
  @incoming.secret_key()[..] == key and @outgoing.secret_key()[..] == key
}

// The state at a start, which has these settings and no transactions.
pub spec fn State.is_new(self, grace: Duration, limits: Limits) -> Bool {
  @incoming.grace == grace
    and @outgoing.grace == grace
    and @quota.limits == limits
    and @quota.total == 0
    and every id: Id { @incoming.get(id) is none and @outgoing.get(id) is none }
}

pub fn State.new(key: HashKey, grace: Duration, limits: Limits) -> State {
  claim result.is_new(grace, limits) and result.has_key(key)

  State {
    incoming: Transactions(key, limits.total, grace),
    outgoing: Transactions(key, limits.total, grace),
    quota: Quota(limits),
  }
}

// Returns the value to provide `Shared` with.
pub fn State.with_random_key(grace: Duration, limits: Limits) -> State {
  claim result.is_new(grace, limits)

  // Every byte of the key is random, so a peer can't try all the keys.
  claim any Random.bytes(size) returned drawn { size == 16 and result.has_key(drawn) }

  var key = [u8(0); 16]
  for at, byte in Random.bytes(key.size) { key[at] = byte }
  State(key, grace, limits)
}

pub fn State.expire(edit self, now: MonotonicTime) {
  claim transactions.keeps_unexpired(old @incoming, @incoming, now)
  claim transactions.keeps_unexpired(old @outgoing, @outgoing, now)
  claim if (old @incoming).is_in_order() { @incoming.has_none_overdue(now) }
  claim if (old @outgoing).is_in_order() { @outgoing.has_none_overdue(now) }

  freed = @incoming.expire(now)
  for at, source in freed {
    invariant @quota.total + @uncounted == @incoming.size() + freed.size - at
    invariant @uncounted == @incoming.count_from(none) + freed[at..].count(each => each == none)
    invariant every holder: Source {
      @quota.held_by(holder)
        == @incoming.count_from(holder) + freed[at..].count(each => each == holder)
    }

    match source {
      some(holder) => @quota.release(holder)
      none => @uncounted -= 1
    }
  }

  _ = @outgoing.expire(now)
}

pub fn State.next_expiry(self) -> MonotonicTime {
  min(@incoming.next_expiry(), @outgoing.next_expiry())
}

// How many requests need a task: the phones' that the call logic is working on, and the server's
// CANCELs.
pub fn State.in_progress(self) -> Int {
  @quota.total + @uncounted - @incoming.lingering_count() + @cancels_in_progress
}

// How many of the phones' CANCELs are finished, and still in the table.
pub fn State.lingering_cancels(self) -> Size { @incoming.lingering_cancels }

spec fn State.has_room(self, source: Source) -> Bool {
  @counted() < @quota.limits.total and @incoming.count_from(source) < @quota.limits.per_source
}

// Only a request that's `:new` goes to the call logic. A duplicate comes with the response to
// replay, if one has been sent. `:ended_without_room` is an overtaken INVITE that has its 487 but
// no place.
pub type Admission = new | duplicate(Response?) | ended_without_room | no_room

// Whether this is an INVITE whose hang-up has overtaken it: its CANCEL is in the table, with 200.
fn is_overtaken(incoming: Transactions, id: Id) -> Bool {
  claim result
    == (id.method == "INVITE"
      and incoming.get(Id { ..id, method: "CANCEL" })?.response is some(sent)
      and sent.status == 200)

  id.method == "INVITE" and incoming.get(id.with_method("CANCEL"))?.response?.status == 200
}

// Whether this is a CANCEL for a call that's still waiting, which needs no room. Only one id names
// each call, so any more CANCELs for it are duplicates.
fn State.cancels_waiting_call(self, id: Id) -> Bool {
  claim result
    == (id.method == "CANCEL"
      and @incoming.get(Id { ..id, method: "INVITE" }) is some(invite)
      and invite.is_waiting())

  id.method == "CANCEL" and @is_waiting(id.with_method("INVITE"))
}

// Decides whether a phone's request goes to the call logic, and files it if it's taken. An INVITE
// whose hang-up overtook it is filed with its 487.
pub fn State.admit(
  edit self,
  id: Id,
  source: Source,
  has_memory: Bool,
  phone: net.Peer,
) -> Admission {
  claim match (old @incoming).get(id) {
    some(known) => result == :duplicate(known.response) and @incoming.get(id) == known
    none if (old self).cancels_waiting_call(id) => result is :new
      and @incoming.get(id) == Transaction { standing: :cancel_of_waiting_call, phone }
    none if has_memory and (old self).has_room(source) => result is :new
      and @incoming.get(id) == Transaction {
        standing: :counted(source),
        phone,
        response: if is_overtaken(old @incoming, id) { Response { status: 487 } } else { none },
      }
    none if is_overtaken(old @incoming, id) => result is :ended_without_room
      and @incoming.get(id)
        == Transaction { standing: :invite_without_room, phone, response: Response { status: 487 } }
    none => result is :no_room and @incoming.get(id) is none
  }

  // The caller of a waiting call is never ignored, and their hang-up takes nobody's room.
  claim if id.method == "CANCEL" and (old self).is_waiting(Id { ..id, method: "INVITE" }) {
    result is not :no_room
      and every anyone: Source { @has_room(anyone) == (old self).has_room(anyone) }
  }

  // A caller who was told that they'd hung up isn't left resending the call, which could then ring.
  claim if id.method == "INVITE"
      and (old @incoming).get(Id { ..id, method: "CANCEL" })?.response?.status == 200 {
    result is not :no_room and @incoming.get(id)?.response == Response { status: 487 }
  }

  // No request makes room for another.
  claim every anyone: Source { (old self).has_room(anyone) or not @has_room(anyone) }

  // Nothing is evicted to make room, since a duplicate of it would then reach the call logic.
  claim every other: Id {
    other == id or @incoming.get(other) == (old @incoming).get(other)
  }

  claim @notices.items()
    == (old @notices).items()
      + if result is :new and is_overtaken(old @incoming, id) {
        [Notice.hung_up(id, phone)]
      } else {
        []
      }

  if @incoming.get(id) is some(known) { return :duplicate(known.response) }
  is_hung_up = is_overtaken(@incoming, id)
  standing: Standing = if @cancels_waiting_call(id) {
    :cancel_of_waiting_call
  } else if has_memory and @quota.reserve(source) {
    :counted(source)
  } else if is_hung_up {
    :invite_without_room
  } else {
    return :no_room
  }

  _ = @incoming.begin(id, standing, phone)
  if standing is not :counted(_) { @uncounted += 1 }
  if not is_hung_up { return :new }

  // A notice takes a task, so a 487 that found no room is left for the reader to send.
  _ = @incoming.record(id, calls.request_terminated)
  if standing is :invite_without_room { return :ended_without_room }
  add_notices(edit @notices, [:hung_up(id, phone)])
  :new
}

spec fn hang_up_notice(invite: Id, phone: net.Peer?) -> [Notice] {
  if phone is some(caller) { [Notice.hung_up(invite, caller)] } else { [] }
}

// Stores a response that's about to be sent. Returns false if it's too late for another, or if it
// would hang up an INVITE that has already ended.
pub fn State.record_sent(edit self, id: Id, response: Response) -> Bool {
  spec invite = id.with_method("INVITE")
  spec hangs_up = id.method == "CANCEL" and response.status == 200
  spec has_invite = (old @incoming).get(invite) is not none
  claim result
    == ((old self).is_waiting(id)
      and not (hangs_up and has_invite and not (old self).is_waiting(invite)))
  claim @incoming.get(id)?.response
    == if result { response } else { (old @incoming).get(id)?.response }
  claim every other: Id {
    other == id
      or (result and hangs_up and other == invite)
      or @incoming.get(other) == (old @incoming).get(other)
  }

  // When an INVITE ends, each callee whose answer was kept is owed a CANCEL, unless it's this one.
  claim @notices.items()
    == (old @notices).items() + match (old @incoming).get(invite) {
      some(was) if result and hangs_up =>
        calls.cancels_for(was.answers, Response { status: 487 }) + hang_up_notice(invite, was.phone)
      some(was) if result and id == invite and response.status >= 200 =>
        calls.cancels_for(was.answers, response)
      else => []
    }

  claim if not result or response.status < 200 {
    @incoming.get(id)?.answers == (old @incoming).get(id)?.answers
  }

  if calls.is_hang_up(id, response)
      and @incoming.get(id) is some(cancel)
      and not cancel.has_ended() {
    call = id.with_method("INVITE")
    if @incoming.get(call) is some(known) and known.has_ended() { return false }
    hang_up(edit @incoming, edit @notices, call)
  }

  store(edit @incoming, edit @notices, id, response)
}

// Stores a response, unless it's too late. If that ends an INVITE, its callees' answers are
// settled.
fn store(
  edit incoming: Transactions,
  edit notices: Deque<Notice>,
  id: Id,
  response: Response,
) -> Bool {
  if not incoming.record(id, response) { return false }
  if id.method == "INVITE" or id.method == "CANCEL" { on_response(id).wake_all() }
  if id.method == "INVITE" and response.is_final() {
    add_notices(edit notices, calls.cancels_for(incoming.replace_answers(id, []), response))
  }

  true
}

// Ends an INVITE with 487, if it's waiting. A notice sends that, since its call logic may be busy.
fn hang_up(edit incoming: Transactions, edit notices: Deque<Notice>, invite: Id) {
  if store(edit incoming, edit notices, invite, calls.request_terminated)
      and incoming.get(invite)?.phone is some(caller) {
    add_notices(edit notices, [:hung_up(invite, caller)])
  }
}

// Wakes the tasks that are watching this INVITE or CANCEL, when a response to it is stored. A peer
// could make two keys collide, so a wake proves nothing.
pub fn on_response(id: Id) -> tasks.Notify { response_stored.derive_from_text(id.joined()) }

// Whether a phone's request is in the table, and has no final response yet.
pub fn State.is_waiting(self, id: Id) -> Bool {
  claim result == (@incoming.get(id) is some(known) and known.is_waiting())
  claim if result { (@incoming.get(id)?.response?.status else 100) < 200 }

  @incoming.get(id) is some(known) and not known.has_ended()
}

pub fn State.last_sent(self, id: Id) -> Response? { @incoming.get(id)?.response }

pub fn State.finish_incoming(edit self, id: Id, now: MonotonicTime) {
  claim @incoming.get(id) == match (old @incoming).get(id) {
    some(was) if was.expires is none => Transaction { ..was, expires: now + @incoming.grace }
    unchanged => unchanged
  }

  claim every other: Id {
    other == id or @incoming.get(other) == (old @incoming).get(other)
  }

  backlog.announce_expiry(@incoming)
  @incoming.finish(id, now)
}

pub fn State.begin_outgoing(edit self, id: Id) -> Bool {
  claim if result { @outgoing.get(id) is some(begun) and begun.is_waiting() }
  claim every other: Id {
    other == id or @outgoing.get(other) == (old @outgoing).get(other)
  }

  if not @outgoing.begin(id, :sent_by_server) { return false }
  if id.method == "CANCEL" { @cancels_in_progress += 1 }
  true
}

// Wakes the task that's waiting for the answer to this request of the server's.
pub fn on_answer(id: Id) -> tasks.Notify { answer_arrived.derive_from_text(id.branch) }

// A response is ignored if it's a 100, if its request ended without an answer, or if nobody asked.
pub type Receipt = accepted | duplicate | ignored

pub fn State.record_received(edit self, id: Id, response: Response) -> Receipt {
  claim if result is :accepted {
    @outgoing.get(id)?.response == response
      and @answer(id) == if response.status >= 200 { response } else { none }
  }

  // Unless it's a 100, a response to a request that's waiting is taken, and it answers no other.
  claim (result is :accepted)
    == (response.status != 100 and (old @outgoing).get(id) is some(was) and was.is_waiting())
  claim every other: Id { other == id or @answer(other) == (old self).answer(other) }

  // Any other response leaves every request as it was, so one that's waiting goes on waiting.
  claim every each: Id {
    (result is :accepted and each == id) or @outgoing.get(each) == (old @outgoing).get(each)
  }

  // The first final response stands.
  claim if (old self).answer(id) is some(first) { result is :duplicate and @answer(id) == first }

  if @answer(id) is not none { return :duplicate }
  if response.status == 100 or not @outgoing.record(id, response) { return :ignored }
  on_answer(id).wake_all()
  :accepted
}

// The latest response to a request of the server's, if that's from 101 to 199.
pub fn State.progress(self, id: Id) -> Response? {
  claim result == match @outgoing.get(id)?.response {
    some(latest) if 101 <= latest.status <= 199 => latest
    else => none
  }

  latest = try @outgoing.get(id)?.response
  if latest.is_progress() { latest } else { none }
}

// The final response to a request of the server's.
pub fn State.answer(self, id: Id) -> Response? { @outgoing.get(id)?.final_response() }

pub fn State.finish_outgoing(edit self, id: Id, now: MonotonicTime) {
  claim every other: Id {
    other == id or @outgoing.get(other) == (old @outgoing).get(other)
  }

  if id.method == "CANCEL" and @outgoing.get(id) is some(cancel) and cancel.expires is none {
    @cancels_in_progress =
      Size.of(@cancels_in_progress - 1) else panic("it was counted as it began")
  }

  backlog.announce_expiry(@outgoing)
  @outgoing.finish(id, now)
}

// Deals with the callee of a RING that's no longer being sent. An answer that could still reach the
// caller is kept until the INVITE ends. Any other callee is sent CANCEL.
pub fn State.end_ring(edit self, invite: Id, ring: Ring) {
  claim if (old self).answer(ring.id) is some(response) and (old self).is_waiting(invite) {
    @notices.items() == (old @notices).items()
      and (old @incoming).get(invite) is some(was)
      and @incoming.get(invite)
        == Transaction { ..was, answers: was.answers + [Answer { ring, response }] }
  } else {
    @notices.items() == (old @notices).items() + [Notice.cancel(ring)]
      and @incoming.get(invite) == (old @incoming).get(invite)
  }

  claim every other: Id {
    other == invite or @incoming.get(other) == (old @incoming).get(other)
  }

  if @answer(ring.id) is some(response)
      and @incoming.get(invite) is some(call)
      and not call.has_ended() {
    _ = @incoming.replace_answers(invite, call.answers + [Answer { ring, response }])
  } else {
    add_notices(edit @notices, [:cancel(ring)])
  }
}

fn add_notices(edit notices: Deque<Notice>, added: [Notice]) {
  claim notices.items() == (old notices).items() + added

  for notice in added {
    notices.push_back(notice)
    notice_added.wake_all()
  }
}

pub fn State.take_notice(edit self) -> Notice? {
  claim match result {
    some(notice) => (old @notices).items() == [notice] + @notices.items()
    none => (old @notices).is_empty() and @notices.is_empty()
  }

  @notices.pop_front()
}
