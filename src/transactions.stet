// The transactions that go in one direction, and the rules for how each one changes.
must not panic

import addr
import net
import ./calls { Answer }
import ./message { Id, Response }
import ./table { BucketCount, HashKey, Table }

// Why a transaction is in the table. Only a counted one has a place under the limits.
pub type Standing =
  | counted(addr.Net)       // A phone's request, which has one of this source's places.
  | cancel_of_waiting_call  // A phone's CANCEL, which came while its INVITE was waiting.
  | invite_without_room     // A phone's INVITE, which came behind its hang-up and found no room.
  | sent_by_server

// Whose place it has, if it has one.
pub fn Standing.source(self) -> addr.Net? {
  if self is :counted(source) { source } else { none }
}

pub data Transaction {
  standing: Standing,
  phone: net.Peer? = none,         // Where its responses go, except for replays.
  response: Response? = none,      // The latest one, which may be provisional.
  expires: MonotonicTime? = none,  // It's none until the transaction is finished.
  answers: List<Answer> = [],      // What an INVITE's callees have answered, until it ends.
}

pub fn Transaction.final_response(self) -> read Response? {
  claim result == if @response is some(latest) and latest.status >= 200 { @response } else { none }

  response = try @response
  if response.is_final() { response } else { none }
}

pub spec fn Transaction.is_waiting(self) -> Bool { @expires is none and @final_response() is none }

pub fn Transaction.has_ended(self) -> Bool {
  claim result == not @is_waiting()

  @is_finished() or @final_response() is not none
}

fn Transaction.is_finished(self) -> Bool { @expires is not none }

fn Transaction.has_expired(self, now: MonotonicTime) -> Bool {
  @expires is some(expires) and expires <= now
}

// All of them linger for the same time, so `lingering` is in the order that they'll expire.
pub type Transactions {
  table: Table<Transaction>,
  lingering: Deque<Id> = Deque(),
  pub readonly lingering_cancels: Size = 0,
  pub readonly grace: Duration,
}
  claim @lingering_cancels == @lingering.items().count(id => id.method == "CANCEL")
  claim every i in 0..@lingering.size { @table.get(@lingering.items()[i])?.expires is not none }
  claim every id: Id {
    @table.get(id)?.expires is none or @lingering.items().has(id)
  }
  claim every j in 0..@lingering.size {
    every i in 0..j { @lingering.items()[i] != @lingering.items()[j] }
  }

  claim every method {
    @grace == old @grace and @secret_key() == (old self).secret_key()
  }

  claim every method except [finish] {
    if (old self).is_in_order() { @is_in_order() }
  }

  claim every method except [begin, expire] {
    @size() == (old self).size()
      and every source: addr.Net? { @count_from(source) == (old self).count_from(source) }
  }

pub spec fn Transactions.secret_key(self) -> HashKey { @table.secret_key() }

pub spec fn Transactions.expiry(self, id: Id) -> MonotonicTime {
  @get(id)?.expires else MonotonicTime.distant_past()
}

// This holds for as long as the clock doesn't go backward.
pub spec fn Transactions.is_in_order(self) -> Bool {
  every j in 0..@lingering.size {
    every i in 0..j {
      @expiry(@lingering.items()[i]) <= @expiry(@lingering.items()[j])
    }
  }
}

pub spec fn Transactions.size(self) -> Int { size_of(@table) }

// How many have one of this source's places, or with none, how many have no place.
pub spec fn Transactions.count_from(self, source: addr.Net?) -> Int {
  count_of_source(@table, source)
}

pub fn Transactions.new(key: HashKey, bucket_count: BucketCount, grace: Duration) -> Transactions {
  claim result.grace == grace and result.secret_key() == key
  claim every id: Id { result.get(id) is none }
  claim result.is_in_order()
  claim result.size() == 0 and every source: addr.Net? { result.count_from(source) == 0 }

  Transactions { table: Table.new(key, bucket_count), grace }
}

pub fn Transactions.get(self, id: Id) -> read Transaction? { @table.get(id) }

pub fn Transactions.lingering_count(self) -> Size { @lingering.size }
pub fn Transactions.has_lingering(self) -> Bool { not @lingering.is_empty() }

pub fn Transactions.next_expiry(self) -> MonotonicTime {
  oldest = @lingering.first() else return MonotonicTime.distant_future()
  @get(oldest)?.expires else panic("whatever lingers is finished")
}

// Returns false, and changes nothing, if there's already a transaction with this id.
pub fn Transactions.begin(edit self, id: Id, standing: Standing, phone: net.Peer? = none) -> Bool {
  claim result == ((old self).get(id) is none)
  claim @get(id) == if result { Transaction { standing, phone } } else { (old self).get(id) }
  claim every other: Id { other == id or @get(other) == (old self).get(other) }
  claim @size() == (old self).size() + Int(result)
  claim every each: addr.Net? {
    @count_from(each) == (old self).count_from(each) + Int(result and each == standing.source())
  }

  if @get(id) is not none { return false }
  @table.put(id, Transaction { standing, phone })
  true
}

// Makes `response` the latest one. Returns false, and changes nothing, unless the transaction is
// still waiting for its final response.
pub fn Transactions.record(edit self, id: Id, response: Response) -> Bool {
  claim result == ((old self).get(id) is some(was) and was.is_waiting())
  claim @get(id) == match (old self).get(id) {
    some(was) if result => Transaction { ..was, response }
    unchanged => unchanged
  }

  claim every other: Id { other == id or @get(other) == (old self).get(other) }

  transaction = @get(id) else return false
  if transaction.has_ended() { return false }
  @table.put(id, Transaction { ..transaction, response })
  true
}

// Replaces a transaction's answers, and returns the ones that it had.
pub fn Transactions.replace_answers(edit self, id: Id, answers: List<Answer>) -> List<Answer> {
  claim match (old self).get(id) {
    some(was) => result == was.answers and @get(id) == Transaction { ..was, answers }
    none => result.is_empty() and @get(id) is none
  }

  claim every other: Id { other == id or @get(other) == (old self).get(other) }

  transaction = @get(id) else return []
  earlier = copy transaction.answers
  if earlier != answers { @table.put(id, Transaction { ..transaction, answers }) }
  earlier
}

// Starts a transaction's grace period. Calling it again changes nothing.
pub fn Transactions.finish(edit self, id: Id, now: MonotonicTime) {
  claim @get(id) == match (old self).get(id) {
    some(was) if was.expires is none => Transaction { ..was, expires: now + @grace }
    unchanged => unchanged
  }

  claim every other: Id { other == id or @get(other) == (old self).get(other) }
  claim if (old self).is_in_order()
      and every other: Id { (old self).expiry(other) <= now + @grace } {
    @is_in_order()
  }

  transaction = @get(id) else return
  if transaction.is_finished() { return }
  @table.put(id, Transaction { ..transaction, expires: now + @grace })
  @lingering.push_back(id)
  if id.method == "CANCEL" { @lingering_cancels += 1 }
}

// Removes the transactions whose grace period is over, and returns whose place each one had.
pub fn Transactions.expire(edit self, now: MonotonicTime) -> List<addr.Net?> {
  claim keeps_unexpired(old self, self, now)
  claim if @lingering.first() is some(id) { @get(id)?.expires is some(expires) and now < expires }
  claim if (old self).is_in_order() { @has_none_overdue(now) }
  claim lists_removed(result, old self, self)

  var sources = List<addr.Net?>()
  while @lingering.first() is some(id) {
    invariant keeps_unexpired(old self, self, now)
    invariant if (old self).is_in_order() { @is_in_order() }

    // A source is listed as its transaction goes, which is how each place gets back to the quota.
    invariant lists_removed(sources, old self, self)

    oldest = @table.get(id) else panic("whatever lingers is in the table")
    if not oldest.has_expired(now) { break }
    sources.push(oldest.standing.source())
    if id.method == "CANCEL" { @lingering_cancels -= 1 }
    forget(edit @table, id)
    @lingering.pop_front()
  }

  sources
}

// This is a function of its own so that the loop's proof needn't look inside the buckets.
fn forget(edit table: Table<Transaction>, id: Id) {
  claim table.get(id) is none and table.secret_key() == (old table).secret_key()
  claim every other: Id { other == id or table.get(other) == (old table).get(other) }
  claim size_of(table) == size_of(old table) - Int((old table).get(id) is not none)
  claim every source: addr.Net? {
    count_of_source(table, source)
      == count_of_source(old table, source)
        - Int((old table).get(id) is some(was) and was.standing.source() == source)
  }

  table.remove(id)
}

spec fn size_of(table: Table<Transaction>) -> Int {
  opaque

  claim result >= 0

  table.count(_ => true)
}

spec fn count_of_source(table: Table<Transaction>, source: addr.Net?) -> Int {
  opaque

  claim result >= 0

  table.count(transaction => transaction.standing.source() == source)
}

pub spec fn Transactions.has_none_overdue(self, now: MonotonicTime) -> Bool {
  every id: Id {
    if @get(id)?.expires is some(expires) { now < expires }
  }
}

// Every transaction is as it was, unless it's gone because its grace period is over.
pub spec fn keeps_unexpired(before: Transactions, after: Transactions, now: MonotonicTime) -> Bool {
  every id: Id {
    after.get(id) == before.get(id)
      or (after.get(id) is none and before.get(id)?.expires is some(expires) and expires <= now)
  }
}

// `sources` has the source of each transaction that's gone, and nothing else.
pub spec fn lists_removed(sources: [addr.Net?], before: Transactions, after: Transactions) -> Bool {
  every source: addr.Net? {
    sources.count(each => each == source) == before.count_from(source) - after.count_from(source)
  } and sources.size == before.size() - after.size()
}
