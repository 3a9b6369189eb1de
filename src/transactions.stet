// The transactions that go in one direction, and the rules for how each one changes.
must not panic

import ./message { Id, Response }
import ./table { BucketCount, HashKey, Table }

// `response` is the latest one, which may be provisional.
pub data Transaction { response: Response? = none }

pub fn Transaction.final_response(self) -> read Response? {
  response = try @response
  if response.is_final() { response } else { none }
}

pub type Transactions { table: Table<Transaction> }

pub fn Transactions.new(key: HashKey, bucket_count: BucketCount) -> Transactions {
  claim every id: Id { result.get(id) is none }

  Transactions { table: Table.new(key, bucket_count) }
}

pub fn Transactions.get(self, id: Id) -> read Transaction? { @table.get(id) }

// Returns false, and changes nothing, if there's already a transaction with this id.
pub fn Transactions.begin(edit self, id: Id) -> Bool {
  claim result == ((old self).get(id) is none)
  claim @get(id) == if result { Transaction {} } else { (old self).get(id) }
  claim every other: Id { other == id or @get(other) == (old self).get(other) }

  if @get(id) is not none { return false }
  @table.put(id, Transaction {})
  true
}

// Makes `response` the latest one. Returns false, and changes nothing, unless the transaction is
// still waiting for its final response.
pub fn Transactions.record(edit self, id: Id, response: Response) -> Bool {
  claim result == ((old self).get(id) is some(was) and was.final_response() is none)
  claim @get(id) == if result { Transaction { response } } else { (old self).get(id) }
  claim every other: Id { other == id or @get(other) == (old self).get(other) }

  transaction = @get(id) else return false
  if transaction.final_response() is not none { return false }
  @table.put(id, Transaction { response })
  true
}
