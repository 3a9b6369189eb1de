type Branch = a | b | c
type Seconds = Int where 0 <= it <= 12
type Step = begin(Branch) | record(Branch, message.Status) | finish(Branch) | wait(Seconds)

// The model never forgets a transaction. It works out from the time whether each one has expired.
type Row { status: Int? = none, finished_at: Int? = none }

fn find_row(rows: Map<Branch, Row>, branch: Branch, second: Int) -> Row? {
  row = try rows.get(branch)
  if row.finished_at is some(at) and second >= at + 10 { none } else { row }
}

fn Branch.id(self) -> Id { Id { branch: @name, sender: "ann", method: "GO" } }

test "transactions agree with a plain model" (steps: List<Step>) {
  start = Clock.monotonic()
  var transactions = Transactions([0; 16], 2, 10s), rows = Map<Branch, Row>(), second = 0
  for step in steps {
    match step {
      :begin(branch) => {
        is_new = find_row(rows, branch, second) is none
        expect transactions.begin(branch.id(), :sent_by_server) == is_new
        if is_new { rows[branch] = Row {} }
      }
      :record(branch, status) => {
        is_waiting = find_row(rows, branch, second) is some(row)
          and row.finished_at is none
          and (row.status else 100) < 200
        expect transactions.record(branch.id(), Response { status }) == is_waiting
        if is_waiting { rows[branch].status = status }
      }
      :finish(branch) => {
        transactions.finish(branch.id(), start + second * 1s)
        if edit rows.get(branch) is some(row) and row.finished_at is none {
          row.finished_at = second
        }
      }
      :wait(seconds) => {
        second += seconds
        _ = transactions.expire(start + second * 1s)
      }
    }

    for branch in Branch.all {
      (found, row) = (transactions.get(branch.id()), find_row(rows, branch, second))
      expect (found is none) == (row is none) and found?.response?.status == row?.status
    }
  }
}

test "transactions that finished together expire together, as the grace period ends" {
  start = Clock.monotonic()
  var transactions = Transactions([0; 16], 2, 10s)
  for branch in Branch.all { expect transactions.begin(branch.id(), :sent_by_server) }
  for branch in [Branch.c, Branch.a] { transactions.finish(branch.id(), start) }

  _ = transactions.expire(start + 10s - 1us)
  expect Branch.all.all(branch => transactions.get(branch.id()) is not none)
  _ = transactions.expire(start + 10s)
  expect Branch.all.filter(branch => transactions.get(branch.id()) is not none) == [:b]
}
