// No phone can know the table's key, or guess a branch of the server's.
import codec
import ../layer { Handled, Journal, grace, with_layer }
import ../quota
import ../state { State }
import ./phones { Phone }

with layer

// Fills a small table under this key. Returns all that a phone then hears, and all that's logged.
fn overhear(key: Str) -> (List<Text>, List<Text>) {
  Random.bytes.answer_next(copy key.bytes)
  Random.bytes.answer_next(copy "a branch, always".bytes)
  earlier = Log.lines.size
  var heard = List<Text>()
  with Handled = Journal {} {
    with_layer(quota.Limits { total: 8, per_source: 8 }, () => {
      phone = Phone()
      heard.push(phone.ask("REQUEST b0 eve ASK\n"))
      for _ in 0..2 {
        for n in 0..12 { heard.push(phone.ask("REQUEST b{n} eve GO\n")) }
      }

      heard.append(phone.listen().map(event => "{event.at_ms} {event.text}"))
    })
  }

  (heard, copy Log.lines[earlier..])
}

test "each start files its transactions under a new key" {
  limits = quota.Limits { total: 1, per_source: 1 }
  (first, second) = (State.with_random_key(grace, limits), State.with_random_key(grace, limits))
  expect first != second and first == copy first
}

test "each of 16 random bytes is part of the key" {
  limits = quota.Limits { total: 1, per_source: 1 }
  key = [u8(1), 2, 3, 4, 5, 6, 7, 8, 9, 10, 11, 12, 13, 14, 15, 16]
  Random.bytes.answer_next(copy key[..])
  expect State.with_random_key(grace, limits) == State(key, grace, limits)
}

test "nothing that's sent or logged depends on the key" {
  (heard, logged) = overhear("the first secret")
  expect heard.has("RESPONSE b6 eve GO 200\nrun 1") and not logged.is_empty()
  expect overhear(each("a second secret!", "and a third one!")) == (heard, logged)
}

test "each of the server's requests has a branch of its own, made of 16 random bytes" {
  with_layer(() => {
    phone = Phone()
    for (id, drawn) in [("b1", "sixteen at first"), ("b2", "and sixteen more")] {
      Random.bytes.answer_next(copy drawn.bytes)
      expect phone.ask("REQUEST {id} ann ASK\n") == "REQUEST {codec.hex(drawn)} server QUESTION\n"
    }
  })
}
