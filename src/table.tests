// With so few words, generated steps often name the same id, or one that differs in a single word.
type Short = a | b
type Name { branch: Short, sender: Short, method: Short }
type Step = put(Name, Int) | remove(Name)

fn Name.id(self) -> Id {
  Id { branch: @branch.name, sender: @sender.name, method: @method.name }
}

test "a table agrees with a plain map" (key: HashKey, steps: List<Step>, probes: List<Name>) {
  var table = Table<Int>.new(key, 3), model = Map<Name, Int>()
  for step in steps {
    match step {
      :put(name, value) => {
        table.put(name.id(), value)
        model[name] = value
      }
      :remove(name) => {
        table.remove(name.id())
        model.swap_remove(name)
      }
    }

    for name in probes { expect table.get(name.id()) == model.get(name) }
  }

  expect table.buckets.sum(bucket => bucket.entries.size) == model.size
}

fn fullest_bucket(key: HashKey, ids: [Id]) -> Int? {
  var table = Table<Int>.new(key, 256)
  for id in ids { table.put(id, 0) }
  table.buckets.map(bucket => bucket.entries.size).max()
}

test "ids that were crafted to collide under one key are spread out under another" {
  (guess, actual) = ([u8(0); 16], [u8(1); 16])
  target = Table<Int>.new(guess, 256)
  var crafted = List<Id>(), attempt = 0
  while crafted.size < 100 {
    id = Id { branch: "b{attempt}", sender: "eve", method: "INVITE" }
    if target.slot(id) == 0 { crafted.push(id) }
    attempt += 1
  }

  expect fullest_bucket(guess, crafted) == 100
  expect fullest_bucket(actual, crafted) is some(size) and size <= 5
}

test "each of an id's three words affects its slot" {
  words = List.filled_by(100, n => "w{n}")
  ids = each(
    words.map(word => Id { branch: word, sender: "eve", method: "INVITE" }),
    words.map(word => Id { branch: "b1", sender: word, method: "INVITE" }),
    words.map(word => Id { branch: "b1", sender: "eve", method: word }),
  )
  expect fullest_bucket([1; 16], ids) is some(size) and size <= 5
}

test "ids with the same letters, split into words at different places, are spread out" {
  ids = List.filled_by(60, n => Id {
    branch: "a".repeat(1 + n),
    sender: "a".repeat(60 - n),
    method: "INVITE",
  })

  expect fullest_bucket([1; 16], ids) is some(size) and size <= 5
}

test "each of the key's bytes affects the slots" {
  var key = [u8(0); 16]
  key[each(0..16)] = 1
  id = Id { branch: "b1", sender: "eve", method: "INVITE" }
  expect Table<Int>.new(key, 65_536).slot(id) != Table<Int>.new([0; 16], 65_536).slot(id)
}
