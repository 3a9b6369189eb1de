// A hash table of values by transaction id. Its hash has a secret key, so a peer that chooses its
// ids can't tell which of them would share a bucket.
must not panic

import siphash
import ./message { Id }

pub type HashKey = [u8; 16]
pub type BucketCount = Int where 1 <= it <= 1 << 32

type Entry<V> { id: Id, value: V }

type Bucket<V> { entries: List<Entry<V>> = [] }
  claim every j in 0..@entries.size {
    every i in 0..j { @entries[i].id != @entries[j].id }
  }

pub type Table<V> { key: HashKey, buckets: List<Bucket<V>> } where buckets.size > 0
  claim every method { @key == old @key }

pub spec fn Table.secret_key<V>(self) -> HashKey { @key }

// How many of the values that the table holds pass the test.
pub spec fn Table.count<V>(self, test: fn(V) -> Bool) -> Int {
  @buckets.sum(bucket => bucket.entries.count(entry => test(entry.value)))
}

fn Bucket.get<V>(self, id: Id) -> read V? {
  (try @entries.first_where(entry => entry.id == id)).value
}

// The table never grows, so give it about one bucket for each id that it may have to hold.
pub fn Table.new<V>(key: HashKey, bucket_count: BucketCount) -> Table<V> {
  claim every id: Id { result.get(id) is none }
  claim result.secret_key() == key and result.buckets.size == bucket_count

  Table { key, buckets: List.filled_by(bucket_count, _ => Bucket<V> {}) }
}

fn Table.slot<V>(self, id: Id) -> Int {
  claim 0 <= result < @buckets.size
  claim result == siphash.siphash(@key, id.joined()) % @buckets.size

  Int(siphash.siphash(@key, id.joined()) % u64(@buckets.size))
}

pub fn Table.get<V>(self, id: Id) -> read V? {
  // Whatever is found is in its own slot's bucket, so `put` has to file it there.
  claim if result is not none { @buckets[@slot(id)].entries.any(entry => entry.id == id) }

  @buckets[@slot(id)].get(id)
}

// Adds a value, or replaces the one that has this id.
pub fn Table.put<V: Equal>(edit self, id: Id, take value: V) {
  claim @get(id) == value
  claim every other: Id { other == id or @get(other) == (old self).get(other) }
  claim every other: Id { @slot(other) == (old self).slot(other) }

  edit entries = @buckets[@slot(id)].entries
  match entries.find_where(entry => entry.id == id) {
    some(at) => entries[at].value = value
    none => entries.push(Entry { id, value })
  }
}

pub fn Table.remove<V: Equal>(edit self, id: Id) {
  claim @get(id) is none
  claim every other: Id { other == id or @get(other) == (old self).get(other) }
  claim every other: Id { @slot(other) == (old self).slot(other) }

  edit entries = @buckets[@slot(id)].entries
  if entries.find_where(entry => entry.id == id) is some(at) { _ = entries.remove(at) }

  // Otherwise every bucket would keep room for the most entries that it has ever held.
  entries.shrink_to_fit()
}
