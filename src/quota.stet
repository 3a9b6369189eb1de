// Counts the places that the phones' requests have in the table, in all and for each source.
must only panic explicitly

import addr

pub type Limit = Int where 1 <= it <= 100_000_000
pub data Limits { total: Limit, per_source: Limit }

// An IPv4 address, or an IPv6 /48, since one peer can easily have all the addresses in that.
pub type Source = addr.Net

pub fn source_of(address: addr.Addr) -> Source {
  bits = if address is :v4(_) { 32 } else { 48 }
  addr.Net.new(address, bits) else panic("the prefix fits the address")
}

pub type Quota {
  pub readonly limits: Limits,
  pub readonly total: Int = 0,
  by_source: Map<Source, Int> = Map(),
}
  claim @total <= @limits.total and @total == @by_source.values().sum()
  claim every _, held in @by_source { 1 <= held <= @limits.per_source }

pub fn Quota.new(limits: Limits) -> Quota { Quota { limits } }

pub fn Quota.held_by(self, source: Source) -> Int { @by_source.get(source) else 0 }

pub fn Quota.has_room(self, source: Source) -> Bool {
  @total < @limits.total and @held_by(source) < @limits.per_source
}

// Returns false, and changes nothing, if there's no room.
pub fn Quota.reserve(edit self, source: Source) -> Bool {
  claim result == (old self).has_room(source)
  claim @held_by(source) == (old self).held_by(source) + if result { 1 } else { 0 }

  if not @has_room(source) { return false }
  @by_source.increment(source)
  @total += 1
  true
}

pub fn Quota.release(edit self, source: Source) {
  proved require @held_by(source) > 0
  claim @held_by(source) == (old self).held_by(source) - 1

  held = @by_source.get(source) else panic("only a place that was reserved is released")
  if held > 1 { @by_source[source] = held - 1 } else { @by_source.swap_remove(source) }
  @total -= 1
}
