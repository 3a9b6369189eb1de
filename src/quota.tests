fn source(address: Str) -> Source {
  source_of(addr.parse(address) else panic("that's an address"))
}

test "a source is an IPv4 address or an IPv6 /48" {
  expect source("192.0.2.1") != source("192.0.2.2")
  expect source("2001:db8:1::1") == source("2001:db8:1:ffff::2")
  expect source("2001:db8:1::1") != source("2001:db8:2::1")
}

test "one source can't take every place, and a source with none left takes no memory" {
  (eve, ann) = (source("192.0.2.1"), source("192.0.2.2"))
  var quota = Quota(Limits { total: 3, per_source: 2 })
  expect quota.reserve(eve) and quota.reserve(eve) and not quota.reserve(eve)
  expect quota.reserve(ann) and not quota.reserve(ann)

  for holder in [eve, ann, eve] { quota.release(holder) }
  expect quota.total == 0 and quota.by_source.is_empty()
}
