import ./rolling { Prefixes, Width }

test "a filter never forgets a fingerprint" (fingerprints: List<u64>, capacity: u8) {
  var filter = Filter.new(capacity)
  for fingerprint in fingerprints { filter.add(fingerprint) }
  expect fingerprints.all(fingerprint => filter.may_have(fingerprint))
}

test "a full filter wrongly accepts under 1% of other fingerprints" {
  prefixes = Prefixes.of(List.filled_by(20_000, at => u64(at)), token => token)
  fingerprints = List.filled_by(20_000, start => prefixes.window(start, Width.new(1)))
  var filter = Filter.new(10_000)
  for fingerprint in fingerprints[..10_000] { filter.add(fingerprint) }
  expect fingerprints[10_000..].count(fingerprint => filter.may_have(fingerprint)) < 100
}
