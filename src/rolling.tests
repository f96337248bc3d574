fn fingerprint(tokens: [u64], start: Size, size: Size) -> u64 {
  Prefixes.of(tokens, token => token).window(start, Width.new(size))
}

test "multiply agrees with exact arithmetic" (a: Residue, b: Residue) {
  expect i128(multiply(a, b)) == i128(a) * i128(b) % i128(modulus)
}

test "multiply handles the largest residues" {
  expect multiply(modulus - 1, modulus - 1) == 1
  expect multiply(modulus - 1, 1) == modulus - 1
  expect multiply(1 << 60, 2) == 1
}

test "a fingerprint doesn't depend on what's around the window" (
  before: List<u64>,
  window: List<u64>,
  after: List<u64>,
) {
  expect fingerprint(before + window + after, before.size, window.size)
    == fingerprint(window, 0, window.size)
}

test "the same tokens in another order have another fingerprint" {
  expect fingerprint([1, 2, 3], 0, 3) != fingerprint([3, 2, 1], 0, 3)
}

test "the halves of a Thue-Morse sequence don't collide" {
  tokens = List.filled_by(4096, at => u64(at.count_ones() % 2))
  expect fingerprint(tokens, 0, 2048) != fingerprint(tokens, 2048, 2048)
}
