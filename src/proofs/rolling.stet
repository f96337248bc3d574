// The modular arithmetic behind rolling hashes.
part of rolling

proof fn one_more_token(hashes: [u64], hash: u64) {
  claim fingerprint_of(hashes + [hash])
    == (fingerprint_of(hashes) * base % modulus + coefficient(hash)) % modulus
}

proof fn removing_a_prefix(hashes: [u64], start: Int, end: Int) {
  require 0 <= start <= end <= hashes.size

  spec power = Int(base).power(end - start)
  spec before = fingerprint_of(hashes[..start]) * (power % modulus) % modulus
  claim fingerprint_of(hashes[start..end])
    == (fingerprint_of(hashes[..end]) + modulus - before) % modulus

  polynomial_splits(hashes, start, end)
}

proof fn polynomial_splits(hashes: [u64], start: Int, end: Int) {
  require 0 <= start <= end <= hashes.size
  decreases end
  claim polynomial(hashes[..end])
    == polynomial(hashes[..start]) * Int(base).power(end - start) + polynomial(hashes[start..end])

  if start < end { polynomial_splits(hashes, start, end - 1) }
}

proof fn halving_the_exponent(power: Int, square: Int, exponent: Int) {
  require power >= 0, square >= 0, exponent > 0

  spec next_power = if exponent % 2 == 1 { power * square % modulus } else { power }
  spec next_square = square * square % modulus
  claim next_power * next_square.power(exponent / 2) % modulus
    == power * square.power(exponent) % modulus

  half = exponent / 2
  power_of_product(square, square, half)
  power_of_sum(square, half, half)
  power_of_remainder(square * square, half, modulus)
}
