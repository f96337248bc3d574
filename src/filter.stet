// A Bloom filter of fingerprints, which fits in the processor's cache where a table wouldn't. It
// never forgets one. At its capacity, it wrongly accepts about 1% of the others.

pub type Filter { words: List<u64> } where words.size > 0

pub fn Filter.new(capacity: Size) -> Filter {
  Filter { words: List.filled(capacity / 4 + 1, u64(0)) }
}

pub fn Filter.add(edit self, fingerprint: u64) {
  claim @may_have(fingerprint)
  claim every other: u64 {
    if (old self).may_have(other) { @may_have(other) }
  }

  @words[@word_index(fingerprint)] |= bits_of(fingerprint)
}

pub fn Filter.may_have(self, fingerprint: u64) -> Bool {
  bits = bits_of(fingerprint)
  (@words[@word_index(fingerprint)] & bits) == bits
}

// The high bits of a fingerprint's 61 choose the word, and the low ones choose three bits in it.
fn Filter.word_index(self, fingerprint: u64) -> Size {
  claim result < @words.size

  Int((fingerprint <<% 3).mul_high(u64(@words.size)))
}

fn bits_of(fingerprint: u64) -> u64 {
  one = u64(1)
  (one << (fingerprint % 64))
    | (one << ((fingerprint >> 6) % 64))
    | (one << ((fingerprint >> 12) % 64))
}
