// Karp-Rabin rolling hashes. A window's fingerprint is the polynomial whose coefficients are its
// tokens' hashes, so equal windows have equal fingerprints, and others very seldom do.
import splitmix

part proofs/rolling

// The modulus is a prime because with 2^64, windows of a Thue-Morse sequence collide whatever the
// base is, and a trace of a recursive function can look like one.
const modulus: u64 = (1 << 61) - 1
const base: Residue = 0x0b4d_6f1c_83a7_59e3

type Residue = u64 where it < modulus

// Keeps the fingerprint of every prefix of a sequence, which gives any window's in constant time.
pub type Prefixes { fingerprints: List<Residue>, pub readonly hashes: ProofOnly<List<u64>> }
  claim @fingerprints.size == @hashes.size + 1
  claim every end in 0..@fingerprints.size { @fingerprints[end] == fingerprint_of(@hashes[..end]) }

pub fn Prefixes.of<T>(tokens: [T], hash: pure fn(T) -> u64) -> Prefixes {
  claim result.are_of(tokens, hash)

  spec var hashes = List<u64>()
  var fingerprints = List<Residue>(), running: Residue = 0
  fingerprints.reserve(tokens.size + 1)
  fingerprints.push(running)
  for at, token in tokens {
    invariant fingerprints.size == at + 1
      and hashes.size == at
      and running == fingerprint_of(hashes)

    token_hash = hash(token)
    proof one_more_token(hashes, token_hash)
    spec hashes += [token_hash]
    running = reduce(multiply(running, base) + coefficient(token_hash))
    fingerprints.push(running)
  }

  Prefixes { fingerprints, hashes: proof_only(hashes) }
}

// Returns the number of tokens.
pub fn Prefixes.size(self) -> Size { @fingerprints.size - 1 }

// Mixing spreads out hashes that follow a pattern, such as small numbers used as they are.
fn coefficient(hash: u64) -> u64 { splitmix.mix(hash) >> 3 }

// A window's size, with the power of the base that all windows of that size need.
pub type Width { pub readonly size: Size, power: Residue }
  claim @power == Int(base).power(@size) % modulus

pub fn Width.new(size: Size) -> Width {
  claim result.size == size

  var power: Residue = 1, square = base, exponent = size
  while exponent > 0 {
    invariant power * Int(square).power(exponent) % modulus == Int(base).power(size) % modulus

    proof halving_the_exponent(power, square, exponent)
    if exponent % 2 == 1 { power = multiply(power, square) }
    square = multiply(square, square)
    exponent /= 2
  }

  Width { size, power }
}

// Returns the fingerprint of the window that begins at `start`.
pub fn Prefixes.window(self, start: Size, width: Width) -> u64 {
  claim start + width.size <= @hashes.size
    and result == fingerprint_of(@hashes[start..start + width.size])

  before = multiply(@fingerprints[start], width.power)
  through = @fingerprints[start + width.size]
  proof removing_a_prefix(@hashes, start, start + width.size)
  reduce(through + modulus - before)
}

// Since 2^61 leaves a remainder of 1, the product's bits above the 61st are added to those below.
fn multiply(a: Residue, b: Residue) -> Residue {
  claim result == Int(a) * Int(b) % modulus

  low = a *% b
  reduce(((a.mul_high(b) << 3) | (low >> 61)) + (low & modulus))
}

fn reduce(number: u64) -> Residue {
  require number < 2 * modulus
  claim result == number % modulus

  if number >= modulus { number - modulus } else { number }
}

pub spec fn Prefixes.are_of<T: Exact>(self, tokens: [T], hash: fn(T) -> u64) -> Bool {
  @hashes.size == tokens.size and every at, token in tokens { @hashes[at] == hash(token) }
}

// The fingerprint of a window whose tokens have these hashes, wherever it is.
pub spec fn fingerprint_of(hashes: [u64]) -> Int {
  opaque
  polynomial(hashes) % modulus
}

spec fn polynomial(hashes: [u64]) -> Int {
  claim result >= 0

  last = hashes.last() else return 0
  polynomial(hashes[..hashes.size - 1]) * base + coefficient(last)
}
