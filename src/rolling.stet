// Karp-Rabin rolling hashes. A window's fingerprint is the polynomial whose coefficients are its
// tokens' hashes, so equal windows have equal fingerprints, and others very seldom do.
import splitmix

// The modulus is a prime because with 2^64, windows of a Thue-Morse sequence collide whatever the
// base is, and a trace of a recursive function can look like one.
const modulus: u64 = (1 << 61) - 1
const base: Residue = 0x0b4d_6f1c_83a7_59e3

type Residue = u64 where it < modulus

// Keeps the fingerprint of every prefix of a sequence, which gives any window's in constant time.
pub type Prefixes { fingerprints: List<Residue> }

pub fn Prefixes.of<T>(tokens: [T], hash: pure fn(T) -> u64) -> Prefixes {
  var fingerprints = List<Residue>(), running: Residue = 0
  fingerprints.reserve(tokens.size + 1)
  fingerprints.push(running)
  for token in tokens {
    // Mixing spreads out hashes that follow a pattern, such as small numbers used as they are.
    running = reduce(multiply(running, base) + (splitmix.mix(hash(token)) >> 3))
    fingerprints.push(running)
  }

  Prefixes { fingerprints }
}

// A window's size, with the power of the base that all windows of that size need.
pub type Width { pub readonly size: Size, power: Residue }

pub fn Width.new(size: Size) -> Width {
  claim result.size == size

  var power: Residue = 1, square = base, exponent = size
  while exponent > 0 {
    if exponent % 2 == 1 { power = multiply(power, square) }
    square = multiply(square, square)
    exponent /= 2
  }

  Width { size, power }
}

// Returns the fingerprint of the window that begins at `start`.
pub fn Prefixes.window(self, start: Size, width: Width) -> u64 {
  before = multiply(@fingerprints[start], width.power)
  reduce(@fingerprints[start + width.size] + modulus - before)
}

// Since 2^61 leaves a remainder of 1, the product's bits above the 61st are added to those below.
fn multiply(a: Residue, b: Residue) -> Residue {
  low = a *% b
  reduce(((a.mul_high(b) << 3) | (low >> 61)) + (low & modulus))
}

fn reduce(number: u64) -> Residue {
  require number < 2 * modulus

  if number >= modulus { number - modulus } else { number }
}
