// Compares the package with brute force.
import tiling { MinLength }
import ./model

// With so few letters, matches often tie and overlap.
type Letter = u8 where it < 3
type SmallMinimum = Int where 1 <= it <= 4

fn agrees(left: [u8], right: [u8], min_length: MinLength) -> Bool {
  tiling.tile(left, right, min_length, (a, b) => a == b).pairs
    == model.brute_force(left, right, min_length, (a, b) => a == b)
}

test "generated sequences" (left: List<Letter>, right: List<Letter>, min_length: SmallMinimum) {
  expect agrees(left.map(letter => u8(letter)), right.map(letter => u8(letter)), min_length)
}

// Returns the number's binary digits, apart from its leading 1.
fn digits_of(number: Int) -> List<u8> { copy number.to_radix(2).bytes[1..] }

test "every two sequences of up to six tokens of two kinds" {
  for left in 1..128 {
    for right in 1..128 {
      for min_length in 1..=3 { expect agrees(digits_of(left), digits_of(right), min_length) }
    }
  }
}
