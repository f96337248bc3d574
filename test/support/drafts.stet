// Draws inputs that look like a text and its next draft, for the scripts and the benchmark.
import random

// Words of a large vocabulary, of which a few are very common.
pub fn prose(size: Int, edit rng: random.Rng) -> List<Int> {
  List.filled_by(size, _ => rng.below(2 << rng.below(16)))
}

// Cuts the tokens into pieces of random sizes, and returns those in a random order.
pub fn shuffled(tokens: [Int], longest_piece: Int, edit rng: random.Rng) -> List<Int> {
  var pieces = List<List<Int>>(), at = 0
  while at < tokens.size {
    piece = tokens[at..].first_items(rng.between(1, longest_piece))
    pieces.push(piece)
    at += piece.size
  }

  rng.shuffle(edit pieces)
  pieces.join([])
}
