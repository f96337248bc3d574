// Lets one function, or one claim, serve for both the left and the right.
import ../tiling { Move, Pair, Span }

pub type Side = left | right

// The claims are written in terms of these definitions.

pub spec fn Side.start_of(self, pair: Pair) -> Int {
  if self == :left { pair.left } else { pair.right }
}

pub spec fn Side.end_of(self, pair: Pair) -> Int { @start_of(pair) + pair.size }

pub spec fn span_of(move: Move, side: Side) -> Span {
  if side == :left { move.left } else { move.right }
}
