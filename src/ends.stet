// Hands out the unmatched tokens at the ends of moves, so that no two moves take the same ones.
import ./layout { Layout }

// How many tokens a move takes at one of its ends, on each side.
pub data Edit { left: Size, right: Size }

// Marks the stretches of unmatched tokens that moves have taken, by their numbers in a layout.
pub data Taken { left: List<Bool>, right: List<Bool> }

pub fn Taken.new(layout: Layout) -> Taken {
  count = layout.pairs.size + 1
  Taken { left: List.filled(count, false), right: List.filled(count, false) }
}

// Takes both stretches if each is free and has from 1 to `margin` tokens, and otherwise neither.
pub fn Taken.take_both(
  edit self,
  on_left: Size,
  on_right: Size,
  layout: Layout,
  margin: Int,
) -> Edit {
  nothing = Edit { left: 0, right: 0 }

  // The left goes first, since its pairs are side by side in memory and the right's are scattered.
  left = layout.stretch_size(:left, on_left)
  if not (0 < left <= margin) or @left[on_left] { return nothing }
  right = layout.stretch_size(:right, on_right)
  if not (0 < right <= margin) or @right[on_right] { return nothing }

  @left[on_left] = true
  @right[on_right] = true
  Edit { left, right }
}
