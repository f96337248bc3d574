// A row of heights that only rise, which can say what the highest is from any position on. It's a
// Fenwick tree, so both take logarithmic time.

// tree[at] is the greatest height from `at` up to, but not including, block_end(at).
pub type Peaks { tree: List<Int> }

// Every height starts at 0.
pub fn Peaks.new(size: Size) -> Peaks { Peaks { tree: List.filled(size, 0) } }

// Raises one height, unless it's already as high.
pub fn Peaks.raise(edit self, position: Size, height: Int) {
  require position < @tree.size

  var at: Int = position
  while at >= 0 {
    @tree[at] = max(@tree[at], height)
    at = enclosing_block(at)
  }
}

// Returns the greatest height at `start` or after it, or 0 if the row ends before that.
pub fn Peaks.highest_from(self, start: Size) -> Int {
  var highest = 0, at: Int = start
  while at < @tree.size {
    highest = max(highest, @tree[at])
    at = block_end(at)
  }

  highest
}

fn block_end(at: Size) -> Int { at | (at + 1) }

// Returns the start of the next larger block that has this one in it, or -1 if there's none.
fn enclosing_block(at: Size) -> Int { (at & (at + 1)) - 1 }
