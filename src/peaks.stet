// A row of heights that only rise, which can say what the highest is from any position on. It's a
// Fenwick tree, so both take logarithmic time.

// tree[at] is the greatest height from `at` up to, but not including, block_end(at).
pub type Peaks { tree: List<Int>, pub readonly heights: ProofOnly<List<Int>> }
  claim @heights.size == @tree.size
  claim every at in 0..@tree.size {
    every inside in at..min(block_end(at), @tree.size) { @heights[inside] <= @tree[at] }
  }
  claim every at in 0..@tree.size {
    any later in at..@tree.size { @tree[at] <= @heights[later] }
  }

// Every height starts at 0.
pub fn Peaks.new(size: Size) -> Peaks {
  claim result.heights.size == size and every height in result.heights { height == 0 }

  tree = List.filled(size, 0)
  Peaks { heights: proof_only(tree), tree }
}

// Raises one height, unless it's already as high.
pub fn Peaks.raise(edit self, position: Size, height: Int) {
  proved require position < @heights.size
  claim @heights == (old @heights).with_item_at(position, max((old @heights)[position], height))

  @heights = proof_only(@heights.with_item_at(position, max(@heights[position], height)))
  var at: Int = position
  while at >= 0 {
    decreases at
    invariant every block in 0..@tree.size {
      @tree[block] == (old @tree)[block]
        or (block <= position and @tree[block] == max((old @tree)[block], height))
    }

    invariant every block in at + 1..position + 1 {
      if block >= 0 and position < block_end(block) { height <= @tree[block] }
    }

    @tree[at] = max(@tree[at], height)
    prove every block in enclosing_block(at) + 1..at { block_end(block) <= at }

    at = enclosing_block(at)
  }
}

// Returns the greatest height at `start` or after it, or 0 if the row ends before that.
pub fn Peaks.highest_from(self, start: Size) -> Int {
  claim result >= 0 and every at in start..@heights.size { @heights[at] <= result }
  claim result == 0 or any at in start..@heights.size { @heights[at] == result }

  var highest = 0, at: Int = start
  while at < @tree.size {
    decreases @tree.size - at
    invariant every done in start..min(at, @tree.size) { @heights[done] <= highest }
    invariant highest == 0 or any later in start..@tree.size { highest <= @heights[later] }

    highest = max(highest, @tree[at])
    at = block_end(at)
  }

  highest
}

fn block_end(at: Size) -> Int {
  claim result > at

  at | (at + 1)
}

// Returns the start of the next larger block that has this one in it, or -1 if there's none.
fn enclosing_block(at: Size) -> Int {
  claim -1 <= result < at

  (at & (at + 1)) - 1
}
