// A region is a span of one sequence in which a match could still be. It's made of windows at
// consecutive positions.
import ../tiling { Pair, Span }
import ./windows { Window, all_fit, are_in_order }

part proofs/regions

// Every match of `size` tokens or more lies inside one of the left regions and one of the right
// ones. That stays true as tokens get paired. Neighboring regions may overlap, by less than
// `size`.
pub type Regions {
  pub readonly size: Size,
  pub readonly left: List<Span>,
  pub readonly right: List<Span>,
} where size > 0
  claim are_staggered(@left, @size) and are_staggered(@right, @size)

pub fn Regions.new(size: Size, take left: List<Span>, take right: List<Span>) -> Regions {
  proved require size > 0, are_staggered(left, size), are_staggered(right, size)

  Regions { size, left, right }
}

// Returns all of each sequence, as one region.
pub fn Regions.whole(size: Size, left_size: Size, right_size: Size) -> Regions {
  require size > 0

  Regions {
    size,
    left: [Span { start: 0, end: left_size }],
    right: [Span { start: 0, end: right_size }],
  }
}

// Says whether the regions lie inside sequences of these sizes.
pub fn Regions.fit(self, left_size: Int, right_size: Int) -> Bool {
  @left.all(region => region.end <= left_size) and @right.all(region => region.end <= right_size)
}

// Returns a length that no match exceeds. It's less than `size` if either side has no regions.
pub fn Regions.longest_possible(self) -> Size {
  claim result >= @size - 1
  claim every pair: Pair {
    if @hold(pair) { pair.size <= result }
  }

  min(longest_of(@left, @size - 1), longest_of(@right, @size - 1))
}

fn longest_of(regions: [Span], at_least: Size) -> Size {
  claim result >= at_least and every region in regions { region.end - region.start <= result }

  var longest = at_least
  for region in regions { longest = max(longest, region.end - region.start) }
  longest
}

pub fn window_count(regions: [Span], size: Size) -> Size {
  proved require size > 0, are_staggered(regions, size), all_end_by(regions, Size.max_items())
  claim result <= Size.max_items()

  proof windows_are_few(regions, size, Size.max_items())
  regions.sum(region => max(region.end - region.start - size + 1, 0))
}

// Returns the regions that have just these windows.
pub fn regions_of(windows: [Window], size: Size) -> List<Span> {
  proved require size > 0, are_in_order(windows), all_fit(windows, size, Size.max_items())
  claim are_staggered(result, size)
  claim every window in windows { encloses(result, window.start, size) }
  claim every limit: Size {
    if all_fit(windows, size, limit) { all_end_by(result, limit) }
  }

  var regions = List<Span>()
  for window in windows { add_window(edit regions, window.start, size) }

  regions
}

// A longer match is made of windows at consecutive positions, so only those share a region.
pub fn add_window(edit regions: List<Span>, start: Size, size: Size) {
  proved require are_built_up_to(regions, start, size)
  claim are_built_up_to(regions, start + 1, size)
  claim encloses(regions, start, size)
  claim every other: Size {
    if encloses(old regions, other, size) { encloses(regions, other, size) }
  }

  end = start + size
  if edit regions.last() is some(last) and last.end == end - 1 {
    last.end = end
  } else {
    regions.push(Span { start, end })
  }
}

// The claims are written in terms of these definitions.

pub spec fn Regions.hold(self, pair: Pair) -> Bool {
  encloses(@left, pair.left, pair.size) and encloses(@right, pair.right, pair.size)
}

// Each region's windows of this size start after those of the region before it, with a gap.
pub spec fn are_staggered(regions: [Span], size: Int) -> Bool {
  every later in 0..regions.size {
    every earlier in 0..later { regions[earlier].end - size + 1 < regions[later].start }
  }
}

pub spec fn all_end_by(regions: [Span], limit: Int) -> Bool {
  every region in regions { region.end <= limit }
}

pub spec fn encloses(regions: [Span], start: Int, size: Int) -> Bool {
  any region in regions { region.start <= start and start + size <= region.end }
}

// The regions are staggered, and made of windows that start before `limit`.
pub spec fn are_built_up_to(regions: [Span], limit: Int, size: Int) -> Bool {
  are_staggered(regions, size)
    and regions.size <= limit
    and every region in regions { region.start + size <= region.end < limit + size }
}
