// Narrows a sequence down to the regions where a match of some size could still be.
import ../tiling { Pair, Span }
import ./filter { Filter }
import ./mismatches { Mismatches }
import ./rolling { Prefixes, Width, fingerprint_of }
import ./rounds { Round }
import ./sweep { Sweep }
import ./windows { Window, all_fit, are_in_order, has_window, is_free }

part proofs/sieve

// One of the two sequences, as the search sees it.
pub data Sequence { prefixes: read Prefixes, is_paired: [Bool] }

pub fn Sequence.size(self) -> Size { min(@is_paired.size, @prefixes.size()) }

// Every match of `size` tokens or more lies inside one of the left regions and one of the right
// ones. That stays true as tokens get paired. Neighboring regions may overlap, by less than
// `size`.
pub type Regions { pub readonly size: Size, left: List<Span>, right: List<Span> } where size > 0
  claim are_staggered(@left, @size) and are_staggered(@right, @size)

// Returns all of each sequence, as one region.
pub fn Regions.whole(size: Size, left_size: Size, right_size: Size) -> Regions {
  require size > 0

  Regions {
    size,
    left: [Span { start: 0, end: left_size }],
    right: [Span { start: 0, end: right_size }],
  }
}

// Says whether the regions lie inside sequences of these sizes.
pub fn Regions.fit(self, left_size: Int, right_size: Int) -> Bool {
  @left.all(region => region.end <= left_size) and @right.all(region => region.end <= right_size)
}

// Returns the regions for the same size or a larger one. They keep only the unpaired windows
// whose fingerprint seems to be on the other side too.
pub fn Regions.sift(self, size: Size, left: Sequence, right: Sequence) -> Regions {
  require size >= @size, @fit(left.size(), right.size())
  claim result.size == size and result.fit(left.size(), right.size())
  claim every pair: Pair {
    if pair.size >= size and is_candidate(pair, left, right) and @hold(pair) { result.hold(pair) }
  }

  width = Width.new(size)
  var on_left = Filter.new(window_count(@left, size)), visited: Visited = proof_only([])
  left.each_window(@left, width, edit visited, window => {
    invariant every seen in visited { on_left.may_have(seen.fingerprint) }

    on_left.add(window.fingerprint)
  })

  prove every start: Size {
    if left.offers(@left, start, size) { on_left.may_have(left.fingerprint(start, size)) }
  }

  var on_both = Filter.new(window_count(@right, size)), right_kept = List<Span>()
  right.each_window(@right, width, edit visited, window => {
    invariant are_built_up_to(right_kept, next_start(visited), size)
    invariant all_end_by(right_kept, right.size())
    invariant every seen in visited {
      if on_left.may_have(seen.fingerprint) {
        on_both.may_have(seen.fingerprint) and encloses(right_kept, seen.start, size)
      }
    }

    if on_left.may_have(window.fingerprint) {
      on_both.add(window.fingerprint)
      add_window(edit right_kept, window.start, size)
    }
  })

  prove every start: Size {
    if right.offers(@right, start, size) and on_left.may_have(right.fingerprint(start, size)) {
      on_both.may_have(right.fingerprint(start, size)) and encloses(right_kept, start, size)
    }
  }

  var left_kept = List<Span>()
  if not right_kept.is_empty() {
    left.each_window(@left, width, edit visited, window => {
      invariant are_built_up_to(left_kept, next_start(visited), size)
      invariant all_end_by(left_kept, left.size())
      invariant every seen in visited {
        if on_both.may_have(seen.fingerprint) { encloses(left_kept, seen.start, size) }
      }

      if on_both.may_have(window.fingerprint) { add_window(edit left_kept, window.start, size) }
    })

    prove every start: Size {
      if left.offers(@left, start, size) and on_both.may_have(left.fingerprint(start, size)) {
        encloses(left_kept, start, size)
      }
    }
  }

  kept = Regions { size, left: left_kept, right: right_kept }
  prove every pair: Pair {
    if pair.size == size and is_candidate(pair, left, right) and @hold(pair) { kept.hold(pair) }
  } by {
    prove left.fingerprint(pair.left, size) == right.fingerprint(pair.right, size)
  }

  proof longer_candidates_are_held(self, kept, left, right)
  kept
}

// Drops left windows that match in fingerprint only. Otherwise two passages that differ in a token
// that the hash can't tell apart would seem to match at every size, and each would get a round.
pub fn Regions.confirm<T>(
  self,
  left_sequence: Sequence,
  right_sequence: Sequence,
  edit mismatches: Mismatches,
  left: [T],
  right: [T],
  equal: pure fn(T, T) -> Bool,
) -> Regions {
  require left_sequence.size() == left.size, right_sequence.size() == right.size
  require @fit(left.size, right.size)
  claim result.size == @size and result.fit(left.size, right.size)
  claim every pair: Pair {
    if pair.size >= @size
        and is_true_candidate(pair, left_sequence, right_sequence, left, right, equal)
        and @hold(pair) {
      result.hold(pair)
    }
  }

  round = @round(left_sequence, right_sequence)
  windows = plausible_rows(round, right_sequence.is_paired, edit mismatches, left, right, equal)
  kept = Regions { size: @size, left: regions_of(windows, @size), right: copy @right }
  proof longer_matches_are_held(self, kept, left_sequence, right_sequence, left, right, equal)
  kept
}

// Returns the rows that have a match, or that overlap an earlier one that does. Finding a match
// takes `size` comparisons, which is too many to spend on every row.
fn plausible_rows<T>(
  round: Round,
  right_paired: [Bool],
  edit mismatches: Mismatches,
  left: [T],
  right: [T],
  equal: pure fn(T, T) -> Bool,
) -> List<Window> {
  proved require round.fits(left.size, right.size), right_paired.size >= right.size
  claim result.size <= round.rows.size and every window in result { round.rows.has(window) }
  claim if round.is_in_order() { are_in_order(result) }
  claim every pair: Pair {
    if round.proposes(pair)
        and pair.is_match(left, right, equal)
        and is_free(right_paired, pair.right, round.size) {
      any window in result { window.start == pair.left }
    }
  }

  var sweep = Sweep.new(round), kept = List<Window>(), trusted_until = 0, next_row = 0
  for row, window in round.rows {
    invariant round.is_indexed_by(sweep.copies, right_paired)
      and round.is_barren(row, next_row, right_paired, left, right, equal)
    invariant every done in 0..row {
      kept.has(round.rows[done])
        or round.is_barren(done, done + 1, right_paired, left, right, equal)
    }

    if row < next_row { continue }
    if window.start >= trusted_until {
      outcome = sweep.first_match(row, round, right_paired, edit mismatches, left, right, equal)
      if outcome is :none_before(end) {
        next_row = end
        continue
      }

      trusted_until = window.start + round.size
    }

    kept.push(window)
  }

  kept
}

fn regions_of(windows: [Window], size: Size) -> List<Span> {
  proved require size > 0, are_in_order(windows), all_fit(windows, size, Size.max_items())
  claim are_staggered(result, size)
  claim every window in windows { encloses(result, window.start, size) }
  claim every limit: Size {
    if all_fit(windows, size, limit) { all_end_by(result, limit) }
  }

  var regions = List<Span>()
  for window in windows { add_window(edit regions, window.start, size) }

  regions
}

// Returns a length that no match exceeds. It's less than `size` if either side has no regions.
pub fn Regions.longest_possible(self) -> Size {
  claim result >= @size - 1
  claim every pair: Pair {
    if @hold(pair) { pair.size <= result }
  }

  min(longest_of(@left, @size - 1), longest_of(@right, @size - 1))
}

fn longest_of(regions: [Span], at_least: Size) -> Size {
  claim result >= at_least and every region in regions { region.end - region.start <= result }

  var longest = at_least
  for region in regions { longest = max(longest, region.end - region.start) }
  longest
}

// Returns the round that tries the regions' unpaired windows.
pub fn Regions.round(self, left: Sequence, right: Sequence) -> Round {
  require @fit(left.size(), right.size())
  claim result.size == @size and result.is_in_order()
  claim result.fits(left.size(), right.size())
  claim every pair: Pair {
    if pair.size == @size and is_candidate(pair, left, right) and @hold(pair) {
      result.proposes(pair)
    }
  }

  Round {
    size: @size,
    rows: left.windows_in(@left, @size),
    columns: right.windows_in(@right, @size),
  }
}

fn Sequence.windows_in(self, regions: [Span], size: Size) -> List<Window> {
  proved require size > 0, are_staggered(regions, size), all_end_by(regions, @size())
  claim are_in_order(result) and @all_listed(result, regions, size)
  claim all_fit(result, size, @size())

  var windows = List<Window>(), visited: Visited = proof_only([])
  @each_window(regions, Width.new(size), edit visited, window => {
    invariant windows == visited and windows.size <= next_start(visited)
    invariant all_fit(windows, size, @size())

    windows.push(window)
  })

  windows
}

// The windows that each_window has visited so far, for the invariants of its closure to refer to.
// An iterator wouldn't need this, but takes twice as long.
type Visited = ProofOnly<List<Window>>

// Visits each unpaired window that lies inside one of the regions, in order of position.
fn Sequence.each_window(
  self,
  regions: [Span],
  width: Width,
  edit visited: Visited,
  visit: fn(Window),
) {
  spec size = width.size

  proved require are_staggered(regions, size)
  claim are_in_order(visited) and @all_listed(visited, regions, size)

  visited = proof_only([])
  for index, region in regions {
    invariant are_in_order(visited) and @all_listed(visited, regions[..index], size)
    invariant every later in index..regions.size { next_start(visited) <= regions[later].start }

    for start in region.start..region.end - width.size + 1 {
      invariant are_in_order(visited) and @all_listed(visited, regions[..index], size)
      invariant next_start(visited) <= start

      invariant every done in region.start..start {
        if @is_unpaired(done, size) { has_window(visited, done, @fingerprint(done, size)) }
      }

      if is_free(@is_paired, start, width.size) {
        window = Window { start, fingerprint: @prefixes.window(start, width) }
        visit(window)
        visited = proof_only(visited + [window])
      }
    }
  }
}

fn window_count(regions: [Span], size: Size) -> Size {
  proved require size > 0, are_staggered(regions, size), all_end_by(regions, Size.max_items())
  claim result <= Size.max_items()

  proof windows_are_few(regions, size, Size.max_items())
  regions.sum(region => max(region.end - region.start - size + 1, 0))
}

// A longer match is made of windows at consecutive positions, so only those share a region.
fn add_window(edit regions: List<Span>, start: Size, size: Size) {
  proved require are_built_up_to(regions, start, size)
  claim are_built_up_to(regions, start + 1, size)
  claim encloses(regions, start, size)
  claim every other: Size {
    if encloses(old regions, other, size) { encloses(regions, other, size) }
  }

  end = start + size
  if edit regions.last() is some(last) and last.end == end - 1 {
    last.end = end
  } else {
    regions.push(Span { start, end })
  }
}

// The claims are written in terms of these definitions.

// A candidate is as close to a match as hashes can tell: two unpaired blocks whose tokens have the
// same hashes.
pub spec fn is_candidate(pair: Pair, left: Sequence, right: Sequence) -> Bool {
  left.is_unpaired(pair.left, pair.size)
    and right.is_unpaired(pair.right, pair.size)
    and left.prefixes.hashes[pair.left..pair.left + pair.size]
      == right.prefixes.hashes[pair.right..pair.right + pair.size]
}

// A true candidate is one whose tokens really are equal.
pub spec fn is_true_candidate<T: Exact>(
  pair: Pair,
  left_sequence: Sequence,
  right_sequence: Sequence,
  left: [T],
  right: [T],
  equal: fn(T, T) -> Bool,
) -> Bool {
  is_candidate(pair, left_sequence, right_sequence) and pair.is_match(left, right, equal)
}

pub spec fn Regions.hold(self, pair: Pair) -> Bool {
  encloses(@left, pair.left, pair.size) and encloses(@right, pair.right, pair.size)
}

// Each region's windows of this size start after those of the region before it, with a gap.
spec fn are_staggered(regions: [Span], size: Int) -> Bool {
  every later in 0..regions.size {
    every earlier in 0..later { regions[earlier].end - size + 1 < regions[later].start }
  }
}

spec fn Sequence.all_listed(self, windows: [Window], regions: [Span], size: Int) -> Bool {
  every start: Size {
    if @offers(regions, start, size) { has_window(windows, start, @fingerprint(start, size)) }
  }
}

spec fn Sequence.offers(self, regions: [Span], start: Int, size: Int) -> Bool {
  @is_unpaired(start, size) and encloses(regions, start, size)
}

spec fn Sequence.fingerprint(self, start: Int, size: Int) -> u64 {
  require @is_unpaired(start, size)

  u64(fingerprint_of(@prefixes.hashes[start..start + size]))
}

pub spec fn Sequence.is_unpaired(self, start: Int, size: Int) -> Bool {
  0 <= start < start + size <= min(@is_paired.size, @prefixes.hashes.size)
    and every at in start..start + size { not @is_paired[at] }
}

spec fn all_end_by(regions: [Span], limit: Int) -> Bool {
  every region in regions { region.end <= limit }
}

spec fn encloses(regions: [Span], start: Int, size: Int) -> Bool {
  any region in regions { region.start <= start and start + size <= region.end }
}

// The regions are staggered, and made of windows that start before `limit`.
spec fn are_built_up_to(regions: [Span], limit: Int, size: Int) -> Bool {
  are_staggered(regions, size)
    and regions.size <= limit
    and every region in regions { region.start + size <= region.end < limit + size }
}

spec fn next_start(visited: [Window]) -> Int {
  if visited.last() is some(window) { window.start + 1 } else { 0 }
}
