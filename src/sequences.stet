// Walks over the windows of a sequence that aren't paired yet.
import ../tiling { Pair, Span }
import ./regions { all_end_by, are_staggered, encloses }
import ./rolling { Prefixes, Width, fingerprint_of }
import ./windows { Window, all_fit, are_in_order, has_window, is_free }

// One of the two sequences, as the search sees it: its hashes, and which tokens are paired.
pub data Sequence { prefixes: read Prefixes, is_paired: [Bool] }

pub fn Sequence.size(self) -> Size { min(@is_paired.size, @prefixes.size()) }

pub fn Sequence.windows_in(self, regions: [Span], size: Size) -> List<Window> {
  proved require size > 0, are_staggered(regions, size), all_end_by(regions, @size())
  claim are_in_order(result) and @all_listed(result, regions, size)
  claim all_fit(result, size, @size())

  var windows = List<Window>(), visited: Visited = proof_only([])
  @each_window(regions, Width.new(size), edit visited, window => {
    invariant windows == visited and windows.size <= next_start(visited)

    windows.push(window)
  })

  windows
}

// The windows that each_window has visited so far, for the invariants of its closure to refer to.
// An iterator wouldn't need this, but takes twice as long.
pub type Visited = ProofOnly<List<Window>>

// Visits each unpaired window that lies inside one of the regions, in order of position.
pub fn Sequence.each_window(
  self,
  regions: [Span],
  width: Width,
  edit visited: Visited,
  visit: fn(Window),
) {
  spec size = width.size

  proved require are_staggered(regions, size)
  claim are_in_order(visited) and @all_listed(visited, regions, size)

  visited = proof_only([])
  for index, region in regions {
    invariant are_in_order(visited) and @all_listed(visited, regions[..index], size)
    invariant every later in index..regions.size { next_start(visited) <= regions[later].start }

    for start in region.start..region.end - width.size + 1 {
      invariant are_in_order(visited) and @all_listed(visited, regions[..index], size)
      invariant next_start(visited) <= start

      invariant every done in region.start..start {
        if @is_unpaired(done, size) { has_window(visited, done, @fingerprint(done, size)) }
      }

      if is_free(@is_paired, start, width.size) {
        window = Window { start, fingerprint: @prefixes.window(start, width) }
        visit(window)
        visited = proof_only(visited + [window])
      }
    }
  }
}

// The claims are written in terms of these definitions.

// A candidate is as close to a match as hashes can tell: two unpaired blocks whose tokens have the
// same hashes.
pub spec fn is_candidate(pair: Pair, left: Sequence, right: Sequence) -> Bool {
  left.is_unpaired(pair.left, pair.size)
    and right.is_unpaired(pair.right, pair.size)
    and left.prefixes.hashes[pair.left..pair.left + pair.size]
      == right.prefixes.hashes[pair.right..pair.right + pair.size]
}

// A true candidate is one whose tokens really are equal.
pub spec fn is_true_candidate<T: Exact>(
  pair: Pair,
  left_sequence: Sequence,
  right_sequence: Sequence,
  left: [T],
  right: [T],
  equal: fn(T, T) -> Bool,
) -> Bool {
  is_candidate(pair, left_sequence, right_sequence) and pair.is_match(left, right, equal)
}

pub spec fn Sequence.all_listed(self, windows: [Window], regions: [Span], size: Int) -> Bool {
  every start: Size {
    if @offers(regions, start, size) { has_window(windows, start, @fingerprint(start, size)) }
  }
}

pub spec fn Sequence.offers(self, regions: [Span], start: Int, size: Int) -> Bool {
  @is_unpaired(start, size) and encloses(regions, start, size)
}

pub spec fn Sequence.fingerprint(self, start: Int, size: Int) -> u64 {
  require @is_unpaired(start, size)

  u64(fingerprint_of(@prefixes.hashes[start..start + size]))
}

pub spec fn Sequence.is_unpaired(self, start: Int, size: Int) -> Bool {
  0 <= start < start + size <= min(@is_paired.size, @prefixes.hashes.size)
    and every at in start..start + size { not @is_paired[at] }
}

pub spec fn next_start(visited: [Window]) -> Int {
  if visited.last() is some(window) { window.start + 1 } else { 0 }
}
