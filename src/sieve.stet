// Narrows a sequence down to the stretches where a match of some size could still be.
import ./rolling { Prefixes, Width }
import ./rounds { Window, is_free }
import ./spans { Span }

// One of the two sequences, as the search sees it.
pub data Side { prefixes: read Prefixes, is_paired: [Bool] }

// Every match of `size` tokens or more lies inside one of the left stretches and one of the right
// ones. That stays true as tokens get paired. Neighboring stretches may overlap, by less than
// `size`.
pub data Stretches { size: Size, left: List<Span>, right: List<Span> } where size > 0

// Returns the stretches for the same size or a larger one. They keep only the unpaired windows
// whose fingerprint seems to be on the other side too.
pub fn Stretches.sift(self, size: Size, left: Side, right: Side) -> Stretches {
  require size >= @size
  claim result.size == size

  width = Width.new(size)
  var on_left = Filter.new(window_count(@left, size))
  left.each_window(@left, width, window => on_left.add(window.fingerprint))

  var on_both = Filter.new(window_count(@right, size)), right_kept = List<Span>()
  right.each_window(@right, width, window => if on_left.may_have(window.fingerprint) {
    on_both.add(window.fingerprint)
    add_window(edit right_kept, window.start, size)
  })

  var left_kept = List<Span>()
  if not right_kept.is_empty() {
    left.each_window(@left, width, window => if on_both.may_have(window.fingerprint) {
      add_window(edit left_kept, window.start, size)
    })
  }

  Stretches { size, left: left_kept, right: right_kept }
}

// Returns a length that no match exceeds. It's less than `size` if either side has no stretches.
pub fn Stretches.longest_possible(self) -> Size {
  claim result >= @size - 1

  min(longest_of(@left, @size - 1), longest_of(@right, @size - 1))
}

fn longest_of(stretches: [Span], at_least: Size) -> Size {
  var longest = at_least
  for stretch in stretches { longest = max(longest, stretch.end - stretch.start) }
  longest
}

// Visits each unpaired window that lies inside one of the stretches, in order of position.
pub fn Side.each_window(self, stretches: [Span], width: Width, visit: fn(Window)) {
  for stretch in stretches {
    for start in stretch.start..stretch.end - width.size + 1 {
      if is_free(@is_paired, start, width.size) {
        visit(Window { start, fingerprint: @prefixes.window(start, width) })
      }
    }
  }
}

fn window_count(stretches: [Span], size: Size) -> Size {
  stretches.sum(stretch => max(stretch.end - stretch.start - size + 1, 0))
}

// A longer match is made of windows at consecutive positions, so only those share a stretch.
fn add_window(edit stretches: List<Span>, start: Size, size: Size) {
  end = start + size
  if edit stretches.last() is some(last) and last.end == end - 1 {
    last.end = end
  } else {
    stretches.push(Span { start, end })
  }
}

// A Bloom filter of fingerprints, which fits in the processor's cache where a table wouldn't. It
// never forgets one. At its capacity, it wrongly accepts about 1% of the others.
type Filter { words: List<u64> } where words.size > 0

fn Filter.new(capacity: Size) -> Filter { Filter { words: List.filled(capacity / 4 + 1, u64(0)) } }

fn Filter.add(edit self, fingerprint: u64) {
  @words[@word_index(fingerprint)] |= bits_of(fingerprint)
}

fn Filter.may_have(self, fingerprint: u64) -> Bool {
  bits = bits_of(fingerprint)
  (@words[@word_index(fingerprint)] & bits) == bits
}

// The high bits of a fingerprint's 61 choose the word, and the low ones choose three bits in it.
fn Filter.word_index(self, fingerprint: u64) -> Size {
  Int((fingerprint <<% 3).mul_high(u64(@words.size)))
}

fn bits_of(fingerprint: u64) -> u64 {
  one = u64(1)
  (one << (fingerprint % 64))
    | (one << ((fingerprint >> 6) % 64))
    | (one << ((fingerprint >> 12) % 64))
}
