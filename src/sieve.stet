// Narrows a sequence down to the regions where a match of some size could still be.
import ../tiling { Pair, Span }
import ./filter { Filter }
import ./mismatches { Mismatches }
import ./regions {
  Regions, add_window, all_end_by, are_built_up_to, are_staggered, encloses, regions_of,
  window_count, windows_share_a_region,
}
import ./rolling { Width }
import ./rounds { Round }
import ./sequences { Sequence, Visited, is_candidate, is_true_candidate, next_start }
import ./sweep { Sweep }
import ./windows { Window, are_in_order, is_free }

part proofs/sieve

// Returns the regions for the same size or a larger one. They keep only the unpaired windows
// whose fingerprint seems to be on the other side too.
pub fn sift(regions: Regions, size: Size, left: Sequence, right: Sequence) -> Regions {
  require size >= regions.size, regions.fit(left.size(), right.size())
  claim result.size == size and result.fit(left.size(), right.size())
  claim every pair: Pair {
    if pair.size >= size and is_candidate(pair, left, right) and regions.hold(pair) {
      result.hold(pair)
    }
  }

  width = Width.new(size)
  var on_left = Filter.new(window_count(regions.left, size)), visited: Visited = proof_only([])
  left.each_window(regions.left, width, edit visited, window => {
    invariant every seen in visited { on_left.may_have(seen.fingerprint) }

    on_left.add(window.fingerprint)
  })

  prove every start: Size {
    if left.offers(regions.left, start, size) { on_left.may_have(left.fingerprint(start, size)) }
  }

  var on_both = Filter.new(window_count(regions.right, size)), right_kept = List<Span>()
  right.each_window(regions.right, width, edit visited, window => {
    invariant are_built_up_to(right_kept, next_start(visited), size)
    invariant all_end_by(right_kept, right.size())
    invariant every seen in visited {
      if on_left.may_have(seen.fingerprint) {
        on_both.may_have(seen.fingerprint) and encloses(right_kept, seen.start, size)
      }
    }

    if on_left.may_have(window.fingerprint) {
      on_both.add(window.fingerprint)
      add_window(edit right_kept, window.start, size)
    }
  })

  prove every start: Size {
    if right.offers(regions.right, start, size)
        and on_left.may_have(right.fingerprint(start, size)) {
      on_both.may_have(right.fingerprint(start, size)) and encloses(right_kept, start, size)
    }
  }

  var left_kept = List<Span>()
  if not right_kept.is_empty() {
    left.each_window(regions.left, width, edit visited, window => {
      invariant are_built_up_to(left_kept, next_start(visited), size)
      invariant all_end_by(left_kept, left.size())
      invariant every seen in visited {
        if on_both.may_have(seen.fingerprint) { encloses(left_kept, seen.start, size) }
      }

      if on_both.may_have(window.fingerprint) { add_window(edit left_kept, window.start, size) }
    })

    prove every start: Size {
      if left.offers(regions.left, start, size)
          and on_both.may_have(left.fingerprint(start, size)) {
        encloses(left_kept, start, size)
      }
    }
  }

  kept = Regions.new(size, left_kept, right_kept)
  prove every pair: Pair {
    if pair.size == size and is_candidate(pair, left, right) and regions.hold(pair) {
      kept.hold(pair)
    }
  } by {
    prove left.fingerprint(pair.left, size) == right.fingerprint(pair.right, size)
  }

  proof longer_candidates_are_held(regions, kept, left, right)
  kept
}

// Drops left windows that match in fingerprint only. Otherwise two passages that differ in a token
// that the hash can't tell apart would seem to match at every size, and each would get a round.
pub fn confirm<T>(
  regions: Regions,
  left_sequence: Sequence,
  right_sequence: Sequence,
  edit mismatches: Mismatches,
  left: [T],
  right: [T],
  equal: pure fn(T, T) -> Bool,
) -> Regions {
  require left_sequence.size() == left.size, right_sequence.size() == right.size
  require regions.fit(left.size, right.size)
  claim result.size == regions.size and result.fit(left.size, right.size)
  claim every pair: Pair {
    if pair.size >= regions.size
        and is_true_candidate(pair, left_sequence, right_sequence, left, right, equal)
        and regions.hold(pair) {
      result.hold(pair)
    }
  }

  round = Round.of(regions, left_sequence, right_sequence)
  windows = plausible_rows(round, right_sequence.is_paired, edit mismatches, left, right, equal)
  kept = Regions.new(regions.size, regions_of(windows, regions.size), copy regions.right)
  proof longer_matches_are_held(regions, kept, left_sequence, right_sequence, left, right, equal)
  kept
}

// Returns the rows that have a match, or that overlap an earlier one that does. Finding a match
// takes `size` comparisons, which is too many to spend on every row.
fn plausible_rows<T>(
  round: Round,
  right_paired: [Bool],
  edit mismatches: Mismatches,
  left: [T],
  right: [T],
  equal: pure fn(T, T) -> Bool,
) -> List<Window> {
  proved require round.fits(left.size, right.size), right_paired.size >= right.size
  claim result.size <= round.rows.size and every window in result { round.rows.has(window) }
  claim if round.is_in_order() { are_in_order(result) }
  claim every pair: Pair {
    if round.proposes(pair)
        and pair.is_match(left, right, equal)
        and is_free(right_paired, pair.right, round.size) {
      any window in result { window.start == pair.left }
    }
  }

  var sweep = Sweep.new(round), kept = List<Window>(), trusted_until = 0, next_row = 0
  for row, window in round.rows {
    invariant round.is_indexed_by(sweep.copies, right_paired)
      and round.is_barren(row, next_row, right_paired, left, right, equal)
    invariant every done in 0..row {
      kept.has(round.rows[done])
        or round.is_barren(done, done + 1, right_paired, left, right, equal)
    }

    if row < next_row { continue }
    if window.start >= trusted_until {
      outcome = sweep.first_match(row, round, right_paired, edit mismatches, left, right, equal)
      if outcome is :none_before(end) {
        next_row = end
        continue
      }

      trusted_until = window.start + round.size
    }

    kept.push(window)
  }

  kept
}
