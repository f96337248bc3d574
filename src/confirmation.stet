// Narrows the regions with `equal`, for input whose fingerprints have collided.
import ../tiling { Pair }
import ./mismatches { Mismatches }
import ./regions { Regions, encloses, regions_of, windows_share_a_region }
import ./rounds { Round }
import ./sequences { Sequence, is_true_candidate }
import ./sweep { Sweep }
import ./windows { Window, are_in_order, is_free }

part proofs/confirmation

// Drops left windows that match in fingerprint only. Otherwise two passages that differ in a token
// that the hash can't tell apart would seem to match at every size, and each would get a round.
pub fn confirm<T>(
  regions: Regions,
  left_sequence: Sequence,
  right_sequence: Sequence,
  edit mismatches: Mismatches,
  left: [T],
  right: [T],
  equal: pure fn(T, T) -> Bool,
) -> Regions {
  require left_sequence.size() == left.size, right_sequence.size() == right.size
  require regions.fit(left.size, right.size)
  claim result.size == regions.size and result.fit(left.size, right.size)
  claim every pair: Pair {
    if pair.size >= regions.size
        and is_true_candidate(pair, left_sequence, right_sequence, left, right, equal)
        and regions.hold(pair) {
      result.hold(pair)
    }
  }

  round = Round.of(regions, left_sequence, right_sequence)
  windows = plausible_rows(round, right_sequence.is_paired, edit mismatches, left, right, equal)
  kept = Regions.new(regions.size, regions_of(windows, regions.size), copy regions.right)
  proof longer_matches_are_held(regions, kept, left_sequence, right_sequence, left, right, equal)
  kept
}

// Returns the rows that have a match, or that overlap an earlier one that does. Finding a match
// takes `size` comparisons, which is too many to spend on every row.
fn plausible_rows<T>(
  round: Round,
  right_paired: [Bool],
  edit mismatches: Mismatches,
  left: [T],
  right: [T],
  equal: pure fn(T, T) -> Bool,
) -> List<Window> {
  proved require round.fits(left.size, right.size), right_paired.size >= right.size
  claim result.size <= round.rows.size and every window in result { round.rows.has(window) }
  claim if round.is_in_order() { are_in_order(result) }
  claim every pair: Pair {
    if round.proposes(pair)
        and pair.is_match(left, right, equal)
        and is_free(right_paired, pair.right, round.size) {
      any window in result { window.start == pair.left }
    }
  }

  var sweep = Sweep.new(round), kept = List<Window>(), trusted_until = 0, next_row = 0
  for row, window in round.rows {
    invariant round.is_indexed_by(sweep.copies, right_paired)
      and round.is_barren(row, next_row, right_paired, left, right, equal)
    invariant every done in 0..row {
      kept.has(round.rows[done])
        or round.is_barren(done, done + 1, right_paired, left, right, equal)
    }

    if row < next_row { continue }
    if window.start >= trusted_until {
      outcome = sweep.first_match(row, round, right_paired, edit mismatches, left, right, equal)
      if outcome is :none_before(end) {
        next_row = end
        continue
      }

      trusted_until = window.start + round.size
    }

    kept.push(window)
  }

  kept
}
