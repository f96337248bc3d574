// Narrows a sequence down to the regions where a match of some size could still be.
import ../tiling { Pair, Span }
import ./filter { Filter }
import ./regions {
  Regions, add_window, all_end_by, are_built_up_to, encloses, window_count, windows_share_a_region,
}
import ./rolling { Width }
import ./sequences { Sequence, Visited, is_candidate, next_start }

part proofs/sieve

// Returns the regions for the same size or a larger one. They keep only the unpaired windows
// whose fingerprint seems to be on the other side too.
pub fn sift(regions: Regions, size: Size, left: Sequence, right: Sequence) -> Regions {
  require size >= regions.size, regions.fit(left.size(), right.size())
  claim result.size == size and result.fit(left.size(), right.size())
  claim every pair: Pair {
    if pair.size >= size and is_candidate(pair, left, right) and regions.hold(pair) {
      result.hold(pair)
    }
  }

  width = Width.new(size)
  var on_left = Filter.new(window_count(regions.left, size)), visited: Visited = proof_only([])
  left.each_window(regions.left, width, edit visited, window => {
    invariant every seen in visited { on_left.may_have(seen.fingerprint) }

    on_left.add(window.fingerprint)
  })

  prove every start: Size {
    if left.offers(regions.left, start, size) { on_left.may_have(left.fingerprint(start, size)) }
  }

  var on_both = Filter.new(window_count(regions.right, size)), right_kept = List<Span>()
  right.each_window(regions.right, width, edit visited, window => {
    invariant are_built_up_to(right_kept, next_start(visited), size)
    invariant all_end_by(right_kept, right.size())
    invariant every seen in visited {
      if on_left.may_have(seen.fingerprint) {
        on_both.may_have(seen.fingerprint) and encloses(right_kept, seen.start, size)
      }
    }

    if on_left.may_have(window.fingerprint) {
      on_both.add(window.fingerprint)
      add_window(edit right_kept, window.start, size)
    }
  })

  prove every start: Size {
    if right.offers(regions.right, start, size)
        and on_left.may_have(right.fingerprint(start, size)) {
      on_both.may_have(right.fingerprint(start, size)) and encloses(right_kept, start, size)
    }
  }

  var left_kept = List<Span>()
  if not right_kept.is_empty() {
    left.each_window(regions.left, width, edit visited, window => {
      invariant are_built_up_to(left_kept, next_start(visited), size)
      invariant all_end_by(left_kept, left.size())
      invariant every seen in visited {
        if on_both.may_have(seen.fingerprint) { encloses(left_kept, seen.start, size) }
      }

      if on_both.may_have(window.fingerprint) { add_window(edit left_kept, window.start, size) }
    })

    prove every start: Size {
      if left.offers(regions.left, start, size)
          and on_both.may_have(left.fingerprint(start, size)) {
        encloses(left_kept, start, size)
      }
    }
  }

  kept = Regions.new(size, left_kept, right_kept)
  prove every pair: Pair {
    if pair.size == size and is_candidate(pair, left, right) and regions.hold(pair) {
      kept.hold(pair)
    }
  } by {
    prove left.fingerprint(pair.left, size) == right.fingerprint(pair.right, size)
  }

  proof longer_candidates_are_held(regions, kept, left, right)
  kept
}
