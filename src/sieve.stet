// Narrows the regions with fingerprints alone, by dropping the windows that only one side has.
import ../tiling { Pair, Span }
import ./filter { Filter }
import ./regions {
  Regions, add_window, all_end_by, are_built_up_to, are_staggered, encloses, window_count,
  windows_share_a_region,
}
import ./rolling { Width }
import ./sequences { Sequence, Visited, is_candidate, next_start }

part proofs/sieve

// Returns the regions for the same size or a larger one. They keep only the unpaired windows
// whose fingerprint seems to be on the other side too.
pub fn sift(regions: Regions, size: Size, left: Sequence, right: Sequence) -> Regions {
  require size >= regions.size, regions.fit(left.size(), right.size())
  claim result.size == size and result.fit(left.size(), right.size())
  claim every pair: Pair {
    if pair.size >= size and is_candidate(pair, left, right) and regions.hold(pair) {
      result.hold(pair)
    }
  }

  // The first pass notes which fingerprints the left has.
  width = Width.new(size)
  on_left = fingerprints_in(left, regions.left, width)

  // The second keeps the right windows that have one of those, and notes theirs.
  var on_both = Filter.new(window_count(regions.right, size))
  right_kept = keep_and_note(right, regions.right, width, on_left, edit on_both)

  // The third goes back over the left, now that it's known which fingerprints the right shares.
  var left_kept = List<Span>()
  if not right_kept.is_empty() { left_kept = keep(left, regions.left, width, on_both) }

  kept = Regions.new(size, left_kept, right_kept)

  // A candidate's two windows have the same fingerprint, so each pass keeps them.
  prove every pair: Pair {
    if pair.size == size and is_candidate(pair, left, right) and regions.hold(pair) {
      kept.hold(pair)
    }
  } by {
    prove left.fingerprint(pair.left, size) == right.fingerprint(pair.right, size)
  }

  proof longer_candidates_are_held(regions, kept, left, right)
  kept
}

// Returns a filter that has the fingerprint of every unpaired window in the regions.
fn fingerprints_in(sequence: Sequence, regions: [Span], width: Width) -> Filter {
  spec size = width.size

  proved require size > 0, are_staggered(regions, size), all_end_by(regions, sequence.size())
  claim every start: Size {
    if sequence.offers(regions, start, size) { result.may_have(sequence.fingerprint(start, size)) }
  }

  var noted = Filter.new(window_count(regions, width.size)), visited: Visited = proof_only([])
  sequence.each_window(regions, width, edit visited, window => {
    invariant every seen in visited { noted.may_have(seen.fingerprint) }

    noted.add(window.fingerprint)
  })

  noted
}

// Returns the regions of the unpaired windows whose fingerprints `wanted` may have.
fn keep(sequence: Sequence, regions: [Span], width: Width, wanted: Filter) -> List<Span> {
  spec size = width.size

  proved require size > 0, are_staggered(regions, size), all_end_by(regions, sequence.size())
  claim are_staggered(result, size) and all_end_by(result, sequence.size())
  claim every start: Size {
    if sequence.offers(regions, start, size)
        and wanted.may_have(sequence.fingerprint(start, size)) {
      encloses(result, start, size)
    }
  }

  var kept = List<Span>(), visited: Visited = proof_only([])
  sequence.each_window(regions, width, edit visited, window => {
    invariant are_built_up_to(kept, next_start(visited), size)
    invariant all_end_by(kept, sequence.size())
    invariant every seen in visited {
      if wanted.may_have(seen.fingerprint) { encloses(kept, seen.start, size) }
    }

    if wanted.may_have(window.fingerprint) { add_window(edit kept, window.start, width.size) }
  })

  kept
}

// Does what `keep` does, and adds the kept windows' fingerprints to `noted`, which saves a pass.
fn keep_and_note(
  sequence: Sequence,
  regions: [Span],
  width: Width,
  wanted: Filter,
  edit noted: Filter,
) -> List<Span> {
  spec size = width.size

  proved require size > 0, are_staggered(regions, size), all_end_by(regions, sequence.size())
  claim are_staggered(result, size) and all_end_by(result, sequence.size())
  claim every start: Size {
    if sequence.offers(regions, start, size)
        and wanted.may_have(sequence.fingerprint(start, size)) {
      encloses(result, start, size) and noted.may_have(sequence.fingerprint(start, size))
    }
  }

  var kept = List<Span>(), visited: Visited = proof_only([])
  sequence.each_window(regions, width, edit visited, window => {
    invariant are_built_up_to(kept, next_start(visited), size)
    invariant all_end_by(kept, sequence.size())
    invariant every seen in visited {
      if wanted.may_have(seen.fingerprint) {
        encloses(kept, seen.start, size) and noted.may_have(seen.fingerprint)
      }
    }

    if wanted.may_have(window.fingerprint) {
      noted.add(window.fingerprint)
      add_window(edit kept, window.start, width.size)
    }
  })

  kept
}
