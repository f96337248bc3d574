// Takes every match of a round's size, once there are no longer ones left.
import ../tiling { Pair }
import ./board { Board }
import ./greedy { are_best_first, is_available, none_left }
import ./mismatches { Mismatches }
import ./rounds { Round }
import ./sweep { Sweep }
import ./windows { is_free }

part proofs/play

// Gives each row in turn the first column that equals it and is still unpaired, which is the rule
// for ties.
pub fn take_matches<T>(
  round: Round,
  edit board: Board,
  edit mismatches: Mismatches,
  left: [T],
  right: [T],
  equal: pure fn(T, T) -> Bool,
) {
  spec is_due = round.is_in_order()
    and are_best_first(old board.pairs, left, right, equal)
    and every pair: Pair {
      if pair.size >= round.size and is_available(pair, old board.pairs, left, right, equal) {
        round.proposes(pair)
      }
    }

  require left.size == board.left_paired.size, right.size == board.right_paired.size
  proved require round.fits(left.size, right.size)
  claim left.size == board.left_paired.size and right.size == board.right_paired.size
  claim every pair in board.pairs {
    (old board.pairs).has(pair) or (pair.size == round.size and pair.is_match(left, right, equal))
  }

  claim board.extends(old board)

  // If no match is longer, and the round proposes all of its size, it plays as brute force would.
  claim if is_due {
    are_best_first(board.pairs, left, right, equal)
      and none_left(round.size, board.pairs, left, right, equal)
  }

  var sweep = Sweep.new(round), next_row = 0
  for row, window in round.rows {
    invariant board.extends(old board) and round.is_indexed_by(sweep.copies, board.right_paired)
    invariant round.is_barren(row, next_row, board.right_paired, left, right, equal)
    invariant if is_due { are_best_first(board.pairs, left, right, equal) }
    invariant if is_due {
      every pair: Pair {
        if pair.size >= round.size and is_available(pair, board.pairs, left, right, equal) {
          pair.size == round.size and any later in row..round.rows.size {
            any column in 0..round.columns.size {
              round.rows[later].start == pair.left
                and round.columns[column].start == pair.right
                and round.rows[later].fingerprint == round.columns[column].fingerprint
            }
          }
        }
      }
    }

    if row < next_row or not is_free(board.left_paired, window.start, round.size) { continue }
    match sweep.first_match(row, round, board.right_paired, edit mismatches, left, right, equal) {
      :match_in(column) => {
        pair = round.pair(row, column)
        proof if is_due { free_ends_are_enough(pair, board, left, right, equal) }
        _ = board.try_add(pair, left, right, equal)
      }
      :none_before(end) => next_row = end
    }
  }
}
