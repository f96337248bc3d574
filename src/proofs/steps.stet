// Follows the list of steps as it grows.
part of steps

spec fn Cursor.has_read(self, steps: [Step], section: Section) -> Bool {
  section.whole.start <= @at <= section.whole.end
    and @next_move <= section.moves.size
    and (every later in @next_move..section.moves.size { @at <= section.moves[later].span.start })
    and tokens_in(steps, @side) == range_list(section.whole.start, @at)
    and moves_in(steps, @side) == section.moves[..@next_move]
}

// The steps that were added keep nothing, and leave the other side alone.
spec fn only_read(side: Side, before: [Step], after: [Step]) -> Bool {
  other: Side = if side == :left { :right } else { :left }
  tokens_in(after, other) == tokens_in(before, other)
    and moves_in(after, other) == moves_in(before, other)
    and kept_in(after) == kept_in(before)
    and if are_well_formed(before) { are_well_formed(after) } else { true }
}

proof fn one_more(steps: [Step], step: Step) {
  claim every side: Side {
    tokens_in(steps + [step], side) == tokens_in(steps, side) + tokens_of(step, side)
      and moves_in(steps + [step], side) == moves_in(steps, side) + places_of(step, side)
  }

  claim kept_in(steps + [step]) == kept_in(steps) + pairs_of(step)
}
