// Lists what happened to the tokens, in reading order.
import ../tiling { Move, Pair, Span, Step }
import ./chain
import ./sides { Side }

part proofs/steps

// Where a move lies on one side.
pub data Place { span: Span, number: Size }

// The part of one sequence that's to be read, and the moves in it, in order.
pub data Section { whole: Span, moves: [Place] }

// Returns the steps that read both sections. The kept pairs are in order on both sides.
pub fn list(kept: [Pair], left: Section, right: Section) -> List<Step> {
  proved require chain.is_in_order(kept)
    and left.has_room_for(kept, :left)
    and right.has_room_for(kept, :right)
  claim read_all_of(result, :left, left.whole) and read_all_of(result, :right, right.whole)
  claim kept_in(result) == kept
  claim moves_in(result, :left) == left.moves and moves_in(result, :right) == right.moves
  claim are_well_formed(result)

  var steps = List<Step>()

  // Every one of these is a step, and most moves have no others.
  steps.reserve_exact(kept.size + left.moves.size + right.moves.size)

  var on_left = Cursor { side: :left, at: left.whole.start }
  var on_right = Cursor { side: :right, at: right.whole.start }
  for turn, pair in kept {
    // Each side has been read up to its cursor, and no further.
    invariant on_left.side == :left and on_left.has_read(steps, left)
    invariant on_right.side == :right and on_right.has_read(steps, right)

    // The pairs that are still to come lie ahead of both cursors.
    invariant every later in turn..kept.size {
      on_left.at <= kept[later].left and on_right.at <= kept[later].right
    }

    // Each of the others has its kept step.
    invariant kept_in(steps) == kept[..turn] and are_well_formed(steps)

    on_left.read_to(pair.left, left, edit steps)
    on_right.read_to(pair.right, right, edit steps)
    on_left.at += pair.size
    on_right.at += pair.size
    step = Step.kept(
      Span { start: pair.left, end: on_left.at },
      Span { start: pair.right, end: on_right.at },
    )
    proof one_more(steps, step)

    // On each side, the pair's tokens carry on from those that have been read.
    proof range_list_join(left.whole.start, pair.left, on_left.at)
    proof range_list_join(right.whole.start, pair.right, on_right.at)
    steps.push(step)
  }

  on_left.read_to(left.whole.end, left, edit steps)
  on_right.read_to(right.whole.end, right, edit steps)
  steps
}

// How far one side has been read: up to the token `at`, and the move `next_move`.
type Cursor { side: Side, at: Size, next_move: Size = 0 }

// Adds the steps up to `end`, for tokens of which none is kept.
fn Cursor.read_to(edit self, end: Size, section: Section, edit steps: List<Step>) {
  proved require section.is_valid()
    and @has_read(steps, section)
    and @at <= end <= section.whole.end
  proved require every place in section.moves { end <= place.span.start or place.span.end <= end }
  claim @side == old @side and @at == end and @has_read(steps, section)
  claim only_read(@side, old steps, steps)

  while section.moves.get(@next_move) is some(place) and place.span.start < end {
    decreases section.moves.size - @next_move
    invariant @side == old @side and @at <= end and @has_read(steps, section)
    invariant only_read(@side, old steps, steps)

    @read_unmatched_to(place.span.start, edit steps)
    proof one_more(steps, moved_step(@side, place))
    steps.push(moved_step(@side, place))
    @at = place.span.end
    @next_move += 1
  }

  @read_unmatched_to(end, edit steps)
}

fn Cursor.read_unmatched_to(edit self, end: Size, edit steps: List<Step>) {
  claim self == Cursor { ..old self, at: end } and only_read(@side, old steps, steps)
  claim tokens_in(steps, @side) == tokens_in(old steps, @side) + range_list(old @at, end)
  claim moves_in(steps, @side) == moves_in(old steps, @side)

  if @at < end { steps.push(unmatched_step(@side, Span { start: @at, end })) }
  @at = end
}

table unmatched_step(side: Side, span: Span) -> Step {
  :left  | _ => :deleted(span)
  :right | _ => :inserted(span)
}

table moved_step(side: Side, place: Place) -> Step {
  :left  | _ => :moved_out(place.span, place.number)
  :right | _ => :moved_in(place.span, place.number)
}

// The claims are written in terms of these definitions.

// The steps' spans on that side, read in order, give every token of `whole` once and in order.
pub spec fn read_all_of(steps: [Step], side: Side, whole: Span) -> Bool {
  tokens_in(steps, side) == range_list(whole.start, whole.end)
}

// The move's own steps read its two spans, and have no move inside them.
pub spec fn reads_its_spans(move: Move) -> Bool {
  read_all_of(move.steps, :left, move.left)
    and read_all_of(move.steps, :right, move.right)
    and are_well_formed(move.steps)
    and moves_in(move.steps, :left) == []
    and moves_in(move.steps, :right) == []
}

spec fn tokens_in(steps: [Step], side: Side) -> [Int] {
  steps.flat_map(step => tokens_of(step, side))
}

spec fn tokens_of(step: Step, side: Side) -> [Int] {
  match (step, side) {
    (:kept(span, _) | :deleted(span) | :moved_out(span, _), :left) =>
      range_list(span.start, span.end)
    (:kept(_, span) | :inserted(span) | :moved_in(span, _), :right) =>
      range_list(span.start, span.end)
    else => []
  }
}

// Returns the pair of each kept step.
pub spec fn kept_in(steps: [Step]) -> [Pair] { steps.flat_map(step => pairs_of(step)) }

spec fn pairs_of(step: Step) -> [Pair] {
  :kept(left, right) = step else return []
  [Pair { left: left.start, right: right.start, size: max(left.end - left.start, 0) }]
}

// Returns what the moved-out steps say, or on the right, the moved-in ones.
pub spec fn moves_in(steps: [Step], side: Side) -> [Place] {
  steps.flat_map(step => places_of(step, side))
}

spec fn places_of(step: Step, side: Side) -> [Place] {
  match (step, side) {
    (:moved_out(span, number), :left) | (:moved_in(span, number), :right) => [
      Place { span, number },
    ]
    else => []
  }
}

// No step is empty, and a kept step's two spans are the same size.
pub spec fn are_well_formed(steps: [Step]) -> Bool {
  every step in steps {
    match step {
      :kept(left, right) =>
        0 < left.end - left.start and left.end - left.start == right.end - right.start
      :deleted(span) | :inserted(span) | :moved_out(span, _) | :moved_in(span, _) =>
        span.start < span.end
    }
  }
}

// The moves are inside the section and in order, and none is empty or overlaps another.
pub spec fn Section.is_valid(self) -> Bool {
  @whole.start <= @whole.end
    and (every place in @moves {
      @whole.start <= place.span.start < place.span.end <= @whole.end
    })
    and every later in 0..@moves.size {
      every earlier in 0..later { @moves[earlier].span.end <= @moves[later].span.start }
    }
}

// The pairs are inside the section too, and overlap no move.
pub spec fn Section.has_room_for(self, kept: [Pair], side: Side) -> Bool {
  @is_valid() and every pair in kept {
    start = side.start_of(pair)
    @whole.start <= start < start + pair.size <= @whole.end and every place in @moves {
      place.span.end <= start or start + pair.size <= place.span.start
    }
  }
}
