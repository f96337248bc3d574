// Lists what happened to each stretch of tokens, in reading order.
import ./board { Pair }
import ./spans { Span }

// A move's number is its position in the account's list of moves.
pub type Step =
  | kept(left: Span, right: Span)
  | deleted(left: Span)
  | inserted(right: Span)
  | moved_out(left: Span, number: Size)
  | moved_in(right: Span, number: Size)

// Where a move lies on one side.
pub data Place { span: Span, number: Size }

// The part of one sequence that's to be read, and the moves in it, in order.
pub data Stretch { whole: Span, moves: [Place] }

// Returns the steps that read both stretches. The kept pairs are in order on both sides.
pub fn list(kept: [Pair], left: Stretch, right: Stretch) -> List<Step> {
  var steps = List<Step>()

  // Every one of these is a step, and most moves have no others.
  steps.reserve_exact(kept.size + left.moves.size + right.moves.size)

  var on_left = Cursor { side: :left, at: left.whole.start }
  var on_right = Cursor { side: :right, at: right.whole.start }
  for pair in kept {
    on_left.read_to(pair.left, left.moves, edit steps)
    on_right.read_to(pair.right, right.moves, edit steps)
    on_left.at += pair.size
    on_right.at += pair.size
    steps.push(
      :kept(
        Span { start: pair.left, end: on_left.at },
        Span { start: pair.right, end: on_right.at },
      )
    )
  }

  on_left.read_to(left.whole.end, left.moves, edit steps)
  on_right.read_to(right.whole.end, right.moves, edit steps)
  steps
}

type Side = left | right

// How far one side has been read: up to the token `at`, and the move `next_move`.
type Cursor { side: Side, at: Size, next_move: Size = 0 }

// Adds the steps up to `end`, for tokens of which none is kept.
fn Cursor.read_to(edit self, end: Size, moves: [Place], edit steps: List<Step>) {
  while moves.get(@next_move) is some(place) and place.span.start < end {
    @read_unmatched_to(place.span.start, edit steps)
    steps.push(@side.moved(place))
    @at = place.span.end
    @next_move += 1
  }

  @read_unmatched_to(end, edit steps)
}

fn Cursor.read_unmatched_to(edit self, end: Size, edit steps: List<Step>) {
  if @at < end { steps.push(@side.unmatched(Span { start: @at, end })) }
  @at = end
}

table Side.unmatched(self, span: Span) -> Step {
  :left  | _ => :deleted(span)
  :right | _ => :inserted(span)
}

table Side.moved(self, place: Place) -> Step {
  :left  | _ => :moved_out(place.span, place.number)
  :right | _ => :moved_in(place.span, place.number)
}
