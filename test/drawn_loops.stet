// Draws traces of a loop with up to three odd events, which the hash takes for ordinary ones.
// Wherever they are and whatever they equal, there mustn't be a long wait.
import random
import tiling
import ./support/timing { in_time }

data Case { period: Int, oddity: Oddity, count: Int }
data WrongAnswer { case: Case }

// What an odd event equals.
type Oddity = nothing | other_odd_events | another_event_of_the_loop | some_ordinary_copies

// The hash only sees the kind.
data Event { kind: Int, duration: u8 }

// The proofs are for an `equal` that can't panic, so the durations are too small to overflow.
fn is_close(a: Event, b: Event) -> Bool {
  a.kind == b.kind and (Int(a.duration) - Int(b.duration)).abs() <= 1
}

const size = 200_000

// A case should take under a second, and quadratic time would be minutes.
const limit = 10s

fn main() {
  var rng = random.new(1)
  for period in [2, 3, 4, 7, 100, 1000] {
    for oddity in Oddity.all {
      for count in 1..=3 { check(Case { period, oddity, count }, edit rng) }
    }
  }
}

fn check(case: Case, edit rng: random.Rng) {
  var left = case.trace(edit rng), right = case.trace(edit rng)
  for number in 1..=case.count {
    edit side = if rng.chance(0.5) { left } else { right }

    // Both ends are favored, since the tie rule tries one first and long matches reach the other.
    distance = rng.below(side.size >> [0, 0, 2, 12][rng.below(4)])
    at = if rng.chance(0.5) { distance } else { side.size - 1 - distance }
    start_of_turn =
      side[..at].find_last_where(event => event == Event { kind: 0, duration: 0 }) else at
    match case.oddity {
      :nothing => side[at].duration = u8(10 * number)
      :other_odd_events | :another_event_of_the_loop => side[start_of_turn].duration = 10
      :some_ordinary_copies => side[at].duration = 2
    }
  }

  min_length = [1, 5, 50][rng.below(3)]
  found = in_time(
    "{case}",
    limit,
    () => tiling.tile(left, right, min_length, is_close, event => u64(event.kind)),
  )

  // No hash can tell an odd event from the ordinary ones if it equals some of them.
  if case.oddity == :some_ordinary_copies { return }
  expected =
    tiling.tile(left, right, min_length, is_close, event => u64(event.kind * 100 + event.duration))
  if found != expected { fail WrongAnswer { case } }
}

// The loop starts and ends anywhere in its turn, and may have other events around it.
fn Case.trace(self, edit rng: random.Rng) -> List<Event> {
  var events = other_events(@period, edit rng)
  slow_share = [0.5, 0.01, 0.0001][rng.below(3)]
  for step in rng.below(@period)..size - rng.below(size >> rng.between(1, 16)) {
    kind = step % @period
    events.push(match @oddity {
      :another_event_of_the_loop if kind == 2 => Event { kind: 0, duration: 10 }
      :some_ordinary_copies if rng.chance(slow_share) => Event { kind, duration: 1 }
      else => Event { kind, duration: 0 }
    })
  }

  events + other_events(@period, edit rng)
}

fn other_events(first_kind: Int, edit rng: random.Rng) -> List<Event> {
  List.filled_by([0, 1, 500][rng.below(3)], _ => Event {
    kind: first_kind + rng.below(50),
    duration: 0,
  })
}
