// Lets a script fail when a case stalls, and not wait for it.
import tasks
import tiling { Pair, Tiling }

data TooSlow { case: Text }
data WrongPairs { case: Text }

// Returns what `compare` does, or fails if it uses more of the processor's time than the limit.
pub fn in_time(case: Str, limit: Duration, compare: pure fn() -> Tiling) -> Tiling {
  tasks.isolated(
    tasks.Limits { cpu: :total(limit) },
    f: () => compare(),
  ) catch tasks.StopReport(_) {
    fail TooSlow { case }
  }
}

// Fails unless `compare` finds these pairs in time.
pub fn check_pairs(case: Str, limit: Duration, compare: pure fn() -> Tiling, expected: [Pair]) {
  if in_time(case, limit, compare).pairs != expected { fail WrongPairs { case } }
}
