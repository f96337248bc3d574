// Lets a script fail when a case stalls, and not wait for it.
import tasks
import tiling { Tiling }

data TooSlow { case: Text }

// Returns what `compare` does, or fails if it uses more of the processor's time than the limit.
pub fn in_time(case: Str, limit: Duration, compare: pure fn() -> Tiling) -> Tiling {
  tasks.isolated(
    tasks.Limits { cpu: :total(limit) },
    f: () => compare(),
  ) catch tasks.StopReport(_) {
    fail TooSlow { case }
  }
}
