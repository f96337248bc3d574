// Passes numbers that are too small, and expects a panic.
import tasks
import tiling

data Accepted { argument: Text }

fn main() {
  found = tiling.tile<Int>([], [], 2, (a, b) => a == b, token => u64.wrap(token))

  // The compiler would refuse a plain -1.
  negative = found.pairs.size - 1
  check_panics("a negative gap", () => _ = found.account(negative))
  check_panics("a negative margin", () => _ = found.account(0, negative))
}

fn check_panics(argument: Str, call: pure fn()) {
  tasks.isolated(() => call()) catch tasks.StopReport(_) { return }
  fail Accepted { argument }
}
