// Finds the first match of each left window in turn, among the right ones that have its
// fingerprint.
import ./board { Pair }
import ./copies { Copies, Windows }
import ./mismatches { Mismatches }
import ./rounds { Window }

pub type Sweep { copies: Copies }

pub fn Sweep.new(on_right: Windows) -> Sweep { Sweep { copies: Copies.of(on_right) } }

// Returns the match of the left window at index `at` with the first free right window that equals
// it.
pub fn Sweep.first_match<T>(
  edit self,
  at: Size,
  on_left: [Window],
  on_right: Windows,
  edit mismatches: Mismatches,
  left: [T],
  right: [T],
  equal: pure fn(T, T) -> Bool,
) -> Pair? {
  window = on_left[at]
  var index = @copies.first(window.fingerprint, on_right)
  while index < on_right.list.size {
    proposed = Pair { left: window.start, right: on_right.list[index].start, size: on_right.size }
    if not mismatches.find_in(proposed, left, right, equal) { return proposed }
    index = @copies.next(index, on_right)
  }

  none
}
