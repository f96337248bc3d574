// Greedy string tiling by brute force, written from the spec's words. It calls nothing in the
// package, and has to stay that way.
import tiling { Pair }

pub fn brute_force<T>(
  left: [T],
  right: [T],
  min_length: Int,
  equal: fn(T, T) -> Bool,
) -> List<Pair> {
  var left_used = List.filled(left.size, false), right_used = List.filled(right.size, false)
  var pairs = List<Pair>()
  loop {
    var best = Pair { left: 0, right: 0, size: 0 }
    for i in 0..left.size {
      for j in 0..right.size {
        var size = 0
        while i + size < left.size and j + size < right.size {
          if left_used[i + size] or right_used[j + size] { break }
          if not equal(left[i + size], right[j + size]) { break }
          size += 1
        }

        // Only a longer match displaces one that was found earlier, which is the rule for ties.
        if size > best.size { best = Pair { left: i, right: j, size } }
      }
    }

    if best.size < min_length { return pairs }
    for offset in 0..best.size {
      left_used[best.left + offset] = true
      right_used[best.right + offset] = true
    }

    pairs.push(best)
  }
}
