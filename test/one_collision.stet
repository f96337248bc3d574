// Checks that a single colliding token doesn't hold up the rest of a long input.
import tiling { Pair }
import ./support/timing { check_pairs }

// Each case should take a few milliseconds. When one collision did hold them up, they took about
// 10 s or more.
const limit = 1s

fn main() {
  readings = List.filled_by(20_000, at => if at == 8000 { 0.0 / 0.0 } else { F64(at) })
  check_pairs(
    "one NaN among many readings",
    limit,
    () => tiling.tile(readings, readings, 5, (a, b) => a == b, reading => reading.bits()),
    [Pair { left: 8001, right: 8001, size: 11_999 }, Pair { left: 0, right: 0, size: 8000 }],
  )

  copies = 60_000
  left = "ab-".repeat(copies)
  right = "Ab+" + "ab+".repeat(copies)
  check_pairs(
    "one collision early in a repeated phrase",
    limit,
    () => tiling.tile(
      left.bytes,
      right.bytes,
      2,
      (a, b) => a == b,
      byte => u64(byte.lower_ascii()),
    ),
    List.filled_by(copies, at => Pair { left: 3 * at, right: 3 * at + 3, size: 2 }),
  )
}
