type Fingerprint = u8 where it < 3
type Position = Int where 0 <= it < 12

test "a chain has just the free windows, in order, however they get paired" (
  fingerprints: [Fingerprint; 12],
  turns: List<(Position, Fingerprint)>,
) {
  list = List.filled_by(12, start => Window { start, fingerprint: fingerprints[start] })
  var is_paired = List.filled(12, false)
  var chains = Copies.of(Windows { list, size: 1, is_paired })
  for (position, wanted) in turns {
    is_paired[position] = true
    windows = Windows { list, size: 1, is_paired }
    var found = List<Window>(), index = chains.first(wanted, windows)
    while index < list.size {
      found.push(list[index])
      index = chains.next(index, windows)
    }

    expect found
      == list.filter(window => window.fingerprint == wanted and not is_paired[window.start])
  }
}
