// Shows where the passages of one draft went in the next, and what was cut or added.
import fnv
import tiling

const first_draft = """
  The ferry left at dawn. Gulls followed it past the old lighthouse. Nobody spoke.
  By noon the island was in sight.
  """

const second_draft = """
  By noon the island was in sight. Hours earlier, the ferry left at dawn.
  Gulls followed it past the old lighthouse.
  """

fn main() {
  before = first_draft.words().list()
  after = second_draft.words().list()

  // The hash ignores case because the equality does: equal words must have the same hash.
  found = tiling.tile(
    before,
    after,
    min_length: 3,
    equal: (a, b) => a.equals_no_case_ascii(b),
    hash: word => fnv.hash_64(word.lower_ascii()),
  )

  for pair in found.pairs.sorted_by(each => each.left) {
    passage = before[pair.left..pair.left + pair.size].join(" ")
    Console.print("word {pair.left} -> {pair.right}: {passage}")
  }

  for span in found.left_unmatched {
    Console.print("cut at {span.start}: {before[span.start..span.end].join(" ")}")
  }

  for span in found.right_unmatched {
    Console.print("added at {span.start}: {after[span.start..span.end].join(" ")}")
  }

  Console.print("similarity: {found.similarity().to_fixed(2)}")
}
