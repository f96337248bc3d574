// Finds the stretches of a sequence that were left unpaired.
import ../tiling { Span }

// Returns the runs of tokens that aren't paired, in order, and each as long as it can be.
pub fn unpaired(is_paired: [Bool]) -> List<Span> {
  claim are_separate(result, is_paired.size)
  claim every at in 0..is_paired.size { covers(result, at) == not is_paired[at] }
  claim total_size(result) == is_paired.size - is_paired.count(mark => mark)

  var spans = List<Span>(), start = 0
  for end in 0..is_paired.size {
    invariant start <= end and are_separate(spans, start - 1)
    invariant total_size(spans) == start - is_paired[..end].count(mark => mark)

    if not is_paired[end] { continue }
    if start < end { spans.push(Span { start, end }) }
    start = end + 1
  }

  if start < is_paired.size { spans.push(Span { start, end: is_paired.size }) }
  spans
}

pub spec fn covers(spans: [Span], at: Int) -> Bool {
  any span in spans { span.start <= at < span.end }
}

pub spec fn total_size(spans: [Span]) -> Int { spans.sum(span => span.end - span.start) }

// The spans are in order, and none is empty, touches another or ends after `size`.
pub spec fn are_separate(spans: [Span], size: Int) -> Bool {
  (every span in spans { span.start < span.end <= size }) and every later in 0..spans.size {
    every earlier in 0..later { spans[earlier].end < spans[later].start }
  }
}

// There's only one way to list some tokens as separate spans.
pub proof fn same_if_same_tokens(a: [Span], b: [Span], size: Int) {
  require are_separate(a, size), are_separate(b, size)
  require every at in 0..size { covers(a, at) == covers(b, at) }
  decreases a.size
  claim a == b

  prove every span in a {
    covers(a, span.start) and covers(b, span.start) and covers(b, span.end - 1)
  }

  prove every span in b {
    covers(b, span.start) and covers(a, span.start) and covers(a, span.end - 1)
  }

  if a.last() is some(a_last) and b.last() is some(b_last) {
    // Both end at the last token that's covered.
    prove a_last.end == b_last.end
    prove not covers(a, a_last.start - 1) and not covers(b, b_last.start - 1)

    // Both start after the last gap before that.
    prove a_last.start == b_last.start
    same_if_same_tokens(a[..a.size - 1], b[..b.size - 1], a_last.start)
  }
}
