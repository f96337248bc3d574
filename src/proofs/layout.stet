// Why a layout's pairs and stretches alternate along each side.
part of layout

pub proof fn alternate(layout: Layout, side: Side) {
  spec count = layout.pairs.size

  claim every number in 0..count + 1 {
    0
      <= layout.stretch_start(side, number)
      <= layout.stretch_end(side, number)
      <= layout.size_of(side)
  }

  claim every later in 0..count + 1 {
    every earlier in 0..later {
      layout.stretch_end(side, earlier) < layout.stretch_start(side, later)
    }
  }

  claim every at, pair in layout.pairs {
    side.start_of(pair) == layout.stretch_end(side, layout.rank(side, at))
      and side.end_of(pair) == layout.stretch_start(side, layout.rank(side, at) + 1)
  }
}
