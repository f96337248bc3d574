// Why a layout's pairs and stretches alternate along each side.
part of layout

pub proof fn Layout.alternates(self, side: Side) {
  spec count = @pairs.size

  claim every number in 0..count + 1 {
    0 <= @stretch_start(side, number) <= @stretch_end(side, number) <= @size_of(side)
  }

  claim every later in 0..count + 1 {
    every earlier in 0..later { @stretch_end(side, earlier) < @stretch_start(side, later) }
  }

  claim every at, pair in @pairs {
    side.start_of(pair) == @stretch_end(side, @rank(side, at))
      and side.end_of(pair) == @stretch_start(side, @rank(side, at) + 1)
  }
}
