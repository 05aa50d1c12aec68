fn span_at(column: Size, first_row: Size, last_row: Size) -> Span {
  Span { safeguard: 0, column, first_row, last_row }
}

test "the rows are centered on the knot, and a box ends where its rows do" {
  frame = Frame(each(Side.all), [50, 80, 60], 1, 70)
  expect frame.label(0).top == -frame.label(2).bottom()
  expect frame.label(1).height == 80
  box = frame.box(span_at(0, 0, 1))
  expect box.top == frame.label(0).top and box.bottom() == frame.label(1).bottom()
  expect box.bottom() < frame.label(2).top
}

test "causes, their safeguards, the knot, safeguards and consequences run from left to right" {
  (before, after) = (Frame(:causes, [50], 2, 70), Frame(:consequences, [50], 2, 70))
  (first, second) = (span_at(0, 0, 0), span_at(1, 0, 0))
  knot = Rect { left: -70, top: -70, width: 140, height: 140 }
  rects = [
    before.label(0),
    before.box(first),
    before.box(second),
    knot,
    after.box(first),
    after.box(second),
    after.label(0),
  ]
  for at in 1..rects.size { expect rects[at - 1].right() < rects[at].left }
  expect before.outer_x() < before.label(0).left and after.label(0).right() < after.outer_x()
}
