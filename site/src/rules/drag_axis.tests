// The days are 34 pixels wide, and the handle is on the right edge of day 2, at 102.
fn spot(pixels: F64, scrolled: F64 = 0.0) -> Spot {
  on_board = pixels + scrolled
  Spot { in_window: pixels, on_board, scrolled, index: (on_board / 34.0).to_int_clamped(0, 30) }
}

fn dragged(from: F64, path: [Spot]) -> Axis {
  var axis = Axis(Spot { ..spot(from), index: 2 })
  for next in path { axis.move_to(next) }

  axis
}

test "the next day is reached only by moving more than 6 pixels toward it" {
  expect dragged(110.0, [spot(116.0)]).reached() == 2
  expect dragged(110.0, [spot(116.5)]).reached() == 3
  expect dragged(110.0, [spot(103.0)]).reached() == 2
  expect dragged(110.0, [spot(200.0), spot(116.0)]).reached() == 2
}

test "a pointer that's back where it was pressed is over another day if the board has scrolled" {
  expect dragged(110.0, [spot(110.0, scrolled: 68.0)]).reached() == 5
}
