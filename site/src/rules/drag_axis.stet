// How far a drag has gone along one of the board's axes: across the days, or down the trains.

// A hand that's held still, or moved along the other axis, may wander by this many pixels.
const slack = 6.0

// A drag scrolls its day this many pixels clear of an edge, which leaves room for the handle. It's
// under half a day, so a pointer over the middle of one that's in view doesn't scroll on past it.
const margin = 12.0

// The pointer's place on the axis, in pixels, and how far the board had been scrolled by then.
// `index` is its day or its train.
pub data Spot { in_window: F64, on_board: F64, scrolled: F64, index: Size }

// Until the drag `has_set_off`, it stays where it began, even if the page shifts under the pointer.
pub type Axis { pressed: Spot, now: Spot, has_set_off: Bool = false }

pub fn Axis.new(pressed: Spot) -> Axis { Axis { pressed, now: pressed } }

pub fn Axis.move_to(edit self, now: Spot) {
  @now = now
  travel = (now.in_window - @pressed.in_window) + (now.scrolled - @pressed.scrolled)
  if travel.abs() > slack { @has_set_off = true }
}

// The handle straddles four days, so the one under the pointer counts only if it was dragged to.
pub fn Axis.reached(self) -> Size {
  travel = @now.on_board - @pressed.on_board
  if not @has_set_off or travel.abs() <= slack { return @pressed.index }
  if travel > 0.0 { max(@pressed.index, @now.index) } else { min(@pressed.index, @now.index) }
}

// How far to scroll, to bring a day that begins at `start` clear of the edges at `low` and `high`.
// It's only ever the way that the pointer has gone, since the next day then comes under it, and
// would scroll in its turn.
pub fn Axis.scroll(self, start: F64, size: F64, low: F64, high: F64) -> F64 {
  travel = @now.in_window - @pressed.in_window
  if travel > slack { return max(0.0, start + size + margin - high) }
  if travel < -slack { return min(0.0, start - margin - low) }
  0.0
}
