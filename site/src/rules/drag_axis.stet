// How far a drag has gone along one of the board's axes: across the days, or down the trains.

// A hand that's held still, or moved along the other axis, may wander by this many pixels.
const slack = 6.0

// The pointer's place on the axis, in pixels, and how far the board had been scrolled by then.
// `index` is its day or its train.
pub data Spot { in_window: F64, on_board: F64, scrolled: F64, index: Size }

// Until the drag `has_set_off`, it stays where it began, even if the page shifts under the pointer.
pub type Axis { pressed: Spot, now: Spot, has_set_off: Bool = false }

pub fn Axis.new(pressed: Spot) -> Axis { Axis { pressed, now: pressed } }

pub fn Axis.move_to(edit self, now: Spot) {
  @now = now
  travel = (now.in_window - @pressed.in_window) + (now.scrolled - @pressed.scrolled)
  if travel.abs() > slack { @has_set_off = true }
}

// The handle straddles four days, so the one under the pointer counts only if it was dragged to.
pub fn Axis.reached(self) -> Size {
  travel = @now.on_board - @pressed.on_board
  if not @has_set_off or travel.abs() <= slack { return @pressed.index }
  if travel > 0.0 { max(@pressed.index, @now.index) } else { min(@pressed.index, @now.index) }
}
