// The two ways in which the page scrolls the board to a day: by a jump, or along with a drag.
import page
import extra/data_table/cells { Cell }
import ../rules/drag_axis { Axis }
import ./cursor
import ./sizes

// A jump leaves this many days in view before the one that it's for, and as many trains above it.
const lead = 3

// With an axis's own margin, this keeps a day out from under a scroll bar.
const right_inset = 4.0

// Scrolls within the board, and leaves the window where it is. Where the day ends up depends only
// on the days and rows before it, whose sizes are fixed, so this needn't measure the page.
pub fn jump_to(at: Cell) {
  (days, trains) = (max(0, at.column - lead), max(0, at.line - lead))
  Window.scroll("days", days * sizes.least_day_width, trains * sizes.day_height)
}

// Scrolls the day that a drag has reached clear of the board's edges, and then of the window's. A
// pixel too many would bring another day under the pointer, and the edges depend on the window and
// on how far it has scrolled. So this measures the page.
pub fn follow_drag(reached: Cell, down_axis: Axis, across_axis: Axis) {
  day = page.rect("#{cursor.id_of(reached)}") else return
  box = page.rect("#days") else return
  board = page.rect("#board") else return
  whole = page.rect("html") else return
  heading = page.rect("#board thead .name") else return
  depot = page.rect("#board tfoot") else return

  (left, right) = (heading.x + heading.width, box.x + box.width - right_inset)
  across = across_axis.scroll(day.x, day.width, left, right)
  down = down_axis.scroll(day.y, day.height, heading.y + heading.height, depot.y)
  if across != 0.0 or down != 0.0 {
    scroll("days", box.x - board.x + across, box.y - board.y + down)
  }

  further = down_axis.scroll(day.y - down, day.height, 0.0, F64(Window.size().1))
  if further != 0.0 { scroll("html", -whole.x, further - whole.y) }
}

fn scroll(id: Str, left: F64, top: F64) {
  Window.scroll(id, left.round().to_int_clamped(), top.round().to_int_clamped())
}
