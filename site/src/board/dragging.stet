// Dragging on the board: across cells to select them, or by the selection's handle to repeat it.
import page
import extra/data_table/cells { Block, Cell }
import ../rules/drag_axis { Axis, Spot }
import ./cursor
import ./repeating
import ./typing

// With an axis's own margin, this keeps a day out from under a scroll bar.
const right_inset = 4.0

type Purpose = selecting | repeating

data Drag { purpose: Purpose, pointer: Int, down: Axis, across: Axis }

fn Drag.reached(self) -> Cell { Cell { line: @down.reached(), column: @across.reached() } }

var drag: Drag? = none

pub live is_active = @drag is not none

live towards = if @drag is some(it) and it.purpose is :repeating {
  some(it.reached())
} else {
  none
}

// The block that the selection would be repeated over, if the handle were let go now.
pub live target = if @towards is some(towards) { stretched(towards) } else { none }

pub live preview = @target.map(block => repeating.repeated_over(block))

fn stretched(towards: Cell) -> Block? {
  (source, corner) = (try cursor.block, try cursor.last)
  Block {
    top: min(source.top, towards.line),
    bottom: max(source.bottom, min(towards.line, corner.line)),
    left: min(source.left, towards.column),
    right: max(source.right, min(towards.column, corner.column)),
  }
}

pub fn begin_selecting(at: Cell, event: PointerEvent) {
  is_second_finger = @drag is some(it) and it.pointer != event.id
  if event.button != 0 or is_second_finger or not event.target_is_self or typing.entry?.cell == at {
    return
  }

  begin(:selecting, at, event)
  typing.leave_entry()
  cursor.go_to(at, extend: event.shift)
}

// `at` is the day that has the handle.
pub fn begin_repeating(at: Cell, event: PointerEvent) {
  if event.button == 0 { begin(:repeating, at, event) }
}

fn begin(purpose: Purpose, at: Cell, event: PointerEvent) {
  (down, across) = spots(event) else return
  @drag = Drag {
    purpose,
    pointer: event.id,
    down: Axis(Spot { ..down, index: at.line }),
    across: Axis(Spot { ..across, index: at.column }),
  }
}

pub fn move(event: PointerEvent) {
  var moved = copy (@drag else return)
  if event.id != moved.pointer { return }
  (down, across) = spots(event) else return
  moved.down.move_to(down)
  moved.across.move_to(across)
  if moved.purpose is :selecting { cursor.go_to(moved.reached(), extend: true) }
  follow(moved)
  @drag = moved
}

// Scrolls the day that's been reached clear of the board's edges, and then of the window's.
fn follow(moved: Drag) {
  day = page.rect("#{cursor.id_of(moved.reached())}") else return
  box = page.rect("#days") else return
  board = page.rect("#board") else return
  whole = page.rect("html") else return
  heading = page.rect("#board thead .name") else return
  depot = page.rect("#board tfoot") else return

  (left, right) = (heading.x + heading.width, box.x + box.width - right_inset)
  across = moved.across.scroll(day.x, day.width, left, right)
  down = moved.down.scroll(day.y, day.height, heading.y + heading.height, depot.y)
  if across != 0.0 or down != 0.0 {
    scroll("days", box.x - board.x + across, box.y - board.y + down)
  }

  further = moved.down.scroll(day.y - down, day.height, 0.0, F64(Window.size().1))
  if further != 0.0 { scroll("html", -whole.x, further - whole.y) }
}

fn scroll(id: Str, left: F64, top: F64) {
  Window.scroll(id, left.round().to_int_clamped(), top.round().to_int_clamped())
}

pub fn finish(event: PointerEvent) {
  if event.id != @drag?.pointer { return }
  block = copy @target
  cancel()
  if block is some(it) and it != cursor.block { repeating.repeat_over(it) }
}

pub fn cancel() { @drag = none }

// Where the pointer is, down the trains and across the days. The cells are all of one size. A
// pointer that has left the board is over the nearest of them.
fn spots(event: PointerEvent) -> (Spot, Spot)? {
  corner = try cursor.last
  (box, board) = (try page.rect("#days"), try page.rect("#board"))
  first = try page.rect("#{cursor.id_of(Cell { line: 0, column: 0 })}")
  last = try page.rect("#{cursor.id_of(corner)}")
  (x, y) = (event.client_x - first.x, event.client_y - first.y)
  line =
    (y / (last.y + last.height - first.y) * F64(corner.line + 1)).to_int_clamped(0, corner.line)
  column =
    (x / (last.x + last.width - first.x) * F64(corner.column + 1)).to_int_clamped(0, corner.column)
  (
    Spot { in_window: event.client_y, on_board: y, scrolled: box.y - board.y, index: line },
    Spot { in_window: event.client_x, on_board: x, scrolled: box.x - board.x, index: column },
  )
}
