// Dragging on the board: across cells to select them, or by the selection's handle to repeat it.
import page
import extra/data_table/cells { Block, Cell }
import ../rules/drag_axis { Axis, Spot }
import ./cursor
import ./repeating
import ./scrolling
import ./typing

type Purpose = selecting | repeating

data Drag { purpose: Purpose, pointer: Int, down: Axis, across: Axis }

fn Drag.reached(self) -> Cell { Cell { line: @down.reached(), column: @across.reached() } }

var drag: Drag? = none

pub live is_active = @drag is not none

live towards = if @drag is some(it) and it.purpose is :repeating {
  some(it.reached())
} else {
  none
}

// The block that the selection would be repeated over, if the handle were let go now.
pub live target = if @towards is some(towards) { stretched(towards) } else { none }

pub live preview = @target.map(block => repeating.repeated_over(block))

fn stretched(towards: Cell) -> Block? {
  (source, corner) = (try cursor.block, try cursor.last)
  Block {
    top: min(source.top, towards.line),
    bottom: max(source.bottom, min(towards.line, corner.line)),
    left: min(source.left, towards.column),
    right: max(source.right, min(towards.column, corner.column)),
  }
}

pub fn begin_selecting(at: Cell, event: PointerEvent) {
  is_second_finger = @drag is some(it) and it.pointer != event.id
  if event.button != 0 or is_second_finger or not event.target_is_self or typing.entry?.cell == at {
    return
  }

  begin(:selecting, at, event)
  typing.leave_entry()
  cursor.go_to(at, extend: event.shift)
}

// `at` is the day that has the handle.
pub fn begin_repeating(at: Cell, event: PointerEvent) {
  if event.button == 0 { begin(:repeating, at, event) }
}

fn begin(purpose: Purpose, at: Cell, event: PointerEvent) {
  (down, across) = spots(event) else return
  @drag = Drag {
    purpose,
    pointer: event.id,
    down: Axis(Spot { ..down, index: at.line }),
    across: Axis(Spot { ..across, index: at.column }),
  }
}

pub fn move(event: PointerEvent) {
  var moved = copy (@drag else return)
  if event.id != moved.pointer { return }
  (down, across) = spots(event) else return
  moved.down.move_to(down)
  moved.across.move_to(across)
  if moved.purpose is :selecting { cursor.go_to(moved.reached(), extend: true) }
  scrolling.follow_drag(moved.reached(), moved.down, moved.across)
  @drag = moved
}

pub fn finish(event: PointerEvent) {
  if event.id != @drag?.pointer { return }
  block = copy @target
  cancel()
  if block is some(it) and it != cursor.block { repeating.repeat_over(it) }
}

pub fn cancel() { @drag = none }

// Where the pointer is, down the trains and across the days. The cells are all of one size. A
// pointer that has left the board is over the nearest of them.
fn spots(event: PointerEvent) -> (Spot, Spot)? {
  corner = try cursor.last
  (box, board) = (try page.rect("#days"), try page.rect("#board"))
  first = try page.rect("#{cursor.id_of(Cell { line: 0, column: 0 })}")
  last = try page.rect("#{cursor.id_of(corner)}")
  (x, y) = (event.client_x - first.x, event.client_y - first.y)
  line =
    (y / (last.y + last.height - first.y) * F64(corner.line + 1)).to_int_clamped(0, corner.line)
  column =
    (x / (last.x + last.width - first.x) * F64(corner.column + 1)).to_int_clamped(0, corner.column)
  (
    Spot { in_window: event.client_y, on_board: y, scrolled: box.y - board.y, index: line },
    Spot { in_window: event.client_x, on_board: x, scrolled: box.x - board.x, index: column },
  )
}
