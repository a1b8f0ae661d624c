// Dragging on the board: across cells to select them, or by the selection's handle to repeat it.
import page
import extra/data_table/cells { Block, Cell }
import ../rules/pattern
import ../rules/plan { Plan }
import ../store
import ./cursor

type Drag = selecting | repeating(towards: Cell?)

var drag: Drag? = none
var pointer = 0

pub live is_active = @drag is not none

// The block that the selection would be repeated over, if the handle were let go now.
pub live target = if @drag is some(:repeating(some(towards))) { stretched(towards) } else { none }

pub live preview = @target.map(block => repeated_over(block))

fn stretched(towards: Cell) -> Block? {
  (source, corner) = (try cursor.block, try cursor.last)
  Block {
    top: min(source.top, towards.line),
    bottom: max(source.bottom, min(towards.line, corner.line)),
    left: min(source.left, towards.column),
    right: max(source.right, min(towards.column, corner.column)),
  }
}

fn repeated_over(block: Block) -> Plan {
  var plan = copy store.plan
  if cursor.block is some(source) { pattern.repeat(edit plan, source, block) }
  plan
}

pub fn begin_selecting(at: Cell, event: PointerEvent) {
  is_second_finger = @is_active and event.id != @pointer
  if event.button != 0 or is_second_finger or not event.target_is_self or cursor.entry?.cell == at {
    return
  }

  cursor.leave_entry()
  cursor.go_to(at, extend: event.shift)
  (@drag, @pointer) = (:selecting, event.id)
}

pub fn begin_repeating(event: PointerEvent) {
  if event.button == 0 { (@drag, @pointer) = (:repeating(none), event.id) }
}

pub fn move(event: PointerEvent) {
  if not @is_active or event.id != @pointer { return }
  at = cell_under(event) else return
  if @drag is some(:selecting) { cursor.go_to(at, extend: true) } else { @drag = :repeating(at) }
  Window.scroll_into_view(cursor.id_of(at))
}

pub fn finish(event: PointerEvent) {
  if event.id != @pointer { return }
  (block, plan) = (copy @target, copy @preview)
  cancel()
  store.replace_plan(plan else return)
  cursor.select(block else return)
}

pub fn cancel() { @drag = none }

// During a drag, Escape calls it off and no other key does anything.
pub fn press(key: KeyEvent) {
  key.stop_propagation()
  if key.key == "Escape" { cancel() }
}

// The cells are all of one size. A pointer that has left the board is over the nearest of them.
fn cell_under(event: PointerEvent) -> Cell? {
  corner = try cursor.last
  first = try page.rect("#{cursor.id_of(Cell { line: 0, column: 0 })}")
  last = try page.rect("#{cursor.id_of(corner)}")
  down = (event.client_y - first.y) / (last.y + last.height - first.y) * F64(corner.line + 1)
  across = (event.client_x - first.x) / (last.x + last.width - first.x) * F64(corner.column + 1)
  Cell {
    line: down.to_int_clamped(0, corner.line),
    column: across.to_int_clamped(0, corner.column),
  }
}
