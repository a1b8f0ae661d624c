// The board's selection: where it is, how it moves, and giving its days a code.
import extra/data_table/cells { Block, Cell }
import ../rules/pattern
import ../rules/plan { Code }
import ../store

const page_lines = 10

// The selection runs from `anchor`, where typing goes, to `head`, which Shift and a drag move.
var anchor = Cell { line: 0, column: 0 }
var head = Cell { line: 0, column: 0 }

pub live last = if store.plan.trains.is_empty() {
  none
} else {
  some(Cell { line: store.plan.trains.size - 1, column: store.plan.days() - 1 })
}

// The plan may shrink under the selection, as at an Undo, so these two keep it on the board.
pub live cell = @last.map(corner => within(@anchor, corner))
pub live block = @last.map(corner => Block.between(within(@anchor, corner), within(@head, corner)))

fn within(at: Cell, corner: Cell) -> Cell {
  Cell { line: min(at.line, corner.line), column: min(at.column, corner.column) }
}

pub fn id_of(at: Cell) -> HtmlName { "cell-{at.line}-{at.column}" }

pub fn go_to(target: Cell, extend: Bool = false) {
  if not extend { @anchor = target }
  @head = target
}

pub fn select(selected: Block) {
  @anchor = Cell { line: selected.top, column: selected.left }
  @head = Cell { line: selected.bottom, column: selected.right }
}

pub fn focus() { Window.focus("board") }

pub fn step(move: cells.Move, extend: Bool = false) {
  corner = @last else return
  target = within(if extend { @head } else { @anchor }, corner).after(move, corner, page_lines)
  go_to(target, extend: extend)
  Window.scroll_into_view(id_of(target))
}

// This lets a pattern be entered by pressing one duty's button after another.
pub fn step_past_single_cell() {
  if @anchor == @head { step(:forward) }
}

pub fn fill(code: Code?) {
  selected = copy (@block else return)
  store.change(plan => pattern.fill(edit plan, selected, code))
}
