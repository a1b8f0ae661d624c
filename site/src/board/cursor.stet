// The board's selection, and the code that's being typed into it.
import extra/data_table/cells { Block, Cell }
import extra/data_table/clipboard_text
import widgets/toasts
import ../rules/pattern { DoesNotFit, NotACode, read_code }
import ../rules/plan { Code, Plan, max_code_size }
import ../store

const page_lines = 10

// These are in pixels. The days have their least width whenever the board scrolls sideways.
pub const least_day_width = 34
const line_height = 38

pub data Entry { cell: Cell, text: Text }

// The selection runs from `anchor`, where typing goes, to `head`, which Shift and a drag move.
var anchor = Cell { line: 0, column: 0 }
var head = Cell { line: 0, column: 0 }

pub var entry: Entry? = none

// `source` is the pattern that was repeated, and the rest is what that left.
data Repeat { source: Block, selected: Block, plan: Plan }

var last_repeat: Repeat? = none

pub live last = if store.plan.trains.is_empty() {
  none
} else {
  some(Cell { line: store.plan.trains.size - 1, column: store.plan.days() - 1 })
}

// The plan may shrink under the selection, as at an Undo, so these two keep it on the board.
pub live cell = @last.map(corner => within(@anchor, corner))
pub live block = @last.map(corner => Block.between(within(@anchor, corner), within(@head, corner)))

fn within(at: Cell, corner: Cell) -> Cell {
  Cell { line: min(at.line, corner.line), column: min(at.column, corner.column) }
}

pub fn id_of(at: Cell) -> HtmlName { "cell-{at.line}-{at.column}" }

pub fn go_to(target: Cell, extend: Bool = false) {
  if not extend { @anchor = target }
  @head = target
}

fn select(selected: Block) {
  @anchor = Cell { line: selected.top, column: selected.left }
  @head = Cell { line: selected.bottom, column: selected.right }
}

// Scrolls within the board, and leaves the window where it is.
pub fn scroll_to(at: Cell) {
  Window.scroll("days", max(0, at.column - 3) * least_day_width, max(0, at.line - 3) * line_height)
}

pub fn focus() { Window.focus("board") }

fn step(move: cells.Move, extend: Bool = false) {
  corner = @last else return
  target = within(if extend { @head } else { @anchor }, corner).after(move, corner, page_lines)
  go_to(target, extend: extend)
  Window.scroll_into_view(id_of(target))
}

// This lets a pattern be entered by pressing one duty's button after another.
pub fn step_past_single_cell() {
  if @anchor == @head { step(:forward) }
}

pub fn fill(code: Code?) {
  selected = copy (@block else return)
  store.change(plan => pattern.fill(edit plan, selected, code))
}

// A selection that a repeat has left may end partway through its pattern, so that's remembered.
live is_repeat_current = @last_repeat?.selected == @block and @last_repeat?.plan == store.plan
live source = if @is_repeat_current { @last_repeat?.source } else { @block }

// Otherwise selecting the same days afresh, or a Redo, would bring the pattern back.
task forget_pattern_at_change {
  restart on @is_repeat_current

  if not @is_repeat_current { @last_repeat = none }
}

// The plan, with the selection's pattern repeated over a block round it.
pub fn repeated_over(target: Block) -> Plan {
  var plan = copy store.plan
  if @source is some(source) { pattern.repeat(edit plan, source, target) }
  plan
}

pub fn repeat_over(target: Block) {
  done = Repeat { source: @source else return, selected: target, plan: repeated_over(target) }
  store.replace_plan(done.plan)
  select(target)
  @last_repeat = done
}

pub fn repeat_to_end() {
  repeat_over(Block { ..@block else return, right: store.plan.days() - 1 })
}

action copy_block() {
  restart if running

  text = clipboard_text.write(pattern.texts(store.plan, @block else return))
  if not await Clipboard.write(text) {
    toasts.show("This browser wouldn't copy that.", kind: :error)
  }
}

pub fn paste(text: Str) {
  selected = copy (@block else return)
  if text.is_empty() { return }
  store.change(plan => pattern.paste(edit plan, clipboard_text.read(text), selected)) catch e {
    match e {
      NotACode(refusal) => refuse(refusal.typed)
      DoesNotFit(_) =>
        toasts.show("That doesn't fit on the board from here, so nothing was pasted.", kind: :error)
    }
  }
}

// Starts typing with this text, or else with the code that the cell has.
pub fn begin_entry(text: Str? = none) {
  at = copy (@cell else return)
  go_to(at)
  @entry = Entry { cell: at, text: text else store.plan.trains[at.line].codes[at.column] else "" }
}

pub fn set_entry(text: Str) {
  if edit @entry is some(typing) { typing.text = text }
}

// Returns false, and leaves the text to be corrected, if it can't be a code.
fn keep_entry() -> Bool {
  typing = copy (@entry else return true)
  code = read_code(typing.text) catch refusal {
    refuse(refusal.typed)
    return false
  }

  @entry = none
  if @cell == typing.cell { fill(code) }
  true
}

// The person has moved on, so text that can't be a code is dropped.
pub fn leave_entry() {
  if not keep_entry() { @entry = none }
}

fn refuse(typed: Str) {
  toasts.show(
    "“{typed}” can't be a code. Use up to {max_code_size} letters and digits.",
    kind: :error,
  )
}

pub fn press(key: KeyEvent) {
  is_handled = if @entry is none { press_on_board(key) } else { press_in_entry(key) }
  if is_handled { key.prevent_default() }
}

fn press_on_board(key: KeyEvent) -> Bool {
  if cells.move_for(key.key, key.ctrl or key.meta, false) is some(move) {
    step(move, extend: key.shift)
    return true
  }

  is_command = key.ctrl or key.meta
  match key.key {
    "c" if is_command => copy_block()
    "Enter" if is_command => repeat_to_end()
    "Enter" | "F2" => begin_entry()
    "Delete" | "Backspace" | "-" => clear_and_go_on(key.key == "-")
    " " => {}
    else => {
      if not types_code(key) { return false }
      begin_entry(key.key)
    }
  }

  true
}

// A dash is a whole entry by itself, so "R1 - M2" can be typed straight through.
fn clear_and_go_on(goes_on: Bool) {
  fill(none)
  if goes_on { step(:forward) }
}

fn types_code(key: KeyEvent) -> Bool {
  not (key.ctrl or key.meta or key.alt)
    and key.key.size == 1
    and Code.of(key.key.upper_ascii()) is not none
}

// A pattern is typed along the days, so Enter and the space bar move right, and not down.
fn press_in_entry(key: KeyEvent) -> Bool {
  match key.key {
    "Escape" => @entry = none
    "Enter" | " " | "Tab" => if keep_entry() {
      step(if key.shift and key.key == "Tab" { :back } else { :forward })
    }
    "ArrowUp" | "ArrowDown" | "ArrowLeft" | "ArrowRight" => if keep_entry() {
      _ = press_on_board(key)
    }
    else => {
      // A quick typist's next key can come before the field has the focus.
      if key.in_text_field or not types_code(key) { return false }
      set_entry("{@entry?.text else ""}{key.key}")
    }
  }

  if @entry is none { focus() }
  true
}
