// What each key does on the board: during a drag, while a code is being typed, and otherwise.
import extra/data_table/cells
import ../rules/plan { Code }
import ./clipboard
import ./cursor
import ./dragging
import ./repeating
import ./typing

pub fn key_down(key: KeyEvent) {
  if dragging.is_active { return key_in_drag(key) }
  is_handled = if typing.entry is none { key_on_board(key) } else { key_in_entry(key) }
  if is_handled { key.prevent_default() }
}

// During a drag, Escape calls it off and no other key does anything.
fn key_in_drag(key: KeyEvent) {
  key.stop_propagation()
  if key.key == "Escape" { dragging.cancel() }
}

fn key_on_board(key: KeyEvent) -> Bool {
  if cells.move_for(key.key, key.ctrl or key.meta, false) is some(move) {
    cursor.step(move, extend: key.shift)
    return true
  }

  is_command = key.ctrl or key.meta
  match key.key {
    "c" if is_command => clipboard.copy_block()
    "Enter" if is_command => repeating.repeat_to_end()
    "Enter" | "F2" => typing.begin_entry()
    "Delete" | "Backspace" | "-" => clear_and_go_on(key.key == "-")
    " " => {}
    else => {
      if not types_code(key) { return false }
      typing.begin_entry(key.key)
    }
  }

  true
}

// A dash is a whole entry by itself, so "R1 - M2" can be typed straight through.
fn clear_and_go_on(goes_on: Bool) {
  cursor.fill(none)
  if goes_on { cursor.step(:forward) }
}

fn types_code(key: KeyEvent) -> Bool {
  not (key.ctrl or key.meta or key.alt)
    and key.key.size == 1
    and Code.of(key.key.upper_ascii()) is not none
}

// A pattern is typed along the days, so Enter and the space bar move right, and not down.
fn key_in_entry(key: KeyEvent) -> Bool {
  match key.key {
    "Escape" => typing.drop_entry()
    "Enter" | " " | "Tab" => if typing.keep_entry() {
      cursor.step(if key.shift and key.key == "Tab" { :back } else { :forward })
    }
    "ArrowUp" | "ArrowDown" | "ArrowLeft" | "ArrowRight" => if typing.keep_entry() {
      _ = key_on_board(key)
    }
    else => {
      // A quick typist's next key can come before the field has the focus.
      if key.in_text_field or not types_code(key) { return false }
      typing.set_entry("{typing.entry?.text else ""}{key.key}")
    }
  }

  if typing.entry is none { cursor.focus() }
  true
}
