// The code that's being typed into a day, until it's kept or dropped.
import extra/data_table/cells { Cell }
import widgets/toasts
import ../rules/pattern { read_code }
import ../rules/plan { max_code_size }
import ../store
import ./cursor

pub data Entry { cell: Cell, text: Text }

pub var entry: Entry? = none

// Starts typing with this text, or else with the code that the cell has.
pub fn begin_entry(text: Str? = none) {
  at = copy (cursor.cell else return)
  cursor.go_to(at)
  @entry = Entry { cell: at, text: text else store.plan.trains[at.line].codes[at.column] else "" }
}

pub fn set_entry(text: Str) {
  if edit @entry is some(typing) { typing.text = text }
}

// Returns false, and leaves the text to be corrected, if it can't be a code.
pub fn keep_entry() -> Bool {
  typing = copy (@entry else return true)
  code = read_code(typing.text) catch wrong {
    refuse(wrong.typed)
    return false
  }

  @entry = none
  if cursor.cell == typing.cell { cursor.fill(code) }
  true
}

pub fn drop_entry() { @entry = none }

// The person has moved on, so text that can't be a code is dropped.
pub fn leave_entry() {
  if not keep_entry() { drop_entry() }
}

pub fn refuse(typed: Str) {
  toasts.show(
    "“{typed}” can't be a code. Use up to {max_code_size} letters and digits.",
    kind: :error,
  )
}
