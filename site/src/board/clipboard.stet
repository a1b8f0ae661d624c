// Copying the selection's codes, and pasting others over it, as a spreadsheet has them.
import extra/data_table/clipboard_text
import widgets/toasts
import ../rules/pattern { DoesNotFit, NotACode }
import ../store
import ./cursor
import ./typing

pub action copy_block() {
  restart if running

  text = clipboard_text.write(pattern.texts(store.plan, cursor.block else return))
  if not await Clipboard.write(text) {
    toasts.show("This browser wouldn't copy that.", kind: :error)
  }
}

pub fn paste(text: Str) {
  selected = copy (cursor.block else return)
  if text.is_empty() { return }
  store.change(plan => pattern.paste(edit plan, clipboard_text.read(text), selected)) catch e {
    match e {
      NotACode(wrong) => typing.refuse(wrong.typed)
      DoesNotFit(_) =>
        toasts.show("That doesn't fit on the board from here, so nothing was pasted.", kind: :error)
    }
  }
}
