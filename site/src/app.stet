// A month of duties for a high-speed fleet, with the inspections that follow from it.
import widgets/shortcuts { Command }
import widgets/toasts
import widgets/tooltips
import ./advice/panel { AdvicePanel }
import ./board/board { Board }
import ./board/cursor
import ./detail/train_detail { TrainDetail }
import ./masthead { Masthead }
import ./roster { Roster }
import ./store

type Shortcut = undo | redo

const commands = [
  Command { id: Shortcut.undo, label: "Undo", keys: "mod+z" },
  Command { id: Shortcut.redo, label: "Redo", keys: "mod+shift+z" },
]

view Page() {
  var listener = shortcuts.Listener()

  fn run(shortcut: Shortcut) {
    match shortcut {
      :undo => store.undo()
      :redo => store.redo()
    }
  }

  <div
    class="app"
    on.keydown={if @listener.press(event, commands) is some(id) { run(id) }}
    on.paste={if not event.in_text_field { cursor.paste(event.text) }}
  >
    <Masthead/>
    <main><Roster/></main>
    <toasts.ToastList/>
    <tooltips.Tooltips/>
  </div>
}
