// A month of duties for a high-speed fleet, with the inspections that follow from it.
import widgets/dialog
import widgets/shortcuts { Command }
import widgets/tabs
import widgets/toasts
import widgets/tooltips
import ./advice/panel { AdvicePanel }
import ./board/board { Board }
import ./board/cursor
import ./detail/train_detail { TrainDetail }
import ./inspections { Inspections }
import ./masthead { Masthead }
import ./plan_menu { PlanDialogs }
import ./roster { Roster }
import ./screens
import ./setup/duties { Duties }
import ./setup/fleet { Fleet }
import ./setup/limits { LimitsScreen }
import ./store

type Shortcut = undo | redo

const commands = [
  Command { id: Shortcut.undo, label: "Undo", keys: "mod+z" },
  Command { id: Shortcut.redo, label: "Redo", keys: "mod+shift+z" },
]

view Page() {
  var listener = shortcuts.Listener()

  fn run(shortcut: Shortcut) {
    match shortcut {
      :undo => store.undo()
      :redo => store.redo()
    }
  }

  <div
    class="app"
    on.keydown={if @listener.press(event, commands) is some(id) { run(id) }}
    on.paste={if screens.screen is :roster and not event.in_text_field { cursor.paste(event.text) }}
  >
    <Masthead/>
    <main>
      <tabs.Panel id="screens">
        match screens.screen {
          :roster => <Roster/>
          :inspections => <Inspections/>
          :fleet => <Fleet/>
          :duties => <Duties/>
          :limits => <LimitsScreen/>
        }
      </tabs.Panel>
    </main>
    <PlanDialogs/>
    <dialog.ConfirmDialog/>
    <toasts.ToastList/>
    <tooltips.Tooltips/>
  </div>
}
