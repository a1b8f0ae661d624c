// A month of duties for a high-speed fleet, with the inspections that follow from it.
import widgets/dialog
import widgets/shortcuts { Command }
import widgets/tabs
import widgets/toasts
import widgets/tooltips
import ./board/clipboard
import ./help { Help }
import ./inspections { Inspections }
import ./masthead { Masthead }
import ./plan_menu { PlanDialogs }
import ./roster { Roster }
import ./screens
import ./setup/duties { Duties }
import ./setup/fleet { Fleet }
import ./setup/limits { LimitsScreen }
import ./store

type Shortcut = undo | redo | help

const commands = [
  Command { id: Shortcut.undo, label: "Undo", keys: "mod+z" },
  Command { id: Shortcut.redo, label: "Redo", keys: "mod+shift+z" },
  Command { id: Shortcut.redo, label: "Redo", keys: "mod+y" },
  Command { id: Shortcut.help, label: "How it works", keys: "?" },
]

view Page() {
  var listener = shortcuts.Listener()
  var shows_help = false

  fn run(shortcut: Shortcut) {
    match shortcut {
      :undo => store.undo()
      :redo => store.redo()
      :help => @shows_help = true
    }
  }

  <div
    class="app"
    on.keydown={if @listener.press(event, commands) is some(id) { run(id) }}
    on.paste={
      if screens.screen is :roster and not event.in_text_field { clipboard.paste(event.text) }
    }
  >
    <Masthead on.help={@shows_help = true}/>
    <main>
      if store.is_unreadable {
        <p class="alert warning" role="alert">
          "The plan that this browser had saved can't be read, so this is the example."
        </p>
      }
      <tabs.Panel id="screens">
        match screens.screen {
          :roster => <Roster/>
          :inspections => <Inspections/>
          :fleet => <Fleet/>
          :duties => <Duties/>
          :limits => <LimitsScreen/>
        }
      </tabs.Panel>
    </main>
    if @shows_help { <Help on.close={@shows_help = false}/> }
    <PlanDialogs/>
    <dialog.ConfirmDialog/>
    <toasts.ToastList/>
    <tooltips.Tooltips/>
  </div>
}
