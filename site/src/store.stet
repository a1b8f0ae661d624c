// The plan, which is saved in the browser, and what follows from it. Every change goes through
// `replace_plan`, so that it can be undone.
import json
import locale
import storage
import time
import extra/undo as undoing
import widgets/toasts
import ./rules/forecast as forecasting { Forecast }
import ./rules/harm { is_harmless }
import ./rules/plan { Plan }
import ./rules/sample { sample }

pub var today = locale.local_date(Clock.now()) else time.date(Clock.now())
var history = undoing.History<Plan>.new(max_steps: 200)
var missed_saves = 0

// Undoing past another tab's change would erase it.
live saved = storage.slot("plan", sample(@today.year_month()), on.outside_change: @history.clear())

pub live plan = @saved.value
pub live forecast = forecasting.forecast(@plan)
pub live is_unreadable = @saved.is_unreadable
pub live can_undo = @history.can_undo()
pub live can_redo = @history.can_redo()

// A tab that was frozen has missed what other tabs saved, so each change first looks at what's
// stored. After a save that failed, that's behind this tab and not ahead of it.
fn is_up_to_date() -> Bool {
  stored = json.try_decode<Plan>(Storage.get(:local, "plan") else "")
  if stored is none or stored == @plan or @saved.has_failed { return true }
  toasts.show("Another tab had changed the plan, so this change wasn't made.", kind: :error)
  @missed_saves += 1
  false
}

// Reading the slot runs its handler, which the claims on advice couldn't see past. So it's a task.
task catch_up {
  restart on @missed_saves

  @saved.read_again()
}

// Returns false, and tells the planner, if another tab's work would have been lost.
pub fn replace_plan(next: Plan) -> ignorable Bool {
  if not is_up_to_date() { return false }
  if next == @plan { return true }
  @history.record(@plan)
  @saved.set(next)
  true
}

// The only way in which advice is saved. Returns false, and saves nothing, if the plan isn't the
// one that the advice was worked out for.
pub fn take_advice(before: Forecast, after: Forecast) -> Bool {
  proved require is_harmless(before, after)
  claim before replace_plan(next) { identical(next, after.plan) }

  before.plan == @plan and replace_plan(after.plan)
}

// A change that fails leaves the plan as it was.
pub fn change<E>(make_change: fn(edit Plan) fails E) -> ignorable Bool fails E {
  var next = copy @plan
  make_change(edit next)
  replace_plan(next)
}

pub fn undo() {
  var earlier = copy @plan
  if is_up_to_date() and @history.undo(edit earlier) { @saved.set(earlier) }
}

pub fn redo() {
  var later = copy @plan
  if is_up_to_date() and @history.redo(edit later) { @saved.set(later) }
}
