// The plan, which is saved in the browser, and what follows from it. Every change goes through
// `replace_plan`, so that it can be undone.
import locale
import storage
import time
import extra/undo as undoing
import ./rules/forecast as forecasting { Forecast }
import ./rules/harm { is_harmless }
import ./rules/plan { Plan }
import ./rules/sample { sample }

pub var today = locale.local_date(Clock.now()) else time.date(Clock.now())
var history = undoing.History<Plan>.new(max_steps: 200)

// Undoing past another tab's change would erase it.
live saved = storage.slot("plan", sample(@today.year_month()), on.outside_change: @history.clear())

pub live plan = @saved.value
pub live forecast = forecasting.forecast(@plan)
pub live is_unreadable = @saved.is_unreadable
pub live can_undo = @history.can_undo()
pub live can_redo = @history.can_redo()

pub fn replace_plan(next: Plan) {
  if next == @plan { return }
  @history.record(@plan)
  @saved.set(next)
}

// The only way in which advice is saved. Returns false, and saves nothing, if the plan isn't the
// one that the advice was worked out for.
pub fn take_advice(before: Forecast, after: Forecast) -> Bool {
  proved require is_harmless(before, after)
  claim before replace_plan(next) { identical(next, after.plan) }

  if before.plan != @plan { return false }
  replace_plan(after.plan)
  true
}

// A change that fails leaves the plan as it was.
pub fn change<E>(make_change: fn(edit Plan) fails E) fails E {
  var next = copy @plan
  make_change(edit next)
  replace_plan(next)
}

pub fn undo() {
  var earlier = copy @plan
  if @history.undo(edit earlier) { @saved.set(earlier) }
}

pub fn redo() {
  var later = copy @plan
  if @history.redo(edit later) { @saved.set(later) }
}
