// The plan's problems, the one that's being looked at, the suggestions for it, and any swap that
// the planner has asked for.
import widgets/toasts
import ../board/cursor
import ../rules/advice
import ../rules/chosen_swap { consider }
import ../rules/plan { Plan }
import ../rules/problems as finding { Problem }
import ../rules/remedies { Remedy }
import ../rules/settling { Settling }
import ../rules/swap { Swap }
import ../rules/trial { Suggestion }
import ../rules/troubles { trouble_in }
import ../store
import ../words

// A swap names its trains by their places in the fleet, so it's only good for its own plan.
data Request { swap: Swap, plan: Plan }

var chosen: Problem? = none
var request: Request? = none
var previewed: Remedy? = none

pub live problems = finding.problems(store.forecast)
pub live current = @problems.first_where(problem => problem == @chosen) else @problems.first()
pub live trouble = if @current is some(problem) { trouble_in(problem) } else { none }
pub live has_troubles = @problems.any(problem => trouble_in(problem) is not none)

pub live suggestions = match @trouble {
  some(trouble) => advice.suggestions(trouble, store.forecast)
  none => List<Suggestion>()
}

pub live asked = if @request is some(it) and it.plan == store.plan { some(it.swap) } else { none }
pub live verdict = @asked.map(swap => consider(swap, store.forecast))

pub live preview = if @previewed is some(remedy) { offered(remedy) } else { none }

// The suggestion that has a card for this remedy, whether it's the chosen swap or the page's own.
fn offered(remedy: Remedy) -> Suggestion? {
  if @verdict is some(:suggested(it)) and it.remedy == remedy { return it }
  @suggestions.first_where(it => it.remedy == remedy)
}

pub fn choose(problem: Problem) { (@chosen, @request, @previewed) = (problem, none, none) }

// Asks for the selected train and `other` to trade their duties on the selected days.
pub fn ask_for_swap(other: Size) {
  days = cursor.block else return
  swap = Swap { first: days.top, second: other, from: days.left, until: days.right + 1 }
  (@request, @previewed) = (Request { swap, plan: store.plan }, none)
}

task drop_request_at_change {
  restart on store.plan, cursor.block

  @request = none
}

pub fn toggle_preview(remedy: Remedy) {
  @previewed = if @previewed == remedy { none } else { remedy }
}

pub fn end_preview() { @previewed = none }

// Otherwise an Undo would bring back the preview of the suggestion that it undid.
task end_preview_at_change {
  restart on store.plan

  end_preview()
}

// The suggestion is looked up again, since the plan may have changed after its button was drawn.
pub fn apply(remedy: Remedy) {
  claim never uses store.replace_plan except [store.take_advice]
  claim before store.take_advice(start, end) { remedy.is_made(start.plan, end.plan) }

  it = offered(remedy) else return
  _ = store.take_advice(copy store.forecast, it.forecast)
}

pub action apply_all() {
  skip if running

  claim never uses store.replace_plan except [store.take_advice]

  var settling = Settling(store.forecast)
  while store.plan == settling.start.plan and settling.step() { _ = await Window.next_frame() }

  if not store.take_advice(settling.start, settling.outlook) {
    return toasts.show("The plan changed meanwhile, so no suggestion was applied.")
  }

  if settling.changes == 0 {
    return toasts.show("No swap or early inspection helps with these.")
  }

  extra = settling.outlook.wasted_km() - settling.start.wasted_km()
  left = if @has_troubles { " Some problems are left." } else { "" }
  toasts.show(
    "Made {settling.changes.with_noun("change", "changes")}. {words.waste(extra)}.{left}",
    kind: :success,
  )
}
