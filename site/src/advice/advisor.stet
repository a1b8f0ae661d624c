// The plan's problems, the one that's being looked at, and the suggestions for it.
import widgets/toasts
import ../rules/advice { Settling, Suggestion }
import ../rules/problems as finding { Problem }
import ../rules/remedies { Remedy, Trouble }
import ../store
import ../words

var chosen: Problem? = none
var previewed: Remedy? = none

pub live problems = finding.problems(store.forecast)
pub live current = @problems.first_where(problem => problem == @chosen) else @problems.first()
pub live trouble = if @current is some(problem) { trouble_in(problem) } else { none }
pub live has_troubles = @problems.any(problem => trouble_in(problem) is not none)

pub live suggestions = match @trouble {
  some(trouble) => advice.suggestions(trouble, store.forecast)
  none => List<Suggestion>()
}

pub live preview = @suggestions.first_where(it => it.remedy == @previewed)

fn trouble_in(problem: Problem) -> Trouble? {
  match problem {
    :overfull(night) => :overfull(night)
    :train(index, day, :overrun(_, _)) => :overrun(index, day)
    else => none
  }
}

pub fn choose(problem: Problem) { (@chosen, @previewed) = (problem, none) }

pub fn toggle_preview(remedy: Remedy) {
  @previewed = if @previewed == remedy { none } else { remedy }
}

pub fn end_preview() { @previewed = none }

// Otherwise an Undo would bring back the preview of the suggestion that it undid.
task end_preview_at_change {
  restart on store.plan

  end_preview()
}

// The suggestion is looked up again, since the plan may have changed after its button was drawn.
pub fn apply(remedy: Remedy) {
  suggestion = copy (@suggestions.first_where(it => it.remedy == remedy) else return)
  store.replace_plan(suggestion.forecast.plan)
}

pub action apply_all() {
  skip if running

  start = copy store.plan
  var settling = Settling(start)
  while settling.step() {
    _ = await Window.next_frame()
    if store.plan != start {
      return toasts.show("The plan changed meanwhile, so no suggestion was applied.")
    }
  }

  wasted_before = store.forecast.wasted_km()
  store.replace_plan(settling.plan)
  if settling.changes == 0 {
    return toasts.show("No swap or early inspection helps with these.")
  }

  extra = store.forecast.wasted_km() - wasted_before
  left = if @has_troubles { " Some problems are left." } else { "" }
  toasts.show(
    "Made {settling.changes.with_noun("change", "changes")}. {words.waste(extra)}.{left}",
    kind: :success,
  )
}
