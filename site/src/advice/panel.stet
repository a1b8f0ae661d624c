// The problems on one side, and what can be done about the chosen one on the other.
import icons { Icon }
import ../rules/problems { Problem }
import ../store
import ./advisor
import ./swap_with { ChosenSwap }
import ./pressing { PressArea }
import ./problem_list { ProblemList }
import ./suggestion_card { SuggestionCard }

pub view AdvicePanel() {
  <PressArea id="advice" class="panel advice" aria-label="Problems and suggestions">
    if advisor.current is not none {
      <div>
        <header><h2>{advisor.problems.size.with_noun("problem", "problems")}</h2></header>
        <ProblemList/>
      </div>
    } else {
      <div class="all-clear">
        <Icon name={icons.circle_check_big}/>
        <h2>"No problems"</h2>
        <p>
          "Every duty is covered once, every train is within its limits, and the depot has room each night."
        </p>
      </div>
    }
    if advisor.current is not none or advisor.verdict is not none { <div><Suggestions/></div> }
  </PressArea>
}

view Suggestions() {
  <header>
    <h2>"Suggestions"</h2>
    if advisor.has_troubles {
      <button
        class="small primary"
        aria-busy={advisor.apply_all.running}
        on.click={advisor.apply_all()}
      >
        <Icon name={icons.wand_sparkles}/>
        "Apply the best for each"
      </button>
    }
  </header>
  <ChosenSwap/>

  problem = advisor.current else return

  if advisor.verdict is not none { <p class="caption">"For the highlighted problem"</p> }
  if advisor.suggestions.is_empty() {
    <p class="hint">{hint(problem)}</p>
  } else {
    <ul>
      for rank, suggestion in advisor.suggestions key rank {
        <SuggestionCard suggestion={suggestion} trouble={advisor.trouble}/>
      }
    </ul>
  }
}

fn hint(problem: Problem) -> Text {
  match problem {
    :overfull(_) => "No swap or early inspection was found in the week before that relieves this night. Try mending other nights first, or give the depot another road under Limits."
    :train(_, _, :overrun(_, _)) => "No swap was found that keeps this train within its limit. Give it a duty that brings it back to {store.plan.depot} sooner."
    :train(_, _, :clash(_)) => "No swap or early inspection was found that clears this clash. Give the duty to another train, and leave this one spare at {store.plan.depot} while it's held."
    :train(_, 0, :misplaced) =>
      "Give it a duty that starts where it stands, or change where it begins the month under Fleet."
    :train(_, _, :misplaced) =>
      "Give it a duty that starts where it stands, or change the duty before this one."
    :train(_, _, :unknown_code) =>
      "Correct the code, or add it under Duties. Until then the train counts as spare."
    :train(_, _, :booked_away) => "A train can only be inspected at {store.plan.depot}. Cancel the booking, or bring the train back for that night."
    :cover(_, _) => "Each duty needs exactly one train every day. Type a pattern for one train, select it, and drag its handle across the days and down the trains."
  }
}
