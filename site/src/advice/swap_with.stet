// The control that asks for a swap with the selected train, and the answer that it gets.
import icons { Icon }
import widgets/menus { Menu, MenuItem }
import ../board/cursor
import ../rules/chosen_swap { Objection }
import ../rules/harm { Harm }
import ../rules/plan { Plan }
import ../rules/swap { Swap }
import ../store
import ../words
import ./advisor
import ./suggestion_card { SuggestionCard }

pub view SwapWith() {
  days = cursor.block else return

  // The answer may be off the screen, and many presses of Tab away.
  fn ask(other: Size) {
    advisor.ask_for_swap(other)
    Window.focus("chosen-swap")
  }

  <Menu class="small ghost" disabled={days.top != days.bottom or store.plan.trains.size < 2}>
    view label() { "Swap with" <Icon name={icons.chevron_down}/> }
    for index, train in store.plan.trains key index {
      if index != days.top { <MenuItem on.click={ask(index)}>{train.name}</MenuItem> }
    }
  </Menu>
}

pub view ChosenSwap() {
  swap = advisor.asked else return
  verdict = advisor.verdict else return

  <div id="chosen-swap" role="group" aria-label="The swap that you chose" tabindex="-1">
    <p class="caption">"The swap that you chose"</p>
    match verdict {
      :suggested(it) => <ul><SuggestionCard suggestion={it} trouble={none}/></ul>
      :refused(why) => <p class="refusal" role="alert">{explain(why, swap, store.plan)}</p>
    }
  </div>
}

fn explain(why: Objection, swap: Swap, plan: Plan) -> Text {
  both = "{plan.trains[swap.first].name} and {plan.trains[swap.second].name}"
  reason = match why {
    :same_duties => {
      days = if swap.until - swap.from == 1 { "that day" } else { "those days" }
      return "{both} have the same duties on {days}."
    }
    :shared_duty(code, day) => "More than one train runs {code} on {words.day(plan, day)}."
    :out_of_place(train, day, code, stands) => "{plan.trains[train].name} would stand at {stands} on {words.day(plan, day)}, but {code} starts from {plan.duties[code].from}."
    :harms(train, harm) => "{plan.trains[train].name} would {suffer(harm, plan)}."
  }

  "No swap is suggested for {both}. {reason}"
}

fn suffer(harm: Harm, plan: Plan) -> Text {
  match harm {
    :past_limit(day, level) => "be past its {level.letter} limit on {words.day(plan, day)}"
    :booked_away(night) => "be away from {plan.depot} for the inspection that's booked the night before {words.day(plan, night)}"
    :further_past(level) => "run further past its {level.letter} limit"
    :stranded(level) =>
      "end the month too near its {level.letter} limit to get back to {plan.depot}"
    :new_clash(day) =>
      "have a duty on {words.day(plan, day)} while it's held, and the month would have more clashes"
  }
}
