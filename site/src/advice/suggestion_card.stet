// One suggestion: what it changes, and what that costs.
import icons { Icon }
import ../rules/forecast { Forecast }
import ../rules/moves { Move, moves, trains_told_of }
import ../rules/plan { Plan }
import ../rules/remedies { Remedy }
import ../rules/trial { Suggestion }
import ../rules/troubles { Trouble }
import ../store
import ../words
import ./advisor
import ./pressing { AdviceButton }

// `trouble` is what it eases. A swap that the planner chose has none.
pub view SuggestionCard(suggestion: Suggestion, trouble: Trouble?) {
  remedy = suggestion.remedy
  name = title(remedy, store.plan)
  extra_km = suggestion.forecast.wasted_km() - store.forecast.wasted_km()
  nights_before = store.forecast.overfull_nights()
  nights_after = suggestion.forecast.overfull_nights()
  (clashes_before, clashes_after) = (store.forecast.clashes(), suggestion.forecast.clashes())
  is_previewed = advisor.preview?.remedy == remedy

  <li class="suggestion" class.previewed={is_previewed}>
    <Icon name={if remedy is :swap(_) { icons.arrow_up_down } else { icons.clock_arrow_up }}/>
    <div>
      <h3>{name}</h3>
      for sentence in details(suggestion, trouble, store.plan, store.forecast) { <p>{sentence}</p> }
    </div>
    <div class="figures">
      <b class.costs={extra_km > 0}>{words.waste(extra_km)}</b>
      if trouble is some(:overfull(night)) {
        <small>
          "Trains that night: {store.forecast.load[night]} → {suggestion.forecast.load[night]}"
        </small>
      }
      if clashes_after != clashes_before {
        <small>"Clashes: {clashes_before} → {clashes_after}"</small>
      }
      <small>"Overfull nights: {nights_before} → {nights_after}"</small>
    </div>
    <div class="choices">
      <AdviceButton
        purpose={:preview(remedy)}
        class="small ghost"
        aria-label="Preview: {name}"
        aria-pressed={is_previewed}
        on.click={advisor.toggle_preview(remedy)}
      >
        "Preview"
      </AdviceButton>
      <AdviceButton
        purpose={:apply(remedy)}
        class="small"
        aria-label="Apply: {name}"
        on.click={advisor.apply(remedy)}
      >
        "Apply"
      </AdviceButton>
    </div>
  </li>
}

fn title(remedy: Remedy, plan: Plan) -> Text {
  match remedy {
    :swap(swap) => "Swap {plan.trains[swap.first].name} and {plan.trains[swap.second].name}"
    :early(early) => {
      nights = Int(early.due - early.night).with_noun("night", "nights")
      "Inspect {plan.trains[early.train].name} {nights} early"
    }
  }
}

fn details(suggestion: Suggestion, trouble: Trouble?, plan: Plan, before: Forecast) -> List<Text> {
  var sentences = List<Text>()
  if suggestion.remedy is :swap(swap) {
    (first, last) = (words.day(plan, swap.from), words.day(plan, swap.until - 1))
    days = if first == last { "on {first}" } else { "from {first} to {last}" }
    place = before.tracks[swap.first].nights[swap.from]
    meeting = if place == before.tracks[swap.second].nights[swap.from] {
      " meet at {place}, and"
    } else {
      ""
    }

    sentences.push("They{meeting} trade duties {days}.")
  }

  if trouble is some(:overrun(train, day)) {
    sentences.push("{plan.trains[train].name} is then within its limits on {words.day(plan, day)}.")
  }

  if trouble is some(:clash(train, day)) {
    state = if suggestion.forecast.tracks[train].days[day].has_duty {
      "in service"
    } else {
      "spare"
    }

    sentences.push("{plan.trains[train].name} is then {state} on {words.day(plan, day)}.")
  }

  eased = trouble else return sentences
  for train in trains_told_of(suggestion, eased) {
    for move in moves(suggestion, train, eased, before) {
      sentences.push(describe(move, train, eased, plan))
    }
  }

  sentences
}

fn describe(move: Move, train: Size, trouble: Trouble, plan: Plan) -> Text {
  was = move.was
  subject = "{plan.trains[train].name}'s {was.level.letter}"
  now = move.now else {
    if trouble == :overfull(was.night) { return "{subject} isn't needed that night." }
    return "{subject} isn't needed the night before {words.day(plan, was.night)}."
  }

  change = if now.level == was.level { "moves to" } else { "becomes part of a {now.level.letter}" }
  (unused, in_place_of) = (words.km(now.wasted_km), words.km(was.wasted_km))
  "{subject} {change} the night before {words.day(plan, now.night)}, with {unused} unused in place of {in_place_of}."
}
