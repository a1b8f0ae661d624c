// One suggestion: what it changes, and what that costs.
import icons { Icon }
import ../rules/advice { Suggestion }
import ../rules/forecast { Forecast }
import ../rules/plan { Plan }
import ../rules/remedies { Remedy }
import ../store
import ../words
import ./advisor

pub view SuggestionCard(suggestion: Suggestion) {
  remedy = suggestion.remedy
  name = title(remedy, store.plan)
  extra_km = suggestion.forecast.wasted_km() - store.forecast.wasted_km()
  nights_before = store.forecast.overfull_nights()
  nights_after = suggestion.forecast.overfull_nights()
  is_previewed = advisor.preview?.remedy == remedy

  <li class="suggestion" class.previewed={is_previewed}>
    <Icon name={if remedy is :swap(_) { icons.arrow_up_down } else { icons.clock_arrow_up }}/>
    <div>
      <h3>{name}</h3>
      for sentence in details(suggestion, store.plan, store.forecast) { <p>{sentence}</p> }
    </div>
    <div class="figures">
      <b class.costs={extra_km > 0}>{words.waste(extra_km)}</b>
      if advisor.trouble is some(:overfull(night)) {
        <small>
          "Trains that night: {store.forecast.load[night]} → {suggestion.forecast.load[night]}"
        </small>
      }
      <small>"Overfull nights: {nights_before} → {nights_after}"</small>
    </div>
    <div class="choices">
      <button
        class="small ghost"
        aria-label="Preview: {name}"
        aria-pressed={is_previewed}
        on.click={advisor.toggle_preview(remedy)}
      >
        "Preview"
      </button>
      // A double click would otherwise apply whatever is suggested for the next problem too.
      <button
        class="small"
        aria-label="Apply: {name}"
        on.click={if event.click_count < 2 { advisor.apply(remedy) }}
      >
        "Apply"
      </button>
    </div>
  </li>
}

fn title(remedy: Remedy, plan: Plan) -> Text {
  match remedy {
    :swap(swap) => "Swap {plan.trains[swap.first].name} and {plan.trains[swap.second].name}"
    :early(early) => {
      nights = Int(early.due - early.night).with_noun("night", "nights")
      "Inspect {plan.trains[early.train].name} {nights} early"
    }
  }
}

fn details(suggestion: Suggestion, plan: Plan, before: Forecast) -> List<Text> {
  var sentences = List<Text>()
  if suggestion.remedy is :swap(swap) {
    (first, last) = (words.day(plan, swap.from), words.day(plan, swap.until - 1))
    days = if first == last { "on {first}" } else { "from {first} to {last}" }
    sentences.push(
      "They meet at {before.tracks[swap.first].nights[swap.from]}, and trade duties {days}."
    )
  }

  if advisor.trouble is some(:overrun(train, day)) {
    sentences.push("{plan.trains[train].name} is then within its limits on {words.day(plan, day)}.")
  }

  if advisor.trouble is some(:overfull(night)) {
    for train in suggestion.remedy.trains() {
      if moved(suggestion, train, night, before) is some(text) { sentences.push(text) }
    }
  }

  sentences
}

// Says where this train's inspection goes, if it leaves the overfull night.
fn moved(suggestion: Suggestion, train: Size, night: Size, before: Forecast) -> Text? {
  (plan, was, now) = (before.plan, before.tracks[train], suggestion.forecast.tracks[train])
  level = try was.days[night].inspection
  if now.takes_road(night) { return none }
  subject = "{plan.trains[train].name}'s {level.letter}"
  new_night = suggestion.new_night(train, level, night, before)
    else return "{subject} isn't needed that night."

  day = now.days[new_night]
  unused = max(0, plan.limits.at(level).km - day.arrival.at(level).km)
  before_km = words.km(was.days[night].wasted_km(plan.limits))
  "{subject} moves to the night before {words.day(plan, new_night)}, with {words.km(unused)} unused in place of {before_km}."
}
