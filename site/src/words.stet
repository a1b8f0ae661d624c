// How the page puts dates, distances and problems into words.
import locale
import ./rules/plan { Duty, Plan, duty_of }
import ./rules/problems { Fault, Gaps, Problem }
import ./rules/forecast { Due, Forecast, Track }
import ./rules/wear { Crossing, Level }

pub fn km(distance: Int) -> Text { "{distance.with_commas()} km" }

// A day of the plan's month is written as "Tue 9", and any other as "Apr 14, 2027".
pub fn day(plan: Plan, number: Int) -> Text {
  date = plan.date(number)
  if number >= plan.days() { return locale.date(date) }
  "{locale.date(date, :short_weekday)} {date.day}"
}

pub fn month(plan: Plan) -> Text { locale.date(plan.date(0), :month_and_year) }

// A sentence about the train at `index`, whose month is `track`.
pub fn fault(what: Fault, index: Size, number: Size, plan: Plan, track: Track) -> Text {
  name = plan.trains[index].name
  code = plan.trains[index].codes[number]
  date = day(plan, number)
  stands = track.nights[number]
  match what {
    :overrun(level, how) => "{name} {overrun(level, how, code else "")} on {date}."
    :clash(level) => "{name} is given {code else ""} on {date}, but is held for its {level.letter}."
    :misplaced => {
      typed = code else panic("a spare train is never out of place")
      "{name} stands at {stands} on {date}, but {typed} starts from {plan.duties[typed].from}."
    }
    :unknown_code => "{name} is given {code else ""} on {date}, but no duty has that code."
    :booked_away =>
      "{name} has an inspection booked the night before {date}, but spends it at {stands}."
  }
}

fn overrun(level: Level, how: Crossing, code: Str) -> Text {
  match how {
    :partway(after_km) => "would cross its {level.letter} limit {km(after_km)} into {code}"
    :out_of_days => "would be past its {level.letter} limit in days"
    :already_over => "would already be past its {level.letter} limit"
  }
}

pub fn cover(gaps: Gaps, number: Size, plan: Plan) -> Text {
  var parts = List<Text>()
  if not gaps.uncovered.is_empty() { parts.push("no train runs {gaps.uncovered.join(", ")}") }
  if not gaps.doubled.is_empty() {
    parts.push("more than one train runs {gaps.doubled.join(", ")}")
  }

  if parts.is_empty() { parts.push("every duty is run once") }
  "On {day(plan, number)}, {parts.join(", and ")}."
}

pub fn problem(what: Problem, plan: Plan, forecast: Forecast) -> Text {
  match what {
    :train(index, number, it) => fault(it, index, number, plan, forecast.tracks[index])
    :cover(number, gaps) => cover(gaps, number, plan)
    :overfull(night) => {
      roads = plan.roads.with_noun("road", "roads")
      "{forecast.load[night]} trains need the depot's {roads} the night before {day(plan, night)}."
    }
  }
}

// How a change alters the month's wasted distance.
pub fn waste(extra_km: Int) -> Text {
  if extra_km == 0 { return "Wastes no more this month" }
  "Wastes {km(extra_km.abs())} {if extra_km > 0 { "more" } else { "less" }} this month"
}

// What the train at `index` does on a day.
pub fn work(index: Size, number: Size, plan: Plan, track: Track) -> Text {
  code = plan.trains[index].codes[number]
  match duty_of(code, plan.duties) {
    some(it) => duty(code else "", it)
    none => "{code else "spare"} at {track.nights[number]}"
  }
}

// What holds the train on a day, and until when.
pub fn stay(number: Size, plan: Plan, track: Track) -> Text? {
  level = try track.days[number].stay.held_for()
  "Held for its {level.letter}, and back in service on {day(plan, track.back_in_service(number))}."
}

pub fn duty(code: Str, it: Duty) -> Text { "{code}, {it.from} to {it.to}, {km(it.km)}" }

pub fn due(when: Due, plan: Plan) -> Text { "{due_date(when, plan)} by {when.cause.name}" }

// A distance that's reached after the month is only an estimate.
pub fn due_date(when: Due, plan: Plan) -> Text {
  is_estimate = when.cause is :distance and when.day >= plan.days()
  if is_estimate { "about {day(plan, when.day)}" } else { day(plan, when.day) }
}
