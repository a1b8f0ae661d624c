// Tries out each remedy for a trouble, and suggests the best of those that help.
import ./forecast { Forecast, Track }
import ./harm { is_harmless, keeps_setup, mends_an_overrun, spares_level, spares_train }
import ./remedies { Remedy, remedies }
import ./schedule { Day }
import ./troubles { Trouble }
import ./wear { Level, Limits }

const swaps_suggested = 2

// What a planner wants less of, from the most important to the least. `excess` counts the trains
// that the depot has no road for, over all its nights.
pub data Cost { overrun_days: Int, clashes: Int, excess: Int, wasted_km: Int }

// `forecast` and its plan are as they would be with the remedy.
pub data Suggestion { remedy: Remedy, forecast: Forecast }

pub fn cost(outlook: Forecast) -> Cost {
  plan = outlook.plan
  Cost {
    overrun_days: outlook.tracks.sum(
      track => Int(track.days.count(day => day.overrun(plan.limits) is not none))
    ),
    clashes: outlook.clashes(),
    excess: outlook.load.sum(load => max(0, load - plan.roads)),
    wasted_km: outlook.wasted_km(),
  }
}

// The best swaps, each with a different pair of trains, and the best early inspection, best first.
pub fn suggestions(trouble: Trouble, outlook: Forecast) -> List<Suggestion> {
  claim every it in result { is_sound(it, trouble, outlook) }

  // Something is suggested whenever any remedy that's proposed passes its trial.
  claim if result.is_empty() {
    every remedy in remedies(trouble, outlook) { try_out(remedy, trouble, outlook) is none }
  }

  var rated = List<(Remedy, Cost)>()
  proposed = remedies(trouble, outlook)
  for at, remedy in proposed {
    invariant if rated.is_empty() {
      every done in proposed[..at] { try_out(done, trouble, outlook) is none }
    }

    invariant every (passed, _) in rated { try_out(passed, trouble, outlook) is not none }

    tried = try_out(remedy, trouble, outlook) else continue
    rated.push((remedy, cost(tried.forecast)))
  }

  rated.sort_by(
    ((remedy, it)) => (it.overrun_days, it.clashes, it.excess, it.wasted_km, days_changed(remedy))
  )
  var chosen = List<Remedy>()
  for at, (remedy, _) in rated {
    invariant if at == 0 { chosen.is_empty() } else { chosen.first() == rated[0].0 }

    if adds_a_choice(remedy, chosen) { chosen.push(remedy) }
  }

  chosen.filter_map(remedy => try_out(remedy, trouble, outlook))
}

// Whether a suggestion's plan is just what its remedy says, does no harm, and eases the trouble.
pub spec fn is_sound(it: Suggestion, trouble: Trouble, before: Forecast) -> Bool {
  it.remedy.is_made(before.plan, it.forecast.plan)
    and is_harmless(before, it.forecast)
    and eases(trouble, before, it.forecast)
}

spec fn eases(trouble: Trouble, before: Forecast, after: Forecast) -> Bool {
  require keeps_setup(before.plan, after.plan)

  plan = before.plan
  match trouble {
    :overrun(train, day) => train < plan.trains.size
      and day < plan.days()
      and before.tracks[train].days[day].overrun(plan.limits) is not none
      and every level: Level {
        not after.tracks[train].days[day].is_past(level, plan.limits)
      }
    :clash(train, day) => is_cleared(train, day, before, after)
    :overfull(night) => is_relieved(night, before.load, after.load, plan.roads)
      and every train in 0..plan.trains.size { has_no_new_clash(train, before, after) }
  }
}

// The clash is gone, its day has fewer, and neither an earlier day nor the month in all has more.
spec fn is_cleared(train: Size, day: Size, before: Forecast, after: Forecast) -> Bool {
  require keeps_setup(before.plan, after.plan)

  train < before.plan.trains.size
    and day < before.plan.days()
    and after.tracks[train].days[day].clash() is none
    and after.clashes_on(day) < before.clashes_on(day)
    and (every earlier in 0..day { after.clashes_on(earlier) <= before.clashes_on(earlier) })
    and after.held_duties() <= before.held_duties()
}

spec fn has_no_new_clash(train: Int, before: Forecast, after: Forecast) -> Bool {
  require keeps_setup(before.plan, after.plan) and 0 <= train < before.plan.trains.size

  every n, day in after.tracks[train].days {
    day.clash() is none or before.tracks[train].days[n].clash() is not none
  }
}

// The night has fewer trains, and neither an earlier night nor the month in all is more overfull.
spec fn is_relieved(night: Int, before: [Int], after: [Int], roads: Int) -> Bool {
  0 <= night < min(before.size, after.size)
    and after[night] < before[night]
    and (every earlier in 0..night { after[earlier] <= roads or after[earlier] <= before[earlier] })
    and after.sum(load => max(0, load - roads)) <= before.sum(load => max(0, load - roads))
}

proof fn adds_clashes_only_to_mend(trouble: Trouble, before: Forecast, after: Forecast) {
  require keeps_setup(before.plan, after.plan) and eases(trouble, before, after)
  claim after.held_duties() <= before.held_duties() or mends_an_overrun(before, after)

  if trouble is :overfull(_) {
    prove every train in 0..before.tracks.size {
      after.tracks[train].held_duties() <= before.tracks[train].held_duties()
    } by {
      days_have_no_more(before.tracks[train].days, after.tracks[train].days)
    }
  }
}

proof fn days_have_no_more(was: [Day], now: [Day]) {
  require was.size == now.size
    and every n, day in now { day.clash() is none or was[n].clash() is not none }
  claim now.count(day => day.has_duty and day.stay.a > 1)
    <= was.count(day => day.has_duty and day.stay.a > 1)

  if now.size > 0 { days_have_no_more(was[1..], now[1..]) }
}

fn days_changed(remedy: Remedy) -> Int {
  if remedy is :swap(swap) { swap.until - swap.from } else { 0 }
}

fn adds_a_choice(remedy: Remedy, chosen: [Remedy]) -> Bool {
  if remedy is :early(_) { return not chosen.any(other => other is :early(_)) }
  chosen.count(other => other is :swap(_)) < swaps_suggested
    and not chosen.any(other => other.trains().sorted() == remedy.trains().sorted())
}

// Returns none unless the remedy eases the trouble, and does no harm.
pub fn try_out(remedy: Remedy, trouble: Trouble, outlook: Forecast) -> Suggestion? {
  claim if result is some(it) { it.remedy == remedy and is_sound(it, trouble, outlook) }

  plan = outlook.plan
  changed = outlook.with_trains(remedy.trains(), try remedy.applied_to(plan))

  // Most remedies fail here, which is the cheaper check.
  helps = match trouble {
    :overrun(train, day) => changed.tracks[train].days[day].overrun(plan.limits) is none
      and outlook.tracks[train].days[day].overrun(plan.limits) is not none
    :clash(train, day) => clears(train, day, outlook, changed)
    :overfull(night) => relieves(night, outlook.load, changed.load, plan.roads)
      and not remedy.trains().any(train => gains_a_clash(train, outlook, changed))
  }

  if not helps or remedy.trains().any(train => harm_to(train, outlook, changed) is not none) {
    return none
  }

  // The other trains' months are just as they were.
  prove every index in 0..plan.trains.size {
    remedy.changes(index) or changed.tracks[index].value == outlook.tracks[index].value
  }

  prove every index in 0..plan.trains.size { spares_train(index, outlook, changed) } by {
    cases remedy.changes(index)
  }

  prove eases(trouble, outlook, changed)
  proof adds_clashes_only_to_mend(trouble, outlook, changed)
  Suggestion { remedy, forecast: changed }
}

// A way in which a change leaves one train worse off.
pub type Harm =
  | past_limit(day: Size, level: Level)  // It was within this limit on that day.
  | booked_away(night: Size)
  | further_past(level: Level)
  | stranded(level: Level)  // It ends the month with too little left to get home.

// The first harm that's found, if there's any.
pub fn harm_to(train: Size, before: Forecast, after: Forecast) -> Harm? {
  proved require keeps_setup(before.plan, after.plan) and train < before.plan.trains.size
  claim (result is none) == spares_train(train, before, after)

  limits = before.plan.limits
  for n, day in after.tracks[train].days {
    was = before.tracks[train].days[n]
    if newly_passed(was, day, limits) is some(level) { return :past_limit(n, level) }
    if is_booked_away(train, n, after) and not is_booked_away(train, n, before) {
      return :booked_away(n)
    }
  }

  further_wear(before.tracks[train], after.tracks[train], limits)
}

fn further_wear(was: Track, now: Track, limits: Limits) -> Harm? {
  claim (result is none) == every level: Level { spares_level(was, now, level, limits) }

  for level in Level.all {
    if now.km_past(level, limits) > was.km_past(level, limits) { return :further_past(level) }
    if now.is_stranded(level, limits) and not was.is_stranded(level, limits) {
      return :stranded(level)
    }
  }

  none
}

fn newly_passed(was: Day, now: Day, limits: Limits) -> Level? {
  claim (result is not none) == any level: Level {
    now.is_past(level, limits) and not was.is_past(level, limits)
  }

  Level.all.last_where(level => now.is_past(level, limits) and not was.is_past(level, limits))
}

fn is_booked_away(train: Size, night: Size, outlook: Forecast) -> Bool {
  outlook.plan.trains[train].bookings[night] is not none
    and outlook.tracks[train].nights[night] != outlook.plan.depot
}

// A moved inspection moves all that follow it, so a later night may fill up, as long as the month
// is no worse in all. No earlier night may, so working through the nights in order comes to an end.
fn relieves(night: Size, before: [Int], after: [Int], roads: Int) -> Bool {
  claim result == is_relieved(night, before, after, roads)

  for earlier in 0..night {
    if after[earlier] > max(roads, before[earlier]) { return false }
  }

  after[night] < before[night]
    and after.sum(load => max(0, load - roads)) <= before.sum(load => max(0, load - roads))
}

// As with the nights, a clash may move to a later day, but not to an earlier one.
fn clears(train: Size, day: Size, before: Forecast, after: Forecast) -> Bool {
  proved require keeps_setup(before.plan, after.plan)
  claim result == is_cleared(train, day, before, after)

  if after.tracks[train].days[day].clash() is not none { return false }
  for earlier in 0..day {
    if after.clashes_on(earlier) > before.clashes_on(earlier) { return false }
  }

  after.clashes_on(day) < before.clashes_on(day) and after.clashes() <= before.clashes()
}

fn gains_a_clash(train: Size, before: Forecast, after: Forecast) -> Bool {
  proved require keeps_setup(before.plan, after.plan) and train < before.plan.trains.size
  claim result == not has_no_new_clash(train, before, after)

  for day in 0..before.plan.days() {
    if after.tracks[train].has_clash(day) and not before.tracks[train].has_clash(day) {
      return true
    }
  }

  false
}
