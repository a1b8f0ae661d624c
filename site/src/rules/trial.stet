// Tries out one remedy for a trouble. It passes if it eases the trouble, and does no harm.
import ./forecast { Forecast }
import ./harm { find_harm, has_no_new_clash, is_harmless, keeps_setup, new_clash }
import ./remedies { Remedy }
import ./troubles { Trouble }
import ./wear { Level }

// `forecast` and its plan are as they would be with the remedy.
pub data Suggestion { remedy: Remedy, forecast: Forecast }

pub fn try_out(remedy: Remedy, trouble: Trouble, outlook: Forecast) -> Suggestion? {
  claim if result is some(it) { it.remedy == remedy and is_sound(it, trouble, outlook) }

  plan = outlook.plan
  trains = remedy.trains()
  changed = outlook.with_trains(trains, try remedy.applied_to(plan))

  // Most remedies fail here, which is the cheaper check.
  helps = match trouble {
    :overrun(train, day) => changed.tracks[train].days[day].overrun(plan.limits) is none
      and outlook.tracks[train].days[day].overrun(plan.limits) is not none
    :clash(train, day) => clears(train, day, outlook, changed)
    :overfull(night) => relieves(night, outlook.load, changed.load, plan.roads)
      and new_clash(trains, outlook, changed) is none
  }

  if not helps or find_harm(trains, outlook, changed) is not none { return none }
  prove eases(trouble, outlook, changed)
  Suggestion { remedy, forecast: changed }
}

// A moved inspection moves all that follow it, so a later night may fill up, as long as the month
// is no worse in all. No earlier night may, so working through the nights in order comes to an end.
fn relieves(night: Size, before: [Int], after: [Int], roads: Int) -> Bool {
  claim result == is_relieved(night, before, after, roads)

  for earlier in 0..night {
    if after[earlier] > max(roads, before[earlier]) { return false }
  }

  after[night] < before[night]
    and after.sum(load => max(0, load - roads)) <= before.sum(load => max(0, load - roads))
}

// As with the nights, a clash may move to a later day, but not to an earlier one.
fn clears(train: Size, day: Size, before: Forecast, after: Forecast) -> Bool {
  proved require keeps_setup(before.plan, after.plan)
  claim result == is_cleared(train, day, before, after)

  if after.tracks[train].days[day].clash() is not none { return false }
  for earlier in 0..day {
    if after.clashes_on(earlier) > before.clashes_on(earlier) { return false }
  }

  after.clashes_on(day) < before.clashes_on(day) and after.clashes() <= before.clashes()
}

// Whether a suggestion's plan is just what its remedy says, does no harm, and eases the trouble.
pub spec fn is_sound(it: Suggestion, trouble: Trouble, before: Forecast) -> Bool {
  it.remedy.is_made(before.plan, it.forecast.plan)
    and is_harmless(before, it.forecast)
    and eases(trouble, before, it.forecast)
}

spec fn eases(trouble: Trouble, before: Forecast, after: Forecast) -> Bool {
  require keeps_setup(before.plan, after.plan)

  plan = before.plan
  match trouble {
    :overrun(train, day) => train < plan.trains.size
      and day < plan.days()
      and before.tracks[train].days[day].overrun(plan.limits) is not none
      and every level: Level {
        not after.tracks[train].days[day].is_past(level, plan.limits)
      }
    :clash(train, day) => is_cleared(train, day, before, after)
    :overfull(night) => is_relieved(night, before.load, after.load, plan.roads)
      and every train in 0..plan.trains.size { has_no_new_clash(train, before, after) }
  }
}

// The clash is gone, its day has fewer, and neither an earlier day nor the month in all has more.
spec fn is_cleared(train: Size, day: Size, before: Forecast, after: Forecast) -> Bool {
  require keeps_setup(before.plan, after.plan)

  train < before.plan.trains.size
    and day < before.plan.days()
    and after.tracks[train].days[day].clash() is none
    and after.clashes_on(day) < before.clashes_on(day)
    and (every earlier in 0..day { after.clashes_on(earlier) <= before.clashes_on(earlier) })
    and after.clash_count() <= before.clash_count()
}

// The night has fewer trains, and neither an earlier night nor the month in all is more overfull.
spec fn is_relieved(night: Int, before: [Int], after: [Int], roads: Int) -> Bool {
  0 <= night < min(before.size, after.size)
    and after[night] < before[night]
    and (every earlier in 0..night { after[earlier] <= roads or after[earlier] <= before[earlier] })
    and after.sum(load => max(0, load - roads)) <= before.sum(load => max(0, load - roads))
}
