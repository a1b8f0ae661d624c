// Tries out each remedy for a trouble, and suggests the best of those that help.
import ./forecast { Forecast, Track, forecast }
import ./plan { Plan }
import ./remedies { Remedy, Trouble, remedies }
import ./wear { Level }

const swaps_suggested = 2

// What a planner wants less of, from the most important to the least. `excess` counts the trains
// that the depot has no road for, over all its nights.
pub data Cost { overrun_days: Int, excess: Int, wasted_km: Int }

// `forecast` and its plan are as they would be with the remedy.
pub data Suggestion { remedy: Remedy, forecast: Forecast }

pub fn cost(outlook: Forecast) -> Cost {
  plan = outlook.plan
  Cost {
    overrun_days: outlook.tracks.sum(
      track => Int(track.days.count(day => day.overrun(plan.limits) is not none))
    ),
    excess: outlook.load.sum(load => max(0, load - plan.roads)),
    wasted_km: outlook.wasted_km(),
  }
}

// The best swaps, each with a different pair of trains, and the best early inspection, best first.
pub fn suggestions(trouble: Trouble, outlook: Forecast) -> List<Suggestion> {
  var rated = List<(Remedy, Cost)>()
  for remedy in remedies(trouble, outlook) {
    tried = try_out(remedy, trouble, outlook) else continue
    rated.push((remedy, cost(tried.forecast)))
  }

  rated.sort_by(((remedy, it)) => (it.overrun_days, it.excess, it.wasted_km, days_changed(remedy)))
  var chosen = List<Remedy>()
  for (remedy, _) in rated {
    if adds_a_choice(remedy, chosen) { chosen.push(remedy) }
  }

  chosen.filter_map(remedy => try_out(remedy, trouble, outlook))
}

fn days_changed(remedy: Remedy) -> Int {
  if remedy is :swap(swap) { swap.until - swap.from } else { 0 }
}

fn adds_a_choice(remedy: Remedy, chosen: [Remedy]) -> Bool {
  if remedy is :early(_) { return not chosen.any(other => other is :early(_)) }
  chosen.count(other => other is :swap(_)) < swaps_suggested
    and not chosen.any(other => other.trains().sorted() == remedy.trains().sorted())
}

// Returns none unless the remedy eases the trouble, and does no harm.
fn try_out(remedy: Remedy, trouble: Trouble, outlook: Forecast) -> Suggestion? {
  plan = outlook.plan
  changed = outlook.with_trains(remedy.trains(), try remedy.applied_to(plan))
  for train in remedy.trains() {
    if does_harm(train, outlook.tracks[train], changed.tracks[train], changed.plan) { return none }
  }

  helps = match trouble {
    :overrun(train, day) => changed.tracks[train].days[day].overrun(plan.limits) is none
    :overfull(night) => relieves(night, outlook.load, changed.load, plan.roads)
  }

  if helps { Suggestion { remedy, forecast: changed } } else { none }
}

// Whether a train is now past some level's limit on a day when it was within it, or now misses a
// booking.
fn does_harm(train: Size, before: Track, after: Track, plan: Plan) -> Bool {
  for n, day in after.days {
    for level in Level.all {
      if day.is_past(level, plan.limits) and not before.days[n].is_past(level, plan.limits) {
        return true
      }
    }

    is_booked = plan.trains[train].bookings[n] is not none
    if is_booked and before.nights[n] == plan.depot and after.nights[n] != plan.depot {
      return true
    }
  }

  false
}

// A moved inspection moves all that follow it, so a later night may fill up, as long as the month
// is no worse in all. No earlier night may, so working through the nights in order comes to an end.
fn relieves(night: Size, before: [Int], after: [Int], roads: Int) -> Bool {
  for earlier in 0..night {
    if after[earlier] > max(roads, before[earlier]) { return false }
  }

  after[night] < before[night]
    and after.sum(load => max(0, load - roads)) <= before.sum(load => max(0, load - roads))
}

// Everything that there may be advice for: the days past a limit, and then the overfull nights.
pub fn troubles(outlook: Forecast) -> List<Trouble> {
  plan = outlook.plan
  var found = List<Trouble>()
  for day in 0..plan.days() {
    for train, track in outlook.tracks {
      if track.days[day].overrun(plan.limits) is not none { found.push(:overrun(train, day)) }
    }
  }

  for night, load in outlook.load {
    if load > plan.roads { found.push(:overfull(night)) }
  }

  found
}

// Takes the best suggestion for each trouble in turn, and passes over those that have none.
pub type Settling {
  pub readonly plan: Plan,
  pub readonly changes: Int = 0,
  hopeless: List<Trouble> = [],
}

pub fn Settling.new(plan: Plan) -> Settling { Settling { plan } }

// Works on one trouble, so that the page can draw in between. Returns false when none is left.
pub fn Settling.step(edit self) -> Bool {
  outlook = forecast(@plan)
  trouble = troubles(outlook).first_where(it => not @hopeless.has(it)) else return false
  if suggestions(trouble, outlook).first() is some(best) {
    @plan = best.forecast.plan
    @changes += 1
  } else {
    @hopeless.push(trouble)
  }

  true
}
