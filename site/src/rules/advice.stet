// Ranks the remedies that pass their trial for a trouble, and suggests the best of them.
import ./forecast { Forecast }
import ./remedies { Remedy, remedies }
import ./trial { Suggestion, is_sound, try_out }
import ./troubles { Trouble }

const swaps_suggested = 2

// What a planner wants less of, from the most important to the least. `excess` counts the trains
// that the depot has no road for, over all its nights.
pub data Cost { overrun_days: Int, clashes: Int, excess: Int, wasted_km: Int }

pub fn cost(outlook: Forecast) -> Cost {
  plan = outlook.plan
  Cost {
    overrun_days: outlook.tracks.sum(
      track => Int(track.days.count(day => day.overrun(plan.limits) is not none))
    ),
    clashes: outlook.clashes(),
    excess: outlook.load.sum(load => max(0, load - plan.roads)),
    wasted_km: outlook.wasted_km(),
  }
}

// The best swaps, each with a different pair of trains, and the best early inspection, best first.
pub fn suggestions(trouble: Trouble, outlook: Forecast) -> List<Suggestion> {
  claim every it in result { is_sound(it, trouble, outlook) }

  // Something is suggested whenever any remedy that's proposed passes its trial.
  claim if result.is_empty() {
    every remedy in remedies(trouble, outlook) { try_out(remedy, trouble, outlook) is none }
  }

  var rated = List<(Remedy, Cost)>()
  proposed = remedies(trouble, outlook)
  for at, remedy in proposed {
    invariant if rated.is_empty() {
      every done in proposed[..at] { try_out(done, trouble, outlook) is none }
    }

    invariant every (passed, _) in rated { try_out(passed, trouble, outlook) is not none }

    tried = try_out(remedy, trouble, outlook) else continue
    rated.push((remedy, cost(tried.forecast)))
  }

  rated.sort_by(
    ((remedy, it)) => (it.overrun_days, it.clashes, it.excess, it.wasted_km, days_changed(remedy))
  )
  var chosen = List<Remedy>()
  for at, (remedy, _) in rated {
    invariant if at == 0 { chosen.is_empty() } else { chosen.first() == rated[0].0 }

    if adds_a_choice(remedy, chosen) { chosen.push(remedy) }
  }

  chosen.filter_map(remedy => try_out(remedy, trouble, outlook))
}

fn days_changed(remedy: Remedy) -> Int {
  if remedy is :swap(swap) { swap.until - swap.from } else { 0 }
}

fn adds_a_choice(remedy: Remedy, chosen: [Remedy]) -> Bool {
  if remedy is :early(_) { return not chosen.any(other => other is :early(_)) }
  chosen.count(other => other is :swap(_)) < swaps_suggested
    and not chosen.any(other => other.trains().sorted() == remedy.trains().sorted())
}
