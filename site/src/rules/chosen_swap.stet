// A swap that the planner chooses. It needn't ease any trouble, but it may do no harm.
import ./forecast { Forecast }
import ./harm { Harm, find_harm, is_harmless, keeps_places, keeps_setup }
import ./plan { Code, Place, Plan, can_start, starts_in_place }
import ./swap { Swap }
import ./trial { Suggestion }

// Why there's nothing to suggest.
pub type Objection =
  | same_duties
  | shared_duty(code: Code, day: Size)
  | out_of_place(train: Size, day: Size, code: Code, stands: Place)
  | harms(train: Size, harm: Harm)

pub type Verdict = suggested(Suggestion) | refused(Objection)

pub fn consider(swap: Swap, before: Forecast) -> Verdict {
  require swap.fits(before.plan)
  claim if result is :suggested(it) {
    it.remedy == :swap(swap)
      and swap.is_made(before.plan, it.forecast.plan)
      and is_harmless(before, it.forecast)
  }

  // It's refused for no other reason, whatever it wastes and however it crowds the depot.
  claim (result is :suggested(_))
    == (changes_a_duty(swap, before.plan)
      and hands_over_no_shared_duty(swap, before.plan)
      and is_harmless(before, forecast_with(swap, before)))

  (first, second) = (before.plan.trains[swap.first], before.plan.trains[swap.second])
  if first.codes[swap.from..swap.until] == second.codes[swap.from..swap.until] {
    return :refused(:same_duties)
  }

  if shared_duty(swap, before.plan) is some(objection) { return :refused(objection) }
  after = forecast_with(swap, before)
  if out_of_place(before, after) is some(objection) { return :refused(objection) }
  if find_harm([swap.first, swap.second], before, after) is some((train, harm)) {
    return :refused(:harms(train, harm))
  }

  :suggested(Suggestion { remedy: :swap(swap), forecast: after })
}

fn forecast_with(swap: Swap, before: Forecast) -> Forecast {
  require swap.fits(before.plan)
  claim swap.is_made(before.plan, result.plan)

  before.with_trains([swap.first, swap.second], swap.traded(before.plan))
}

spec fn changes_a_duty(swap: Swap, plan: Plan) -> Bool {
  require swap.fits(plan)

  any day in swap.from..swap.until {
    plan.trains[swap.first].codes[day] != plan.trains[swap.second].codes[day]
  }
}

// Each duty that changes hands has exactly one train.
spec fn hands_over_no_shared_duty(swap: Swap, plan: Plan) -> Bool {
  require swap.fits(plan)

  every day in swap.from..swap.until {
    (ours, theirs) = (plan.trains[swap.first].codes[day], plan.trains[swap.second].codes[day])
    if ours != theirs {
      (if ours is some(code) { plan.cover(code, day) == 1 })
        and if theirs is some(code) { plan.cover(code, day) == 1 }
    }
  }
}

fn shared_duty(swap: Swap, plan: Plan) -> Objection? {
  require swap.fits(plan)
  claim (result is none) == hands_over_no_shared_duty(swap, plan)

  for day in swap.from..swap.until {
    (ours, theirs) = (plan.trains[swap.first].codes[day], plan.trains[swap.second].codes[day])
    if ours == theirs { continue }
    if ours is some(code) and plan.cover(code, day) != 1 { return :shared_duty(code, day) }
    if theirs is some(code) and plan.cover(code, day) != 1 { return :shared_duty(code, day) }
  }

  none
}

// The earliest duty that its train can't start, apart from those that it couldn't start before.
fn out_of_place(before: Forecast, after: Forecast) -> Objection? {
  proved require keeps_setup(before.plan, after.plan)
  claim (result is none) == keeps_places(before.plan, after.plan)

  duties = before.plan.duties
  for day in 0..before.plan.days() {
    for index, train in after.plan.trains {
      invariant every done in 0..day {
        keeps_places_on(done, after.plan.trains.size, before.plan, after.plan)
      }

      invariant keeps_places_on(day, index, before.plan, after.plan)

      code = train.codes[day] else continue
      stands = after.tracks[index].nights[day]
      was_out_of_place = before.plan.trains[index].codes[day] == code
        and not can_start(code, before.tracks[index].nights[day], duties)
      if not can_start(code, stands, duties) and not was_out_of_place {
        return :out_of_place(index, day, code, stands)
      }
    }
  }

  none
}

// What `keeps_places` says of one day, for the first `trains` trains.
spec fn keeps_places_on(day: Int, trains: Int, before: Plan, after: Plan) -> Bool {
  require keeps_setup(before, after) and 0 <= day < before.days()

  every index, train in before.trains {
    if index < trains
        and (after.trains[index].codes[day] != train.codes[day]
          or starts_in_place(train, day, before.duties)) {
      starts_in_place(after.trains[index], day, before.duties)
    }
  }
}
