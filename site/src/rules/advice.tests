import ./fixtures { at_bay, by_distance, crowded, february, pair, row_of, train }
import ./forecast { forecast }
import ./model {
  PlainDay, drawn_plan, expect_sound, plain_clashes, plain_cost, plain_fleet, plain_harms,
  plain_load,
}
import ./plan { Plan, Train }
import ./remedies { Early }
import ./stay { Stay }
import ./swap { Swap }
import ./troubles { troubles }
import ./wear { DaysOut, Usage, Wear }

fn advice_for(trouble: Trouble, plan: Plan) -> List<Suggestion> {
  suggestions(trouble, forecast(plan))
}

test "a swap and an early inspection are offered for an overfull night, with what each wastes" {
  plan = crowded()
  expect cost(forecast(plan))
    == Cost { overrun_days: 0, clashes: 0, excess: 1, wasted_km: 500 + 300 }
  offered = advice_for(:overfull(1), plan)
  expect offered.map(it => it.remedy) == [
    :swap(Swap { first: 0, second: 1, from: 1, until: 2 }),
    :early(Early { train: 1, level: :a, night: 0, due: 1 }),
  ]
  expect offered.map(it => cost(it.forecast).wasted_km) == [300, 500 + 800]
}

test "an overrun is mended by giving the long trip to a train with room for it" {
  worn = at_bay("T1", "FAR IN", km: 4000)
  plan = by_distance([worn, at_bay("T2", "IN S")])
  best = advice_for(:overrun(0, 0), plan)[0]
  expect row_of(best.forecast.plan, 0, 2) == "IN S" and row_of(best.forecast.plan, 1, 2) == "FAR IN"
}

test "nothing is suggested when nothing helps" {
  plan = by_distance([train("T1", "L", km: 4900), train("T2", "S", km: 4900)])
  expect advice_for(:overfull(0), plan).is_empty()
}

test "a swap that would take a train away from its booking isn't suggested" {
  var plan = by_distance([train("T1", "L L", km: 2500), train("T2", "S OUT IN", km: 3600)])
  plan.trains[0].bookings[2] = :a
  for it in advice_for(:overfull(1), plan) { expect it.forecast.tracks[0].nights[2] == "Hub" }
}

test "a train that's past its A limit isn't sent past its B limit too, to spare another" {
  overdue = Wear { a: Usage { km: 5001 }, b: Usage { km: 18_600 }, c: Usage { km: 18_600 } }
  var plan =
    february([Train { ..at_bay("T1", "- IN"), wear: overdue }, at_bay("T2", "FAR IN", km: 3000)])

  // FAR would take T1 to 20,100 km of its B's 20,000.
  expect advice_for(:overrun(1, 1), plan).is_empty()

  // With 1,100 km less, it would get home at exactly 20,000, but further past its A.
  plan.trains[0].wear.b.km = 17_500
  expect advice_for(:overrun(1, 1), plan).is_empty()
}

test "an overdue train may be brought home sooner, unless it would pass another limit sooner" {
  overdue = Wear { a: Usage { km: 5001 }, b: Usage { km: 19_000 }, c: Usage { km: 30_000 } }
  var plan = february([Train { ..at_bay("T1", "- IN"), wear: overdue }, at_bay("T2", "IN")])
  expect row_of(advice_for(:overrun(0, 1), plan)[0].forecast.plan, 0, 2) == "IN -"
  plan.trains[0].wear.b.km = 19_001
  expect advice_for(:overrun(0, 1), plan).is_empty()
}

test "a train that's standing past its limit isn't sent out, to spare another" {
  plan = by_distance([at_bay("T1", "- IN", km: 5001), at_bay("T2", "FAR IN", km: 3000)])
  expect advice_for(:overrun(1, 1), plan).is_empty()
}

test "an overrun isn't handed to a train that would then have too little left to get home" {
  var plan = by_distance([at_bay("T1", "FAR", km: 4000), at_bay("T2", "", km: 2501)])
  expect advice_for(:overrun(0, 0), plan).is_empty()

  // FAR and IN are 2,500 km together.
  plan.trains[1].wear.a.km = 2500
  expect row_of(advice_for(:overrun(0, 0), plan)[0].forecast.plan, 1, 1) == "FAR"
}

type Start { km: Int where 0 <= it <= 5000, days: Int where 0 <= it <= 10 }
type FarKm = Int where 0 <= it <= 4000

// Six trains work one rotation, each a day behind the last, so the roster is sound.
fn rotating(starts: [Start; 6], far_km: FarKm) -> Plan {
  cycle = ["L", "OUT", "FAR", "IN", "S", "-"]
  var plan = february([])
  plan.duties["FAR"].km = far_km
  for index, start in starts {
    run = Usage { km: start.km, days: start.days }
    plan.trains.push(Train {
      ..train("T{index}", List.filled_by(28, day => "{cycle[(day + index) % 6]}").join(" ")),
      start: if index is 2 | 3 { "Bay" } else { "Hub" },
      wear: Wear { a: run, b: Usage { ..run, km: run.km * 4 }, c: Usage { ..run, km: run.km * 9 } },
    })
  }

  plan
}

test "every suggestion keeps the roster sound, and shows its true forecast" (
  starts: [Start; 6],
  far_km: FarKm,
  pick: u8,
) {
  set_time_limit(120s)
  plan = rotating(starts, far_km)
  before = forecast(plan)
  all = troubles(before)
  if all.is_empty() { return }
  trouble = all[Int(pick) % all.size]
  for it in suggestions(trouble, before) {
    expect_sound(it.forecast.plan)
    expect it.forecast == forecast(it.forecast.plan)
    left = troubles(it.forecast)
    expect left.all(other => other is :overfull(_) or all.has(other))
    match trouble {
      :overrun(_, _) | :clash(_, _) => expect not left.has(trouble)
      :overfull(night) => {
        expect it.forecast.load[night] < before.load[night]
        expect cost(it.forecast).excess <= cost(before).excess
      }
    }
  }
}

test "idle trains aren't tried against each other, since no swap would change anything" {
  plan = february(List.filled_by(40, n => train("T{n}", "")))
  expect remedies(:overfull(10), forecast(plan)).all(remedy => remedy is :early(_))
}

test "an inspection that was booked by hand is moved, and not done twice" {
  var plan = by_distance([train("T1", "S"), train("T2", "S")])
  for index in 0..2 { plan.trains[index].bookings[3] = :a }

  best = advice_for(:overfull(3), plan)[0]
  expect best.forecast.load[3] == 1 and best.forecast.load.sum() == 2
}

test "a booking isn't moved onto another, which would cancel one of them" {
  var plan = by_distance([train("T1", "S S S S"), train("T2", "S")])
  for (index, night) in [(0, 1), (0, 3), (1, 3)] { plan.trains[index].bookings[night] = :a }

  offered = advice_for(:overfull(3), plan)
  expect not offered.is_empty() and offered.all(it => it.forecast.load.sum() == 3)
}

// This train's swaps that begin in the week up to `day`, and last until one of the two trains' next
// three meetings or the month's end.
fn plain_swaps(plan: Plan, fleet: [List<PlainDay>], index: Size, day: Size) -> List<Plan> {
  var found = List<Plan>()
  for from in max(0, day - 7)..=day {
    for other in 0..fleet.size {
      if other == index or fleet[other][from].stands != fleet[index][from].stands { continue }
      var changed = copy plan, meetings = 0
      for n in from..28 {
        changed.trains[index].codes[n] = plan.trains[other].codes[n]
        changed.trains[other].codes[n] = plan.trains[index].codes[n]
        if n == 27 or fleet[other][n + 1].stands == fleet[index][n + 1].stands {
          meetings += 1
          if meetings <= 3 or n == 27 { found.push(changed) }
        }
      }
    }
  }

  found
}

// The early inspections for each of this train's that has begun by `night`, and lasts until `last`.
fn plain_earlier(
  plan: Plan,
  fleet: [List<PlainDay>],
  index: Size,
  night: Size,
  last: Size,
) -> List<Plan> {
  var found = List<Plan>()
  for first in 0..=night {
    level = fleet[index][first].inspection else continue
    if first + plan.limits.days_out.at(level) >= last {
      found.append(plain_moves(plan, fleet, index, first))
    }
  }

  found
}

fn plain_moves(plan: Plan, fleet: [List<PlainDay>], index: Size, night: Size) -> List<Plan> {
  var found = List<Plan>()
  level = fleet[index][night].inspection else return found
  for earlier in max(0, night - 7)..night {
    var changed = copy plan
    edit bookings = changed.trains[index].bookings
    if bookings[earlier] is not none and bookings[night] is not none { continue }
    bookings[night] = none
    if Int(bookings[earlier] else :a) <= Int(level) { bookings[earlier] = level }
    found.push(changed)
  }

  found
}

fn count_on(day: Size, clashes: [(Size, Size)]) -> Int { clashes.count(it => it.1 == day) }

fn plainly_helps(trouble: Trouble, plan: Plan, changed: Plan) -> Bool {
  (before, after) = (plain_fleet(plan), plain_fleet(changed))
  (was, now) = (plain_load(before), plain_load(after))
  (had, has) = (plain_clashes(before), plain_clashes(after))
  plain_harms(before, after).is_empty() and match trouble {
    :overrun(index, day) => after[index][day].past.is_empty()
    :clash(index, day) => not has.has((index, day))
      and count_on(day, has) < count_on(day, had)
      and List.filled_by(day, n => count_on(n, has) <= count_on(n, had)).all(it => it)
      and has.size <= had.size
    :overfull(night) => now[night] < was[night]
      and has.all(it => had.has(it))
      and plain_cost(changed).2 <= plain_cost(plan).2
      and List.filled_by(night, n => now[n] <= plan.roads or now[n] <= was[n]).all(it => it)
  }
}

test "the best swap and the best early inspection that help are both offered, best first" (
  seed: u32,
  pick: u8,
) {
  set_time_limit(120s)
  plan = drawn_plan(seed, has_stays: each(false, true))
  fleet = plain_fleet(plan)
  all = troubles(forecast(plan))
  expect all.size
    == plain_cost(plan).0 + plain_cost(plan).1 + plain_load(fleet).count(load => load > plan.roads)
  if all.is_empty() { return }
  trouble = all[Int(pick) % all.size]
  var swaps = List<Plan>(), earlier = List<Plan>()
  match trouble {
    :overrun(index, day) => swaps = plain_swaps(plan, fleet, index, day)
    :clash(index, day) => (swaps, earlier) =
      (plain_swaps(plan, fleet, index, day), plain_earlier(plan, fleet, index, day, day + 1))
    :overfull(night) => for index, month in fleet {
      if not month[night].takes_road { continue }
      swaps.append(plain_swaps(plan, fleet, index, night))
      earlier.append(plain_earlier(plan, fleet, index, night, night))
    }
  }

  offered = advice_for(trouble, plan)
  costs = offered.map(it => plain_cost(it.forecast.plan))
  expect costs == costs.sorted()
  for (is_swap, changes) in [(true, swaps), (false, earlier)] {
    best = changes.filter(it => plainly_helps(trouble, plan, it)).map(it => plain_cost(it)).min()
    expect offered.find_where(it => (it.remedy is :swap(_)) == is_swap).map(at => costs[at]) == best
  }

  pairs = offered.filter(it => it.remedy is :swap(_)).map(it => it.remedy.trains().sorted())
  expect pairs.size <= 2 and offered.size <= pairs.size + 1 and Set.of(pairs).size == pairs.size
}

test "a clash is cleared by an early inspection on spare days, even if that crowds the depot" {
  var plan = pair(released: [1, 2], km: 126_000)
  plan.trains[1].bookings[1] = :a
  early = advice_for(:clash(0, 4), plan).first_where(it => it.remedy is :early(_))
    else panic("it's offered")
  expect early.remedy == :early(Early { train: 0, level: :c, night: 1, due: 4 })
  expect early.forecast.clashes() == 0 and early.forecast.load[1] == 2
}

test "a clash isn't moved to an earlier day, or handed to another held train" {
  expect advice_for(:clash(0, 5), pair()).all(it => it.remedy is :swap(_))
  var plan = pair()
  plan.trains[1].stay = Stay { a: 14, b: 14, c: 14 }
  expect advice_for(:clash(0, 4), plan).is_empty()
}

test "a night is relieved by moving a stay that began before it, however long before" {
  var plan = by_distance([train("T1", ""), train("T2", "")])
  plan.limits.days_out = DaysOut { c: 10 }
  (plan.trains[0].bookings[2], plan.trains[1].bookings[12]) = (:c, :c)
  expect advice_for(:overfull(12), plan).map(it => it.remedy)
    == [:early(Early { train: 0, level: :c, night: 0, due: 2 })]

  // It isn't moved onto a duty.
  plan.trains[0].codes[1] = "S"
  expect advice_for(:overfull(12), plan).all(it => it.remedy is :swap(_))
}

test "an overrun is mended even at the price of a clash" {
  plan =
    by_distance([at_bay("T1", "FAR", km: 4000), Train { ..at_bay("T2", ""), stay: Stay { a: 2 } }])
  best = cost(advice_for(:overrun(0, 0), plan)[0].forecast)
  expect cost(forecast(plan)).clashes == 0 and (best.overrun_days, best.clashes) == (0, 1)
}
