// Drawn plans, and a slow, plain model of a train's month that shares no code with the rules.
import random
import ./fixtures { february, train }
import ./harm { Harm }
import ./plan { Code, Plan, Train }
import ./stay { Stay }
import ./wear { DaysOut, Level, Limits, Usage, Wear }

// Four trains are at Hub and two at Bay each night, and they draw lots for the duties from there.
// So the roster is sound, but the limits are tight, and a train may begin the month past them.
// If it `has_stays`, inspections take days, and a train that's spare tends to stay spare.
pub fn drawn_plan(seed: u32, has_stays: Bool = false) -> Plan {
  var rng = random.new(seed)
  var plan = february([])
  plan.roads = 1 + rng.below(3)
  for code in plan.duties.keys() { plan.duties[code].km = 100 * rng.below(20) }

  var most = Usage { km: 2000, days: 2 }, limits = List<Usage>()
  for _ in 0..3 {
    most = Usage { km: most.km + 100 * rng.below(60), days: most.days + rng.below(12) }
    limits.push(most)
  }

  plan.limits = Limits { a: limits[0], b: limits[1], c: limits[2] }
  for index in 0..6 {
    var run = Usage {}, runs = List<Usage>()
    for limit in limits {
      run = Usage {
        km: max(run.km, 100 * rng.below(limit.km / 100 + 5)),
        days: max(run.days, rng.below(limit.days + 2)),
      }

      runs.push(run)
    }

    plan.trains.push(Train {
      ..train("T{index}", ""),
      start: if index < 2 { "Bay" } else { "Hub" },
      wear: Wear { a: runs[0], b: runs[1], c: runs[2] },
    })
  }

  if has_stays {
    days = List.filled_by(3, _ => rng.below(if rng.below(6) == 0 { 15 } else { 4 })).sorted()
    plan.limits.days_out = DaysOut { a: days[0], b: days[1], c: days[2] }
    nights = List.filled_by(3, _ => rng.below(5)).sorted()
    plan.trains[rng.below(6)].stay = Stay { a: nights[2], b: nights[1], c: nights[0] }
  }

  var places = plan.trains.map(it => it.start)
  for day in 0..28 {
    var from_hub: List<Code?> = ["L", "S", "OUT", none], from_bay: List<Code?> = ["FAR", "IN"]
    rng.shuffle(edit from_hub)
    rng.shuffle(edit from_bay)
    if has_stays and day > 0 and rng.below(3) > 0 {
      rested = plan.trains.find_where(it => it.codes[day - 1] is none) else panic("one is spare")
      from_hub.retain(code => code is not none)
      from_hub.insert(places[..rested].count(place => place == "Hub"), none)
    }

    for index in 0..6 {
      is_home = places[index] == "Hub"
      if is_home and rng.below(20) == 0 {
        plan.trains[index].bookings[day] = Level.all[rng.below(3)]
      }

      code = if is_home { from_hub.remove(0) } else { from_bay.remove(0) }
      plan.trains[index].codes[day] = code
      places[index] = plan.duties[code else continue].to
    }
  }

  plan
}

// The same, with a few slips such as a planner makes halfway through typing.
pub fn scribbled_plan(seed: u32, has_stays: Bool = false) -> Plan {
  var rng = random.new(Int(seed) + 1), plan = drawn_plan(seed, has_stays: has_stays)
  codes: List<Code?> = ["L", "S", "OUT", "IN", "FAR", "ZZ", none]
  for _ in 0..1 + rng.below(4) {
    (index, day) = (rng.below(6), rng.below(28))
    plan.trains[index].codes[day] = codes[rng.below(codes.size)]
    if rng.below(2) == 0 { plan.trains[index].bookings[day] = :b }
  }

  plan
}

// A sound plan and a scribbled one, each with and without stays.
pub fn drawn_plans(seed: u32) -> List<Plan> {
  [false, true].flat_map(it => [
    drawn_plan(seed, has_stays: it),
    scribbled_plan(seed, has_stays: it),
  ])
}

// The distance and the days of every way from `place` to the depot that takes up to `most` duties.
fn plain_ways_home(plan: Plan, place: Str, most: Int) -> List<Usage> {
  if place == plan.depot { return [Usage {}] }
  var ways = List<Usage>()
  for _, duty in plan.duties {
    if most == 0 or duty.from != place { continue }
    for rest in plain_ways_home(plan, duty.to, most - 1) {
      ways.push(Usage { km: duty.km + rest.km, days: 1 + rest.days })
    }
  }

  ways
}

// No way home is shorter or quicker than this, in a plan that has up to four places.
pub fn plain_way_home(plan: Plan, place: Str) -> Usage {
  ways = plain_ways_home(plan, place, 3)
  Usage { km: ways.map(it => it.km).min() else 0, days: ways.map(it => it.days).min() else 0 }
}

// `stands` is where the night before is spent, and `past` has the levels that the day ends beyond.
// On the last day, `stranded` has the levels that won't last the way home. A code that no duty has
// isn't a duty, so it makes no clash.
pub data PlainDay {
  stands: Text,
  inspection: Level?,
  takes_road: Bool,
  held_for: Level?,
  has_clash: Bool,
  misses_booking: Bool,
  evening: [Usage; 3],
  wasted_km: Int,
  past: List<Level>,
  km_past: [Int; 3],
  stranded: List<Level>,
}

// An inspection that has begun, and the night on which it last takes a road.
data Work { level: Level, last_night: Int }

// Whether this level's work, or a heavier one's, has begun and takes a road on this night.
fn lasts_until(works: [Work], level: Level, night: Int) -> Bool {
  works.any(work => Int(work.level) >= Int(level) and work.last_night >= night)
}

pub fn plain_month(plan: Plan, index: Size) -> List<PlainDay> {
  plain_month_with(List<Level?>.filled(plan.trains[index].codes.size, none), plan, index)
}

// `moved` has the inspections that were moved back, by their new nights. Whenever another has to
// be, the month is gone through again.
fn plain_month_with(moved: [Level?], plan: Plan, index: Size) -> List<PlainDay> {
  it = plan.trains[index]
  var place = "{it.start}", stands = List<Text>(), kms = List<Int>(), idle = List<Bool>()
  var has_duty = List<Bool>()
  for code in it.codes {
    stands.push(place)
    duty = if code is some(typed) { plan.duties.get(typed) } else { none }
    kms.push(duty?.km else 0)
    has_duty.push(duty is not none)
    idle.push(duty is none and place == plan.depot)
    if duty is some(run) { place = run.to }
  }

  way_home = plain_way_home(plan, place)
  limits = [plan.limits.a, plan.limits.b, plan.limits.c]
  days_out = [plan.limits.days_out.a, plan.limits.days_out.b, plan.limits.days_out.c]
  var used = [it.wear.a, it.wear.b, it.wear.c], month = List<PlainDay>()
  var works: List<Work> = [
    Work { level: :a, last_night: it.stay.a - 1 },
    Work { level: :b, last_night: it.stay.b - 1 },
    Work { level: :c, last_night: it.stay.c - 1 },
  ]

  for day, km in kms {
    var inspection: Level? = none
    if stands[day] == plan.depot {
      var back = day + 1
      while back < kms.size and stands[back] != plan.depot { back += 1 }

      home = if back == kms.size { way_home } else { Usage {} }
      for rank, level in Level.all {
        paused = Int(idle[day] and lasts_until(works, level, day + 1))
        is_due = used[rank].km + kms[day..back].sum() + home.km > limits[rank].km
          or used[rank].days + back - day - paused + home.days > limits[rank].days
        is_being_done = used[rank] == Usage {} and lasts_until(works, level, day)
        if (is_due and not is_being_done) or it.bookings[day] == level or moved[day] == level {
          inspection = level
        }
      }
    }

    if inspection is some(level) and it.bookings[day] != level and moved[day] != level {
      length = days_out[Int(level)]
      if has_duty[day..min(day + length, kms.size)].find(true) is some(offset) {
        var night = day
        while night > 0 and idle[night - 1] and night + length > day + offset { night -= 1 }

        if night < day {
          later = List<Level?>.filled(kms.size - night - 1, none)
          return plain_month_with(moved[..night].list() + [some(level)] + later, plan, index)
        }
      }
    }

    var wasted_km = 0, past = List<Level>(), km_past = [0; 3], stranded = List<Level>()
    if inspection is some(level) {
      wasted_km = max(0, limits[Int(level)].km - used[Int(level)].km)
      for rank in 0..=Int(level) { used[rank] = Usage {} }

      works.push(Work { level, last_night: day + days_out[Int(level)] })
    }

    for rank, level in Level.all {
      counts = not (idle[day] and lasts_until(works, level, day + 1))
      used[rank] = Usage { km: used[rank].km + km, days: used[rank].days + Int(counts) }
      if used[rank].km > limits[rank].km or used[rank].days > limits[rank].days { past.push(level) }
      if used[rank].km > limits[rank].km {
        km_past[rank] = min(km, used[rank].km - limits[rank].km)
      }

      if used[rank].days > limits[rank].days { km_past[rank] = km }
      is_short = used[rank].km + way_home.km > limits[rank].km
        or used[rank].days + way_home.days > limits[rank].days
      if day == kms.size - 1 and is_short { stranded.push(level) }
    }

    month.push(PlainDay {
      stands: stands[day],
      inspection,
      takes_road: works.any(work => work.last_night >= day),
      held_for: works
        .filter(work => work.last_night > day)
        .map(work => work.level)
        .max_by(level => Int(level)),
      has_clash: has_duty[day] and works.any(work => work.last_night > day),
      misses_booking: it.bookings[day] is not none and stands[day] != plan.depot,
      evening: used,
      wasted_km,
      past,
      km_past,
      stranded,
    })
  }

  month
}

pub fn plain_fleet(plan: Plan) -> List<List<PlainDay>> {
  List.filled_by(plan.trains.size, index => plain_month(plan, index))
}

pub fn plain_load(fleet: [List<PlainDay>]) -> List<Int> {
  List.filled_by(28, night => Int(fleet.count(month => month[night].takes_road)))
}

// Each train and day that has a clash.
pub fn plain_clashes(fleet: [List<PlainDay>]) -> List<(Size, Size)> {
  var found = List<(Size, Size)>()
  for index, month in fleet {
    for n, day in month {
      if day.has_clash { found.push((index, n)) }
    }
  }

  found
}

// Every way in which each train is worse off.
pub fn plain_harms(before: [List<PlainDay>], after: [List<PlainDay>]) -> List<(Size, Harm)> {
  var found = List<(Size, Harm)>(), is_mended = false
  for index, month in after {
    for rank, level in Level.all {
      if month.sum(day => day.km_past[rank]) > before[index].sum(day => day.km_past[rank]) {
        found.push((index, :further_past(level)))
      }
    }

    for n, day in month {
      was = before[index][n]
      if day.misses_booking and not was.misses_booking { found.push((index, :booked_away(n))) }
      for level in day.past {
        if not was.past.has(level) { found.push((index, :past_limit(n, level))) }
      }

      for level in day.stranded {
        if not was.stranded.has(level) { found.push((index, :stranded(level))) }
      }

      if day.past.is_empty() and not was.past.is_empty() { is_mended = true }
    }
  }

  (earlier, clashes) = (plain_clashes(before), plain_clashes(after))
  if clashes.size > earlier.size and not is_mended {
    for (index, n) in clashes {
      if not earlier.has((index, n)) { found.push((index, :new_clash(n))) }
    }
  }

  found
}

// The days past a limit, the clashes, the trains that have no road, and the wasted distance.
pub fn plain_cost(plan: Plan) -> (Int, Int, Int, Int) {
  fleet = plain_fleet(plan)
  (
    fleet.sum(month => Int(month.count(day => not day.past.is_empty()))),
    plain_clashes(fleet).size,
    plain_load(fleet).sum(load => max(0, load - plan.roads)),
    fleet.sum(month => month.sum(day => day.wasted_km)),
  )
}

// This follows the trains by itself, without the rules' own idea of cover or of whereabouts.
pub fn expect_sound(plan: Plan) {
  var places = plan.trains.map(it => it.start)
  for day in 0..28 {
    expect plan.trains.filter_map(it => it.codes[day]).sorted() == ["FAR", "IN", "L", "OUT", "S"]
    for index, it in plan.trains {
      duty = plan.duties[it.codes[day] else continue]
      expect duty.from == places[index]
      places[index] = duty.to
    }
  }
}
