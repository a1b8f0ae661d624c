// Everything in a plan that a planner has to put right.
import ./forecast { Forecast, Track }
import ./plan { Code, Plan, Train, can_start, duty_of }
import ./wear { Crossing, Level }

// What can be wrong with one train on one day.
pub type Fault =
  | overrun(level: Level, how: Crossing)
  | clash(level: Level)  // The train is given a duty while it's held for this level.
  | misplaced            // The duty starts somewhere other than where the train stands.
  | unknown_code
  | booked_away  // An inspection is booked for a night that's spent away from the depot.

// These are listed from the most urgent to the least. troubles.stet says which can have advice.
pub type Problem =
  | train(index: Size, day: Size, fault: Fault)
  | overfull(night: Size)
  | cover(day: Size, gaps: Gaps)

// The duties that no train runs on some day, and those that several do.
pub data Gaps { uncovered: List<Code>, doubled: List<Code> }

pub fn Gaps.count(self) -> Int { Int(@uncovered.size) + @doubled.size }

pub fn gaps(plan: Plan, day: Size) -> Gaps {
  require day < plan.days()
  claim every code, _ in plan.duties {
    result.uncovered.has(code) == (plan.cover(code, day) == 0)
      and result.doubled.has(code) == (plan.cover(code, day) > 1)
  }

  claim (result.count() == 0) == is_covered_once(plan, day)

  codes = plan.duties.keys()
  Gaps {
    uncovered: codes.filter(code => plan.cover(code, day) == 0),
    doubled: codes.filter(code => plan.cover(code, day) > 1),
  }
}

pub fn faults(train: Train, track: Track, day: Size, plan: Plan) -> List<Fault> {
  claim result.any(fault => fault is :overrun(_, _)) == any level: Level {
    not track.days[day].evening.at(level).is_within(plan.limits.at(level))
  }

  claim result.has(:misplaced)
    == (duty_of(train.codes[day], plan.duties) is some(duty) and duty.from != track.nights[day])

  claim result.has(:unknown_code)
    == (train.codes[day] is some(code) and plan.duties.get(code) is none)
  claim result.has(:booked_away)
    == (train.bookings[day] is not none and track.nights[day] != plan.depot)
  claim every level: Level {
    every how: Crossing {
      result.has(:overrun(level, how)) == (track.days[day].overrun(plan.limits) == (level, how))
    }
  }

  claim every level: Level {
    result.has(:clash(level)) == (track.days[day].clash() == level)
  }

  claim result.is_empty() == is_faultless(train, track, day, plan)

  var found = List<Fault>()
  code = train.codes[day]
  if track.days[day].overrun(plan.limits) is some((level, how)) { found.push(:overrun(level, how)) }
  if track.days[day].clash() is some(level) { found.push(:clash(level)) }
  if not can_start(code, track.nights[day], plan.duties) { found.push(:misplaced) }
  if code is some(typed) and not plan.duties.has(typed) { found.push(:unknown_code) }
  if train.bookings[day] is not none and track.nights[day] != plan.depot {
    found.push(:booked_away)
  }

  found
}

// The trains' faults come first, then the depot's nights and then the cover, each in order of date.
pub fn problems(forecast: Forecast) -> List<Problem> {
  // This is when the page says "No problems".
  claim result.is_empty() == is_all_clear(forecast)

  // No problem hides another: each of these has its own line, whatever else is wrong.
  claim every day in 0..forecast.plan.days() {
    every index, track in forecast.tracks {
      lists_day(result, index, track.value, day, forecast.plan)
    }
  }

  claim every night, load in forecast.load {
    if load > forecast.plan.roads { result.has(:overfull(night)) }
  }

  train_problems(forecast) + depot_problems(forecast) + cover_problems(forecast.plan)
}

fn train_problems(forecast: Forecast) -> List<Problem> {
  claim result.is_empty() == are_faultless_until(forecast.plan.days(), forecast)
  claim every day in 0..forecast.plan.days() {
    every index, track in forecast.tracks {
      lists_day(result, index, track.value, day, forecast.plan)
    }
  }

  plan = forecast.plan
  var found = List<Problem>()
  for day in 0..plan.days() {
    invariant found.is_empty() == are_faultless_until(day, forecast)
    invariant every done in 0..day {
      every index, track in forecast.tracks { lists_day(found, index, track.value, done, plan) }
    }

    for index, train in plan.trains {
      invariant found.is_empty()
        == (are_faultless_until(day, forecast) and every done in 0..index {
          is_faultless(plan.trains[done], forecast.tracks[done].value, day, plan)
        })

      invariant every done in 0..index {
        lists_day(found, done, forecast.tracks[done].value, day, plan)
      }

      track = forecast.tracks[index]
      spec was_empty = found.is_empty()
      today = faults(train, track, day, plan)
      for at, fault in today {
        invariant every done in today[..at] {
          done is :overrun(_, :already_over) or found.has(:train(index, day, done))
        }

        // A fault is only left out if yesterday had one, and then the list isn't empty.
        invariant found.is_empty() == (was_empty and at == 0)

        if not goes_on_from_yesterday(fault, track, day, plan) {
          found.push(:train(index, day, fault))
        }
      }
    }
  }

  found
}

fn depot_problems(forecast: Forecast) -> List<Problem> {
  claim result.is_empty() == every load in forecast.load { load <= forecast.plan.roads }
  claim every night, load in forecast.load {
    result.has(:overfull(night)) == (load > forecast.plan.roads)
  }

  var found = List<Problem>()
  for night, load in forecast.load {
    if load > forecast.plan.roads { found.push(:overfull(night)) }
  }

  found
}

fn cover_problems(plan: Plan) -> List<Problem> {
  claim result.is_empty() == every day in 0..plan.days() { is_covered_once(plan, day) }

  var found = List<Problem>()
  for day in 0..plan.days() {
    missing = gaps(plan, day)
    if missing.count() > 0 { found.push(:cover(day, missing)) }
  }

  found
}

spec fn is_all_clear(forecast: Forecast) -> Bool {
  plan = forecast.plan
  are_faultless_until(plan.days(), forecast) and every day in 0..plan.days() {
    forecast.load[day] <= plan.roads and is_covered_once(plan, day)
  }
}

// Whether `listed` has the limit that this day crosses, if it crosses one, and its clash, if it has
// one.
spec fn lists_day(listed: [Problem], index: Size, track: Track, day: Size, plan: Plan) -> Bool {
  today = track.days.get(day) else return true
  (if today.clash() is some(level) { listed.has(:train(index, day, :clash(level))) })
    and if today.overrun(plan.limits) is some((level, how)) {
      how is :already_over or listed.has(:train(index, day, :overrun(level, how)))
    }
}

spec fn is_covered_once(plan: Plan, day: Int) -> Bool {
  0 <= day < plan.days() and every code, _ in plan.duties { plan.cover(code, day) == 1 }
}

spec fn are_faultless_until(end: Int, forecast: Forecast) -> Bool {
  every day in 0..end {
    every index, train in forecast.plan.trains {
      is_faultless(train, forecast.tracks[index].value, day, forecast.plan)
    }
  }
}

// Whether a train is within every limit, has a known duty that starts where it stands or is spare,
// has no duty while it's held, and is at the depot for any booking.
spec fn is_faultless(train: Train, track: Track, day: Int, plan: Plan) -> Bool {
  0 <= day < min(train.codes.size, min(track.days.size, track.nights.size))
    and (every level: Level {
      track.days[day].evening.at(level).is_within(plan.limits.at(level))
    })
    and track.days[day].clash() is none
    and (train.bookings[day] is none or track.nights[day] == plan.depot)
    and if train.codes[day] is some(code) {
      plan.duties.get(code) is some(duty) and duty.from == track.nights[day]
    }
}

// A train that stays past a limit for a week has one problem, and not seven.
fn goes_on_from_yesterday(fault: Fault, track: Track, day: Size, plan: Plan) -> Bool {
  :overrun(level, :already_over) = fault else return false
  day > 0 and track.days[day - 1].overrun(plan.limits)?.0 == level
}

pub fn Problem.day(self) -> Size {
  match self {
    :train(_, day, _) | :overfull(day) | :cover(day, _) => day
  }
}
