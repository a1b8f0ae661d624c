// Everything in a plan that a planner has to put right.
import ./forecast { Forecast, Track }
import ./plan { Code, Plan, Train, can_start, duty_of }
import ./wear { Crossing, Level }

// What can be wrong with one train on one day.
pub type Fault =
  | overrun(level: Level, how: Crossing)
  | misplaced  // The duty starts somewhere other than where the train stands.
  | unknown_code
  | booked_away  // An inspection is booked for a night that's spent away from the depot.

// These are listed from the most urgent to the least.
pub type Problem =
  | train(index: Size, day: Size, fault: Fault)
  | overfull(night: Size)
  | cover(day: Size, gaps: Gaps)

// The duties that no train runs on some day, and those that several do.
pub data Gaps { uncovered: List<Code>, doubled: List<Code> }

pub fn Gaps.count(self) -> Int { Int(@uncovered.size) + @doubled.size }

pub fn gaps(plan: Plan, day: Size) -> Gaps {
  claim every code, _ in plan.duties {
    result.uncovered.has(code) == (plan.cover(code, day) == 0)
      and result.doubled.has(code) == (plan.cover(code, day) > 1)
  }

  codes = plan.duties.keys()
  Gaps {
    uncovered: codes.filter(code => plan.cover(code, day) == 0),
    doubled: codes.filter(code => plan.cover(code, day) > 1),
  }
}

pub fn faults(train: Train, track: Track, day: Size, plan: Plan) -> List<Fault> {
  claim result.any(fault => fault is :overrun(_, _)) == any level: Level {
    not track.days[day].evening.at(level).is_within(plan.limits.at(level))
  }

  claim result.has(:misplaced)
    == (duty_of(train.codes[day], plan.duties) is some(duty) and duty.from != track.nights[day])

  var found = List<Fault>()
  code = train.codes[day]
  if track.days[day].overrun(plan.limits) is some((level, how)) { found.push(:overrun(level, how)) }
  if not can_start(code, track.nights[day], plan.duties) { found.push(:misplaced) }
  if code is some(typed) and not plan.duties.has(typed) { found.push(:unknown_code) }
  if train.bookings[day] is not none and track.nights[day] != plan.depot {
    found.push(:booked_away)
  }

  found
}

// The trains' faults come first, then the depot's nights and then the cover, each in order of date.
pub fn problems(forecast: Forecast) -> List<Problem> {
  plan = forecast.plan
  var found = List<Problem>()
  for day in 0..plan.days() {
    for index, train in plan.trains {
      track = forecast.tracks[index]
      for fault in faults(train, track, day, plan) {
        if not goes_on_from_yesterday(fault, track, day, plan) {
          found.push(:train(index, day, fault))
        }
      }
    }
  }

  for night, load in forecast.load {
    if load > plan.roads { found.push(:overfull(night)) }
  }

  for day in 0..plan.days() {
    missing = gaps(plan, day)
    if missing.count() > 0 { found.push(:cover(day, missing)) }
  }

  found
}

// A train that stays past a limit for a week has one problem, and not seven.
fn goes_on_from_yesterday(fault: Fault, track: Track, day: Size, plan: Plan) -> Bool {
  :overrun(level, :already_over) = fault else return false
  day > 0 and track.days[day - 1].overrun(plan.limits)?.0 == level
}

pub fn Problem.day(self) -> Size {
  match self {
    :train(_, day, _) | :overfull(day) | :cover(day, _) => day
  }
}
