// What following the page's advice must never do to a plan, be it one suggestion or many. The spec
// functions come first, and say what that is. The code after them finds it, and is proved to agree.
import ./forecast { Forecast, Track }
import ./plan { Code, Plan, Train, starts_in_place }
import ./schedule { Day, km_beyond }
import ./wear { Level, Limits, resets }

pub spec fn is_harmless(before: Forecast, after: Forecast) -> Bool {
  keeps_setup(before.plan, after.plan)
    and keeps_cover(before.plan, after.plan)
    and keeps_places(before.plan, after.plan)
    and keeps_bookings(before.plan, after.plan)
    and every index in 0..before.plan.trains.size { spares_train(index, before, after) }
    and (after.clash_count() <= before.clash_count() or mends_an_overrun(before, after))
}

// Some train is within every limit on a day when it was past one.
pub spec fn mends_an_overrun(before: Forecast, after: Forecast) -> Bool {
  require keeps_setup(before.plan, after.plan)

  limits = before.plan.limits
  any index in 0..before.plan.trains.size {
    any day in 0..before.plan.days() {
      before.tracks[index].days[day].overrun(limits) is not none
        and after.tracks[index].days[day].overrun(limits) is none
    }
  }
}

// The month, the depot, the limits and the duties are the same, and so is each train's description.
pub spec fn keeps_setup(before: Plan, after: Plan) -> Bool {
  after.month == before.month
    and identical(after, Plan { ..before, trains: after.trains })
    and after.trains.size == before.trains.size
    and every index, train in before.trains {
      changed = after.trains[index]
      changed.name == train.name
        and changed.start == train.start
        and changed.wear == train.wear
        and changed.stay == train.stay
    }
}

// No duty gains or loses a train on any day.
pub spec fn keeps_cover(before: Plan, after: Plan) -> Bool {
  require keeps_setup(before, after)

  every day in 0..before.days() {
    every code: Code { after.cover(code, day) == before.cover(code, day) }
  }
}

// A train can start each duty that it's newly given, and each that it could start before.
pub spec fn keeps_places(before: Plan, after: Plan) -> Bool {
  require keeps_setup(before, after)

  every index, train in before.trains {
    every day, code in train.codes {
      if after.trains[index].codes[day] != code or starts_in_place(train, day, before.duties) {
        starts_in_place(after.trains[index], day, before.duties)
      }
    }
  }
}

// Whatever was booked by hand is still booked, for the same night or an earlier one. No two
// bookings have become one.
pub spec fn keeps_bookings(before: Plan, after: Plan) -> Bool {
  require keeps_setup(before, after)

  every index, train in before.trains {
    times_booked(after.trains[index]) >= times_booked(train)
      and every night, booked in train.bookings {
        if booked is some(level) { is_booked_by(night, level, after.trains[index]) }
      }
  }
}

spec fn times_booked(train: Train) -> Int { train.bookings.count(booked => booked is not none) }

spec fn is_booked_by(night: Int, level: Level, train: Train) -> Bool {
  any earlier, booked in train.bookings { earlier <= night and resets(booked, level) }
}

pub spec fn spares_train(index: Int, before: Forecast, after: Forecast) -> Bool {
  require keeps_setup(before.plan, after.plan) and 0 <= index < before.plan.trains.size

  (was, now) = (before.tracks[index].value, after.tracks[index].value)
  (every day in 0..before.plan.days() { spares_day(index, day, before, after) })
    and every level: Level { spares_level(was, now, level, before.plan.limits) }
}

// Over the month the train runs no further past this level's limit than it did. If it could get
// home within that limit once the month is over, it still can.
pub spec fn spares_level(was: Track, now: Track, level: Level, limits: Limits) -> Bool {
  now.days.sum(day => km_beyond(day, level, limits))
      <= was.days.sum(day => km_beyond(day, level, limits))
    and (can_get_home(now, level, limits) or not can_get_home(was, level, limits))
}

spec fn can_get_home(track: Track, level: Level, limits: Limits) -> Bool {
  last = track.days.last() else return true
  last.evening.at(level).km + track.onward.km <= limits.at(level).km
    and last.evening.at(level).days + track.onward.days <= limits.at(level).days
}

// The train isn't past any level's limit that it was within, and it isn't away from the depot for a
// booking unless it was already.
spec fn spares_day(index: Int, day: Int, before: Forecast, after: Forecast) -> Bool {
  require keeps_setup(before.plan, after.plan)
  require 0 <= index < before.plan.trains.size and 0 <= day < before.plan.days()

  limits = before.plan.limits
  (was, now) = (before.tracks[index].days[day], after.tracks[index].days[day])
  (not misses_booking(index, day, after) or misses_booking(index, day, before))
    and every level: Level { not now.is_past(level, limits) or was.is_past(level, limits) }
}

spec fn misses_booking(index: Int, night: Int, forecast: Forecast) -> Bool {
  require 0 <= index < forecast.plan.trains.size and 0 <= night < forecast.plan.days()

  forecast.plan.trains[index].bookings[night] is not none
    and forecast.tracks[index].nights[night] != forecast.plan.depot
}

pub spec fn has_no_new_clash(train: Int, before: Forecast, after: Forecast) -> Bool {
  require keeps_setup(before.plan, after.plan) and 0 <= train < before.plan.trains.size

  every n, day in after.tracks[train].days {
    day.clash() is none or before.tracks[train].days[n].clash() is not none
  }
}

// Whether only these trains have another month, or other bookings.
spec fn changes_only(trains: [Size], before: Forecast, after: Forecast) -> Bool {
  keeps_setup(before.plan, after.plan)
    and (every index in trains { index < before.plan.trains.size })
    and every index, train in before.plan.trains {
      trains.has(index)
        or (after.tracks[index].value == before.tracks[index].value
          and after.plan.trains[index].bookings == train.bookings)
    }
}

pub proof fn harmless_in_turn(first: Forecast, second: Forecast, third: Forecast) {
  require is_harmless(first, second) and is_harmless(second, third)
  claim is_harmless(first, third)
}

// A way in which a change leaves one train worse off.
pub type Harm =
  | past_limit(day: Size, level: Level)  // It was within this limit on that day.
  | booked_away(night: Size)
  | further_past(level: Level)
  | stranded(level: Level)  // It ends the month with too little left to get home.
  | new_clash(day: Size)    // The month has more clashes too, and no overrun is mended.

// The check that all advice has to pass, whether the page found it or the planner chose it. Returns
// the first harm that's found to the `changed` trains, in their order, and whose it is.
pub fn find_harm(changed: [Size], before: Forecast, after: Forecast) -> (Size, Harm)? {
  proved require changes_only(changed, before, after)
  proved require keeps_cover(before.plan, after.plan)
    and keeps_places(before.plan, after.plan)
    and keeps_bookings(before.plan, after.plan)
  claim (result is none) == is_harmless(before, after)

  for train in changed {
    if harm_to(train, before, after) is some(harm) { return (train, harm) }
  }

  prove every index in 0..before.plan.trains.size { spares_train(index, before, after) } by {
    cases changed.has(index)
  }

  // Counting goes over the whole fleet, so it's left until last.
  if new_clash(changed, before, after) is some((train, day)) {
    is_allowed = has_mended_overrun(changed, before, after) or after.clashes() <= before.clashes()
    return if is_allowed { none } else { (train, :new_clash(day)) }
  }

  prove every train in 0..before.tracks.size {
    after.tracks[train].clash_count() <= before.tracks[train].clash_count()
  } by {
    days_have_no_more(before.tracks[train].days, after.tracks[train].days)
  }

  none
}

fn harm_to(train: Size, before: Forecast, after: Forecast) -> Harm? {
  proved require keeps_setup(before.plan, after.plan) and train < before.plan.trains.size
  claim (result is none) == spares_train(train, before, after)

  limits = before.plan.limits
  for n, day in after.tracks[train].days {
    was = before.tracks[train].days[n]
    if newly_passed(was, day, limits) is some(level) { return :past_limit(n, level) }
    if is_booked_away(train, n, after) and not is_booked_away(train, n, before) {
      return :booked_away(n)
    }
  }

  further_wear(before.tracks[train], after.tracks[train], limits)
}

fn further_wear(was: Track, now: Track, limits: Limits) -> Harm? {
  claim (result is none) == every level: Level { spares_level(was, now, level, limits) }

  for level in Level.all {
    if now.km_past(level, limits) > was.km_past(level, limits) { return :further_past(level) }
    if now.is_stranded(level, limits) and not was.is_stranded(level, limits) {
      return :stranded(level)
    }
  }

  none
}

fn newly_passed(was: Day, now: Day, limits: Limits) -> Level? {
  claim (result is not none) == any level: Level {
    now.is_past(level, limits) and not was.is_past(level, limits)
  }

  Level.all.last_where(level => now.is_past(level, limits) and not was.is_past(level, limits))
}

fn is_booked_away(train: Size, night: Size, outlook: Forecast) -> Bool {
  outlook.plan.trains[train].bookings[night] is not none
    and outlook.tracks[train].nights[night] != outlook.plan.depot
}

// The train and the day of the earliest clash that's new. On a tie, it's the first in the fleet.
pub fn new_clash(changed: [Size], before: Forecast, after: Forecast) -> (Size, Size)? {
  proved require changes_only(changed, before, after)
  claim (result is none)
    == every train in 0..before.plan.trains.size { has_no_new_clash(train, before, after) }

  in_order = changed.sorted()
  for day in 0..before.plan.days() {
    for at, train in in_order {
      invariant every done in 0..day {
        every it in changed { not gains_a_clash(it, done, before, after) }
      }

      invariant every it in in_order[..at] { not gains_a_clash(it, day, before, after) }

      if gains_a_clash(train, day, before, after) { return (train, day) }
    }
  }

  none
}

fn gains_a_clash(train: Size, day: Size, before: Forecast, after: Forecast) -> Bool {
  after.tracks[train].has_clash(day) and not before.tracks[train].has_clash(day)
}

fn has_mended_overrun(changed: [Size], before: Forecast, after: Forecast) -> Bool {
  proved require changes_only(changed, before, after)
  claim result == mends_an_overrun(before, after)

  changed.any(
    train => has_mended_day(before.tracks[train], after.tracks[train], before.plan.limits)
  )
}

fn has_mended_day(was: Track, now: Track, limits: Limits) -> Bool {
  require was.days.size == now.days.size
  claim result == any n in 0..was.days.size {
    was.days[n].overrun(limits) is not none and now.days[n].overrun(limits) is none
  }

  for n, day in was.days {
    if day.overrun(limits) is not none and now.days[n].overrun(limits) is none { return true }
  }

  false
}

proof fn days_have_no_more(was: [Day], now: [Day]) {
  require was.size == now.size
    and every n, day in now { day.clash() is none or was[n].clash() is not none }
  claim now.count(day => day.has_duty and day.stay.holds_train())
    <= was.count(day => day.has_duty and day.stay.holds_train())

  if now.size > 0 { days_have_no_more(was[1..], now[1..]) }
}
