// Adds up one train's distance day by day, and puts each inspection on the last night at the depot
// that's still in time, or on an earlier one if spare days can keep it clear of a duty.
import ./plan { DutyKm }
import ./stay { Stay }
import ./wear { Crossing, DaysOut, Level, Limits, Usage, Wear, crossing, heavier, resets }

// A day and the night before it, as the roster has them. `booked` is an inspection that was booked
// by hand, which only takes place if the train is at the depot. A spare day has no `duty_km`.
pub data Leg { is_at_depot: Bool, booked: Level?, duty_km: DutyKm? }

pub fn Leg.km(self) -> DutyKm { @duty_km else 0 }

// Whether the train stands spare at the depot.
pub fn Leg.is_idle(self) -> Bool { @is_at_depot and @duty_km is none }

// A train's wear as a night begins, after that night's inspection, and after the next day's duty.
// `inspection` is the one that begins that night. `under_way` is the stay without it, and `stay` is
// with it.
pub type Day {
  pub readonly arrival: Wear,
  pub readonly under_way: Stay,
  pub readonly inspection: Level?,
  pub readonly stay: Stay,
  pub readonly morning: Wear,
  pub readonly is_idle: Bool,
  pub readonly has_duty: Bool,
  pub readonly km: DutyKm,
  pub readonly evening: Wear,
}
  claim every level: Level {
    @morning.at(level) == if resets(@inspection, level) { Usage {} } else { @arrival.at(level) }
  }
  // A held day spent spare at the depot adds no day to the levels that are being done.
  claim every level: Level {
    @evening.at(level).km == @morning.at(level).km + @km
      and @evening.at(level).days
        == @morning.at(level).days + if @is_idle and @stay.nights(level) > 1 { 0 } else { 1 }
  }

fn Day.new(arrival: Wear, under_way: Stay, inspection: Level?, leg: Leg, days_out: DaysOut) -> Day {
  stay = under_way.beginning(inspection, days_out)
  morning = arrival.after_night(inspection)
  evening = morning.after_day(leg.km(), if leg.is_idle() { stay.held_for() } else { none })
  Day {
    arrival,
    under_way,
    inspection,
    stay,
    morning,
    is_idle: leg.is_idle(),
    has_duty: leg.duty_km is not none,
    km: leg.km(),
    evening,
  }
}

// The heaviest level that holds the train, if it's given a duty all the same.
pub fn Day.clash(self) -> Level? {
  claim every level: Level {
    resets(result, level) == (@has_duty and @stay.nights(level) > 1)
  }

  if @has_duty { @stay.held_for() } else { none }
}

fn Day.crossing(self, level: Level, limits: Limits) -> Crossing? {
  morning = @morning.at(level)
  crossing(morning, @km, limits.at(level), days: @evening.at(level).days - morning.days)
}

// Whether the train ends this day past a level's limit, by distance or by days.
pub fn Day.is_past(self, level: Level, limits: Limits) -> Bool {
  claim result
    == (@evening.at(level).km > limits.at(level).km
      or @evening.at(level).days > limits.at(level).days)

  not @evening.at(level).is_within(limits.at(level))
}

// The heaviest level whose limit the train is past by the end of this day, and how it got there.
pub fn Day.overrun(self, limits: Limits) -> (Level, Crossing)? {
  // No day that ends past a limit goes unflagged, and no other day is flagged.
  claim (result is none) == every level: Level { @evening.at(level).is_within(limits.at(level)) }

  // The flag names a limit that's passed, and the inspection that it asks for would mend them all.
  claim if result is some((named, _)) {
    @is_past(named, limits)
      and every level: Level { named.includes(level) or not @is_past(level, limits) }
  }

  claim if result is some((level, how)) {
    is_crossed_so(how, @morning.at(level), @evening.at(level), limits.at(level))
  }

  // Ranking asks this of every day of every remedy, and nearly all are within their limits.
  if @evening.a.is_within(limits.a)
      and @evening.b.is_within(limits.b)
      and @evening.c.is_within(limits.c) {
    return none
  }

  if @crossing(:c, limits) is some(how) { return (:c, how) }
  if @crossing(:b, limits) is some(how) { return (:b, how) }
  if @crossing(:a, limits) is some(how) { return (:a, how) }
  none
}

// Whether a day that goes from `morning` to `evening` passes the limit in just this way. No two
// ways can both be true, so a duty that crosses partway through can be flagged as nothing else.
spec fn is_crossed_so(how: Crossing, morning: Usage, evening: Usage, limit: Usage) -> Bool {
  match how {
    :partway(after_km) => evening.days <= limit.days
      and 0 <= after_km < evening.km - morning.km
      and morning.km + after_km == limit.km
    :out_of_days => morning.days == limit.days < evening.days and morning.km <= limit.km
    :already_over => morning.days > limit.days or morning.km > limit.km
  }
}

pub fn Day.km_past(self, level: Level, limits: Limits) -> Int {
  claim result == km_beyond(self, level, limits)

  match @crossing(level, limits) {
    none => 0
    some(:partway(after_km)) => @km - after_km
    some(_) => @km
  }
}

// How much of a day's duty lies past a level's limit. Once the days have run out, all of it does.
pub spec fn km_beyond(day: Day, level: Level, limits: Limits) -> Int {
  if day.evening.at(level).days > limits.at(level).days { return day.km }
  min(day.km, max(0, day.evening.at(level).km - limits.at(level).km))
}

// The distance that the night's inspection throws away, by coming before its level's limit.
pub fn Day.wasted_km(self, limits: Limits) -> Size {
  claim result == unused_km(self, limits)

  level = @inspection else return 0
  max(0, limits.at(level).km - @arrival.at(level).km)
}

// With what was run, this makes up the inspected level's limit, unless that was passed.
pub spec fn unused_km(day: Day, limits: Limits) -> Int {
  match day.inspection {
    some(level) if day.arrival.at(level).km <= limits.at(level).km =>
      limits.at(level).km - day.arrival.at(level).km
    else => 0
  }
}

// What the train has to run after this night, before it has another chance to be inspected.
fn run_until_depot(legs: [Leg], night: Size, onward: Usage) -> Usage {
  require night < legs.size
  spec trip_km = legs[night].km() + km_away(legs, night + 1, onward)
  spec trip_days = 1 + days_away(legs, night + 1, onward)
  claim result.km == trip_km and result.days == trip_days

  var run = Usage { km: legs[night].km(), days: 1 }
  for later in night + 1..legs.size {
    // What's been added up and what's still to come make the whole trip.
    invariant run.km + km_away(legs, later, onward) == trip_km
    invariant run.days + days_away(legs, later, onward) == trip_days

    if legs[later].is_at_depot { return run }
    run = run.plus(Usage { km: legs[later].km(), days: 1 })
  }

  run.plus(onward)
}

// The day of the train's next duty, if it stands spare at the depot until then, and that's at most
// `days` days on. Otherwise it's the day after this night.
fn next_departure(legs: [Leg], night: Size, days: Size) -> Size {
  require night < legs.size
  claim result == night or (leaves_on(legs, night, result) and result <= night + days)
  claim every day in night..=night + days {
    if leaves_on(legs, night, day) { result == day }
  }

  for day in night..min(legs.size, night + days + 1) {
    if not legs[day].is_at_depot { break }
    if legs[day].duty_km is not none { return day }
  }

  night
}

// Whether the train stands spare at the depot from this night on, until it has a duty on `day`.
spec fn leaves_on(legs: [Leg], night: Int, day: Int) -> Bool {
  0 <= night <= day < legs.size
    and legs[day].is_at_depot
    and legs[day].duty_km is not none
    and every spare in night..day { legs[spare].is_idle() }
}

// Whether a level has to be begun on this night at the depot. Begun any later, it would hold the
// train on the day that it `leaves`, so it has to last until that trip is over.
fn must_begin(
  level: Level,
  arrival: Wear,
  under_way: Stay,
  legs: [Leg],
  night: Size,
  limits: Limits,
  onward: Usage,
) -> Bool {
  (used, limit, held) = (arrival.at(level), limits.at(level), under_way.held_days(level))
  leaves = next_departure(legs, night, limits.days_out.at(level))

  // Nothing is gained by beginning it again if the train will leave its stay with the level at
  // zero.
  if used == Usage {} and under_way.nights(level) > leaves - night { return false }

  // If it's booked before then, it only has to last until that night.
  for booked in night + 1..=leaves {
    if resets(legs[booked].booked, level) {
      return not used.plus(Usage { days: max(0, booked - night - held) }).is_within(limit)
    }
  }

  trip = run_until_depot(legs, leaves, onward)
  paused = min(held, leaves - night + Int(legs[leaves].is_idle()))
  not used.plus(Usage { km: trip.km, days: leaves - night + trip.days - paused }).is_within(limit)
}

fn heaviest_due(
  arrival: Wear,
  under_way: Stay,
  legs: [Leg],
  night: Size,
  limits: Limits,
  onward: Usage,
) -> Level? {
  require night < legs.size
  claim every level: Level {
    if must_begin(level, arrival, under_way, legs, night, limits, onward) { resets(result, level) }
  }

  claim if result is some(level) {
    must_begin(level, arrival, under_way, legs, night, limits, onward)
  }

  // On most nights there's no stay to allow for, and every level has the same trip to last.
  if not under_way.takes_road() and next_departure(legs, night, limits.days_out.c) == night {
    return arrival.needed_before(run_until_depot(legs, night, onward), limits)
  }

  if must_begin(:c, arrival, under_way, legs, night, limits, onward) { return :c }
  if must_begin(:b, arrival, under_way, legs, night, limits, onward) { return :b }
  if must_begin(:a, arrival, under_way, legs, night, limits, onward) { :a } else { none }
}

// `onward` is what the train still has to run after the last leg, to get back to the depot.
// `carried` is what's left of a stay that began before the first.
pub fn schedule(
  start: Wear,
  legs: [Leg],
  limits: Limits,
  onward: Usage = Usage {},
  carried: Stay = Stay {},
) -> List<Day> {
  claim result.size == legs.size

  // The counters carry over from each day to the next, and each duty is added to them.
  claim every n, day in result {
    day.km == legs[n].km()
      and day.is_idle == legs[n].is_idle()
      and day.has_duty == (legs[n].duty_km is not none)
      and day.arrival == if n == 0 { start } else { result[n - 1].evening }
  }

  // So does the stay, which each inspection may lengthen.
  claim is_one_stay(result, carried, limits.days_out)

  // A train is only inspected at the depot, and there it gets all that was booked.
  claim every n, day in result { legs[n].is_at_depot or day.inspection is none }
  claim every n, day in result {
    if legs[n].is_at_depot and legs[n].booked is some(level) { resets(day.inspection, level) }
  }

  // A train only passes a limit if nothing more could be done: it left the depot fresh from that
  // very inspection, or it hasn't been there yet.
  claim every n, day in result {
    if last_depot_night(legs, n) is some(night) {
      every level: Level {
        day.evening.at(level).is_within(limits.at(level)) or result[night].is_fresh(level)
      }
    }
  }

  // The same goes for its way home after the last leg.
  claim if result.last() is some(day) and last_depot_night(legs, legs.size - 1) is some(night) {
    every level: Level {
      gets_home(day.evening.at(level), legs, legs.size, onward, limits.at(level))
        or result[night].is_fresh(level)
    }
  }

  // No inspection comes sooner, or is heavier, than it has to be: it was booked, or its own level
  // wouldn't have lasted until the train's next night at the depot. If the train is spare until a
  // duty on which any later start would hold it, that's its next night after that duty.
  claim every n, day in result {
    if day.inspection is some(level) {
      legs[n].booked == level or not lasts_the_trip(day, level, legs, n, limits, onward)
    }
  }

  // One that the page placed never holds the train on a duty while it could have begun sooner.
  claim every n, day in result {
    not could_move_back(day.inspection, legs, n, limits.days_out)
  }

  var days = List<Day>(), arrival = start, under_way = carried
  for night, leg in legs {
    invariant days.size == night
      and arrival == if night == 0 { start } else { days[night - 1].evening }
      and under_way == if night == 0 { carried } else { days[night - 1].stay.next_night() }

    // Whatever was due last night was begun.
    invariant if night > 0 and legs[night - 1].is_at_depot {
      last = days[night - 1]
      every level: Level {
        resets(last.inspection, level)
          or not must_begin(level, last.arrival, last.under_way, legs, night - 1, limits, onward)
      }
    }

    // A level that wasn't done on the last depot night has enough left to get the train back.
    invariant every n, day in days {
      if last_depot_night(legs, n) is some(left) {
        every level: Level {
          days[left].is_fresh(level)
            or gets_home(day.evening.at(level), legs, n + 1, onward, limits.at(level))
        }
      }
    }

    inspection = if leg.is_at_depot {
      heavier(leg.booked, heaviest_due(arrival, under_way, legs, night, limits, onward))
    } else {
      none
    }

    prove not could_move_back(inspection, legs, night, limits.days_out) by {
      if inspection is some(level) and could_move_back(inspection, legs, night, limits.days_out) {
        was_due_already(level, days[night - 1], legs, night, limits, onward)
      }
    }

    day = Day(arrival, under_way, inspection, leg, limits.days_out)
    (arrival, under_way) = (day.evening, day.stay.next_night())
    days.push(day)
  }

  days
}

pub spec fn is_one_stay(days: [Day], carried: Stay, days_out: DaysOut) -> Bool {
  every n, day in days {
    day.stay == day.under_way.beginning(day.inspection, days_out)
      and day.under_way == if n == 0 { carried } else { days[n - 1].stay.next_night() }
  }
}

// Whether the day begins with nothing on this level's counters, after a night of its inspection.
pub spec fn Day.is_fresh(self, level: Level) -> Bool {
  @stay.nights(level) > 0 and @morning.at(level) == Usage {}
}

// Whether an inspection that wasn't booked holds the train on a day with a duty, though the train
// stood spare at the depot the day before it began.
spec fn could_move_back(inspection: Level?, legs: [Leg], night: Int, days_out: DaysOut) -> Bool {
  level = inspection else return false
  0 < night < legs.size
    and legs[night].booked != level
    and legs[night - 1].is_idle()
    and any day in night..night + days_out.at(level) { leaves_on(legs, night, day) }
}

proof fn was_due_already(
  level: Level,
  last: Day,
  legs: [Leg],
  night: Size,
  limits: Limits,
  onward: Usage,
) {
  require could_move_back(level, legs, night, limits.days_out)
    and not resets(legs[night].booked, level)
  require last.is_idle and last.km == 0
  require last.stay == last.under_way.beginning(last.inspection, limits.days_out)
  require must_begin(level, last.evening, last.stay.next_night(), legs, night, limits, onward)
  claim not resets(last.inspection, level)
  claim must_begin(level, last.arrival, last.under_way, legs, night - 1, limits, onward)
}

spec fn last_depot_night(legs: [Leg], day: Int) -> Int? {
  require 0 <= day < legs.size
  claim if result is some(night) { 0 <= night <= day }
  decreases day

  if legs[day].is_at_depot { return day }
  if day == 0 { none } else { last_depot_night(legs, day - 1) }
}

// The distance and the days from this night until the train is at the depot.
spec fn km_away(legs: [Leg], night: Int, onward: Usage) -> Int {
  require 0 <= night <= legs.size
  claim result >= 0
  decreases legs.size - night

  if night == legs.size { return onward.km }
  if legs[night].is_at_depot { 0 } else { legs[night].km() + km_away(legs, night + 1, onward) }
}

spec fn days_away(legs: [Leg], night: Int, onward: Usage) -> Int {
  require 0 <= night <= legs.size
  claim result >= 0
  decreases legs.size - night

  if night == legs.size { return onward.days }
  if legs[night].is_at_depot { 0 } else { 1 + days_away(legs, night + 1, onward) }
}

// Whether a train that isn't inspected on this night gets back from its next departure within the
// level's limit.
spec fn lasts_the_trip(
  day: Day,
  level: Level,
  legs: [Leg],
  night: Size,
  limits: Limits,
  onward: Usage,
) -> Bool {
  require night < legs.size

  (used, limit) = (day.arrival.at(level), limits.at(level))
  leaves = next_departure(legs, night, limits.days_out.at(level))
  idle_days = leaves - night + Int(legs[leaves].is_idle())
  paused = min(idle_days, day.under_way.held_days(level))
  used.km + legs[leaves].km() + km_away(legs, leaves + 1, onward) <= limit.km
    and used.days + leaves + 1 - night - paused + days_away(legs, leaves + 1, onward) <= limit.days
}

spec fn gets_home(used: Usage, legs: [Leg], night: Int, onward: Usage, limit: Usage) -> Bool {
  used.km + km_away(legs, night, onward) <= limit.km
    and used.days + days_away(legs, night, onward) <= limit.days
}
