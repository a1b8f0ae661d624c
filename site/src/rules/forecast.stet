// What follows from a plan: each train's nights and inspections, and how full the depot is.
import ./plan { Duties, Place, Plan, Train, duty_of, stands_at }
import ./schedule { Day, Leg, is_one_stay, km_beyond, schedule, unused_km }
import ./way_home { way_home }
import ./wear { Level, Limits, Usage, resets }

// One train's month. `nights` has one more item than `days`, for the night after the last. `onward`
// is the least that the train has to run from there, to get back to the depot.
pub data Track { nights: List<Place>, days: List<Day>, onward: Usage, ends_at_depot: Bool }

// A forecast holds the plan that it's for, so the two can't be mismatched. `load` has the number of
// trains that take a road on each night. The tracks are shared, since each swap that's tried out
// changes only two of them.
pub type Forecast {
  pub readonly plan: Plan,
  pub readonly tracks: List<Frozen<Track>>,
  pub readonly load: List<Int>,
}
  claim @tracks.size == @plan.trains.size and @load.size == @plan.days()
  claim every it in @tracks {
    it.days.size == @plan.days() and it.nights.size == @plan.days() + 1
  }
  claim every index, train in @plan.trains {
    @tracks[index].value == track(train, @plan.duties, @plan.depot, @plan.limits)
  }
  claim every index, train in @plan.trains {
    every night, place in @tracks[index].nights { place == stands_at(train, @plan.duties, night) }
  }
  claim every night, count in @load {
    count == @tracks.count(it => night < it.days.size and it.days[night].stay.takes_road())
  }

pub fn track(train: Train, duties: Duties, depot: Place, limits: Limits) -> Track {
  claim result.days.size == train.codes.size and result.nights.size == train.codes.size + 1
  claim every n, day in result.days { day.km == (duty_of(train.codes[n], duties)?.km else 0) }
  claim every n, day in result.days {
    day.arrival == if n == 0 { train.wear } else { result.days[n - 1].evening }
  }

  claim every n, day in result.days {
    day.has_duty == (duty_of(train.codes[n], duties) is not none)
      and day.is_idle == (not day.has_duty and stands_at(train, duties, n) == depot)
  }

  claim is_one_stay(result.days, train.stay, limits.days_out)
  claim every night, place in result.nights { place == stands_at(train, duties, night) }

  // No train leaves the depot on a duty that crosses a limit, without having had that inspection.
  claim every n, day in result.days {
    if stands_at(train, duties, n) == depot {
      every level: Level {
        day.evening.at(level).is_within(limits.at(level)) or day.is_fresh(level)
      }
    }
  }

  // No inspection is planned for a train that's somewhere else that night.
  claim every n, day in result.days {
    day.inspection is none or stands_at(train, duties, n) == depot
  }

  // A train that's back at the depot tomorrow is inspected tonight only if that was booked, or if
  // tomorrow would take it past that very limit. One that takes days may also have moved back onto
  // a spare day, and the schedule's claims say when.
  claim every n, day in result.days {
    if day.inspection is some(level) and stands_at(train, duties, n + 1) == depot {
      train.bookings[n] == level
        or (limits.days_out.at(level) > 0 and duty_of(train.codes[n], duties) is none)
        or day.arrival.at(level).km + day.km > limits.at(level).km
        or day.arrival.at(level).days + 1 > limits.at(level).days
    }
  }

  // All that's claimed of a schedule holds of the train's own duties, nights and bookings.
  claim result.ends_at_depot == (stands_at(train, duties, train.codes.size) == depot)
  claim result.onward == way_home(stands_at(train, duties, train.codes.size), duties, depot)
  claim result.days == schedule(
    train.wear,
    legs(train, result.nights, duties, depot),
    limits,
    onward: result.onward,
    carried: train.stay,
  )

  nights = train.nights(duties)
  onward = way_home(nights[train.codes.size], duties, depot)
  days = schedule(
    train.wear,
    legs(train, nights, duties, depot),
    limits,
    onward: onward,
    carried: train.stay,
  )
  Track { nights, days, onward, ends_at_depot: nights[train.codes.size] == depot }
}

fn legs(train: Train, nights: [Place], duties: Duties, depot: Place) -> List<Leg> {
  require nights.size > train.codes.size
  claim result.size == train.codes.size
  claim every n, leg in result {
    leg.is_at_depot == (nights[n] == depot)
      and leg.booked == train.bookings[n]
      and leg.duty_km == duty_of(train.codes[n], duties)?.km
  }

  List.filled_by(train.codes.size, day => Leg {
    is_at_depot: nights[day] == depot,
    booked: train.bookings[day],
    duty_km: duty_of(train.codes[day], duties)?.km,
  })
}

pub fn forecast(take plan: Plan) -> Forecast {
  claim identical(result.plan, plan)

  tracks = plan.trains.map(train => Frozen.of(track(train, plan.duties, plan.depot, plan.limits)))
  load = List.filled_by(plan.days(), night => tracks.count(it => it.takes_road(night)))
  Forecast { plan, tracks, load }
}

// The forecast for a plan that differs from this one's only in the trains at these places.
pub fn Forecast.with_trains(self, changed: [Size], take plan: Plan) -> Forecast {
  proved require identical(plan, Plan { ..@plan, trains: plan.trains })
  proved require plan.trains.size == @plan.trains.size
  proved require every index, train in plan.trains {
    changed.has(index) or train == @plan.trains[index]
  }

  claim identical(result.plan, plan)

  // The other trains' months are just as they were, so advice needn't look at them.
  claim every index in 0..plan.trains.size {
    changed.has(index) or result.tracks[index].value == @tracks[index].value
  }

  var tracks = copy @tracks, load = copy @load
  for at, index in changed {
    invariant every other, train in plan.trains {
      tracks[other].value
        == if changed[..at].has(other) {
          track(train, plan.duties, plan.depot, plan.limits)
        } else {
          @tracks[other].value
        }
    }

    fresh = track(plan.trains[index], plan.duties, plan.depot, plan.limits)
    for night in 0..load.size {
      load[night] += Int(fresh.takes_road(night)) - Int(tracks[index].takes_road(night))
    }

    tracks[index] = Frozen.of(fresh)
  }

  Forecast { plan, tracks, load }
}

pub fn Track.takes_road(self, night: Size) -> Bool { @days[night].stay.takes_road() }

// What `clashes` has to come to: the days on which the train has a duty, though it's held.
pub spec fn Track.clash_count(self) -> Int {
  @days.count(day => day.has_duty and day.stay.holds_train())
}

fn Track.clashes(self) -> Int {
  claim result == @clash_count()

  @days.count(day => day.clash() is not none)
}

pub fn Track.has_clash(self, day: Size) -> Bool {
  day < @days.size and @days[day].clash() is not none
}

// The first day from this one on that the train isn't held. It may lie beyond the month.
pub fn Track.back_in_service(self, day: Size) -> Int {
  require day < @days.size
  claim day <= result
    and every held in day..min(result, @days.size) { @days[held].stay.holds_train() }
  claim if result < @days.size {
    not @days[result].stay.holds_train()
  } else {
    result == @days.size - 2 + @days[@days.size - 1].stay.a
  }

  for later in day..@days.size {
    if @days[later].stay.held_for() is none { return later }
  }

  @days.size - 1 + @days[@days.size - 1].stay.held_days(:a)
}

pub fn Track.km(self) -> Int { @days.sum(day => Int(day.km)) }

pub fn Track.wasted_km(self, limits: Limits) -> Int {
  claim result == @days.sum(day => unused_km(day, limits))

  @days.sum(day => Int(day.wasted_km(limits)))
}

pub fn Track.km_past(self, level: Level, limits: Limits) -> Int {
  claim result == @days.sum(day => km_beyond(day, level, limits))

  @days.sum(day => day.km_past(level, limits))
}

// Whether the train ends the month with too little of this level left to get back to the depot.
pub fn Track.is_stranded(self, level: Level, limits: Limits) -> Bool {
  @days.last() is some(day) and not day.evening.at(level).plus(@onward).is_within(limits.at(level))
}

pub fn Forecast.km(self) -> Int { @tracks.sum(it => it.km()) }

// Each is counted once, on its first night.
pub fn Forecast.inspections(self) -> Int {
  @tracks.sum(it => Int(it.days.count(day => day.inspection is not none)))
}

pub fn Forecast.wasted_km(self) -> Int {
  claim result == @tracks.sum(it => it.days.sum(day => unused_km(day, @plan.limits)))

  @tracks.sum(it => it.wasted_km(@plan.limits))
}

pub spec fn Forecast.clash_count(self) -> Int { @tracks.sum(it => it.clash_count()) }

pub fn Forecast.clashes(self) -> Int {
  claim result == @clash_count()

  @tracks.sum(it => it.clashes())
}

pub fn Forecast.clashes_on(self, day: Size) -> Int {
  require day < @plan.days()

  @tracks.count(it => it.has_clash(day))
}

pub fn Forecast.overfull_nights(self) -> Int { @load.count(load => load > @plan.roads) }

pub type Cause = distance | days

// The first day that a train couldn't finish without an inspection. It may lie beyond the month.
pub data Due { day: Int, cause: Cause }

// When a level falls due if the train gets no more inspections after the morning of `day`.
pub fn Track.falls_due(self, level: Level, day: Size, limits: Limits) -> Due {
  claim @is_due_date(
    result,
    @days[day].morning.at(level),
    @days[day].stay.held_days(level),
    day,
    limits.at(level),
  )

  @due_from(@days[day].morning.at(level), @days[day].stay.held_days(level), day, limits.at(level))
}

// When a level first falls due, by the readings that the train has on the eve of the month.
pub fn Track.first_due(self, level: Level, limits: Limits) -> Due {
  claim @is_due_date(
    result,
    @days[0].arrival.at(level),
    @days[0].under_way.held_days(level),
    0,
    limits.at(level),
  )

  @due_from(@days[0].arrival.at(level), @days[0].under_way.held_days(level), 0, limits.at(level))
}

// When the level that's inspected on this night would have fallen due without it. It's none if
// there's no inspection, or if that's overdue already.
pub fn Track.deadline(self, night: Size, limits: Limits) -> Due? {
  claim match @days[night].inspection {
    some(level) if @days[night].arrival.at(level).is_within(limits.at(level)) => result is some(due)
      and @is_due_date(
        due,
        @days[night].arrival.at(level),
        @days[night].under_way.held_days(level),
        night,
        limits.at(level),
      )
    else => result is none
  }

  level = try @days[night].inspection
  (used, limit) = (@days[night].arrival.at(level), limits.at(level))
  held = @days[night].under_way.held_days(level)
  if used.is_within(limit) { @due_from(used, held, night, limit) } else { none }
}

// Whether a train that has run `used` by the morning of `from` can finish every day of the month
// before the one that's due, and can't finish that one. By distance, a day beyond the month is only
// an estimate, so all that's said of it is that the days don't run out sooner. The train is held
// for this level on its first `held` days.
spec fn Track.is_due_date(self, due: Due, used: Usage, held: Int, from: Int, limit: Usage) -> Bool {
  0 <= from <= due.day
    and (every day in from..due.day { used.days + @days_through(from, day, held) <= limit.days })
    and (every day in from..min(due.day, @days.size) {
      used.km + @km_through(from, day) <= limit.km
    })
    and match due.cause {
      :days => used.days + @days_through(from, due.day, held) > limit.days
      :distance => used.days + @days_through(from, due.day, held) <= limit.days
        and (due.day >= @days.size or used.km + @km_through(from, due.day) > limit.km)
    }
}

spec fn Track.km_through(self, from: Int, last: Int) -> Int {
  require 0 <= from <= last + 1 <= @days.size

  @days[from..last + 1].sum(day => day.km)
}

// Every day counts, except the held ones that are spent spare at the depot.
spec fn Track.days_through(self, from: Int, last: Int, held: Int) -> Int {
  require from >= 0

  last + 1 - from - @idle_days(from, min(last + 1, from + held))
}

spec fn Track.idle_days(self, from: Int, until: Int) -> Int {
  require from >= 0
  claim 0 <= result <= max(0, until - from)
  decreases until - from

  if until <= from { return 0 }
  is_idle = if until <= @days.size { @days[until - 1].is_idle } else { @ends_at_depot }
  @idle_days(from, until - 1) + Int(is_idle)
}

// After the month, the train is taken to keep up its daily average.
fn Track.due_from(self, used: Usage, held: Size, day: Size, limit: Usage) -> Due {
  require day < @days.size
  claim @is_due_date(result, used, held, day, limit)

  by_days = Due { day: @day_that_outlasts(limit.days - used.days, held, day), cause: :days }
  by_distance = @day_that_passes(limit.km - used.km, day) else return by_days

  // The days run out in the morning, so they come first on a day that passes both.
  if by_distance < by_days.day { Due { day: by_distance, cause: :distance } } else { by_days }
}

// The day on which more than `days` days have counted since the morning of `from`. A train that
// ends the month at the depot is taken to stay there for as long as it's held.
fn Track.day_that_outlasts(self, days: Int, held: Size, from: Size) -> Int {
  claim from <= result and @days_through(from, result, held) > days
  claim every day in from..result { @days_through(from, day, held) <= days }

  if days < 0 { return from }
  var left = days
  for day in from..from + held {
    if @days.get(day)?.is_idle else @ends_at_depot { continue }
    if left == 0 { return day }
    left -= 1
  }

  from + held + left
}

// The day on which the train has run more than `km` since the morning of `from`.
fn Track.day_that_passes(self, km: Int, from: Size) -> Int? {
  require from < @days.size
  claim every day in from..min(result else @days.size, @days.size) { @km_through(from, day) <= km }
  claim if result is some(day) {
    from <= day and (day >= @days.size or @km_through(from, day) > km)
  }

  var left = km
  for day in from..@days.size {
    invariant left == km - @km_through(from, day - 1) and (day == from or left >= 0)

    left -= @days[day].km
    if left < 0 { return day }
  }

  monthly_km = @km()
  if monthly_km == 0 { none } else { @days.size + left * @days.size / monthly_km }
}

// The next inspection after the morning of `day` that includes this level, by its night.
pub fn Track.next_inspection(self, level: Level, day: Size) -> Size? {
  for night in day + 1..@days.size {
    if resets(@days[night].inspection, level) { return night }
  }

  none
}
