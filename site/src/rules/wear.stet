// The levels of inspection, their limits, and how far a train has gone toward each.

// The levels are nested, from the lightest to the heaviest. Each includes those before it.
pub table Level | letter: Str | title: Str {
  a             | "A"         | "Running check"
  b             | "B"         | "Service exam"
  c             | "C"         | "Major exam"
}

pub fn Level.includes(self, other: Level) -> Bool {
  claim result == (self == other or self is :c or other is :a)

  Int(other) <= Int(self)
}

// The one inspection that does the work of both.
pub fn heavier(first: Level?, second: Level?) -> Level? {
  claim every level: Level {
    resets(result, level) == (resets(first, level) or resets(second, level))
  }

  level = first else return second
  if resets(second, level) { second } else { first }
}

// Whether a night with this inspection, or with none, sets a level's counters back to zero.
pub fn resets(inspection: Level?, level: Level) -> Bool {
  inspection is some(done) and done.includes(level)
}

// A distance and a time, such as a limit, or what a train has run since an inspection.
pub data Usage { km: Size = 0, days: Size = 0 }

pub fn Usage.plus(self, more: Usage) -> Usage {
  Usage { km: @km + more.km, days: @days + more.days }
}

// A limit may be reached exactly. It's passed by distance or by days, whichever comes first.
pub fn Usage.is_within(self, limit: Usage) -> Bool { @km <= limit.km and @days <= limit.days }

pub const max_limit = Usage { km: 99_999_999, days: 99_999 }

pub const max_days_out = 14

pub type DayCount = Int where 0 <= it <= max_days_out

// For how many days an inspection of each level keeps its train out of service.
pub data DaysOut { a: DayCount = 0, b: DayCount = 0, c: DayCount = 0 } where a <= b and b <= c

pub fn DaysOut.at(self, level: Level) -> DayCount {
  match level {
    :a => @a
    :b => @b
    :c => @c
  }
}

// What a train may run between two inspections of each level, and how long each takes.
pub data Limits { a: Usage, b: Usage, c: Usage, days_out: DaysOut = DaysOut {} }
  where a.km >= 1 and a.days >= 1 and a.is_within(b) and b.is_within(c) and c.is_within(max_limit)

pub fn Limits.at(self, level: Level) -> Usage {
  match level {
    :a => @a
    :b => @b
    :c => @c
  }
}

// What a train has run since each level was last done. A heavy inspection counts as the lighter
// ones too, so a lighter level's counters are never the higher.
pub data Wear { a: Usage = Usage {}, b: Usage = Usage {}, c: Usage = Usage {} }
  where a.is_within(b) and b.is_within(c)

pub fn Wear.at(self, level: Level) -> Usage {
  match level {
    :a => @a
    :b => @b
    :c => @c
  }
}

// The day doesn't count toward the level that's `paused`, or toward the lighter ones.
pub fn Wear.after_day(self, km: Size, paused: Level?) -> Wear {
  claim every level: Level { result.at(level).km == @at(level).km + km }
  claim every level: Level {
    result.at(level).days == @at(level).days + if resets(paused, level) { 0 } else { 1 }
  }

  Wear {
    a: @a.plus(Usage { km, days: days_counted(paused, :a) }),
    b: @b.plus(Usage { km, days: days_counted(paused, :b) }),
    c: @c.plus(Usage { km, days: days_counted(paused, :c) }),
  }
}

fn days_counted(paused: Level?, level: Level) -> Size {
  if resets(paused, level) { 0 } else { 1 }
}

pub fn Wear.after_night(self, inspection: Level?) -> Wear {
  // A heavy inspection resets the lighter ones that it includes, and never the reverse.
  claim every level: Level {
    result.at(level) == if resets(inspection, level) { Usage {} } else { @at(level) }
  }

  // Nothing short of a major exam ever takes a kilometre or a day off the major exam's counters.
  claim inspection == :c or result.c == @c

  match inspection {
    none => self
    some(:a) => Wear { b: @b, c: @c }
    some(:b) => Wear { c: @c }
    some(:c) => Wear {}
  }
}

// The claims lean on these helpers as the code does, so this says what they mean without them.
pub proof fn levels_are_as_named(wear: Wear, limits: Limits) {
  claim wear.at(:a) == wear.a and wear.at(:b) == wear.b and wear.at(:c) == wear.c
  claim limits.at(:a) == limits.a and limits.at(:b) == limits.b and limits.at(:c) == limits.c
  claim limits.days_out.at(:a) == limits.days_out.a
    and limits.days_out.at(:b) == limits.days_out.b
    and limits.days_out.at(:c) == limits.days_out.c
  claim every level: Level {
    not resets(none, level)
      and resets(:a, level) == (level is :a)
      and resets(:b, level) == (level is :a | :b)
      and resets(:c, level)
  }
}

// The lightest inspection that resets every level that `run` would take past its limit, or none if
// the train can run it as it is.
pub fn Wear.needed_before(self, run: Usage, limits: Limits) -> Level? {
  claim every level: Level {
    @at(level).plus(run).is_within(limits.at(level)) or resets(result, level)
  }

  claim if result is some(level) { not @at(level).plus(run).is_within(limits.at(level)) }

  if not @c.plus(run).is_within(limits.c) { return :c }
  if not @b.plus(run).is_within(limits.b) { return :b }
  if not @a.plus(run).is_within(limits.a) { return :a }
  none
}

// How a day takes a train past a limit.
pub type Crossing =
  | partway(after_km: Int)  // The duty reaches the limit after this distance, and goes on.
  | out_of_days             // The last day that the limit allows was yesterday.
  | already_over            // The train was past the limit before this day began.

// `morning` is what the train has run before the day's duty, which is `km` long. The day counts as
// `days`, which is 0 while the level is paused.
pub fn crossing(morning: Usage, km: Size, limit: Usage, days: Size = 1) -> Crossing? {
  claim (result is none) == (morning.km + km <= limit.km and morning.days + days <= limit.days)
  claim (result == :already_over) == (morning.km > limit.km or morning.days > limit.days)
  claim (result == :out_of_days)
    == (morning.km <= limit.km and morning.days <= limit.days < morning.days + days)
  claim if result is some(:partway(after_km)) {
    0 <= after_km < km and morning.km + after_km == limit.km
  }

  if not morning.is_within(limit) { return :already_over }
  if morning.days + days > limit.days { return :out_of_days }
  left = limit.km - morning.km
  if km > left { :partway(left) } else { none }
}
