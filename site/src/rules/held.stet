// What must hold of stays, said from the inspections themselves, without the nights that the rules
// count down.
import ./forecast { track }
import ./plan { Plan, Train, duty_of }
import ./schedule { Day, is_one_stay }
import ./stay { Stay }
import ./wear { DaysOut, Level }

// Whether an inspection that includes this level has begun by `night`, this month or last, and
// still takes a road on the night `last`. One of N days does so on its first night and the N after
// it.
spec fn lasts_until(
  level: Level,
  night: Int,
  last: Int,
  days: [Day],
  carried: Stay,
  days_out: DaysOut,
) -> Bool {
  require 0 <= night < days.size

  last < carried.nights(level) or any first in 0..=night {
    days[first].inspection is some(begun)
      and begun.includes(level)
      and last <= first + days_out.at(begun)
  }
}

proof fn counts_down(
  level: Level,
  night: Int,
  last: Int,
  days: [Day],
  carried: Stay,
  days_out: DaysOut,
) {
  require 0 <= night < days.size and night <= last and is_one_stay(days, carried, days_out)
  claim (last < night + days[night].stay.nights(level))
    == lasts_until(level, night, last, days, carried, days_out)
  decreases night

  if night > 0 { counts_down(level, night - 1, last, days, carried, days_out) }
}

// A train takes a road just when it has an inspection under way, and every inspection includes an
// A. A forecast's load counts the trains that do.
pub proof fn roads_are_for_inspections(train: Train, plan: Plan, night: Size) {
  require night < train.codes.size
  claim if track(train, plan.duties, plan.depot, plan.limits) returns month {
    month.days[night].stay.takes_road()
      == lasts_until(:a, night, night, month.days, train.stay, plan.limits.days_out)
  }

  if track(train, plan.duties, plan.depot, plan.limits) returns month {
    counts_down(:a, night, night, month.days, train.stay, plan.limits.days_out)
  }
}

// A day is held if it lies between two nights of an inspection. It has a clash just when it has a
// duty too, and that names the heaviest level that holds it. `problems` lists every clash.
pub proof fn held_duties_clash(train: Train, plan: Plan, day: Size, level: Level) {
  require day < train.codes.size
  claim if track(train, plan.duties, plan.depot, plan.limits) returns month {
    (month.days[day].clash() is some(named) and named.includes(level))
      == (duty_of(train.codes[day], plan.duties) is not none
        and lasts_until(level, day, day + 1, month.days, train.stay, plan.limits.days_out))
  }

  if track(train, plan.duties, plan.depot, plan.limits) returns month {
    counts_down(level, day, day + 1, month.days, train.stay, plan.limits.days_out)
  }
}
