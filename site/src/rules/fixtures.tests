// Small plans with round numbers, for tests whose answers are worked out by hand.
import time { YearMonth }
import ./plan { Code, Duties, Duty, Place, Plan, Train }
import ./sample { sample }
import ./wear { DaysOut, Level, Limits, Usage, Wear }

pub const limits = Limits {
  a: Usage { km: 5000, days: 10 },
  b: Usage { km: 20_000, days: 40 },
  c: Usage { km: 60_000, days: 120 },
}

// The depot is at Hub. L and S come back to it, OUT and IN go to and from Bay, and FAR stays there.
pub fn duties() -> Duties {
  var all = Duties()
  all["L"] = Duty { from: "Hub", to: "Hub", km: 2000 }
  all["S"] = Duty { from: "Hub", to: "Hub", km: 500 }
  all["OUT"] = Duty { from: "Hub", to: "Bay", km: 1000 }
  all["IN"] = Duty { from: "Bay", to: "Hub", km: 1000 }
  all["FAR"] = Duty { from: "Bay", to: "Bay", km: 1500 }
  all
}

// A train at Hub that has run `km` since a major exam. `row` is its first days, as in "L - OUT IN",
// where a dash is a spare day.
pub fn train(name: Str, row: Str, km: Size = 0, days: Size = 28) -> Train {
  var codes = List<Code?>()
  for word in row.words() { codes.push(Code.of(word.utf8_lossy())) }

  codes.grow_by(days - codes.size, none)
  run = Usage { km }
  Train {
    name,
    start: "Hub",
    wear: Wear { a: run, b: run, c: run },
    codes,
    bookings: List<Level?>.filled(days, none),
  }
}

pub fn at_bay(name: Str, row: Str, km: Size = 0) -> Train {
  Train { ..train(name, row, km: km), start: "Bay" }
}

// February 2027 has 28 days, and begins on a Monday. The depot has one road.
pub fn february(trains: List<Train>) -> Plan {
  Plan {
    month: YearMonth { year: 2027, month: 2 },
    depot: "Hub",
    roads: 1,
    limits,
    duties: duties(),
    trains,
  }
}

// The day limits are out of the way, so that only distance brings a train to the depot.
pub fn by_distance(trains: List<Train>) -> Plan {
  far = Usage { km: 90_000, days: 99 }
  Plan { ..february(trains), limits: Limits { a: Usage { km: 5000, days: 99 }, b: far, c: far } }
}

// Both trains fall due on the night before Tue 2, with 500 km and 300 km unused.
pub fn crowded() -> Plan {
  by_distance([train("T1", "L L", km: 2500), train("T2", "S S", km: 4200)])
}

// No two days have the same code, so any day that's written over shows it.
pub fn all_different(trains: Size) -> Plan {
  february(List.filled_by(trains, line => {
    train("T{line}", List.filled_by(28, day => "{line * 100 + day}").join(" "))
  }))
}

// A train's first days, written as `train` reads them.
pub fn row_of(plan: Plan, index: Size, days: Size) -> Text {
  plan.trains[index].codes[..days].map(code => "{code else "-"}").join(" ")
}

// March 2027 has 31 days, and begins on a Monday.
pub fn example() -> Plan { sample(YearMonth { year: 2027, month: 3 }) }

// The example's trains three times over, as HS01 to HS30.
pub fn thirty_trains() -> Plan {
  ten = example().trains
  Plan {
    ..example(),
    trains: List.filled_by(30, n => Train { ..ten[n % 10], name: "HS{(n + 1).zero_pad(2)}" }),
  }
}

// The example's depot and limits, with three duties of 1,000 km. T1, T2 and so on have these rows,
// and begin at `start` with readings of 0.
pub fn march(start: Place, rows: List<Text>) -> Plan {
  var plan = Plan { ..example(), duties: Duties(), trains: [] }
  plan.duties["R1"] = Duty { from: "Milan", to: "Rome", km: 1000 }
  plan.duties["M1"] = Duty { from: "Rome", to: "Milan", km: 1000 }
  plan.duties["R2"] = Duty { from: "Rome", to: "Rome", km: 1000 }
  for index, row in rows {
    plan.trains.push(Train { ..train("T{index + 1}", row, days: 31), start })
  }

  plan
}

// The example, with a C that takes 2 days.
pub fn slow_example() -> Plan {
  var plan = example()
  plan.limits.days_out = DaysOut { c: 2 }
  plan
}

// With those limits and one road, T1 runs L1 daily and T2 stands spare, except on the `released`
// days. T1 has run `km` and 100 days since its C.
pub fn pair(released: [Size] = [], km: Size = 124_000) -> Plan {
  var plan = Plan { ..slow_example(), roads: 1, duties: Duties(), trains: [] }
  plan.duties["L1"] = Duty { from: "Milan", to: "Milan", km: 1000 }
  for name in ["T1", "T2"] {
    plan.trains.push(Train {
      name,
      start: "Milan",
      wear: Wear { c: if name == "T1" { Usage { km, days: 100 } } else { Usage {} } },
      codes: List.filled_by(31, day => if released.has(day) == (name == "T2") {
        Code.of("L1")
      } else {
        none
      }),
      bookings: List<Level?>.filled(31, none),
    })
  }

  plan
}

// The pair, where a B takes 2 days too. T2 has one booked the night before Wed 3, and begins the
// month `days` after its C.
pub fn pair_with_slow_b(days: Size) -> Plan {
  var plan = pair(km: 0)
  plan.limits.days_out = DaysOut { b: 2, c: 2 }
  plan.trains[1].bookings[2] = :b
  plan.trains[1].wear.c.days = days
  plan
}
