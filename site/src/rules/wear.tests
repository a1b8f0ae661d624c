const limits = Limits {
  a: Usage { km: 5000, days: 5 },
  b: Usage { km: 20_000, days: 20 },
  c: Usage { km: 60_000, days: 60 },
}

const worn = Wear {
  a: Usage { km: 4000, days: 3 },
  b: Usage { km: 18_000, days: 14 },
  c: Usage { km: 30_000, days: 50 },
}

test "an inspection resets its own level and the lighter ones" {
  expect worn.after_night(none) == worn
  expect worn.after_night(:a) == Wear { ..worn, a: Usage {} }
  expect worn.after_night(:b) == Wear { c: worn.c }
  expect worn.after_night(:c) == Wear {}
}

test "a day adds nothing to the level that's paused, or to the lighter ones" {
  days = [none, some(Level.a), some(Level.b), some(Level.c)].map(paused => {
    evening = worn.after_day(0, paused)
    (evening.a.days, evening.b.days, evening.c.days)
  })

  expect days == [(4, 15, 51), (3, 15, 51), (3, 14, 51), (3, 14, 50)]
}

test "a limit may be reached, but not passed" {
  expect worn.needed_before(Usage { km: 1000, days: 2 }, limits) is none
  expect worn.needed_before(Usage { km: 1001, days: 1 }, limits) == :a
  expect worn.needed_before(Usage { km: 0, days: 3 }, limits) == :a
}

test "the heaviest level that would be passed is the one that's needed" {
  expect worn.needed_before(Usage { km: 2001, days: 1 }, limits) == :b
  expect worn.needed_before(Usage { km: 0, days: 11 }, limits) == :c
}

test "a crossing says how far into the duty it comes" {
  expect crossing(worn.a, 1000, limits.a) is none
  expect crossing(worn.a, 1400, limits.a) == :partway(1000)
  expect crossing(Usage { km: 5000, days: 1 }, 1, limits.a) == :partway(0)
  expect crossing(Usage { km: 5001, days: 1 }, 0, limits.a) == :already_over
}

test "days that run out in the morning come before a distance that runs out later" {
  expect crossing(Usage { km: 4000, days: 5 }, 1400, limits.a) == :out_of_days
}

test "the days don't run out on a day that doesn't count" {
  expect crossing(Usage { days: 5 }, 0, limits.a, days: 0) is none
  expect crossing(Usage { days: 6 }, 0, limits.a, days: 0) == :already_over
}
