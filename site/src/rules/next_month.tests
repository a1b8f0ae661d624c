import time { YearMonth }
import ./fixtures { at_bay, february, pair, row_of, train }
import ./forecast { forecast }
import ./problems { problems }
import ./sample { sample }
import ./wear { Level, Usage, Wear }

test "a train begins the next month where it ended, with its counters" {
  march =
    next_month(forecast(february([train("T1", "L OUT", km: 700)]))) else panic("March follows")
  expect march.month == YearMonth { year: 2027, month: 3 } and march.trains[0].start == "Bay"
  expect march.trains[0].wear.c == Usage { km: 3700, days: 28 }

  // No row began at Bay, so it's left spare.
  expect row_of(march, 0, 3) == "- - -"
}

test "a sound roster stays covered and in place for a year" {
  var plan = sample(YearMonth { year: 2027, month: 1 })
  for _ in 0..12 {
    plan = next_month(forecast(plan)) else panic("the year goes on")
    for problem in problems(forecast(plan)) {
      expect problem is :overfull(_) | :train(_, _, :overrun(_, _))
    }
  }
}

expect next_month(forecast(sample(YearMonth { year: last_year, month: 12 }))) is none

test "a file's train whose counters can go no higher isn't carried on" {
  (most_km, most_days) = (Usage { km: 1_000_000_000 - 1000 }, Usage { days: 1_000_000 - 28 })
  full = each(most_km, most_days)
  stranded = Train { ..at_bay("T1", "FAR"), wear: Wear { c: full } }
  var plan = february([stranded])
  plan.duties["FAR"].km = 1000
  expect next_month(forecast(plan)) is not none
  plan.trains[0].wear.c = full.plus(Usage { km: 1, days: 1 })
  expect next_month(forecast(plan)) is none
}

test "a train that's away as the month ends can still get home in the next" {
  // T1 leaves for Bay on the 28th. That's 4,500 km since its A, and IN would make it 5,500.
  var plan = february([train("T1", "- ".repeat(26) + "L OUT"), at_bay("T2", "IN")])
  plan.duties["L"].km = 3500
  march = forecast(next_month(forecast(plan)) else panic("March follows"))
  expect row_of(march.plan, 0, 1) == "IN"
  expect march.tracks[0].days[0].overrun(plan.limits) is none
}

// April for the pair, after T2 has begun a C on this night of March.
fn april_after(night: Size) -> Plan {
  var plan = pair(km: 0)
  plan.trains[1].bookings[night] = :c
  next_month(forecast(plan)) else panic("April follows")
}

test "an unfinished stay goes on into the next month, and isn't counted or wasted again" {
  var plan = april_after(30)
  april = forecast(plan)
  days = april.tracks[1].days
  expect days[..3].map(day => day.stay.held_for()) == [some(Level.c), none, none]
  expect days[..3].map(day => day.stay.takes_road()) == [true, true, false]
  expect days[..3].all(day => day.inspection is none and day.wasted_km(plan.limits) == 0)
  expect april.tracks.all(track => track.days.all(day => day.inspection != :c))
  expect problems(april) == [:overfull(1)] and april.tracks[0].days[1].inspection == :b
  expect april.tracks[1].first_due(:a, plan.limits).day == 11
  plan.trains[1].codes[0] = "L1"
  expect problems(forecast(plan))[0] == :train(1, 0, :clash(:c))
}

test "a stay may have only its last night left" {
  april = forecast(april_after(29))
  days = april.tracks[1].days
  expect days.all(day => day.stay.held_for() is none)
  expect days[..2].map(day => day.stay.takes_road()) == [true, false]
  expect problems(april).is_empty()
}

test "a stay that's carried on keeps its length when the limits change" {
  var plan = april_after(30)
  plan.limits.days_out.c = each(0, 14)
  expect forecast(plan).tracks[1].days.count(day => day.stay.held_for() == :c) == 1
}
