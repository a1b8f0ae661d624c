import ./fixtures { february, limits, pair, pair_with_slow_b, slow_example, train }
import ./model { drawn_plan, drawn_plans, plain_fleet, plain_load, plain_way_home, scribbled_plan }

test "the depot's load, the distance and the waste are added up over the fleet" {
  plan = february([train("T1", "L L L", km: 2500), train("T2", "S L S", km: 4200)])
  result = forecast(plan)

  // Each is inspected on night 1, with 4,500 and 4,700 km run, and then every ten days.
  expect result.load[..3] == [0, 2, 0]
  expect result.load[11] == 2 and result.load[21] == 2
  expect result.km() == 9000
  expect result.tracks.flat_map(it => it.days.filter_map(day => day.inspection))
    == List.filled(6, Level.a)
  expect result.wasted_km() == (500 + 1000 + 5000) + (300 + 2500 + 5000)
}

test "a level falls due by distance or by days, whichever comes first" {
  plan = february([train("T1", "L L L L", km: 1000), train("T2", "S S")])
  tracks = forecast(plan).tracks
  expect tracks[0].falls_due(:a, 0, limits) == Due { day: 2, cause: :distance }
  expect tracks[0].falls_due(:a, 2, limits) == Due { day: 12, cause: :days }
  expect tracks[1].falls_due(:c, 5, limits) == Due { day: 120, cause: :days }
  expect tracks[0].next_inspection(:a, 0) == 2 and tracks[0].next_inspection(:a, 2) == 12
  expect tracks[0].next_inspection(:b, 0) is none
}

test "beyond the month, a train is taken to keep up its average" {
  plan = february([train("T1", "S ".repeat(28), km: 4000)])

  // 500 km a day reach 20,000 at the end of day 31, so day 32 is the one that passes it.
  expect forecast(plan).tracks[0].falls_due(:b, 0, limits) == Due { day: 32, cause: :distance }
}

test "a train that never runs falls due by days" {
  idle = forecast(february([train("T1", "")])).tracks[0]
  expect idle.falls_due(:b, 0, limits) == Due { day: 40, cause: :days }
}

test "an inspection's deadline is the duty that would have crossed the limit" {
  trip = forecast(february([train("T1", "OUT FAR FAR IN", km: 1500)])).tracks[0]
  expect trip.deadline(0, limits) == Due { day: 2, cause: :distance }
  expect trip.deadline(1, limits) is none
}

test "on a day that passes both limits, the days come first" {
  tied = forecast(february([train("T1", "S ".repeat(28))])).tracks[0]
  expect tied.falls_due(:a, 0, limits) == Due { day: 10, cause: :days }
}

test "a drawn plan's nights, inspections, flags, load and waste are the plain model's" (seed: u32) {
  plan = drawn_plans(seed)[each(0..4)]
  (result, fleet) = (forecast(plan), plain_fleet(plan))
  expect result.load == plain_load(fleet)
  expect result.wasted_km() == fleet.sum(month => month.sum(day => day.wasted_km))
  for index, month in fleet {
    for n, plain in month {
      day = result.tracks[index].days[n]
      expect result.tracks[index].nights[n] == plain.stands and day.inspection == plain.inspection
      expect day.stay.held_for() == plain.held_for
      expect [day.evening.a, day.evening.b, day.evening.c] == plain.evening
      expect day.overrun(plan.limits)?.0 == plain.past.last()
    }
  }
}

test "no train ends the month unable to get home, if its last depot night could have helped" (
  seed: u32,
) {
  plan = each(drawn_plan(seed), scribbled_plan(seed))
  for it in forecast(plan).tracks {
    left = it.nights[..28].find_last_where(place => place == "Hub") else continue
    home = plain_way_home(plan, it.nights[28])
    for level in Level.all {
      expect it.days[27].evening.at(level).plus(home).is_within(plan.limits.at(level))
        or resets(it.days[left].inspection, level)
    }
  }
}

// The nights on which a level's inspections begin, and the days on which the train is held.
fn first_nights(track: Track, level: Level) -> List<Int> {
  List.filled_by(track.days.size, n => Int(n)).filter(n => track.days[n].inspection == level)
}

fn held_days(track: Track) -> List<Int> {
  List
    .filled_by(track.days.size, n => Int(n))
    .filter(n => track.days[n].stay.held_for() is not none)
}

test "an inspection of two days takes a road on three nights, and is counted and wastes once" {
  result = forecast(pair())
  expect first_nights(result.tracks[0], :c) == [4] and held_days(result.tracks[0]) == [4, 5]
  expect result.load[3..8] == [0, 1, 1, 1, 0]
  example = forecast(slow_example())
  expect example.inspections() == 45 and example.wasted_km() == 48_050
}

test "a heavier level goes on counting during a stay" {
  track = forecast(pair_with_slow_b(0)).tracks[1]
  expect held_days(track) == [2, 3]
  expect Level.all.map(level => track.days[4].evening.at(level).days) == [1, 1, 5]
}

test "two stays that overlap take one road, and hold the train until both are over" {
  result = forecast(pair_with_slow_b(177))
  expect first_nights(result.tracks[1], :c) == [3] and held_days(result.tracks[1]) == [2, 3, 4]
  expect result.load[1..7] == [0, 1, 1, 1, 1, 0]
}

test "an inspection moves back over spare days, just far enough to finish before the next duty" {
  by_hand = forecast(pair(released: [4, 5])).tracks[0]
  expect first_nights(by_hand, :c) == [4]
  expect Level.all.all(level => by_hand.days[6].evening.at(level) == Usage { km: 1000, days: 1 })
  expect first_nights(forecast(pair(released: [4, 5, 6])).tracks[0], :c) == [5]
}

test "with too few spare days, it begins the night before the first of them" {
  expect first_nights(forecast(pair(released: [4])).tracks[0], :c) == [4]
}

test "a booked inspection isn't moved back, and one during another train's stay fills the depot" {
  var plan = pair(released: [4, 5])
  plan.trains[1].bookings[6] = :a
  expect forecast(plan).load[3..8] == [0, 1, 1, 2, 0]
  plan.trains[0].bookings[6] = :c
  expect first_nights(forecast(plan).tracks[0], :c) == [6]
}

test "a due date leaves out the held days that its level won't count" {
  plan = pair_with_slow_b(0)
  track = forecast(plan).tracks[1]

  // A and B count from Fri 5, on whichever day of the stay it's asked. C counts from Mon 1.
  day = each(2, 3, 4)
  expect Level.all.map(level => track.falls_due(level, day, plan.limits).day) == [14, 49, 180]
  expect first_nights(track, :a)[0] == 14

  // Before the stay, it's the date that the train would have with no more inspections.
  expect track.falls_due(:a, 1, plan.limits).day == 10
}

test "a due date counts a held day that has a duty, and not those left for next month" {
  var plan = pair(released: [29], km: 0)
  plan.limits.days_out.c = 5
  plan.trains[1].bookings[28] = :c
  expect forecast(plan).tracks[1].falls_due(:a, 28, plan.limits) == Due { day: 42, cause: :days }

  // If it ends the month away, every day from its duty on will count.
  plan.duties["L1"].to = "Rome"
  expect forecast(plan).tracks[1].falls_due(:a, 28, plan.limits) == Due { day: 39, cause: :days }
}

test "a deadline allows for the stay that was under way, and not for the inspection's own" {
  var plan = pair_with_slow_b(177)
  expect forecast(plan).tracks[1].deadline(3, plan.limits) == Due { day: 3, cause: :days }
  plan.trains[1].bookings[3] = :b
  plan.trains[1].wear.c.days = 0
  expect forecast(plan).tracks[1].deadline(3, plan.limits) == Due { day: 49, cause: :days }
}

test "on a drawn plan, the counters pass a limit on its due date, unless it's inspected first" (
  seed: u32,
) {
  plan = drawn_plans(seed)[each(2, 3)]
  for it in forecast(plan).tracks {
    for level in Level.all {
      for from in 0..28 {
        until = it.next_inspection(level, from) else 28
        passed = it.days[from..until].find_where(day => day.is_past(level, plan.limits))
        due = it.falls_due(level, from, plan.limits).day
        expect if passed is some(offset) { due == from + offset } else { due >= until }
      }
    }
  }
}
