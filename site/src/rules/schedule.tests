import ./fixtures { limits }
import ./wear { DayCount }

fn home(km: DutyKm) -> Leg { Leg { is_at_depot: true, booked: none, duty_km: km } }

fn away(km: DutyKm) -> Leg { Leg { is_at_depot: false, booked: none, duty_km: km } }

fn since_major(km: Size) -> Wear { Wear { a: Usage { km }, b: Usage { km }, c: Usage { km } } }

fn inspections(days: [Day]) -> Text {
  days.map(day => "{day.inspection?.letter else "-"}").join("")
}

test "an inspection waits for the last night that's in time" {
  days = schedule(since_major(1000), [home(2000), home(2000), home(1), home(4999), home(1)], limits)
  expect inspections(days) == "--A-A"
  expect days.map(day => day.wasted_km(limits)) == [0, 0, 0, 0, 0]
}

test "a train that's about to be away is inspected before it leaves" {
  days = schedule(since_major(2000), [home(1000), away(1500), away(1000), home(500)], limits)
  expect inspections(days) == "A---"
  expect days[0].wasted_km(limits) == 3000
  expect days.all(day => day.overrun(limits) is none)
}

test "a spare train falls due by days" {
  expect inspections(schedule(Wear {}, List.filled(22, home(0)), limits))
    == "----------A---------A-"
}

test "a trip that's too long is flagged on the duty that crosses the limit" {
  days = schedule(since_major(100), [home(2000), away(2000), away(1500), away(10), home(1)], limits)
  expect inspections(days) == "A---A"
  expect days[1].overrun(limits) is none
  expect days[2].overrun(limits) == (:a, :partway(1000))
  expect days[3].overrun(limits) == (:a, :already_over)
  expect days[4].wasted_km(limits) == 0
}

test "a booking takes place at the depot only, and gives way to a heavier need" {
  start = Wear { b: Usage { km: 19_000 }, c: Usage { km: 19_000 } }
  legs = [
    Leg { ..home(500), booked: :a },
    Leg { ..away(0), booked: :c },
    Leg { ..home(600), booked: :a },
  ]
  expect inspections(schedule(start, legs, limits)) == "A-B"
}

// This walks back through the days, and shares none of the schedule's counters.
fn run_since(level: Level, start: Wear, days: [Day], legs: [Leg], until: Size) -> Usage {
  var run = Usage {}
  for n in reverse 0..until {
    run = Usage { km: run.km + legs[n].km(), days: run.days + 1 }
    if days[n].inspection is some(done) and Int(done) >= Int(level) { return run }
  }

  Usage { km: run.km + start.at(level).km, days: run.days + start.at(level).days }
}

// These are small enough for a few days' duties to bring any level due.
type Margin { km: Int where 0 <= it <= 15_000, days: Int where 0 <= it <= 6 }

// Three usages, each of which is no less than the one before.
fn stacked(margins: [Margin; 3], least: Size) -> (Usage, Usage, Usage) {
  [a, b, c] = margins.map(it => Usage { km: it.km, days: it.days }) else panic("there are three")
  first = a.plus(Usage { km: least, days: least })
  (first, first.plus(b), first.plus(b).plus(c))
}

test "no inspection could have waited for the train's next night at the depot" (
  legs: List<Leg>,
  worn: [Margin; 3],
  allowed: [Margin; 3],
) {
  (run_a, run_b, run_c) = stacked(worn, 0)
  (a, b, c) = stacked(allowed, 1)
  start = each(Wear {}, Wear { a: run_a, b: run_b, c: run_c })
  most = each(limits, Limits { a, b, c })
  days = schedule(start, legs, most)
  for night, day in days {
    level = day.inspection else continue
    if legs[night].booked == level { continue }
    var run = run_since(level, start, days, legs, night)
    for later in night..legs.size {
      if later > night and legs[later].is_at_depot { break }
      run = Usage { km: run.km + legs[later].km(), days: run.days + 1 }
    }

    expect run.km > most.at(level).km or run.days > most.at(level).days
  }
}

fn day_of(arrival: Wear, inspection: Level?, km: DutyKm) -> Day {
  Day(arrival, Stay {}, inspection, home(km), DaysOut {})
}

test "a day that passes several limits is flagged with the heaviest, and with how it's passed" {
  near_b = Usage { km: 19_500 }
  expect day_of(Wear { a: Usage { km: 4900 }, b: near_b, c: near_b }, none, 1000).overrun(limits)
    == (:b, :partway(500))
  expect day_of(Wear { c: Usage { km: 59_700 } }, none, 1000).overrun(limits) == (:c, :partway(300))
  expect day_of(Wear { c: Usage { days: 120 } }, :b, 0).overrun(limits) == (:c, :out_of_days)
  expect day_of(Wear { c: Usage { km: 60_001 } }, :b, 0).overrun(limits) == (:c, :already_over)
}

const spare = Leg { is_at_depot: true, booked: none, duty_km: none }

fn taking(a: DayCount, b: DayCount, c: DayCount) -> Limits {
  Limits { ..limits, days_out: DaysOut { a, b, c } }
}

test "a held day counts as usual if it has a duty, even of no length, or is spent away" {
  legs = [Leg { ..spare, booked: :a }, home(0), Leg { ..spare, is_at_depot: false }, spare, spare]
  days = schedule(Wear {}, legs, taking(4, 4, 4))
  expect days.map(day => day.evening.a.days) == [0, 1, 2, 2, 3]
  expect days.all(day => day.stay.takes_road())
}

test "a train isn't held for the heavier level once only a lighter one is left" {
  legs = [Leg { ..spare, booked: :c }, spare, Leg { ..spare, booked: :b }, spare, spare, spare]
  days = schedule(Wear {}, legs, taking(0, 3, 3))
  expect days.map(day => "{day.stay.held_for()?.letter else "-"}").join("") == "CCCBB-"
  expect days.map(day => day.evening.c.days) == [0, 0, 0, 1, 2, 3]
}

test "an inspection that falls due on a spare day moves back too, if it would hold a later duty" {
  start = Wear { c: Usage { days: 117 } }
  expect inspections(schedule(start, List.filled(5, spare) + [home(1)], taking(0, 0, 3)))
    == "--C---"
  expect inspections(schedule(start, List.filled(6, spare) + [home(1)], taking(0, 0, 3)))
    == "---C---"
}

test "one that moves back does the work of a lighter one, but leaves a booking where it is" {
  start = Wear { a: Usage { days: 9 }, b: Usage { days: 9 }, c: Usage { km: 60_000, days: 9 } }
  expect inspections(schedule(start, [spare, spare, home(1)], taking(0, 0, 2))) == "C--"
  legs = [spare, spare, Leg { ..home(1), booked: :a }]
  expect inspections(schedule(start, legs, taking(0, 0, 2))) == "C-A"
}

test "none is moved back to before a booking that's in time" {
  legs = [spare, Leg { ..spare, booked: :a }, home(1)]
  expect inspections(schedule(since_major(5000), legs, taking(2, 2, 2))) == "-A-"
}

test "one that has moved back isn't done again for a trip that's too long in any case" {
  expect inspections(schedule(Wear {}, [spare, spare, spare, home(5001)], taking(2, 2, 2)))
    == "-A--"
}
