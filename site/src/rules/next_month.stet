// Carries a plan on into the month that follows it.
import ./forecast { Forecast }
import ./plan { Place, Plan, Train, days_in, differs_only_in_codes, last_year, max_wear, stands_at }
import ./setup { spare_train }

// Returns none after the last month that a plan can have, or if a train's counters are too high.
pub fn next_month(ending: Forecast) -> Plan? {
  spec was = ending.plan
  claim (result is none)
    == ((was.month.year == last_year and was.month.month == 12) or any track in ending.tracks {
      not track.days[was.days() - 1].evening.c.is_within(max_wear)
    })

  // It's the very next month, with the same depot, limits and duties.
  claim if result is some(next) {
    next.month.year * 12 + next.month.month == was.month.year * 12 + was.month.month + 1
      and next.depot == was.depot
      and next.roads == was.roads
      and next.limits == was.limits
      and identical(next.duties, was.duties)
  }

  claim if result is some(next) {
    next.trains.size == was.trains.size and carry_on(next.trains, ending)
  }

  plan = ending.plan
  month = try plan.month.plus_months(1)
  if month.year > last_year { return none }
  var trains = List<Train>()
  for index, train in plan.trains {
    invariant trains.size == index and carry_on(trains, ending)

    track = ending.tracks[index]
    wear = track.days[plan.days() - 1].evening
    if not wear.c.is_within(max_wear) { return none }
    stay = track.days[plan.days() - 1].stay.next_night()
    trains.push(spare_train(train.name, track.nights[plan.days()], wear, stay, days_in(month)))
  }

  // A longer month runs out of rows, and then uses their beginnings again.
  for from in 0..days_in(month) by plan.days() {
    invariant trains.size == plan.trains.size and carry_on(trains, ending)

    reuse_rows(edit trains, from, plan)
  }

  Plan { ..plan, month, trains }
}

// Each train begins where it ended, with the counters that it had on the last evening, with
// what's left of its stay, and with nothing booked.
spec fn carry_on(trains: [Train], ending: Forecast) -> Bool {
  was = ending.plan
  trains.size <= was.trains.size and every index, train in trains {
    train.name == was.trains[index].name
      and train.start == stands_at(was.trains[index], was.duties, was.days())
      and train.wear == ending.tracks[index].days[was.days() - 1].evening
      and train.stay == ending.tracks[index].days[was.days() - 1].stay.next_night()
      and every booked in train.bookings { booked is none }
  }
}

// From the day `from`, gives each train a row of `plan` that began where the train now stands. In a
// sound roster the same places are taken every night, so each train finds one and the new month is
// sound too. A train that finds none is left spare.
fn reuse_rows(edit trains: List<Train>, from: Size, plan: Plan) {
  claim trains.size == old trains.size
    and every index, train in old trains { differs_only_in_codes(train, trains[index]) }

  var unused = copy plan.trains
  for edit train in trains {
    place: Place = train.nights(plan.duties)[from]
    row = unused.remove(unused.find_where(it => it.start == place) else continue).codes
    for day in from..min(train.codes.size, from + row.size) { train.codes[day] = row[day - from] }
  }
}
