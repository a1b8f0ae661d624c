// Carries a plan on into the month that follows it.
import ./forecast { track }
import ./plan { Place, Plan, Train, days_in, last_year }
import ./setup { spare_train }

// Each train begins where it ended, with the counters that it had. Returns none after the last
// month that a plan can have.
pub fn next_month(plan: Plan) -> Plan? {
  month = try plan.month.plus_months(1)
  if month.year > last_year { return none }
  var trains = plan.trains.map(train => carried_over(train, plan, days_in(month)))

  // A longer month runs out of rows, and then uses their beginnings again.
  for from in 0..days_in(month) by plan.days() { reuse_rows(edit trains, from, plan) }

  Plan { ..plan, month, trains }
}

fn carried_over(train: Train, plan: Plan, days: Size) -> Train {
  ended = track(train, plan.duties, plan.depot, plan.limits)
  spare_train(train.name, ended.nights[plan.days()], ended.days[plan.days() - 1].evening, days)
}

// From the day `from`, gives each train a row of `plan` that began where the train now stands. In a
// sound roster the same places are taken every night, so each train finds one and the new month is
// sound too. A train that finds none is left spare.
fn reuse_rows(edit trains: List<Train>, from: Size, plan: Plan) {
  var unused = copy plan.trains
  for edit train in trains {
    place: Place = train.nights(plan.duties)[from]
    row = unused.remove(unused.find_where(it => it.start == place) else continue).codes
    for day in from..min(train.codes.size, from + row.size) { train.codes[day] = row[day - from] }
  }
}
