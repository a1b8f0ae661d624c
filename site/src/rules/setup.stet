// Adding, changing and removing a plan's duties and trains.
import unicode
import ./plan { Code, Duties, Duty, Place, Plan, Train, differs_only_in_codes }
import ./stay { Stay }
import ./wear { Level, Wear }

pub type Refusal = code_taken | name_taken | outdated

// Reads a typed place. One that the plan has already keeps its spelling, so "rome" is Rome.
pub fn read_place(typed: Str, known: [Place]) -> Place? {
  name = try Place.of(unicode.trim(typed))
  known.first_where(place => unicode.name_key(place) == unicode.name_key(name)) else name
}

// Adds a duty, or replaces the one that the planner was `shown`. The roster follows a change of
// code.
pub fn put_duty(edit plan: Plan, shown: (Code, Duty)?, code: Code, duty: Duty) {
  // A duty that has changed since it was shown isn't overwritten.
  claim if succeeds and shown is some((old_code, seen)) { (old plan.duties).get(old_code) == seen }
  claim if fails { identical(plan, old plan) } else { plan.duties.get(code) == duty }
  claim every other, kept in old plan.duties { other == shown?.0 or plan.duties.get(other) == kept }
  claim if succeeds and shown is some((old_code, _)) {
    is_recoded(old plan.trains, plan.trains, old_code, code)
  }

  claim if shown is none { plan.trains == old plan.trains }

  was = shown?.0
  if code != was and plan.duties.has(code) { fail Refusal.code_taken }
  if shown is some((old_code, seen)) and plan.duties.get(old_code) != seen { fail Refusal.outdated }

  // The Map is built again, so that a renamed duty keeps its place in the list.
  var duties = Duties()
  for other, kept in plan.duties {
    duties[if other == was { code } else { other }] = kept
  }

  duties[code] = duty
  plan.duties = duties
  if was is some(old_code) { recode(edit plan, old_code, code) }
}

// The trains that ran it become spare on those days.
pub fn remove_duty(edit plan: Plan, code: Code) {
  claim every other: Code {
    plan.duties.get(other) == if other == code { none } else { (old plan.duties).get(other) }
  }

  claim is_recoded(old plan.trains, plan.trains, code, none)

  plan.duties.retain((other, _) => other != code)
  recode(edit plan, code, none)
}

fn recode(edit plan: Plan, from: Code, to: Code?) {
  claim identical(plan.duties, old plan.duties)
  claim is_recoded(old plan.trains, plan.trains, from, to)

  for index in 0..plan.trains.size {
    for day in 0..plan.days() {
      invariant is_recoded_until(old plan.trains, plan.trains, from, to, index, day)

      if plan.trains[index].codes[day] == from { plan.trains[index].codes[day] = to }
    }
  }
}

// Whether every day that had `from` now has `to`, and the trains are otherwise as they were.
spec fn is_recoded(before: [Train], after: [Train], from: Code, to: Code?) -> Bool {
  is_recoded_until(before, after, from, to, before.size, 0)
}

// The same, of the cells that come before this line and column.
spec fn is_recoded_until(
  before: [Train],
  after: [Train],
  from: Code,
  to: Code?,
  line: Int,
  column: Int,
) -> Bool {
  after.size == before.size and every index, train in before {
    differs_only_in_codes(train, after[index]) and every day, code in train.codes {
      is_done = index < line or (index == line and day < column)
      after[index].codes[day] == if is_done and code == from { to } else { code }
    }
  }
}

pub fn spare_train(name: Str, start: Place, wear: Wear, stay: Stay, days: Size) -> Train {
  Train {
    name,
    start,
    wear,
    codes: List<Code?>.filled(days, none),
    bookings: List<Level?>.filled(days, none),
    stay,
  }
}

// A stay from last month is under way already, so it goes on.
pub fn clear_roster(edit plan: Plan) {
  claim every index, train in old plan.trains { plan.trains[index].stay == train.stay }

  days = plan.days()
  plan.trains =
    plan.trains.map(train => spare_train(train.name, train.start, train.wear, train.stay, days))
}

// Adds a train, or describes afresh the one that the planner was `shown`, which keeps its duties
// and its stay.
pub fn put_train(edit plan: Plan, shown: Train?, name: Str, start: Place, wear: Wear) {
  claim if fails { identical(plan, old plan) }

  // No readings are overwritten but those that were shown.
  claim every index, train in old plan.trains {
    plan.trains[index] == train
      or (shown is some(seen)
        and is_described_as(train, seen)
        and plan.trains[index] == Train { ..train, name, start, wear })
  }

  claim if succeeds {
    any train in plan.trains {
      train.name == name and train.start == start and train.wear == wear
    }
  }

  position = if shown is some(seen) { some(find_again(seen, plan.trains)) } else { none }
  for index, other in plan.trains {
    is_alike = unicode.name_key(other.name) == unicode.name_key(name)
    if is_alike and index != position { fail Refusal.name_taken }
  }

  index =
    position else return plan.trains.push(spare_train(name, start, wear, Stay {}, plan.days()))
  edit train = plan.trains[index]
  (train.name, train.start, train.wear) = (name, start, wear)
}

// Its duties may have changed since it was seen, and in a file, two trains may share a name.
fn find_again(seen: Train, trains: [Train]) -> Size {
  trains.find(seen)
    else trains.find_where(it => (it.name, it.start, it.wear) == (seen.name, seen.start, seen.wear))
    else fail Refusal.outdated
}

spec fn is_described_as(train: Train, other: Train) -> Bool {
  train.name == other.name and train.start == other.start and train.wear == other.wear
}
