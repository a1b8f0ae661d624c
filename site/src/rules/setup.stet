// Adding, changing and removing a plan's duties and trains.
import unicode
import ./plan { Code, Duties, Duty, Place, Plan, Train }
import ./wear { Level, Wear }

pub type Refusal = code_taken | name_taken | gone

// Reads a typed place. One that the plan has already keeps its spelling, so "rome" is Rome.
pub fn read_place(typed: Str, known: [Place]) -> Place? {
  name = try Place.of(unicode.trim(typed))
  known.first_where(place => unicode.name_key(place) == unicode.name_key(name)) else name
}

// Adds a duty, or replaces the one that was called `was`. The roster follows a change of code.
pub fn put_duty(edit plan: Plan, was: Code?, code: Code, duty: Duty) {
  if code != was and plan.duties.has(code) { fail Refusal.code_taken }
  if was is some(old_code) and not plan.duties.has(old_code) { fail Refusal.gone }

  // The Map is built again, so that a renamed duty keeps its place in the list.
  var duties = Duties()
  for other, kept in plan.duties {
    duties[if other == was { code } else { other }] = kept
  }

  duties[code] = duty
  plan.duties = duties
  if was is some(old_code) { recode(edit plan, old_code, code) }
}

// The trains that ran it become spare on those days.
pub fn remove_duty(edit plan: Plan, code: Code) {
  plan.duties.retain((other, _) => other != code)
  recode(edit plan, code, none)
}

fn recode(edit plan: Plan, from: Code, to: Code?) {
  for index in 0..plan.trains.size {
    for day in 0..plan.days() {
      if plan.trains[index].codes[day] == from { plan.trains[index].codes[day] = to }
    }
  }
}

pub fn spare_train(name: Str, start: Place, wear: Wear, days: Size) -> Train {
  Train {
    name,
    start,
    wear,
    codes: List<Code?>.filled(days, none),
    bookings: List<Level?>.filled(days, none),
  }
}

pub fn clear_roster(edit plan: Plan) {
  days = plan.days()
  plan.trains = plan.trains.map(train => spare_train(train.name, train.start, train.wear, days))
}

// Adds a train, or describes afresh the one that was called `was`, which keeps its duties.
pub fn put_train(edit plan: Plan, was: Str?, name: Str, start: Place, wear: Wear) {
  is_taken = plan.trains.any(
    train => train.name != was and unicode.name_key(train.name) == unicode.name_key(name)
  )
  if is_taken { fail Refusal.name_taken }
  if was is none {
    return plan.trains.push(spare_train(name, start, wear, plan.days()))
  }

  index = plan.trains.find_where(it => it.name == was) else fail Refusal.gone
  edit train = plan.trains[index]
  (train.name, train.start, train.wear) = (name, start, wear)
}
