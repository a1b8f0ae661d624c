// A month's plan: the duties, the trains, and which train runs which duty on each day.
//
// Days count from 0. A night has the number of the day that follows it, so night 0 is the eve of
// the month, and a train can be inspected before its very first duty.
import json { Json }
import time { Date, YearMonth }
import ./stay { Stay }
import ./wear { Level, Limits, Usage, Wear }

pub const first_year = 2000
pub const last_year = 2999
pub const max_code_size = 4
pub const max_duty_km = 9999
pub const max_wear = Usage { km: 1_000_000_000, days: 1_000_000 }

pub type Code = Text where 1 <= it.size <= max_code_size and it.bytes.all(is_code_character)
pub type Place = Text where not it.is_empty()
pub type DutyKm = Int where 0 <= it <= max_duty_km

// How many trains the depot can inspect in one night.
pub type Roads = Int where 1 <= it <= 99

fn is_code_character(character: u8) -> Bool { character is 'A'..='Z' | '0'..='9' }

// One day's work for one train. Every duty has to be run on every day.
pub data Duty { from: Place, to: Place, km: DutyKm }

pub type Duties = Map<Code, Duty>

// `start`, `wear` and `stay` describe the train on the eve of the month. `codes` has its duty for
// each day, or none where it stands spare. `bookings` has the inspections that were booked by hand.
pub data Train {
  name: Text,
  start: Place,
  wear: Wear,
  codes: List<Code?>,
  bookings: List<Level?>,
  stay: Stay = Stay {},
} where codes.size == bookings.size and wear.c.is_within(max_wear)

pub data Plan {
  month: YearMonth,
  depot: Place,
  roads: Roads,
  limits: Limits,
  duties: Duties,
  trains: List<Train>,
}
  where first_year <= month.year <= last_year
    and trains.all(train => train.codes.size == days_in(month))

pub Plan is Json

pub fn days_in(month: YearMonth) -> Size { month.last_day().day }

pub fn Plan.days(self) -> Size { days_in(@month) }

// The day may lie beyond the month.
pub fn Plan.date(self, day: Int) -> Date {
  @month.first_day().plus_days(day) else panic("a plan is far from the ends of the calendar")
}

// A code that no duty has is kept and flagged, and meanwhile the train counts as spare.
pub fn duty_of(code: Code?, duties: Duties) -> read Duty? {
  claim result == if code is some(typed) { duties.get(typed) } else { none }

  duties.get(try code)
}

// How many trains are given this duty on this day. It should be exactly one.
pub fn Plan.cover(self, code: Code, day: Size) -> Size {
  require day < @days()
  claim result == @trains.count(train => train.codes.get(day) == some(some(code)))

  @trains.count(train => train.runs(code, day))
}

pub fn Train.runs(self, code: Code, day: Size) -> Bool { day < @codes.size and @codes[day] == code }

pub spec fn differs_only_in_codes(train: Train, other: Train) -> Bool {
  other.name == train.name
    and other.start == train.start
    and other.wear == train.wear
    and other.stay == train.stay
    and other.bookings == train.bookings
}

// Whether the two plans are the same, apart from which duty each train has on each day.
pub spec fn differs_only_in_roster(plan: Plan, other: Plan) -> Bool {
  other.month == plan.month
    and identical(other, Plan { ..plan, trains: other.trains })
    and other.trains.size == plan.trains.size
    and every index, train in plan.trains { differs_only_in_codes(train, other.trains[index]) }
}

// Where a train stands on a night: at the end of the last duty that it ran.
pub spec fn stands_at(train: Train, duties: Duties, night: Int) -> Place {
  require 0 <= night <= train.codes.size
  decreases night

  if night == 0 { return train.start }
  if duty_of(train.codes[night - 1], duties) is some(duty) { return duty.to }
  stands_at(train, duties, night - 1)
}

// Whether this day's duty, if there is one, starts where the train stands.
pub spec fn starts_in_place(train: Train, day: Int, duties: Duties) -> Bool {
  require 0 <= day < train.codes.size

  code = train.codes[day] else return true
  duty = duties.get(code) else return true
  duty.from == stands_at(train, duties, day)
}

// Where the train spends each night, including the one that follows the month's last day.
pub fn Train.nights(self, duties: Duties) -> List<Place> {
  claim result.size == @codes.size + 1
  claim every night, place in result { place == stands_at(self, duties, night) }

  var places: List<Place> = [@start]
  for day, code in @codes {
    places.push(if duty_of(code, duties) is some(duty) { duty.to } else { places[day] })
  }

  places
}

// Whether a train that stands at `place` can take up this code. A spare day suits any place.
pub fn can_start(code: Code?, place: Place, duties: Duties) -> Bool {
  duty = duty_of(code, duties) else return true
  duty.from == place
}

// Every place that the plan names, with the depot first.
pub fn Plan.places(self) -> List<Place> {
  var places = Set<Place>()
  places.add(@depot)
  for _, duty in @duties {
    places.add(duty.from)
    places.add(duty.to)
  }

  for train in @trains { places.add(train.start) }

  var listed = List<Place>()
  for place in places { listed.push(place) }

  listed
}
