// The changes that might relieve a crowded night, a clash or a train that runs past a limit. This
// file only proposes them, and trial.stet decides which are any good.
import ./forecast { Forecast }
import ./harm { keeps_bookings, keeps_cover, keeps_places, keeps_setup }
import ./plan { Plan }
import ./swap { Swap }
import ./troubles { Trouble }
import ./wear { Level, heavier, resets }

// How many days before the trouble a swap may begin, and by how many an inspection may be early.
const reach = 7

// How many of two trains' later meetings are tried as the end of a swap.
const endings = 3

// Books the inspection that a train would have had on night `due` for the earlier `night`.
pub data Early { train: Size, level: Level, night: Size, due: Size } where night < due

pub type Remedy = swap(Swap) | early(Early)

// A proposed swap is made through `Swap.applied_to`, so it keeps that function's promises.
pub fn Remedy.applied_to(self, plan: Plan) -> Plan? {
  claim if result is some(after) { @is_made(plan, after) }
  claim if result is some(after) {
    keeps_setup(plan, after)
      and keeps_cover(plan, after)
      and keeps_places(plan, after)
      and keeps_bookings(plan, after)
  }

  claim if result is some(after) {
    every index, train in after.trains { @changes(index) or train == plan.trains[index] }
  }

  match self {
    :swap(swap) => swap.applied_to(plan)
    :early(early) => early.applied_to(plan)
  }
}

// Returns none if both nights are booked, since one of the two bookings would be lost.
fn Early.applied_to(self, plan: Plan) -> Plan? {
  spec was = plan.trains[@train].bookings
  claim (result is none) == (was[@night] is not none and was[@due] is not none)
  claim if result is some(after) { @is_made(plan, after) and keeps_bookings(plan, after) }

  booked = plan.trains[@train].bookings
  if booked[@night] is not none and booked[@due] is not none { return none }
  var after = copy plan
  after.trains[@train].bookings[@due] = none
  after.trains[@train].bookings[@night] = heavier(heavier(@level, booked[@due]), booked[@night])
  after
}

pub spec fn Remedy.is_made(self, plan: Plan, after: Plan) -> Bool {
  match self {
    :swap(swap) => swap.is_made(plan, after)
    :early(early) => early.is_made(plan, after)
  }
}

pub spec fn Remedy.changes(self, train: Int) -> Bool {
  match self {
    :swap(swap) => train == swap.first or train == swap.second
    :early(early) => train == early.train
  }
}

// Whether `after` is `plan` with one train's booking moved, and with nothing else changed. The new
// booking does the work of this level, and of any that was booked for either night.
spec fn Early.is_made(self, plan: Plan, after: Plan) -> Bool {
  @train < plan.trains.size
    and @night < plan.days()
    and @due < plan.days()
    and identical(after, Plan { ..plan, trains: after.trains })
    and after.trains.size == plan.trains.size
    and every index, train in plan.trains {
      changed = after.trains[index]
      changed.name == train.name
        and changed.start == train.start
        and changed.wear == train.wear
        and changed.stay == train.stay
        and changed.codes == train.codes
        and every night, booked in train.bookings {
          if index == @train and night == @night {
            every level: Level {
              resets(changed.bookings[night], level)
                == (@level.includes(level)
                  or resets(train.bookings[@due], level)
                  or resets(booked, level))
            }
          } else {
            changed.bookings[night] == if index == @train and night == @due { none } else { booked }
          }
        }
    }
}

// The trains whose months it changes.
pub fn Remedy.trains(self) -> List<Size> {
  claim every train: Size { result.has(train) == @changes(train) }

  match self {
    :swap(swap) => [swap.first, swap.second]
    :early(early) => [early.train]
  }
}

pub fn remedies(trouble: Trouble, forecast: Forecast) -> List<Remedy> {
  match trouble {
    :overrun(train, day) => swaps_around(train, day, forecast)
    :clash(train, day) =>
      swaps_around(train, day, forecast) + early_inspections(train, trouble, forecast)
    :overfull(night) => {
      var found = List<Remedy>()
      for train, track in forecast.tracks {
        if not track.takes_road(night) { continue }
        found.append(swaps_around(train, night, forecast))
        found.append(early_inspections(train, trouble, forecast))
      }

      found
    }
  }
}

fn early_inspections(train: Size, trouble: Trouble, forecast: Forecast) -> List<Remedy> {
  var found = List<Remedy>()
  track = forecast.tracks[train]
  for (due, level) in trouble.inspections(track, forecast.plan.limits.days_out) {
    for night in max(0, due - reach)..due {
      if track.nights[night] != forecast.plan.depot { continue }
      found.push(:early(Early { train, level, night, due }))
    }
  }

  found
}

// Swaps with every train that this one meets on `day`'s night, or in the week before.
fn swaps_around(train: Size, day: Size, forecast: Forecast) -> List<Remedy> {
  var found = List<Remedy>()
  plan = forecast.plan
  ours = forecast.tracks[train]
  for other, theirs in forecast.tracks {
    if other == train { continue }
    var meetings = List<Size>()
    for night in max(0, day - reach)..ours.days.size {
      if ours.nights[night] == theirs.nights[night] { meetings.push(night) }
    }

    for at, from in meetings {
      if from > day { break }

      // If both are spare that day, the same swap is found from the next night. But the search
      // ends at `day`, and a stay that holds the train then may be there for a later duty's sake.
      is_last_chance = from == day and ours.days[day].stay.held_for() is not none
      if plan.trains[train].codes[from] == plan.trains[other].codes[from] and not is_last_chance {
        continue
      }

      ends = meetings[at + 1..min(at + 1 + endings, meetings.size)] + [ours.days.size]
      for until in ends {
        found.push(:swap(Swap { first: train, second: other, from, until }))
      }
    }
  }

  found
}
