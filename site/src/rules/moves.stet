// What a suggestion does to the inspections that had a part in a trouble, as its card tells it.
import ./forecast { Forecast }
import ./schedule { Day }
import ./trial { Suggestion }
import ./troubles { Trouble }
import ./wear { Level, Limits, resets }

// An inspection, as the Inspections screen lists it.
pub data Listed { night: Size, level: Level, wasted_km: Size }

// `now` may be of a heavier level. It's none if the inspection is no longer needed.
pub data Move { was: Listed, now: Listed? }

// The trains whose inspections the card tells of: the one with the clash, or those of the
// suggestion's own that take no road on the overfull night.
pub fn trains_told_of(suggestion: Suggestion, trouble: Trouble) -> List<Size> {
  match trouble {
    :overrun(_, _) => []
    :clash(train, _) => [train]
    :overfull(night) =>
      suggestion.remedy.trains().filter(it => not suggestion.forecast.tracks[it].takes_road(night))
  }
}

// Each of this train's inspections that had a part in the trouble, and no longer begins on the same
// night. For an early inspection, that's only the one that it brings forward.
pub fn moves(
  suggestion: Suggestion,
  train: Size,
  trouble: Trouble,
  before: Forecast,
) -> List<Move> {
  var found = List<Move>()
  (limits, was, now) = (before.plan.limits, before.tracks[train], suggestion.forecast.tracks[train])
  for (night, level) in trouble.inspections(was, limits.days_out) {
    if resets(now.days[night].inspection, level) { continue }
    if suggestion.remedy is :early(early) and early.due != night { continue }
    found.push(Move {
      was: listed(was.days, night, limits),
      now: new_night(suggestion, train, level, night, before)
        .map(it => listed(now.days, it, limits)),
    })
  }

  found
}

fn listed(days: [Day], night: Size, limits: Limits) -> Listed {
  level = days[night].inspection else panic("the night that's named has an inspection")
  Listed { night, level, wasted_km: days[night].wasted_km(limits) }
}

// The night to which a suggestion moves the inspection that a train had on `night`, if it's still
// needed.
fn new_night(it: Suggestion, train: Size, level: Level, night: Size, before: Forecast) -> Size? {
  claim if it.remedy is :early(early) { result == early.night }
  claim if it.remedy is :swap(_) {
    is_nearest(result, before.tracks[train].days, it.forecast.tracks[train].days, level, night)
  }

  if it.remedy is :early(early) { return early.night }

  // A swap may move several inspections, so which became which is a guess.
  nearest_night(before.tracks[train].days, it.forecast.tracks[train].days, level, night)
}

fn nearest_night(was: [Day], now: [Day], level: Level, night: Size) -> Size? {
  claim is_nearest(result, was, now, level, night)

  previous = was[..night].find_last_where(day => resets(day.inspection, level)) else -1
  var nearest: Size? = none
  for other, day in now {
    if other <= previous or not resets(day.inspection, level) { continue }
    if nearest is some(best) and distance(best, night) <= distance(other, night) { continue }
    nearest = other
  }

  nearest
}

fn distance(first: Int, second: Int) -> Int { (first - second).abs() }

// Whether no night that could take the old one's place is nearer to it, or as near and earlier.
spec fn is_nearest(found: Size?, was: [Day], now: [Day], level: Level, night: Int) -> Bool {
  match found {
    none => every other in 0..now.size { not could_replace(other, was, now, level, night) }
    some(named) => could_replace(named, was, now, level, night) and every other in 0..now.size {
      if could_replace(other, was, now, level, night) {
        (named - night).abs() < (other - night).abs()
          or ((named - night).abs() == (other - night).abs() and named <= other)
      }
    }
  }
}

// Whether the level is now done on the `other` night, and that's after it was last done before.
spec fn could_replace(other: Int, was: [Day], now: [Day], level: Level, night: Int) -> Bool {
  0 <= other < now.size
    and resets(now[other].inspection, level)
    and every n, day in was { not (other <= n < night and resets(day.inspection, level)) }
}
