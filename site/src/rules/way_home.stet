// What a train that's away still has to run, at the very least, before it can be inspected.
import ./plan { Duties, Place }
import ./wear { Usage }

// The least distance and the fewest days in which any duties lead from `place` to the depot. The
// two may be those of different ways. If there's no way at all, both are zero.
pub fn way_home(place: Place, duties: Duties, depot: Place) -> Usage {
  claim if place == depot { result == Usage {} }

  if place == depot { return Usage {} }
  var least = Map<Place, Usage>(), has_improved = true
  least[depot] = Usage {}
  while has_improved {
    has_improved = false
    for _, duty in duties {
      way = (least.get(duty.to) else continue).plus(Usage { km: duty.km, days: 1 })
      known = least.get(duty.from)
      if known is some(it) and it.is_within(way) { continue }
      best = known else way
      least[duty.from] = Usage { km: min(best.km, way.km), days: min(best.days, way.days) }
      has_improved = true
    }
  }

  least.get(place) else Usage {}
}
