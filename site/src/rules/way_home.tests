import random
import ./fixtures { february }
import ./model { plain_way_home }
import ./plan { Code, Duty }

test "the shortest way home and the quickest may differ, and a place may have none" {
  var duties = Duties()
  duties["SLOW"] = Duty { from: "Cove", to: "Bay", km: 100 }
  duties["FAST"] = Duty { from: "Cove", to: "Hub", km: 900 }
  duties["IN"] = Duty { from: "Bay", to: "Hub", km: 300 }
  duties["END"] = Duty { from: "Hub", to: "Dale", km: 50 }
  expect way_home("Cove", duties, "Hub") == Usage { km: 400, days: 1 }
  expect way_home("Dale", duties, "Hub") == Usage {}
}

test "on drawn lines, the way home is the least of them all" (seed: u32) {
  places: List<Place> = ["Hub", "Bay", "Cove", "Dale"]
  var rng = random.new(seed), plan = february([])
  plan.duties.clear()
  for n in 0..rng.below(12) {
    code = Code.of("D{n}") else panic("that's a code")
    plan.duties[code] = Duty {
      from: places[rng.below(4)],
      to: places[rng.below(4)],
      km: 100 * rng.below(20),
    }
  }

  for place in places {
    expect way_home(place, plan.duties, "Hub") == plain_way_home(plan, place)
  }
}
