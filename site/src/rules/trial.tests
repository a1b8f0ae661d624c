import ./fixtures { by_distance, train }
import ./forecast { forecast }
import ./remedies { Early }
import ./swap { Swap }

test "a swap that helps is turned down once it would strand a booking" {
  var plan =
    by_distance([train("T1", "L L L", km: 500), train("T2", "OUT IN S - - OUT IN", km: 2800)])
  remedy = Remedy.swap(Swap { first: 0, second: 1, from: 0, until: 28 })
  expect try_out(remedy, :overfull(2), forecast(plan)) is not none
  plan.trains[0].bookings[6] = :a
  expect try_out(remedy, :overfull(2), forecast(plan)) is none
}

test "crowding may move to a later night, but not to an earlier one" {
  expect relieves(1, [1, 2, 1], [1, 1, 2], 1)
  expect not relieves(1, [1, 2, 1], [2, 1, 1], 1)
}

test "an inspection isn't brought forward to a night away, or made lighter than it was booked" {
  var plan = by_distance([train("T1", "OUT IN"), train("T2", "S")])
  for index in 0..2 { plan.trains[index].bookings[2] = :b }

  away = Remedy.early(Early { train: 0, level: :b, night: 1, due: 2 })
  expect try_out(away, :overfull(2), forecast(plan)) is none
  lighter = Remedy.early(Early { train: 0, level: :a, night: 0, due: 2 })
  expect lighter.applied_to(plan)?.trains[0].bookings[..3] == [some(Level.b), none, none]
}
