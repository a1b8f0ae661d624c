import ./fixtures { at_bay, by_distance, train }
import ./forecast { forecast }
import ./wear { DaysOut }

// What it does to a train to be given `row` in place of its own first days.
fn harm_of(row: Str, it: Train) -> Harm? {
  changed = Train { ..it, codes: train("T1", row).codes }
  harm_to(0, forecast(by_distance([it])), forecast(by_distance([changed])))
}

test "each harm to a train is named" {
  expect harm_of("FAR IN", at_bay("T1", "IN", km: 2500)) is none
  expect harm_of("FAR IN", at_bay("T1", "IN", km: 2501)) == :past_limit(1, :a)
  expect harm_of("FAR", at_bay("T1", "IN", km: 2501)) == :stranded(:a)
  expect harm_of("FAR", at_bay("T1", "", km: 5001)) == :further_past(:a)
  var booked = train("T1", "")
  booked.bookings[1] = :b
  expect harm_of("OUT IN", booked) == :booked_away(1)
}

test "the new clash that's named is the earliest, and on a tie the first in the fleet" {
  var plan = by_distance([train("T1", "S S S"), train("T2", "S S S")])
  plan.limits.days_out = DaysOut { c: 1 }
  before = forecast(plan)
  (plan.trains[0].bookings[2], plan.trains[1].bookings[2]) = (:c, :c)
  expect new_clash([1, 0], before, forecast(plan)) == (0, 2)
  plan.trains[1].bookings[1] = :c
  expect new_clash([0, 1], before, forecast(plan)) == (1, 1)
}
