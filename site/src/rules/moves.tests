import ./fixtures { by_distance, train }
import ./forecast { forecast }

// A month with these inspections, as in "A - B", which are booked for a train that never falls due.
fn inspected(letters: Str) -> List<Day> {
  var plan = by_distance([train("T1", "")])
  for night, letter in letters.split(' ').list() {
    plan.trains[0].bookings[night] = Level.all.first_where(level => level.letter == letter)
  }

  forecast(plan).tracks[0].days
}

test "a moved inspection is the nearest that's as heavy, or the earlier of two, after the last" {
  was = inspected("- B A - B")
  expect nearest_night(was, inspected("- B - C - B"), :b, 4) == 3
  expect nearest_night(was, inspected("- B B A - C"), :b, 4) == 5
  expect nearest_night(was, inspected("- B - - - - - - - B"), :b, 4) == 9
  expect nearest_night(was, inspected("C B A - A"), :b, 4) is none
}
