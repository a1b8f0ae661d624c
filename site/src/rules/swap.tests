import ./fixtures { february, row_of, train }

fn rows_after(ours: Str, theirs: Str, from: Size, until: Size) -> (Text, Text)? {
  plan = february([train("T1", ours), train("T2", theirs)])
  after = try Swap { first: 0, second: 1, from, until }.applied_to(plan)
  (row_of(after, 0, 4), row_of(after, 1, 4))
}

test "two trains trade their duties between two meetings" {
  expect rows_after("L OUT IN L", "S - S S", 1, 3) == ("L - S L", "S OUT IN S")
}

test "a swap to the end of the month needs no second meeting" {
  expect rows_after("L OUT", "S S", 1, 28) == ("L S - -", "S OUT - -")
}

test "trains that are apart at either end can't trade" {
  expect rows_after("L OUT IN L", "S - S S", 2, 3) is none
  expect rows_after("L OUT IN L", "S - S S", 1, 2) is none
}

test "a spare train that's left at an outstation isn't at the depot" {
  expect rows_after("OUT - - IN", "S S S S", 2, 4) is none
}

test "a duty that's out of place or run twice isn't handed on" {
  expect rows_after("L IN L", "S S S", 1, 3) is none
  expect rows_after("L L L", "S L S", 0, 3) is none
}

test "a swap that lies outside the plan is refused" {
  expect rows_after("L", "S", 0, 29) is none
  expect Swap { first: 0, second: 1, from: 0, until: 1 }.applied_to(february([])) is none
}
