import ./fixtures { february, row_of, train }

expect read_code(" r1 ") == "R1" and read_code("-") is none and read_code("") is none
expect read_code(each("R 1", "R1234", "É1")) fails NotACode { .. }

fn block(top: Size, left: Size, bottom: Size, right: Size) -> Block {
  Block { top, bottom, left, right }
}

fn rows(plan: Plan, days: Size) -> List<Text> {
  List.filled_by(plan.trains.size, index => row_of(plan, index, days))
}

test "a pattern repeats in step, both to the right and to the left" {
  var plan = february([train("T1", "L L L OUT IN - L L L L")])
  repeat(edit plan, block(0, 3, 0, 5), block(0, 1, 0, 8))
  expect rows(plan, 10) == ["L IN - OUT IN - OUT IN - L"]
}

test "a pattern that's carried up or down is staggered by a day for each train" {
  var plan = february([train("T1", ""), train("T2", "OUT IN L"), train("T3", "")])
  repeat(edit plan, block(1, 0, 1, 2), block(0, 0, 2, 3))
  expect rows(plan, 5) == ["L OUT IN L -", "OUT IN L OUT -", "IN L OUT IN -"]
}

test "two rows of a rotation are carried down two days at a time" {
  var plan = february([
    train("T1", "OUT IN L S"), train("T2", "IN L S OUT"), train("T3", ""), train("T4", ""),
  ])
  repeat(edit plan, block(0, 0, 1, 3), block(0, 0, 3, 3))
  expect rows(plan, 4)[2..] == ["L S OUT IN", "S OUT IN L"]
}

test "a whole month's row is staggered right to its last day" {
  var plan = february([train("T1", "OUT IN L"), train("T2", "")])
  repeat(edit plan, block(0, 0, 0, 2), block(0, 0, 0, 27))
  repeat(edit plan, block(0, 0, 0, 27), block(0, 0, 1, 27))
  expect rows(plan, 28)[1] == "IN L OUT ".repeat(9) + "IN"
}
