import ./fixtures { february, row_of, train }
import ./model { drawn_plan }

expect read_code(" r1 ") == "R1" and read_code("-") is none and read_code("") is none
expect read_code(each("R 1", "R1234", "É1")) fails NotACode { .. }

fn block(top: Size, left: Size, bottom: Size, right: Size) -> Block {
  Block { top, bottom, left, right }
}

fn rows(plan: Plan, days: Size) -> List<Text> {
  List.filled_by(plan.trains.size, index => row_of(plan, index, days))
}

test "a pattern repeats in step, both to the right and to the left" {
  var plan = february([train("T1", "L L L OUT IN - L L L L")])
  repeat(edit plan, block(0, 3, 0, 5), block(0, 1, 0, 8))
  expect rows(plan, 10) == ["L IN - OUT IN - OUT IN - L"]
}

test "a pattern that's carried up or down is staggered by a day for each train" {
  var plan = february([train("T1", ""), train("T2", "OUT IN L"), train("T3", "")])
  repeat(edit plan, block(1, 0, 1, 2), block(0, 0, 2, 3))
  expect rows(plan, 5) == ["L OUT IN L -", "OUT IN L OUT -", "IN L OUT IN -"]
}

test "two rows of a rotation are carried down two days at a time" {
  var plan = february([
    train("T1", "OUT IN L S"), train("T2", "IN L S OUT"), train("T3", ""), train("T4", ""),
  ])
  repeat(edit plan, block(0, 0, 1, 3), block(0, 0, 3, 3))
  expect rows(plan, 4)[2..] == ["L S OUT IN", "S OUT IN L"]
}

test "a whole month's row is staggered right to its last day" {
  var plan = february([train("T1", "OUT IN L"), train("T2", "")])
  repeat(edit plan, block(0, 0, 0, 2), block(0, 0, 0, 27))
  repeat(edit plan, block(0, 0, 0, 27), block(0, 0, 1, 27))
  expect rows(plan, 28)[1] == "IN L OUT ".repeat(9) + "IN"
}

type Column = Size where it < 28
type Line = Size where it < 5

test "a repeated pattern is left as it was typed, and runs on in step on both sides" (
  seed: u32,
  days: [Column; 4],
  lines: [Line; 4],
) {
  before = drawn_plan(seed)
  (columns, trains) = (days.sorted(), lines.sorted())
  source = block(trains[1], columns[1], trains[2], columns[2])
  var plan = copy before
  repeat(edit plan, source, block(trains[0], columns[0], trains[3], columns[3]))
  width = source.right + 1 - source.left
  for line in source.top..=source.bottom {
    codes = plan.trains[line].codes
    expect codes[source.left..=source.right]
      == before.trains[line].codes[source.left..=source.right]
    for day in columns[0] + width..=columns[3] { expect codes[day] == codes[day - width] }
  }
}

test "a pattern that's dragged over as many trains as it has days covers each duty once a day" {
  (length, left) = (each(1..=5), each(0, 3, 23))
  typed = ["OUT", "FAR", "IN", "L", "S"][..length].map(code => "{code}")
  var plan = february(List.filled_by(length, n => train("T{n}", "")))
  line = each(0, length - 1)
  plan.trains[line] = train("typed", "- ".repeat(left) + typed.join(" "))
  repeat(edit plan, block(line, left, line, left + length - 1), block(0, 0, length - 1, 27))
  for day in 0..28 {
    expect plan.trains.map(it => "{it.codes[day] else "-"}").sorted() == typed.sorted()
  }
}

test "a whole month's row that has no shorter pattern is staggered as a whole" {
  var plan = february([train("T1", "OUT IN " + "L ".repeat(25) + "S"), train("T2", "")])
  repeat(edit plan, block(0, 0, 0, 27), block(0, 0, 1, 27))
  expect rows(plan, 28)[1] == "IN " + "L ".repeat(25) + "S OUT"
}
