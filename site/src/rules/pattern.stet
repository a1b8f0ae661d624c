// Writing codes into the roster. A cell's line is its train, and its column is its day.
import extra/data_table/cells { Block }
import ./plan { Code, Plan }

pub data NotACode { typed: Text }

// Reads what was typed in a cell. A blank, a dash or the board's own dot means a spare day.
pub fn read_code(typed: Str) -> Code? {
  text = typed.trim().upper_ascii()
  if text is "" | "-" | "·" { return none }
  Code.of(text) else fail NotACode { typed: typed.trim() }
}

pub fn fill(edit plan: Plan, block: Block, code: Code?) {
  for line in block.top..=block.bottom {
    for day in block.left..=block.right { plan.trains[line].codes[day] = code }
  }
}

expect read_code(" r1 ") == "R1" and read_code("-") is none and read_code("") is none
expect read_code(each("R 1", "R1234", "É1")) fails NotACode { .. }
