// Writing codes into the roster. A cell's line is its train, and its column is its day.
import extra/data_table/cells { Block }
import ./plan { Code, Plan, differs_only_in_roster }

pub data NotACode { typed: Text }

// Reads what was typed in a cell. A blank, a dash or the board's own dot means a spare day.
pub fn read_code(typed: Str) -> Code? {
  text = typed.trim().upper_ascii()
  if text is "" | "-" | "·" { return none }
  Code.of(text) else fail NotACode { typed: typed.trim() }
}

pub fn fill(edit plan: Plan, block: Block, code: Code?) {
  claim changes_only(block, old plan, plan)
  claim every line, train in plan.trains {
    every day, given in train.codes {
      if is_in(block, line, day) { given == code }
    }
  }

  for line in block.top..=block.bottom {
    for day in block.left..=block.right {
      invariant every done in block.left..day { plan.trains[line].codes[done] == code }

      plan.trains[line].codes[day] = code
    }
  }
}

// Whether nothing but the codes in this block has changed.
spec fn changes_only(block: Block, before: Plan, after: Plan) -> Bool {
  differs_only_in_roster(before, after) and every line, train in before.trains {
    every day, code in train.codes {
      is_in(block, line, day) or after.trains[line].codes[day] == code
    }
  }
}

spec fn is_in(block: Block, line: Int, day: Int) -> Bool {
  block.top <= line <= block.bottom and block.left <= day <= block.right
}

// Repeats the pattern in `source` over `target`, which is a larger block round it.
//
// Two trains can't share a duty, so a pattern that's carried down to more trains is staggered: each
// is one day further on in it than the train above. That makes a rotation out of a single row.
pub fn repeat(edit plan: Plan, source: Block, target: Block) {
  claim changes_only(target, old plan, plan)

  rows = plan.trains[source.top..=source.bottom].map(
    train => train.codes[source.left..=source.right].list()
  )
  period = if rows[0].size == plan.days() { shortest_period(rows) } else { rows[0].size }
  for line in target.top..=target.bottom {
    down: Int = line - source.top
    row = rows[down.floor_mod(rows.size)]
    stagger = down - down.floor_mod(rows.size)
    for day in target.left..=target.right {
      plan.trains[line].codes[day] = row[(stagger + day - source.left).floor_mod(period)]
    }
  }
}

// A row that fills the month usually ends partway through its pattern. To stagger it, the pattern
// has to be found again. It counts as one only if it comes at least twice.
fn shortest_period(rows: [List<Code?>]) -> Size {
  days = rows[0].size
  for period in 1..=days / 2 {
    if rows.all(row => row[period..] == row[..days - period]) { return period }
  }

  days
}

// A block's codes, as they go on the clipboard.
pub fn texts(plan: Plan, block: Block) -> List<List<Text>> {
  plan.trains[block.top..=block.bottom].map(
    train => train.codes[block.left..=block.right].map(code => "{code else ""}")
  )
}

pub data DoesNotFit {}

// One text fills the block, and any more go in from its corner.
pub fn paste(edit plan: Plan, values: [List<Text>], block: Block) {
  lines: List<Size> = List.filled_by(plan.trains.size - block.top, down => Size(block.top + down))
  (height, width) = (block.bottom + 1 - block.top, block.right + 1 - block.left)
  laid = cells.paste(values, lines, plan.days() - block.left, height, width) else fail DoesNotFit {}
  for pasted in laid {
    for offset, text in pasted.texts {
      plan.trains[pasted.row].codes[block.left + offset] = read_code(text)
    }
  }
}
