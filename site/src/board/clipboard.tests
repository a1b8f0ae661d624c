import test_tabs { css }
import ../pages { cell, open_with, row, saved, select }
import ../rules/fixtures { example, february, train }

with test_tabs

test "a block is copied and pasted as a spreadsheet has it, whole or not at all" {
  tab = open_with(february([train("T1", "L - S"), train("T2", "")]))
  tab.click(cell(0, 0))
  for key in ["shift+right", "shift+right", "ctrl+c"] { tab.press(key) }

  expect tab.copied()?.trim() == "L\t\tS"
  tab.paste(css("#board"), "out\tin\ns\t-\n")
  expect row(tab, 0, 3) == "OUT IN S" and row(tab, 1, 3) == "S · ·"
  tab.paste(css("#board"), "L\tno good")
  tab.paste(css("#board"), "L\nL\nL")
  expect tab.is_visible("That doesn't fit on the board from here, so nothing was pasted.")
  expect row(tab, 0, 3) == "OUT IN S"
}

test "one pasted code fills the selection, as one step" {
  tab = open_with(example())
  select(tab, 0, 0, 2)
  tab.press("shift+down")
  tab.paste(css("#board"), "v1")
  var expected = example()
  for line in 0..2 {
    for day in 0..3 { expected.trains[line].codes[day] = "V1" }
  }

  expect saved(tab) == expected
  tab.click("Undo")
  expect saved(tab) == example()
}
