import test_tabs { css, open_tab }
import ../pages { cell, open_with, row, saved, type_codes }
import ../rules/fixtures { example, february, train }

with test_tabs

test "codes are typed along the days, and are still there after a reload" {
  tab = open_with(february([train("T1", "S S S S S")]))
  tab.click(cell(0, 0))
  type_codes(tab, "out - in l")
  expect row(tab, 0, 5) == "OUT · IN L S"
  expect tab.texts(css("tbody .total")) == ["4,500"]
  tab.reload()
  expect row(tab, 0, 5) == "OUT · IN L S"
}

test "Escape drops an entry, and a click on another cell keeps it" {
  tab = open_with(february([train("T1", "S S")]))
  tab.click(cell(0, 0))
  tab.press("l")
  tab.press("escape")
  expect row(tab, 0, 2) == "S S" and tab.is_focused(css("#board"))
  tab.press("l")
  tab.click(cell(0, 1))
  expect row(tab, 0, 2) == "L S"
}

test "text that can't be a code is refused, and can be corrected" {
  tab = open_with(february([train("T1", "S")]))
  tab.double_click(cell(0, 0))
  expect tab.value("Duty code") == "S"
  tab.type("Duty code", "toolong")
  tab.press("enter")
  expect tab.is_visible("“toolong” can't be a code. Use up to 4 letters and digits.")
  expect row(tab, 0, 1) == "S"
  tab.type("Duty code", "zz")
  tab.press("enter")
  expect tab.name_of(cell(0, 0)).ends_with("T1 is given ZZ on Mon 1, but no duty has that code.")
}

test "Delete clears the selection as one step, which can be undone and redone" {
  tab = open_with(february([train("T1", "L L L"), train("T2", "S S S")]))
  expect tab.is_disabled("Undo")
  tab.click(cell(0, 1))
  for key in ["shift+right", "shift+down", "delete", "delete"] { tab.press(key) }

  expect row(tab, 0, 3) == "L · ·" and row(tab, 1, 3) == "S · ·"
  tab.press("ctrl+z")
  expect row(tab, 0, 3) == "L L L" and row(tab, 1, 3) == "S S S" and tab.is_disabled("Undo")
  tab.click("Redo")
  expect row(tab, 1, 3) == "S · ·"
}

test "two tabs share the plan, and neither can undo the other's work" {
  first = open_with(february([train("T1", "")]))
  second = open_tab("/")
  first.click(cell(0, 0))
  type_codes(first, "l")
  first.press("l")
  second.click(cell(0, 2))
  type_codes(second, "s")
  expect first.is_disabled("Undo")
  first.press("enter")
  expect row(first, 0, 3) == "L L S" and row(second, 0, 3) == "L L S"
}

test "a code that's being typed for a train that another tab removes goes nowhere" {
  first = open_with(february([train("T1", "S"), train("T2", "S")]))
  first.click(cell(1, 0))
  first.press("l")
  _ = open_with(february([train("T1", "S")]))
  first.click(cell(0, 0))
  expect row(first, 0, 1) == "S"
}

test "the keyboard repeats a pattern to the end of the month" {
  tab = open_with(february([train("T1", "L OUT IN")]))
  tab.click(cell(0, 1))
  tab.press("shift+right")
  tab.press("ctrl+enter")
  expect row(tab, 0, 28) == "L " + "OUT IN ".repeat(13) + "OUT"
}

test "a block is copied and pasted as a spreadsheet has it, whole or not at all" {
  tab = open_with(february([train("T1", "L - S"), train("T2", "")]))
  tab.click(cell(0, 0))
  for key in ["shift+right", "shift+right", "ctrl+c"] { tab.press(key) }

  expect tab.copied()?.trim() == "L\t\tS"
  tab.paste(css("#board"), "out\tin\ns\t-\n")
  expect row(tab, 0, 3) == "OUT IN S" and row(tab, 1, 3) == "S · ·"
  tab.paste(css("#board"), "L\tno good")
  tab.paste(css("#board"), "L\nL\nL")
  expect tab.is_visible("That doesn't fit on the board from here, so nothing was pasted.")
  expect row(tab, 0, 3) == "OUT IN S"
}

test "one pasted code fills the selection, as one step" {
  tab = open_with(example())
  pages.select(tab, 0, 0, 2)
  tab.press("shift+down")
  tab.paste(css("#board"), "v1")
  var expected = example()
  for line in 0..2 {
    for day in 0..3 { expected.trains[line].codes[day] = "V1" }
  }

  expect saved(tab) == expected
  tab.click("Undo")
  expect saved(tab) == example()
}
