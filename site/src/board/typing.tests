import test_tabs { css, open_tab }
import ../pages { cell, open_with, row, type_codes }
import ../rules/fixtures { february, train }

with test_tabs

test "codes are typed along the days, and are still there after a reload" {
  tab = open_with(february([train("T1", "S S S S S")]))
  tab.click(cell(0, 0))
  type_codes(tab, "out - in l")
  expect row(tab, 0, 5) == "OUT · IN L S"
  expect tab.texts(css("tbody .total")) == ["4,500"]
  tab.reload()
  expect row(tab, 0, 5) == "OUT · IN L S"
}

test "Escape drops an entry, and a click on another cell keeps it" {
  tab = open_with(february([train("T1", "S S")]))
  tab.click(cell(0, 0))
  tab.press("l")
  tab.press("escape")
  expect row(tab, 0, 2) == "S S" and tab.is_focused(css("#board"))
  tab.press("l")
  tab.click(cell(0, 1))
  expect row(tab, 0, 2) == "L S"
}

test "text that can't be a code is refused, and can be corrected" {
  tab = open_with(february([train("T1", "S")]))
  tab.double_click(cell(0, 0))
  expect tab.value("Duty code") == "S"
  tab.type("Duty code", "toolong")
  tab.press("enter")
  expect tab.is_visible("“toolong” can't be a code. Use up to 4 letters and digits.")
  expect row(tab, 0, 1) == "S"
  tab.type("Duty code", "zz")
  tab.press("enter")
  expect tab.name_of(cell(0, 0)).ends_with("T1 is given ZZ on Mon 1, but no duty has that code.")
}

test "two tabs share the plan, and neither can undo the other's work" {
  first = open_with(february([train("T1", "")]))
  second = open_tab("/")
  first.click(cell(0, 0))
  type_codes(first, "l")
  first.press("l")
  second.click(cell(0, 2))
  type_codes(second, "s")
  expect first.is_disabled("Undo")
  first.press("enter")
  expect row(first, 0, 3) == "L L S" and row(second, 0, 3) == "L L S"
}

test "a code that's being typed for a train that another tab removes goes nowhere" {
  first = open_with(february([train("T1", "S"), train("T2", "S")]))
  first.click(cell(1, 0))
  first.press("l")
  _ = open_with(february([train("T1", "S")]))
  first.click(cell(0, 0))
  expect row(first, 0, 1) == "S"
}
