import test_tabs
import ../pages { cell, open_with, row }
import ../rules/fixtures { february, train }

with test_tabs

test "Delete clears the selection as one step, which can be undone and redone" {
  tab = open_with(february([train("T1", "L L L"), train("T2", "S S S")]))
  expect tab.is_disabled("Undo")
  tab.click(cell(0, 1))
  for key in ["shift+right", "shift+down", "delete", "delete"] { tab.press(key) }

  expect row(tab, 0, 3) == "L · ·" and row(tab, 1, 3) == "S · ·"
  tab.press("ctrl+z")
  expect row(tab, 0, 3) == "L L L" and row(tab, 1, 3) == "S S S" and tab.is_disabled("Undo")
  tab.click("Redo")
  expect row(tab, 1, 3) == "S · ·"
}

test "the keyboard repeats a pattern to the end of the month" {
  tab = open_with(february([train("T1", "L OUT IN")]))
  tab.click(cell(0, 1))
  tab.press("shift+right")
  tab.press("ctrl+enter")
  expect row(tab, 0, 28) == "L " + "OUT IN ".repeat(13) + "OUT"
}
