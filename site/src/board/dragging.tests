import test_tabs { BrowserTab, css }
import ../pages { cell, open_with, row }
import ../rules/fixtures { february, train }

with test_tabs

// Selects T1's first three days, and holds the handle over T3's fifth.
fn hold_handle() -> BrowserTab {
  tab = open_with(february([train("T1", "OUT IN L"), train("T2", ""), train("T3", "")]))
  tab.drag(cell(0, 0), cell(0, 2))
  tab.point_at(css(".handle"), 10.0, 10.0)
  tab.pointer_down()
  tab.point_at(cell(2, 4), 10.0, 10.0)
  tab
}

test "dragging the handle shows the rotation, and letting go keeps it as one step" {
  tab = hold_handle()
  expect row(tab, 2, 6) == "L OUT IN L OUT ·" and tab.is_disabled("Undo")
  expect tab.texts(css("tbody .total")) == ["6,000", "7,000", "7,000"]
  tab.pointer_up()
  expect row(tab, 0, 6) == "OUT IN L OUT IN ·" and row(tab, 1, 6) == "IN L OUT IN L ·"
  expect tab.count(css(".day[aria-selected=true]")) == 15
  tab.click("Undo")
  expect row(tab, 0, 4) == "OUT IN L ·" and row(tab, 2, 1) == "·"
}

test "Escape calls a drag off" {
  tab = hold_handle()
  tab.press("delete")
  tab.press("escape")
  tab.pointer_up()
  expect row(tab, 0, 4) == "OUT IN L ·" and tab.is_disabled("Undo")
}

test "a finger can drag the handle, and a touch that's interrupted changes nothing" {
  tab = open_with(february([train("T1", "S")]))
  tab.finger_down(css(".handle"), 10.0, 10.0)
  tab.finger_move(cell(0, 3), 10.0, 10.0)
  expect row(tab, 0, 5) == "S S S S ·"
  tab.cancel_touch()
  expect row(tab, 0, 5) == "S · · · ·" and tab.is_disabled("Undo")
}
