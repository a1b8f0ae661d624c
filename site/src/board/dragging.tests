import test_tabs { BrowserTab, css }
import ../pages { Point, cell, drag, middle, open_sized, open_with, row, saved, select }
import ../rules/fixtures { example, february, train }

with test_tabs

// Selects T1's first three days, and holds the handle over T3's fifth.
fn hold_handle() -> BrowserTab {
  tab = open_with(february([train("T1", "OUT IN L"), train("T2", ""), train("T3", "")]))
  tab.drag(cell(0, 0), cell(0, 2))
  tab.point_at(css(".handle"), 10.0, 10.0)
  tab.pointer_down()
  tab.point_at(cell(2, 4), 10.0, 10.0)
  tab
}

test "dragging the handle shows the rotation, and letting go keeps it as one step" {
  tab = hold_handle()
  expect row(tab, 2, 6) == "L OUT IN L OUT ·" and tab.is_disabled("Undo")
  expect tab.texts(css("tbody .total")) == ["6,000", "7,000", "7,000"]
  tab.pointer_up()
  expect row(tab, 0, 6) == "OUT IN L OUT IN ·" and row(tab, 1, 6) == "IN L OUT IN L ·"
  expect tab.count(css(".day[aria-selected=true]")) == 15
  tab.click("Undo")
  expect row(tab, 0, 4) == "OUT IN L ·" and row(tab, 2, 1) == "·"
}

test "Escape calls a drag off" {
  tab = hold_handle()
  tab.press("delete")
  tab.press("escape")
  tab.pointer_up()
  expect row(tab, 0, 4) == "OUT IN L ·" and tab.is_disabled("Undo")
}

test "a finger can drag the handle, and a touch that's interrupted changes nothing" {
  tab = open_with(february([train("T1", "S")]))
  tab.finger_down(css(".handle"), 10.0, 10.0)
  tab.finger_move(cell(0, 3), 10.0, 10.0)
  expect row(tab, 0, 5) == "S S S S ·"
  tab.cancel_touch()
  expect row(tab, 0, 5) == "S · · · ·" and tab.is_disabled("Undo")
}

fn handle(tab: BrowserTab) -> Point { middle(tab, css(".handle")) }

test "a level drag changes no other train, wherever the handle is pressed" {
  tab = open_sized(example())
  select(tab, 4, 1, 5)
  from = handle(tab).plus(0.0, each(0.0, -8.0, 8.0))
  drag(tab, from, Point { ..from, x: middle(tab, cell(4, 30)).x })
  expect tab.is_visible("5 problems") and saved(tab) == example()
  expect tab.count(css(".day[aria-selected=true]")) == 31
}

test "a click on the handle that slips changes nothing, and an upright drag no other day" {
  tab = open_sized(example())
  select(tab, 2, 3, 3)
  from = handle(tab).plus(2.0, 2.0)
  drag(tab, from, from.plus(1.0, 0.0), moves: 1)
  expect tab.is_disabled("Undo")
  drag(tab, from, Point { ..from, y: middle(tab, cell(3, 2)).y })
  var expected = example()
  expected.trains[3].codes[2] = "M2"
  expect saved(tab) == expected
}
