import clock { FakeClock }
import json
import test_tabs { css, open_tab, role }
import ./pages { cell, open_with, row, table_rows, type_codes }
import ./rules/fixtures { february, train }

with test_tabs

test "the help opens by its button or its key" {
  tab = open_tab("/")
  tab.click("How it works")
  expect tab.is_visible("Repeat the selection to the month's end")
  expect tab.has_text(css("dialog"), "choose another under “Swap with”")
  tab.click("Close")
  tab.press("?")
  expect tab.count(css("dialog[open]")) == 1
}

test "every screen fits a phone" {
  tab = open_tab("/")
  tab.resize(390, 800)
  for screen in screens.Screen.all {
    tab.click(role(:tab, screen.title))
    expect not tab.overflows_horizontally(css("html"))
  }

  tab.click(role(:tab, "Fleet"))
  expect not tab.bounding_box("Edit HS01").overlaps(tab.bounding_box("Remove HS01"))
}

test "every screen draws for a plan with no trains" {
  tab = open_with(february([]))
  expect tab.is_visible("There are no trains yet")
  tab.click(role(:tab, "Inspections"))
  expect tab.is_visible("No inspection falls due this month.")
  tab.click(role(:tab, "Fleet"))
  expect tab.is_visible("There are no trains yet.")
}

test "the page survives random use" {
  set_time_limit(120s)
  open_tab("/").run_random_steps(80)
}

test "a saved plan that can't be read, or has absurd limits, gives way to the example and a notice" {
  tab = open_tab("/")
  tab.store(
    :local,
    "plan",
    each("\{", json.encode(february([])).replace("120", "70000000000000000")),
  )
  tab.reload()
  expect tab.is_visible(
    "The plan that this browser had saved can't be read, so this is the example."
  )
  expect tab.is_visible("5 problems")
}

test "with the browser's storage full, the board still works and the planner is told" {
  tab = open_with(february([train("T1", "")]))
  tab.set_storage_full(true)
  tab.click(cell(0, 1))
  type_codes(tab, "l s")
  expect row(tab, 0, 3) == "· L S"
  expect tab.has_text(css("#notices"), "save")
}

test "a file whose trains share a name still lists their inspections" {
  tab = open_with(february([train("T1", ""), train("T1", "")]))
  tab.click(role(:tab, "Inspections"))
  expect table_rows(tab).size == 4
}

test "a paste doesn't reach the board from behind a dialog, or from another screen" {
  tab = open_with(february([train("T1", "S")]))
  tab.click("How it works")
  tab.paste(css("dialog h2"), "L")
  tab.click("Close")
  tab.click(role(:tab, "Fleet"))
  tab.paste(role(:tab, "Fleet"), "L")
  expect tab.is_disabled("Undo")
  tab.click(role(:tab, "Roster"))
  tab.paste(role(:tab, "Roster"), "L")
  expect row(tab, 0, 1) == "L"
}

test "a tab that slept through another tab's work doesn't save over it" {
  tab = open_with(february([train("T1", "")]))
  tab.store(:local, "plan", json.encode(february([train("T1", "L L L")])), is_heard: false)
  tab.click(css(".palette button", text: "OUT"))
  expect row(tab, 0, 3) == "L L L"
  expect tab.is_visible("Another tab had changed the plan, so this change wasn't made.")
  tab.click(cell(0, 3))
  type_codes(tab, "s")
  tab.reload()
  expect row(tab, 0, 4) == "L L L S"
}

test "a saved plan opens on a device whose clock has gone back to 1970" {
  with Clock = FakeClock { ms: 0 } {
    tab = open_with(february([train("T1", "L")]))
    tab.reload()
    expect row(tab, 0, 1) == "L"
  }
}
