import test_tabs { css, open_tab, wait }
import ./pages { cell, choose_in_plan_menu, open_with, row, type_codes }
import ./rules/fixtures { at_bay, example, february, pair, train }

with test_tabs

test "carrying on asks first, and then keeps the counters and the pattern" {
  tab = open_with(february([train("T1", "S ".repeat(28), km: 1000)]))
  choose_in_plan_menu(tab, "Carry on into next month…")
  tab.click("Cancel")
  expect tab.is_visible("February 2027 · Hub depot")
  choose_in_plan_menu(tab, "Carry on into next month…")
  tab.click("Carry on")
  expect tab.is_visible("March 2027 · Hub depot") and row(tab, 0, 31) == "S ".repeat(30) + "S"
  expect tab.texts(css(".used"))[2] == "15,500 of 60,000 km, 29 of 120 days"
}

test "a plan that's saved to a file opens again, and any other file is refused" {
  tab = open_with(february([train("T1", "L OUT IN")]))
  choose_in_plan_menu(tab, "Save to a file")
  saved = tab.downloads()[0]
  choose_in_plan_menu(tab, "Clear the roster")
  choose_in_plan_menu(tab, "Open a file…")
  tab.add_file("bad.json", "application/json", saved.text().replace("2000", "-2000").bytes)
  tab.drop_files(css(".drop-zone"), ["bad.json"])
  wait(1s)
  expect tab.is_visible("That isn't a plan that this page saved, so nothing was changed.")
  expect row(tab, 0, 3) == "· · ·"
  tab.add_file(saved.name, "application/json", saved.body)
  tab.drop_files(css(".drop-zone"), [saved.name])
  wait(1s)
  expect row(tab, 0, 3) == "L OUT IN" and tab.count(css("dialog[open]")) == 0
}

test "a plan can be built from nothing, and the example brought back" {
  tab = open_tab("/")
  choose_in_plan_menu(tab, "Start an empty plan…")
  tab.type("Month", "April")
  tab.click("Save")
  expect tab.is_visible("Say where the depot is.")
  tab.type("Where the depot is", "Lille")
  tab.click("Save")
  expect tab.is_visible("April 2027 · Lille depot")
    and tab.texts(css("header dd")) == ["0 km", "0", "0 km"]
  tab.click("Go to the fleet")
  tab.click("Add a train")
  tab.type("Name", "TGV")
  tab.click("Save")
  tab.click("Roster")
  expect tab.count(css(".day")) == 30 and tab.is_visible("No problems")
  choose_in_plan_menu(tab, "Load the example…")
  tab.click("Load it")
  expect tab.is_visible("5 problems")
}

test "a plan that can't be carried on is left as it is, and the planner is told why" {
  tab = open_with(february([at_bay("T1", "FAR", km: 1_000_000_000)]))
  choose_in_plan_menu(tab, "Carry on into next month…")
  tab.click("Carry on")
  expect tab.is_visible(
    "A plan can't go past 2999, or a train past 1,000,000,000 km or 1,000,000 days since its C."
  )
  expect tab.is_visible("February 2027 · Hub depot") and tab.is_disabled("Undo")
}

test "a yes to carrying on from one month doesn't carry on from the next" {
  (tab, other) = (open_with(february([train("T1", "L")])), open_tab("/"))
  for it in [tab, other] { choose_in_plan_menu(it, "Carry on into next month…") }

  for it in [other, tab] { it.click("Carry on") }

  expect other.is_visible("March 2027 · Hub depot")
  expect tab.is_visible("Another tab has moved to March 2027, so nothing was carried on.")
}

test "a stay from last month survives a reload, an edit of its train, a file and a cleared roster" {
  var march = pair(km: 0)
  march.trains[1].bookings[30] = :c
  tab = open_with(march)
  choose_in_plan_menu(tab, "Carry on into next month…")
  tab.click("Carry on")
  tab.reload()
  expect tab.texts(css(".problem")) == ["2 trains need the depot's 1 road the night before Fri 2."]
  tab.click("Fleet")
  tab.click("Edit T2")
  tab.type("Name", "T9")
  tab.click("Save")
  tab.click("Roster")
  choose_in_plan_menu(tab, "Save to a file")
  saved = tab.downloads()[0]
  choose_in_plan_menu(tab, "Load the example…")
  tab.click("Load it")
  choose_in_plan_menu(tab, "Open a file…")
  tab.add_file(saved.name, "application/json", saved.body)
  tab.drop_files(css(".drop-zone"), [saved.name])
  wait(1s)
  choose_in_plan_menu(tab, "Clear the roster")
  tab.click(cell(1, 0))
  type_codes(tab, "l1")
  expect tab.texts(css(".problem"))[0] == "T9 is given L1 on Thu 1, but is held for its C."
}

test "clearing the roster erases the bookings too, and one Undo brings both back" {
  tab = open_with(example())
  tab.click(cell(0, 10))
  tab.click("Book C")
  choose_in_plan_menu(tab, "Clear the roster")
  cleared = pages.saved(tab) else panic("it's stored")
  expect cleared.trains.size == 10
  for it in cleared.trains {
    expect it.codes.all(code => code is none) and it.bookings.all(booked => booked is none)
  }

  tab.click("Undo")
  var booked = example()
  booked.trains[0].bookings[10] = :c
  expect pages.saved(tab) == booked
}
