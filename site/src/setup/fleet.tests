import test_tabs { BrowserTab, css, in_row, open_tab }
import ../pages { cell, choose_in_plan_menu, open_with, row, table_rows }
import ../rules/fixtures { february, train }

with test_tabs

fn open_fleet() -> BrowserTab {
  tab = open_with(february([train("T1", "S ".repeat(28), km: 4000), train("T2", "L")]))
  tab.click("Fleet")
  tab
}

test "the fleet shows when every level falls due, and why" {
  // T1 runs 500 km a day: 1,000 km are left of A, 16,000 of B and 56,000 of C.
  expect table_rows(open_fleet()) == [
    "T1 | Hub | Wed 3 by distance | about Mar 5, 2027 by distance | about May 24, 2027 by distance | 14,000 | 0",
    "T2 | Hub | Thu 11 by days | Mar 13, 2027 by days | Jun 1, 2027 by days | 2,000 | 8,000",
  ]
}

test "a train that's inspected on the eve of the month is shown as due on its first day" {
  tab = open_with(february([train("T1", "L", km: 59_000)]))
  tab.click("Fleet")
  expect table_rows(tab)[0]
    .starts_with("T1 | Hub | Mon 1 by distance | Mon 1 by distance | Mon 1 by distance |")
}

test "a new train needs a name of its own, and readings that are nested" {
  tab = open_fleet()
  tab.click("Add a train")
  tab.click("Save")
  expect tab.is_visible("Give the train a name.")
  tab.type("Name", "t1")
  tab.click("Save")
  expect tab.is_visible("Another train has that name.")
  tab.type("Name", "T3")
  tab.type("A days", "4")
  tab.click("Save")
  expect tab.is_visible("B includes A, so neither of its figures can be less than A's.")
  tab.type("B days", "38")
  tab.type("C days", "")
  tab.click("Save")
  expect tab.is_visible("For C's days, give a whole number from 0 to 99,999.")
  tab.type("C days", "100")
  tab.click("Save")
  expect table_rows(tab)[2]
    .starts_with("T3 | Hub | Sun 7 by days | Wed 3 by days | Sun 21 by days | 0")
}

test "a train that's changed keeps its duties, and one that's removed can be brought back" {
  tab = open_fleet()
  tab.click("Edit T2")
  tab.type("Begins the month at", "Bay")
  tab.type("Name", "T9")
  tab.click("Save")
  tab.click("Remove T1")
  tab.click("Roster")
  expect row(tab, 0, 2) == "L ·"
  expect tab.is_visible("T9 stands at Bay on Mon 1, but L starts from Hub.")
  tab.click("Undo")
  expect tab.count(css(".board tbody tr")) == 2
}

test "a form that was opened before the month was carried on doesn't put the counters back" {
  tab = open_fleet()
  tab.click("Edit T2")
  other = open_tab("/")
  choose_in_plan_menu(other, "Carry on into next month…")
  other.click("Carry on")
  tab.type("Name", "T9")
  tab.click("Save")
  other.click(cell(1, 0))
  expect other.texts(css(".used"))[2] == "4,000 of 60,000 km, 29 of 120 days"
  expect tab.is_visible("This has been changed or removed in another tab.")
}

test "of a file's two trains that share a name, the one that's edited is changed" {
  tab = open_with(february([train("T1", "S", km: 100), train("T1", "L", km: 4000)]))
  tab.click("Fleet")
  tab.click(in_row("2,000", "Edit T1"))
  tab.type("Name", "T2")
  tab.click("Save")
  tab.click("Roster")
  expect tab.texts(css(".detail h2, .used span:first-child b"))[..2] == ["T1 on Mon 1", "600"]
}

test "a form can still be saved after another tab has given its train other duties" {
  tab = open_fleet()
  tab.click("Edit T2")
  _ = open_with(february([train("T2", "S S")]))
  tab.type("Name", "T9")
  tab.click("Save")
  tab.click("Roster")
  expect row(tab, 0, 2) == "S S" and tab.is_visible("T9 on Mon 1")
}

test "a train's form shows six digits of distance and four of days in full, on a phone too" {
  tab = open_tab("/")
  tab.resize(each(390, 1200), 800)
  tab.click("Fleet")
  tab.click("Edit HS07")
  expect tab.value("C km") == "88100" and tab.value("C days") == "114"
  expect not tab.overflows_horizontally(css("dialog input"))
  tab.type("C km", "888888")
  tab.type("C days", "8888")
  expect not tab.overflows_horizontally(css("dialog input, dialog, html"))
}
