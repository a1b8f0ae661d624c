import test_tabs { BrowserTab, css, role }
import ../pages { open_with, row, table_rows }
import ../rules/fixtures { february, train }

with test_tabs

fn open_duties() -> BrowserTab {
  tab = open_with(february([train("T1", "L L OUT IN NEW"), train("T2", "S L")]))
  tab.click("Duties")
  tab
}

test "the duties are listed with the days on which they have exactly one train" {
  expect table_rows(open_duties())[..3] == [
    "L | Hub | Hub | 2,000 | 1 of 28",
    "S | Hub | Hub | 500 | 1 of 28",
    "OUT | Hub | Bay | 1,000 | 1 of 28",
  ]
}

test "a half-filled form says what's missing, and a new duty counts where it was already typed" {
  tab = open_duties()
  tab.click("Add a duty")
  tab.click("Save")
  expect tab.texts(role(:alert)).has("A code has 1 to 4 letters and digits.")
  tab.type("Code", "s")
  tab.click("Save")
  expect tab.is_visible("The distance has to be from 0 to 9,999 km.")
  tab.type("Distance in km", "321")
  tab.click("Save")
  expect tab.is_visible("Another duty has that code.")
  tab.type("Ends at", " bay ")
  tab.type("Code", "new")
  tab.click("Save")
  expect table_rows(tab)[5] == "NEW | Hub | Bay | 321 | 1 of 28"
  tab.click("Roster")
  expect tab.texts(css("tbody .total")) == ["6,321", "2,500"]
}

test "the roster follows a duty that's renamed or removed" {
  tab = open_duties()
  tab.click("Edit L")
  tab.type("Code", "LONG")
  tab.click("Save")
  tab.click("Remove S")
  expect table_rows(tab)[..2].map(text => text.first_bytes(4)) == ["LONG", "OUT "]
  tab.click("Roster")
  expect row(tab, 0, 3) == "LONG LONG OUT" and row(tab, 1, 2) == "· LONG"
}

test "a form that's canceled changes nothing, and one for a duty that has gone says so" {
  tab = open_duties()
  tab.click("Edit L")
  tab.type("Distance in km", "1")
  tab.click("Cancel")
  expect tab.is_disabled("Undo")
  tab.click("Edit L")
  expect tab.value("Distance in km") == "2000"
  open_duties().click("Remove L")
  tab.click("Save")
  expect tab.is_visible("This has been changed or removed in another tab.")
}

test "a form doesn't put back a distance that another tab has changed since it was opened" {
  (tab, other) = (open_duties(), open_duties())
  for it in [tab, other] { it.click("Edit L") }

  other.type("Distance in km", "2400")
  other.click("Save")
  tab.type("Code", "LONG")
  tab.click("Save")
  expect table_rows(other)[0].starts_with("L | Hub | Hub | 2,400")
  expect tab.is_visible("This has been changed or removed in another tab.")
}
