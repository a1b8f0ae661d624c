import test_tabs { css }
import ../pages { open_with }
import ../rules/fixtures { february, train }

with test_tabs

test "new limits and roads move the inspections, and the form follows an Undo" {
  tab = open_with(february([train("T1", ""), train("T2", "")]))
  tab.click("Limits")
  tab.type("A days", "0")
  tab.click("Save")
  expect tab.is_visible("For A's days, give a whole number from 1 to 99,999.")
  tab.type("A days", "7")
  tab.type("Roads, or trains a night", "0")
  tab.click("Save")
  expect tab.is_visible("The depot has to have from 1 to 99 roads.")
  tab.type("Roads, or trains a night", "2")
  tab.click("Save")
  tab.click("Roster")
  expect tab.texts(css(".bar")) == ["2", "2", "2"] and tab.count(css(".bar.over")) == 0
  tab.click("Limits")
  tab.click("Undo")
  expect tab.value("A days") == "10"
}
