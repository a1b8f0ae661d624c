import test_tabs { css, open_tab }
import ../pages { open_with }
import ../rules/fixtures { february, train }

with test_tabs

test "new limits and roads move the inspections, and the form follows an Undo" {
  tab = open_with(february([train("T1", ""), train("T2", "")]))
  tab.click("Limits")
  tab.type("A days", "0")
  tab.click("Save")
  expect tab.is_visible("For A's days, give a whole number from 1 to 99,999.")
  tab.type("A days", "7")
  tab.type("Roads, or trains a night", "0")
  tab.click("Save")
  expect tab.is_visible("The depot has to have from 1 to 99 roads.")
  tab.type("Roads, or trains a night", "2")
  tab.click("Save")
  tab.click("Roster")
  expect tab.texts(css(".bar")) == ["2", "2", "2"] and tab.count(css(".bar.over")) == 0
  tab.click("Limits")
  tab.click("Undo")
  expect tab.value("A days") == "10"
}

test "days out of service are whole numbers from 0 to 14" {
  tab = open_tab("/")
  tab.click("Limits")
  expect ["A", "B", "C"].all(letter => tab.value("{letter} days out of service") == "0")
  tab.type("C days out of service", each("15", "-1", "1.5", ""))
  tab.click("Save")
  expect tab.is_visible("For C's days out of service, give a whole number from 0 to 14.")
  expect tab.is_disabled("Undo")
}

test "a heavier level can't have fewer days out of service than a lighter one" {
  tab = open_tab("/")
  tab.click("Limits")
  tab.type("B days out of service", "3")
  tab.type("C days out of service", "2")
  tab.click("Save")
  expect tab.is_visible("C includes B, so it can't have fewer days out of service than B.")
  expect tab.is_disabled("Undo")
  tab.type("C days out of service", "14")
  tab.click("Save")
  tab.reload()
  tab.click("Limits")
  expect ["A", "B", "C"].map(letter => tab.value("{letter} days out of service"))
    == ["0", "3", "14"]
}

test "on a phone, the limits show six digits of distance and four of days in full" {
  tab = open_tab("/")
  tab.resize(390, 800)
  tab.click("Limits")
  expect tab.value("C km") == "128000" and tab.value("C days") == "180"
  expect not tab.overflows_horizontally(css("input"))
  tab.type("C km", "888888")
  tab.type("C days", "8888")
  expect not tab.overflows_horizontally(css("input, html"))
}
