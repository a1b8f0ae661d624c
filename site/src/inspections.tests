import test_tabs { BrowserTab, css, role }
import ./pages { open_with, table_rows }
import ./rules/fixtures { february, pair_with_slow_b, train }

with test_tabs

fn open_inspections() -> BrowserTab {
  var plan = february([train("T1", "L L L", km: 2500), train("T2", "S")])
  plan.trains[1].bookings[9] = :b
  tab = open_with(plan)
  tab.click(role(:tab, "Inspections"))
  tab
}

test "every inspection is listed by its night, with its waste and its deadline" {
  tab = open_inspections()
  expect table_rows(tab) == [
    "Tue 2 | T1 | A Running check | 4,500 | 500 | Tue 2 by distance | Tue 2",
    "Wed 10 | T2 | B Service exam, booked by hand | 500 | 19,500 | Mar 13, 2027 by days | Wed 10",
    "Fri 12 | T1 | A Running check | 4,000 | 1,000 | Fri 12 by days | Fri 12",
    "Sat 20 | T2 | A Running check | 0 | 5,000 | Sat 20 by days | Sat 20",
    "Mon 22 | T1 | A Running check | 0 | 5,000 | Mon 22 by days | Mon 22",
  ]
  expect tab.texts(css(".sum")) == ["5 inspections, wasting 31,000 km"]
}

test "the list can be downloaded for a spreadsheet" {
  tab = open_inspections()
  tab.click("Download as CSV")
  file = tab.downloads()[0]
  lines = file.text().replace("\"", "").lines().map(line => "{line}")
  expect file.name == "inspections-2027-02.csv" and lines.size == 6
  expect lines[2] == "2027-02-10,T2,B,500,19500,Mar 13, 2027 by days,2027-02-10"
}

test "the total and the download follow the filter" {
  tab = open_inspections()
  tab.click("Filter by Train")
  tab.click(role(:checkbox, "T2"))
  tab.press("escape")
  expect tab.texts(css(".sum")) == ["2 inspections, wasting 24,500 km"]
  tab.click("Download as CSV")
  expect tab.downloads()[0].text().lines().size == 3
}

test "each inspection is listed once, with the day after its own held days" {
  var plan = pair_with_slow_b(177)
  plan.trains[1].bookings[30] = :c
  tab = open_with(plan)
  tab.click(role(:tab, "Inspections"))
  rows = table_rows(tab).filter(text => not text.contains("Running check"))
  expect rows.map(text => "{text.cut_last('|').1 else ""}") == [" Fri 5", " Sat 6", " Apr 2, 2027"]
  tab.click("Download as CSV")
  lines = tab.downloads()[0].text().replace("\"", "").lines().map(line => "{line}")
  expect lines[0].ends_with(",Falls due,Back in service")
  expect lines[2] == "2027-03-04,T2,C,0,128000,Thu 4 by days,2027-03-06"
}
