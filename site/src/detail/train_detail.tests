import test_tabs { css }
import ../pages { cell, open_with }
import ../rules/fixtures { february, pair_with_slow_b, train }

with test_tabs

test "the selected day's counters, due dates and chart are those of its train" {
  tab = open_with(february([train("T1", ""), train("T2", "L L OUT IN", km: 500)]))
  tab.click(cell(1, 1))
  expect tab.texts(css(".detail header > *")) == ["T2 on Tue 2", "L, Hub to Hub, 2,000 km"]
  expect tab.texts(css(".used")) == [
    "4,500 of 5,000 km, 2 of 10 days",
    "4,500 of 20,000 km, 2 of 40 days",
    "4,500 of 60,000 km, 2 of 120 days",
  ]
  expect tab.texts(css(".falls-due"))
    == ["Due Wed 3 by distance", "Due Mar 13, 2027 by days", "Due Jun 1, 2027 by days"]
  expect tab.texts(css(".planned")) == ["Planned the night before Wed 3"]
  line = tab.attribute(css("li[data-level=a] polyline"), "points") else ""
  expect line.starts_with("0,90 10,50 10,50 20,10 20,100 30,80 30,80 40,60 ")
  tab.press("right")
  expect tab.is_visible(
    "The night before is spent at Hub, with its A done 500 km short of the limit."
  )
}

test "booking a heavy inspection resets the lighter ones, and a light one leaves the heavier" {
  tab = open_with(february([train("T1", "S S", km: 3000)]))
  tab.click(cell(0, 1))
  tab.click("Book B")
  expect tab.texts(css(".used span:first-child b")) == ["500", "500", "4,000"]
  expect tab.has_text(css(".detail"), "B done 16,500 km short")
  tab.click("Book A")
  expect tab.texts(css(".used span:first-child b")) == ["500", "4,000", "4,000"]
  tab.click("Book A")
  expect tab.texts(css(".used span:first-child b")) == ["4,000", "4,000", "4,000"]
}

test "nothing can be booked away from the depot, but a stranded booking can be canceled" {
  var plan = february([train("T1", "OUT IN")])
  plan.trains[0].bookings[1] = :b
  tab = open_with(plan)
  tab.click("T1 has an inspection booked the night before Tue 2, but spends it at Bay.")
  expect tab.is_disabled("Book A") and tab.count(css(".missed")) == 1
  tab.click("Book B")
  expect not tab.is_visible("Book B") and tab.count(css(".missed")) == 0
}

test "an inspection that comes too late says by how much, and has no deadline left to mark" {
  tab = open_with(february([train("T1", "OUT FAR FAR FAR IN")]))
  tab.click(cell(0, 4))
  expect tab.texts(css(".falls-due"))[0] == "Overdue"
    and tab.texts(css(".used .over")) == ["6,500 of 5,000 km"]
  tab.press("right")
  expect tab.is_visible(
    "The night before is spent at Hub, with its A done 1,500 km past the limit."
  )
  expect tab.count(css("#cell-0-5 .due")) == 0
}

test "a held day says when the train is back, once every stay is over, even if that's next month" {
  var plan = pair_with_slow_b(177)
  plan.trains[1].bookings[30] = :c
  tab = open_with(plan)
  tab.click(cell(1, 2))
  expect tab.texts(css(".stay")) == ["Held for its B, and back in service on Sat 6."]
  tab.click(cell(1, 5))
  expect tab.count(css(".stay")) == 0
  tab.click(cell(1, 30))
  expect tab.texts(css(".stay")) == ["Held for its C, and back in service on Apr 2, 2027."]
}
