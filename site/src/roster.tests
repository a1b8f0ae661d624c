import test_tabs { css }
import ./pages { open_with, row }
import ./rules/fixtures { february, train }

with test_tabs

test "a pattern can be entered and repeated with the buttons alone" {
  tab = open_with(february([train("T1", "S S S")]))
  for duty in ["OUT", "Spare", "IN"] { tab.click(css(".palette button", text: duty)) }

  expect row(tab, 0, 4) == "OUT · IN ·"
  tab.click(css(".palette button", text: "L"))
  tab.press("left")
  tab.click("Repeat to month's end")
  expect row(tab, 0, 28) == "OUT · IN" + " L".repeat(25)
}

test "the small print shows the distance since any level, or the night's place" {
  tab = open_with(february([train("T1", "L OUT - IN", km: 2500)]))
  expect tab.texts(css(".tile small"))[..4] == ["4.5k", "1.0k", "1.0k", "2.0k"]
  tab.click("km since B")
  expect tab.texts(css(".tile small"))[..4] == ["4.5k", "5.5k", "5.5k", "6.5k"]
  tab.click("Night stop")
  expect tab.texts(css(".tile small"))[..4] == ["Hub", "Bay", "Bay", "Hub"]
}

test "the totals add up the fleet's distance, inspections and waste" {
  tab = open_with(february([train("T1", "L L L", km: 2500), train("T2", "S L S", km: 4200)]))

  // Each is inspected on nights 1, 11 and 21: 500 + 1,000 + 5,000 and 300 + 2,500 + 5,000 km.
  expect tab.texts(css("header dd")) == ["9,000 km", "6", "14,300 km"]
}
