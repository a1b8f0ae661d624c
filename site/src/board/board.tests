import test_tabs { css }
import ../pages { cell, open_sized, open_with, row }
import ../rules/fixtures { february, pair, pair_with_slow_b, slow_example, train }
import ../rules/wear { Level }

with test_tabs

test "the board shows each duty, the distance so far, and the month's total" {
  tab = open_with(february([train("T1", "L OUT - IN S", km: 700), train("T2", "S")]))
  expect row(tab, 0, 6) == "L OUT · IN S ·"
  expect tab.texts(css("tbody .tile small"))[..5] == ["2.7k", "3.7k", "3.7k", "4.7k", "0.5k"]
  expect tab.texts(css("tbody .total")) == ["4,500", "500"]
  expect tab.count(css("thead th")) == 28 + 2
  expect tab.name_of(cell(0, 2)) == "T1, Wed 3: spare at Bay."
  expect tab.name_of(cell(0, 4))
    == "T1, Fri 5: S, Hub to Hub, 500 km. Running check the night before."
}

test "an inspection is drawn on its night, and a corner marks the duty that would have crossed" {
  tab = open_with(february([train("T1", "S OUT FAR IN", km: 2500)]))
  expect tab.texts(css("#cell-0-1 .level-badge")) == ["A"]
  expect tab.count(css("#cell-0-2 .due")) == 1
  expect tab.count(css("#cell-0-1 .due, #cell-0-3 .due, #cell-0-2 .level-badge")) == 0
  expect tab.attribute(css("#cell-0-2 .gauge"), "style")?.contains("50%") == true
}

test "an inspection is marked as booked by hand only if its own level was" {
  var plan = february([train("T1", "L", km: 19_000)])
  booked = each(Level.a, Level.b, Level.c)
  plan.trains[0].bookings[0] = booked
  tab = open_with(plan)

  // A B is due that night, whatever is booked.
  expect tab.texts(css("#cell-0-0 .level-badge")) == [if booked is :c { "C" } else { "B" }]
  expect tab.count(css("#cell-0-0 .by-hand")) == Int(booked is not :a)
}

test "a duty that would cross a limit is hatched from that point on" {
  tab = open_with(february([train("T1", "OUT FAR FAR FAR IN")]))
  expect tab.count(css(".tile.fault")) == 2
  expect tab.attribute(css("#cell-0-3 .beyond"), "style")?.contains("66%") == true
  expect tab.name_of(cell(0, 3)).ends_with("T1 would cross its A limit 1,000 km into FAR on Thu 4.")
}

test "the depot's bars count the inspections, and the cover row counts the gaps" {
  tab = open_with(february([
    train("T1", "L L", km: 2500),
    train("T2", "S L", km: 4200),
    train("T3", ""),
  ]))
  expect tab.texts(css(".bar")) == ["2", "1", "2", "1", "2"]
  expect tab.count(css(".bar.over")) == 3
  expect tab.name_of(css(".depot td:nth-child(4)")) == "Night before Tue 2: 2 inspections"
  expect tab.texts(css(".mark"))[..3] == ["−3", "−4+1", "−5"]
}

test "a day is tinted by where it ends, and its gauge goes by days when those are nearer" {
  tab = open_with(february([train("T1", "OUT - IN")]))
  expect [0, 1, 2].map(day => tab.attribute(css("#cell-0-{day} .tile"), "data-place") else "")
    == ["1", "1", "0"]
  expect tab.attribute(css("#cell-0-6 .gauge"), "style")?.contains("70%") == true
}

test "the month's totals count an inspection once, however many nights it takes" {
  expect open_with(slow_example()).texts(css("header dd")) == ["310,620 km", "45", "48,050 km"]
}

test "a stay is a band across its held days, in the color of the heaviest level that holds it" {
  tab = open_with(pair_with_slow_b(177))
  expect tab.count(css(".band")) == 3
  expect [2, 3, 4].map(day => tab.attribute(css("#cell-1-{day} .band"), "data-level") else "")
    == ["b", "c", "c"]
  expect tab.name_of(cell(1, 4))
    == "T2, Fri 5: spare at Milan. Held for its C, and back in service on Sat 6."
}

test "a clash is marked on its day, and the legend and the help explain the marks" {
  tab = open_with(pair(released: [4]))
  expect tab.count(css(".band")) == 2 and tab.count(css(".clash")) == 1
  expect tab.count(css("#cell-0-5 .clash, #cell-0-5 .fault")) == 2
  expect tab.name_of(cell(0, 4)).ends_with("back in service on Sun 7.")
  expect tab.name_of(cell(0, 5)).ends_with("T1 is given L1 on Sat 6, but is held for its C.")
  expect tab.has_text(css(".legend"), "Held") and tab.has_text(css(".legend"), "Clash")
  tab.click("How it works")
  expect tab.has_text(css("dialog"), "a band in its level's color")
    and tab.has_text(css("dialog"), "is a clash")
}

test "a board that scrolls is drawn at the sizes that a jump to a day goes by" {
  tab = open_sized(february([train("T1", "L"), train("T2", "")]), width: 800)
  (first, next) = (tab.bounding_box(cell(0, 0)), tab.bounding_box(cell(1, 1)))
  expect (next.x - first.x, next.y - first.y) == (34.0, 38.0)
  expect tab.bounding_box(css("#board")).width == 150.0 + 28.0 * 34.0
}
