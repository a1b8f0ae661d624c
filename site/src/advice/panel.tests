import test_tabs { css, open_tab, wait }
import ../pages { cell, open_sized, open_with, row, select, swap_with }
import ../rules/fixtures {
  at_bay, by_distance, crowded, february, pair, slow_example, thirty_trains, train,
}
import ../rules/plan { Train }
import ../rules/stay { Stay }
import ../rules/wear { DaysOut, Usage, Wear }

with test_tabs

test "an overfull night gets a swap and an early inspection, each with its waste" {
  tab = open_with(crowded())
  expect tab.texts(css(".problem"))[..2] == [
    "2 trains need the depot's 1 road the night before Tue 2.",
    "On Mon 1, no train runs OUT, IN, FAR.",
  ]
  expect tab.texts(css(".suggestion h3")) == ["Swap T1 and T2", "Inspect T2 1 night early"]
  expect tab.texts(css(".suggestion p")) == [
    "They meet at Hub, and trade duties on Tue 2.",
    "T1's A isn't needed that night.",
    "T2's A moves to the night before Mon 1, with 800 km unused in place of 300 km.",
  ]
  expect tab.texts(css(".figures b"))
    == ["Wastes 500 km less this month", "Wastes 500 km more this month"]
  expect tab.texts(css(".figures small")) == [
    "Trains that night: 2 → 1",
    "Overfull nights: 1 → 0",
    "Trains that night: 2 → 1",
    "Overfull nights: 1 → 0",
  ]
}

test "a preview changes the board but not the plan, and ends when the board is used" {
  tab = open_with(crowded())
  tab.click("Preview: Swap T1 and T2")
  expect row(tab, 0, 2) == "L S" and tab.texts(css(".bar")) == ["1"]
  expect tab.count(css(".changed")) == 2 and tab.is_disabled("Undo")
  tab.click(cell(1, 5))
  expect row(tab, 0, 2) == "L L" and tab.count(css(".changed")) == 0
}

test "a swap is applied as it was previewed, and Undo brings back the plan and not the preview" {
  tab = open_with(crowded())
  tab.click("Preview: Swap T1 and T2")
  tab.click("Apply: Swap T1 and T2")
  expect row(tab, 0, 2) == "L S" and row(tab, 1, 2) == "S L" and tab.count(css(".bar.over")) == 0
  tab.click("Undo")
  expect row(tab, 0, 2) == "L L" and tab.count(css(".bar.over")) == 1
}

test "an early inspection becomes a booking" {
  tab = open_with(crowded())
  tab.click("Apply: Inspect T2 1 night early")
  expect tab.texts(css("#cell-1-0 .by-hand")) == ["A"] and tab.texts(css(".bar")) == ["1", "1"]
}

test "an early inspection's card names its own night, and not the one that follows it" {
  // Each is away from Thu 4 until it falls due on Thu 11. Done on the 4th, it's next due on the
  // 14th.
  trip = "- - - OUT - - - - - IN"
  tab = open_with(february([train("T1", trip), train("T2", trip)]))
  expect tab.texts(css(".suggestion h3")) == ["Inspect T1 7 nights early"]
  expect tab.texts(css(".suggestion p"))
    == ["T1's A moves to the night before Thu 4, with 5,000 km unused in place of 3,000 km."]
}

test "a red bar chooses its night, and a problem with no remedy gets a hint" {
  tab = open_with(crowded())
  tab.click("On Mon 1, no train runs OUT, IN, FAR.")
  expect tab.has_text(css(".hint"), "Each duty needs exactly one train")
  tab.click("Relieve the night before Tue 2")
  expect tab.count(css(".suggestion")) == 2 and tab.count(css("#cell-0-1.current.crowded")) == 1
}

test "a double click applies only one suggestion" {
  tab = open_tab("/")
  tab.double_click(css(".suggestion:first-child .choices button:last-child"))
  tab.click("Undo")
  expect tab.is_disabled("Undo") and tab.is_visible("5 problems")
}

test "the example's problems are all mended in one step" {
  tab = open_tab("/")
  tab.click("Apply the best for each")
  wait(1s)
  expect tab.is_visible("No problems")
    and tab.count(css(".bar.over, .tile.fault, .mark.short")) == 0
  expect tab.is_visible("Made 4 changes. Wastes 790 km less this month.")
  tab.click("Undo")
  expect tab.is_visible("5 problems")
}

test "a duty that would cross a limit is flagged, and a swap keeps the train within it" {
  tab = open_tab("/")

  // HS02 starts at 6,240 km, and N1 adds 1,360. That leaves 400 of its 8,000.
  expect tab.texts(css(".problem"))[0] == "HS02 would cross its A limit 400 km into M1 on Tue 2."
  tab.click("Apply: Swap HS02 and HS05")
  expect row(tab, 1, 5) == "M2 R1 N1 M1 R1" and row(tab, 4, 5) == "N1 M1 R2 M2 R2"
  expect tab.count(css(".tile.fault, .mark.short")) == 0
}

test "a change that's made while every suggestion is being applied isn't overwritten" {
  tab = open_tab("/")
  tab.click("Apply the best for each")
  tab.click(css(".palette button", text: "Spare"))
  wait(1s)
  expect tab.is_visible("The plan changed meanwhile, so no suggestion was applied.")
  expect row(tab, 0, 2) == "· N1" and row(tab, 1, 2) == "N1 M1"
}

test "nor is a change that another tab makes meanwhile" {
  (tab, other) = (open_tab("/"), open_tab("/"))
  tab.click("Apply the best for each")
  other.click(css(".palette button", text: "Spare"))
  wait(1s)
  expect tab.is_visible("The plan changed meanwhile, so no suggestion was applied.")
  for it in [tab, other] { expect row(it, 0, 2) == "· N1" and row(it, 1, 2) == "N1 M1" }
}

test "when nothing helps, applying the best for each says so and leaves the plan alone" {
  tab = open_with(february([at_bay("T1", "IN", km: 4900)]))
  tab.click("Apply the best for each")
  wait(1s)
  expect tab.is_visible("No swap or early inspection helps with these.")
  expect tab.is_disabled("Undo") and row(tab, 0, 2) == "IN ·"
}

test "when only some problems can be mended, the planner is told that some are left" {
  var plan = crowded()
  plan.trains.push(at_bay("T3", "IN", km: 4900))
  tab = open_with(plan)
  expect tab.has_text(css(".hint"), "No swap was found that keeps this train within its limit.")
  tab.click("Apply the best for each")
  wait(1s)
  expect tab.has_text(css("body"), "this month. Some problems are left.")
  expect tab.texts(css(".problem"))[0] == "T3 would cross its A limit 100 km into IN on Mon 1."
  expect tab.count(css(".bar.over")) == 0
}

test "a flag names the level that's passed, and whether by distance or by days" {
  (near_b, at_c) = (Usage { km: 19_600 }, Usage { days: 120 })
  away = at_bay("T1", "IN")
  tab = open_with(february([
    Train { ..away, wear: Wear { b: near_b, c: near_b } },
    Train { ..away, name: "T2", wear: Wear { c: at_c } },
    Train { ..away, name: "T3", wear: Wear { c: Usage { km: 60_001 } } },
  ]))
  expect tab.texts(css(".problem"))[..3] == [
    "T1 would cross its B limit 400 km into IN on Mon 1.",
    "T2 would be past its C limit in days on Mon 1.",
    "T3 would already be past its C limit on Mon 1.",
  ]
}

test "with 2 days for a C, the example has four clashes and another overfull night" {
  tab = open_tab("/")
  before = tab.texts(css(".problem"))
  tab.click("Limits")
  tab.type("C days out of service", "2")
  tab.click("Save")
  tab.click("Roster")
  expect tab.is_visible("10 problems")
  expect tab.texts(css(".problem")).filter(text => not before.has(text)) == [
    "HS01 is given R2 on Sun 14, but is held for its C.",
    "HS01 is given M2 on Mon 15, but is held for its C.",
    "HS04 is given R1 on Tue 23, but is held for its C.",
    "HS04 is given N1 on Wed 24, but is held for its C.",
    "3 trains need the depot's 2 roads the night before Tue 16.",
  ]
}

test "applying the best for each leaves the slow example with nothing wrong with any train" {
  tab = open_with(slow_example())
  tab.click("Apply the best for each")
  wait(2s)
  expect tab.has_text(css("body"), "Made ") and tab.count(css(".tile.fault, .mark.short")) == 0
}

test "a clash's card says how the train is released, and how many clashes are left" {
  tab = open_with(pair())
  expect tab.texts(css(".problem")) == [
    "T1 is given L1 on Fri 5, but is held for its C.",
    "T1 is given L1 on Sat 6, but is held for its C.",
    "2 trains need the depot's 1 road the night before Sun 21.",
  ]
  expect tab.texts(css(".suggestion p")) == [
    "They meet at Milan, and trade duties from Fri 5 to Sun 7.",
    "T1 is then spare on Fri 5.",
    "T1's C moves to the night before Sat 6, with 0 km unused in place of 0 km.",
  ]

  // T2's first A then comes after 3,000 km, and not after none.
  expect tab.texts(css(".figures > *"))
    == ["Wastes 3,000 km less this month", "Clashes: 2 → 0", "Overfull nights: 1 → 0"]
  tab.click("Apply the best for each")
  wait(1s)
  expect tab.is_visible("No problems")
}

test "of swaps that waste the same, the card has the shortest, and says what isn't needed" {
  tab = open_with(pair(km: 100_000))
  tab.click("T1 is given L1 on Mon 29, but is held for its C.")
  expect tab.texts(css(".suggestion :is(p, b)")) == [
    "They meet at Milan, and trade duties from Thu 25 to Wed 31.",
    "T1 is then spare on Mon 29.",
    "T1's C isn't needed the night before Mon 29.",
    "Wastes 6,000 km less this month",
  ]
  for first in [22, 23] {
    select(tab, 0, first, 30)
    swap_with(tab, "T2")
    expect tab.texts(css("#chosen-swap b")) == ["Wastes 6,000 km less this month"]
  }
}

test "a clash's card says where an early inspection goes" {
  tab = open_with(pair(released: [1, 2], km: 126_000))
  expect tab.is_visible("Inspect T1 3 nights early")
    and tab.is_visible("T1 is then in service on Fri 5.")
  expect tab.is_visible(
    "T1's C moves to the night before Tue 2, with 1,000 km unused in place of 0 km."
  )
}

test "an overfull night's card names a stay that began before it, and choosing it finds that train" {
  var plan = by_distance([train("T1", ""), train("T2", "")])
  plan.limits.days_out = DaysOut { c: 2 }
  (plan.trains[0].bookings[1], plan.trains[1].bookings[3]) = (:c, :c)
  tab = open_with(plan)
  tab.click("Relieve the night before Thu 4")
  expect tab.count(css("#cell-0-3.current")) == 1
  expect tab.texts(css(".suggestion p"))
    == ["T1's C moves to the night before Mon 1, with 90,000 km unused in place of 90,000 km."]
}

test "a card for an overrun shows the clash that it makes, which may have no remedy" {
  tab = open_with(by_distance([
    at_bay("T1", "FAR", km: 4000),
    Train { ..at_bay("T2", ""), stay: Stay { a: 2 } },
  ]))
  expect tab.is_visible("Clashes: 0 → 1")
  tab.click("Apply: Swap T1 and T2")
  expect tab.texts(css(".problem"))[0] == "T2 is given FAR on Mon 1, but is held for its A."
  expect tab.has_text(css(".hint"), "No swap or early inspection was found that clears this clash.")
}

test "choosing a problem scrolls its day clear of the names, the dates and the depot's row" {
  var plan = thirty_trains()
  plan.trains[24].codes[27] = "ZZ"
  tab = open_sized(plan, width: 1024, height: 700)
  tab.click("HS25 is given ZZ on Sun 28, but no duty has that code.")
  (day, box) = (tab.bounding_box(cell(24, 27)), tab.bounding_box(css("#days")))
  (corner, depot) = (tab.bounding_box(css("thead .name")), tab.bounding_box(css("tfoot")))
  expect corner.x + corner.width <= day.x and day.x + day.width <= box.x + box.width
  expect corner.y + corner.height <= day.y and day.y + day.height <= depot.y
  expect tab.texts(css(".detail h2")) == ["HS25 on Sun 28"]
}
