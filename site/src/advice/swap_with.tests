import json
import test_tabs { BrowserTab, css, open_tab, role, wait }
import ../pages { cell, open_with, row, saved, select, swap_with }
import ../rules/fixtures { at_bay, february, march, pair, train }
import ../rules/plan { Plan, Train }
import ../rules/stay { Stay }
import ../rules/wear { Usage, Wear }

with test_tabs

// The page's own suggestion may have the same name.
fn press_on_card(tab: BrowserTab, button: Str) {
  tab.click(css("#chosen-swap button", text: button))
}

fn card(tab: BrowserTab) -> List<Text> {
  tab.texts(css("#chosen-swap .suggestion :is(h3, p, b, small)"))
}

fn refusal(tab: BrowserTab) -> Text { tab.texts(css(".refusal")).join(" ") }

// The number of inspections, and the waste.
fn totals(tab: BrowserTab) -> List<Text> { tab.texts(css("header dd"))[1..] }

test "in the example, a chosen swap's figures are the page's once it's applied, until one Undo" {
  tab = open_tab("/")
  select(tab, 0, 0, 4)
  swap_with(tab, "HS06")
  expect card(tab) == [
    "Swap HS01 and HS06",
    "They meet at Milan, and trade duties from Mon 1 to Fri 5.",
    "Wastes 4,380 km more this month",
    "Overfull nights: 4 → 3",
  ]
  expect tab.is_disabled("Undo")
  press_on_card(tab, "Apply")
  expect row(tab, 0, 6) == "V1 M3 T1 M4 · R1" and row(tab, 5, 6) == "R1 N1 M1 R2 M2 V1"
  expect totals(tab) == ["46", "52,430 km"] and tab.count(css(".bar.over")) == 3
  expect card(tab).is_empty() and refusal(tab) == ""
  tab.click("Undo")
  expect totals(tab) == ["45", "48,050 km"] and tab.is_disabled("Undo") and card(tab).is_empty()
}

test "a train is released from either side, and a preview saves nothing" {
  (index, other) = each((0, "T2"), (1, "T1"))
  tab = open_with(pair())
  select(tab, index, 4, 5)
  swap_with(tab, other)
  expect card(tab)[2..]
    == ["Wastes 2,000 km less this month", "Clashes: 2 → 0", "Overfull nights: 1 → 1"]
  press_on_card(tab, "Preview")
  expect row(tab, 1, 7) == "· · · · L1 L1 ·" and tab.count(css(".changed")) == 4
  tab.reload()
  expect row(tab, 1, 7) == "· · · · · · ·" and saved(tab) == pair()
  select(tab, index, 4, 5)
  swap_with(tab, other)
  press_on_card(tab, "Apply")
  expect saved(tab) == pair(released: [4, 5])
  expect tab.texts(css(".problem")) == ["2 trains need the depot's 1 road the night before Wed 31."]
}

test "a swap is shown with no problem to ease, and goes when another day is selected" {
  tab = open_with(pair(released: [4, 5, 6]))
  select(tab, 0, 6, 6)
  swap_with(tab, "T2")
  expect tab.is_visible("No problems") and tab.is_visible("Suggestions")
  expect card(tab)[1..] == [
    "They meet at Milan, and trade duties on Sun 7.",
    "Wastes 1,000 km more this month",
    "Overfull nights: 0 → 1",
  ]
  tab.click(cell(0, 7))
  expect card(tab).is_empty() and not tab.is_visible("Suggestions")
  tab.click(cell(0, 6))
  expect card(tab).is_empty()
}

test "a swap may last to the month's end" {
  tab = open_with(pair(released: [4, 5, 6]))
  select(tab, 0, 24, 30)
  swap_with(tab, "T2")
  expect card(tab).has("Wastes 6,000 km less this month")
  press_on_card(tab, "Apply")
  expect totals(tab) == ["6", "15,000 km"] and tab.is_visible("No problems")
}

test "a booking stays with its own train" {
  var plan = pair(), swapped = pair(released: [4, 5, 6])
  (plan.trains[1].bookings[6], swapped.trains[1].bookings[6]) = (:a, :a)
  tab = open_with(plan)
  select(tab, 0, 4, 6)
  swap_with(tab, "T2")
  expect card(tab).has("Wastes 3,000 km less this month")
  press_on_card(tab, "Apply")
  expect saved(tab) == swapped and tab.texts(css("#cell-1-6 .by-hand")) == ["A"]
  expect tab.texts(css("#cell-0-5 .level-badge")) == ["C"]
  expect tab.texts(css(".problem")) == ["2 trains need the depot's 1 road the night before Sun 7."]
}

test "the other trains are listed, and one with the same duties gets no card" {
  var plan = pair()
  plan.trains.push(Train { ..plan.trains[1], name: "T3" })
  tab = open_with(plan)
  select(tab, 1, 0, 0)
  tab.click("Swap with")
  expect tab.texts(role(:menuitem)) == ["T1", "T3"]
  tab.click(role(:menuitem, "T3"))
  expect card(tab).is_empty() and refusal(tab) == "T2 and T3 have the same duties on that day."
  select(tab, 1, 0, 1)
  expect refusal(tab) == ""
  swap_with(tab, "T3")
  expect refusal(tab) == "T2 and T3 have the same duties on those days."
  select(tab, 1, 0, 0)
  tab.press("shift+up")
  expect tab.is_disabled("Swap with")
}

test "a lone train has none to swap with" {
  expect open_with(february([train("T1", "L")])).is_disabled("Swap with")
}

test "the page's own suggestions stay as they are, and the chosen card takes nothing from them" {
  tab = open_tab("/")
  tab.click("Relieve the night before Thu 4")
  select(tab, 0, 0, 4)
  own = tab.texts(css(".suggestion"))
  swap_with(tab, "HS06")
  expect own.size == 3 and tab.texts(css(".suggestion"))[1..] == own
  expect card(tab).size == 4
  tab.click("Apply the best for each")
  wait(1s)
  expect tab.is_visible("Made 4 changes. Wastes 790 km less this month.") and card(tab).is_empty()
}

test "the card or the reason goes, with its preview, at a change or when a problem is chosen" {
  tab = open_with(pair())
  select(tab, 0, 4, 4)
  swap_with(tab, "T2")
  if each(true, false) {
    press_on_card(tab, "Preview")
    expect row(tab, 1, 5) == "· · · · L1"
  } else {
    tab.click(css(".palette button", text: "Spare"))
    select(tab, 0, 4, 4)
    swap_with(tab, "T2")
    expect refusal(tab) != ""
  }

  // With the card, that problem is on the selected day, so the selection stays as it is.
  tab.click(each(css(".problem[aria-current=true]"), "Book A"))
  expect tab.count(css("#chosen-swap")) == 0 and row(tab, 1, 5) == "· · · · ·"
}

test "choosing another train replaces the card and its preview" {
  tab = open_with(february([train("T1", "L"), train("T2", "S"), train("T3", "")]))
  swap_with(tab, "T2")
  press_on_card(tab, "Preview")
  swap_with(tab, "T3")
  expect card(tab)[0] == "Swap T1 and T3" and row(tab, 0, 1) == "L"
  swap_with(tab, "T2")
  expect card(tab)[0] == "Swap T1 and T2" and row(tab, 0, 1) == "L"
}

test "another tab's change takes the card away, even if it removes the chosen train" {
  tab = open_with(pair())
  swap_with(tab, "T2")
  press_on_card(tab, "Preview")
  tab.store(:local, "plan", json.encode(february([train("T1", "S")])))
  expect card(tab).is_empty() and row(tab, 0, 1) == "S" and tab.is_visible("Suggestions")
}

test "a card in a tab that slept through another tab's work doesn't save over it" {
  tab = open_with(pair())
  swap_with(tab, "T2")
  tab.store(:local, "plan", json.encode(pair(km: 0)), is_heard: false)
  press_on_card(tab, "Apply")
  expect tab.is_visible("Another tab had changed the plan, so this change wasn't made.")
  expect saved(tab) == pair(km: 0) and card(tab).is_empty()
}

test "a double click applies the chosen swap, and not the suggestion that takes its place" {
  tab = open_tab("/")
  select(tab, 0, 0, 4)
  swap_with(tab, "HS06")
  tab.double_click(css("#chosen-swap button", text: "Apply"))
  expect totals(tab) == ["46", "52,430 km"]
}

// What the panel says when T1 and T2 are to swap these days.
fn refusal_in(plan: Plan, first: Int, last: Int) -> Text {
  tab = open_with(plan)
  select(tab, 0, first, last)
  swap_with(tab, "T2")
  expect card(tab).is_empty() and tab.is_disabled("Undo")
  refusal(tab).strip_prefix("No swap is suggested for T1 and T2. ") else refusal(tab)
}

fn refusal_for(trains: List<Train>) -> Text { refusal_in(february(trains), 0, 1) }

test "the panel says which duty would be shared or out of place" {
  expect refusal_for([train("T1", "- L"), train("T2", ""), train("T3", "- L")])
    == "More than one train runs L on Tue 2."
  expect refusal_for([train("T1", "- OUT IN"), train("T2", "")])
    == "T1 would stand at Hub on Wed 3, but IN starts from Bay."
}

test "the panel says what harm a swap would do" {
  expect refusal_for([at_bay("T1", "FAR IN"), at_bay("T2", "IN", km: 2501)])
    == "T2 would be past its A limit on Tue 2."
  expect refusal_for([at_bay("T1", "FAR IN"), at_bay("T2", "- IN", km: 5001)])
    == "T2 would run further past its A limit."
  expect refusal_for([train("T1", "L"), Train { ..train("T2", ""), stay: Stay { a: 2 } }])
    == "T2 would have a duty on Mon 1 while it's held, and the month would have more clashes."
  var booked = train("T2", "")
  booked.bookings[1] = :a
  expect refusal_for([train("T1", "OUT IN"), booked])
    == "T2 would be away from Hub for the inspection that's booked the night before Tue 2."
  expect suffer(:stranded(:b), february([]))
    == "end the month too near its B limit to get back to Hub"
}

// Each has an A booked for a night that the other spends at Rome.
fn crossed_bookings() -> Plan {
  var plan = march("Milan", ["R1 M1", "- - R1 M1"])
  (plan.trains[0].bookings[3], plan.trains[1].bookings[1]) = (:a, :a)
  plan
}

test "if both trains would be harmed, the reason is about the selected one" {
  tab = open_with(crossed_bookings())
  select(tab, 0, 0, 3)
  swap_with(tab, "T2")
  expect refusal(tab)
    == "No swap is suggested for T1 and T2. T1 would be away from Milan for the inspection that's booked the night before Thu 4."
  select(tab, 1, 0, 3)
  swap_with(tab, "T1")
  expect refusal(tab)
    == "No swap is suggested for T2 and T1. T2 would be away from Milan for the inspection that's booked the night before Tue 2."
}

test "a shared duty is given as the reason before one that's out of place, and that before a harm" {
  var plan = crossed_bookings()
  expect refusal_in(plan, 0, 2) == "T2 would stand at Milan on Thu 4, but M1 starts from Rome."
  plan.trains.push(Train { ..march("Milan", ["R1 M1"]).trains[0], name: "T3" })
  expect refusal_in(plan, 0, 2) == "More than one train runs R1 on Mon 1."
}

// T1 goes home on Wed 31, and T2 doesn't. T1 has run `km` at every level.
fn waiting_at_rome(km: Size) -> Plan {
  var plan = march("Rome", ["- ".repeat(30) + "M1", "- ".repeat(30) + "R2"])
  plan.limits.a.days = 45
  run = Usage { km }
  plan.trains[0].wear = Wear { a: run, b: run, c: run }
  plan
}

test "a train may be left with just enough to get home, and no less" {
  tab = open_with(waiting_at_rome(6000))
  select(tab, 0, 30, 30)
  swap_with(tab, "T2")
  expect card(tab).has("Wastes no more this month")
  expect refusal_in(waiting_at_rome(6001), 30, 30)
    == "T1 would end the month too near its A limit to get back to Milan."
}

test "a card doesn't say that two trains meet, if they don't" {
  tab = open_with(february([train("T1", "IN"), at_bay("T2", "")]))
  swap_with(tab, "T2")
  expect card(tab)[1] == "They trade duties on Mon 1."
}

test "a swap can be chosen and applied by keyboard alone" {
  tab = open_with(pair())
  tab.focus(css("#board"))
  for key in ["right", "right", "right", "right", "shift+right"] { tab.press(key) }

  for _ in 0..5 { tab.press("shift+tab") }

  expect tab.is_focused("Swap with")
  tab.press("enter")
  tab.press("enter")
  expect tab.is_focused(css("#chosen-swap"))
  for key in ["tab", "tab", "enter"] { tab.press(key) }

  expect saved(tab) == pair(released: [4, 5])
}

test "on a phone, the control is in reach and its answer is brought into view" {
  tab = open_tab("/")
  tab.resize(390, 700)
  select(tab, 0, 0, 4)
  swap_with(tab, each("HS06", "HS02"))
  answer = tab.bounding_box(css("#chosen-swap"))
  expect answer.y >= 0.0 and answer.y + answer.height <= 700.0
  expect not tab.overflows_horizontally(css("html"))
}
