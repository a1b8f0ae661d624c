// README.md's "A first month", step by step.
import test_tabs { BrowserTab, css, wait }
import time { YearMonth }
import ./pages { cell, choose_in_plan_menu, drag, handle, middle, open_sized, saved, type_codes }
import ./rules/plan { Plan }
import ./rules/sample { sample }

with test_tabs

// Types five codes for the `first` train, and drags them over the month of five trains.
fn make_rotation(tab: BrowserTab, first: Int, codes: Str, plan: Plan) {
  tab.click(cell(first, 0))
  type_codes(tab, codes)
  tab.drag(cell(first, 0), cell(first, 4))
  drag(tab, handle(tab), middle(tab, cell(first + 4, plan.days() - 1)))
}

fn waste_on(tab: BrowserTab, name: Str) -> List<Text> {
  tab.texts(css(".suggestion:has([aria-label='Apply: {name}']) b"))
}

test "the README's steps go the same way in a month of any length" {
  set_time_limit(120s)
  (year, month, second, fourth) = each(
    (2027, 2, "Tue 2", "Thu 4"),
    (2028, 2, "Wed 2", "Fri 4"),
    (2027, 4, "Fri 2", "Sun 4"),
    (2027, 1, "Sat 2", "Mon 4"),
  )
  example = sample(YearMonth { year, month })
  tab = open_sized(example)
  choose_in_plan_menu(tab, "Clear the roster")
  make_rotation(tab, 0, "R1 N1 M1 R2 M2", example)
  make_rotation(tab, 5, "V1 M3 T1 M4 -", example)
  expect saved(tab) == example and tab.is_visible("5 problems")

  expect tab.texts(css(".problem"))[0] == "HS02 would cross its A limit 400 km into M1 on {second}."
  expect waste_on(tab, "Swap HS02 and HS05") == ["Wastes 1,110 km more this month"]
  tab.click("Apply: Swap HS02 and HS05")
  expect tab.is_visible("3 problems")

  tab.click("Relieve the night before {fourth}")
  expect tab.is_visible("3 trains need the depot's 2 roads the night before {fourth}.")
  expect waste_on(tab, "Inspect HS08 1 night early") == ["Wastes no more this month"]
  tab.click("Preview: Inspect HS08 1 night early")
  expect tab.count(css("#cell-7-2.changed")) == 1
  tab.click("Apply: Inspect HS08 1 night early")
  expect not tab.is_visible("Relieve the night before {fourth}")

  tab.click("Apply the best for each")
  wait(1s)
  expect tab.is_visible("No problems")
}
