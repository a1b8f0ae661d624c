import json
import test_tabs { css, wait }
import ./pages { cell, open_with }
import ./rules/fixtures { february, train }

with test_tabs

// The buttons to press for each way of changing the plan.
const changes: List<List<Text>> = [
  ["Spare"],
  ["Undo"],
  ["Redo"],
  ["Book A"],
  [css(".suggestion:first-child .choices button:last-child")],
  ["Apply the best for each"],
  ["Plan", "Clear the roster"],
  ["Plan", "Carry on into next month…", "Carry on"],
  ["Plan", "Load the example…", "Load it"],
  ["Fleet", "Remove T1"],
  ["Duties", "Remove L"],
]

test "no way of changing the plan saves over one that the tab hasn't shown, or says that it did" {
  set_time_limit(120s)
  tab = open_with(february([train("T1", ""), train("T2", "")]))
  tab.click(css(".palette button", text: "S"))
  tab.click(css(".palette button", text: "S"))
  tab.click("Undo")
  tab.click(cell(0, 0))
  theirs = json.encode(february([train("T3", "L"), train("T1", "S")]))
  tab.store(:local, "plan", theirs, is_heard: false)
  for button in changes[each(0..changes.size)] { tab.click(button) }

  wait(1s)
  expect tab.stored(:local, "plan") == theirs
  expect not tab.screen().contains("Removed") and not tab.screen().contains("Made")
}
