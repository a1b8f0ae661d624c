import test_tabs { css, open_tab, role }
import ./pages { open_with }
import ./rules/fixtures { february }

with test_tabs

test "the help opens by its button or its key" {
  tab = open_tab("/")
  tab.click("How it works")
  expect tab.is_visible("Repeat the selection to the month's end")
  tab.click("Close")
  tab.press("?")
  expect tab.count(css("dialog[open]")) == 1
}

test "every screen fits a phone" {
  tab = open_tab("/")
  tab.resize(390, 800)
  for screen in screens.Screen.all {
    tab.click(role(:tab, screen.title))
    expect not tab.overflows_horizontally(css("html"))
  }
}

test "every screen draws for a plan with no trains" {
  tab = open_with(february([]))
  expect tab.is_visible("There are no trains yet")
  tab.click(role(:tab, "Inspections"))
  expect tab.is_visible("No inspection falls due this month.")
  tab.click(role(:tab, "Fleet"))
  expect tab.is_visible("There are no trains yet.")
}

test "the page survives random use" {
  set_time_limit(120s)
  open_tab("/").run_random_steps(80)
}
