import test_tabs { BrowserTab }
import ../pages { cell, drag, handle, middle, open_sized, row, saved, select, type_codes }
import ../rules/fixtures { example, pair }
import ../rules/plan { Code, Duties, Duty, Plan, Train }

with test_tabs

fn drag_handle_to(tab: BrowserTab, line: Int, day: Int) {
  drag(tab, handle(tab), middle(tab, cell(line, day)))
}

// Types codes for the first train from this date on, and selects them.
fn type_pattern(tab: BrowserTab, first: Int, codes: Str) {
  tab.click(cell(0, first - 1))
  type_codes(tab, codes)
  select(tab, 0, first, first + codes.bytes.count(it => it == ' '))
}

fn open_cleared() -> BrowserTab {
  tab = open_sized(example())
  tab.click("Plan")
  tab.click("Clear the roster")
  tab
}

test "a pattern that's dragged across, down and across makes the example's rotation" {
  set_time_limit(120s)
  tab = open_cleared()
  type_pattern(tab, 1, "R1 N1 M1 R2 M2")
  for (line, day) in [(0, 13), (4, 13), (4, 30)] { drag_handle_to(tab, line, day) }

  expect saved(tab)?.trains[..5] == example().trains[..5]
}

test "a pattern from Wed 3 that's repeated to the month's end is dragged down in step" {
  set_time_limit(120s)
  tab = open_cleared()
  type_pattern(tab, 3, "R1 N1 M1 R2 M2")
  tab.click("Repeat to month's end")
  drag_handle_to(tab, 4, 30)
  expect row(tab, 1, 31) == "· · " + "N1 M1 R2 M2 R1 ".repeat(5) + "N1 M1 R2 M2"
}

test "days that are selected afresh are the pattern, even if they end partway through a shorter one" {
  set_time_limit(120s)
  tab = open_cleared()
  type_pattern(tab, 1, "R1 N1 R1")
  drag_handle_to(tab, 0, 5)
  expect row(tab, 0, 7) == "R1 N1 R1 R1 N1 R1 ·"
}

test "a pattern of more than half the month is dragged down in step" {
  set_time_limit(120s)
  var plan = Plan { ..example(), roads: 16, duties: Duties(), trains: [] }
  for n in 1..=16 {
    plan.duties[Code.of("D{n}") else panic("it's short")] = Duty {
      from: "Milan",
      to: "Milan",
      km: 500,
    }

    plan.trains.push(Train { ..pair().trains[1], name: "T{n}" })
  }

  tab = open_sized(plan)
  type_pattern(tab, 1, plan.duties.keys().join(" "))
  tab.click("Repeat to month's end")
  drag_handle_to(tab, 15, 30)
  expect row(tab, 1, 31).ends_with(" D15 D16") and tab.is_visible("No problems")
}
