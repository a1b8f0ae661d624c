import random
import test_tabs { BrowserTab, role }
import ../pages {
  cell, choose_in_plan_menu, drag, handle, middle, open_sized, row, saved, select, type_codes,
}
import ../rules/fixtures { all_different, example, february, pair, train }
import ../rules/plan { Code, Duties, Duty, Train }

with test_tabs

fn drag_handle_to(tab: BrowserTab, line: Int, day: Int) {
  drag(tab, handle(tab), middle(tab, cell(line, day)))
}

// Types codes for the first train from this day on, and selects them.
fn type_pattern(tab: BrowserTab, first: Int, codes: Str) {
  tab.click(cell(0, first))
  type_codes(tab, codes)
  select(tab, 0, first, first + codes.bytes.count(it => it == ' '))
}

fn open_cleared() -> BrowserTab {
  tab = open_sized(example())
  choose_in_plan_menu(tab, "Clear the roster")
  tab
}

test "a pattern that's dragged across, down and across makes the example's rotation" {
  set_time_limit(120s)
  tab = open_cleared()
  type_pattern(tab, 0, "R1 N1 M1 R2 M2")
  for (line, day) in [(0, 13), (4, 13), (4, 30)] { drag_handle_to(tab, line, day) }

  expect saved(tab)?.trains[..5] == example().trains[..5]
}

test "a pattern from Wed 3 that's repeated to the month's end is dragged down in step" {
  set_time_limit(120s)
  tab = open_cleared()
  type_pattern(tab, 2, "R1 N1 M1 R2 M2")
  tab.click("Repeat to month's end")
  drag_handle_to(tab, 4, 30)
  expect row(tab, 1, 31) == "· · " + "N1 M1 R2 M2 R1 ".repeat(5) + "N1 M1 R2 M2"
}

test "days that are selected afresh are the pattern, even if they end partway through a shorter one" {
  set_time_limit(120s)
  tab = open_cleared()
  type_pattern(tab, 0, "R1 N1 R1")
  drag_handle_to(tab, 0, 5)
  expect row(tab, 0, 7) == "R1 N1 R1 R1 N1 R1 ·"
}

test "a pattern of more than half the month is dragged down in step" {
  set_time_limit(120s)
  var plan = Plan { ..example(), roads: 16, duties: Duties(), trains: [] }
  for n in 1..=16 {
    plan.duties[Code.of("D{n}") else panic("it's short")] = Duty {
      from: "Milan",
      to: "Milan",
      km: 500,
    }

    plan.trains.push(Train { ..pair().trains[1], name: "T{n}" })
  }

  tab = open_sized(plan)
  type_pattern(tab, 0, plan.duties.keys().join(" "))
  tab.click("Repeat to month's end")
  drag_handle_to(tab, 15, 30)
  expect row(tab, 1, 31).ends_with(" D15 D16") and tab.is_visible("No problems")
}

test "repeating in several steps gives what one drag would" {
  set_time_limit(120s)
  var rng = random.new(each(0..8))
  plan = all_different(6)
  tab = open_sized(plan)
  (top, left) = (rng.below(4), rng.below(8))
  selected = Block { top, left, bottom: top + rng.below(2), right: left + rng.below(18) }
  drag(tab, middle(tab, cell(top, left)), middle(tab, cell(selected.bottom, selected.right)))
  var covered = copy selected
  for _ in 0..4 {
    if rng.below(4) == 0 {
      tab.click("Repeat to month's end")
      covered.right = 27
    } else {
      (line, day) = (rng.below(6), rng.below(28))
      drag_handle_to(tab, line, day)
      covered = Block {
        top: min(covered.top, line),
        bottom: max(covered.bottom, line),
        left: min(covered.left, day),
        right: max(covered.right, day),
      }
    }

    var expected = copy plan
    pattern.repeat(edit expected, selected, covered)
    expect saved(tab) == expected
  }
}

// Repeats three days over four, takes a step, and then gives what repeating to Sun 7 makes.
fn repeated_after(step: fn(BrowserTab)) -> Text {
  tab = open_sized(february([train("T1", "OUT IN L")]))
  select(tab, 0, 0, 2)
  drag_handle_to(tab, 0, 3)
  step(tab)
  tab.click("Repeat to month's end")
  row(tab, 0, 7)
}

test "the pattern lasts while the selection and the plan stay as they are" {
  expect repeated_after(tab => match each(0..3) {
    0 => drag(tab, handle(tab), handle(tab).plus(1.0, 1.0))
    1 => for screen in ["Fleet", "Roster"] { tab.click(role(:tab, screen)) }
    else => tab.click("Night stop")
  }) == "OUT IN L OUT IN L OUT"
}

test "any other change to the selection or the plan ends the pattern, even one that's taken back" {
  expect repeated_after(tab => match each(0..4) {
    0 => select(tab, 0, 0, 3)
    1 => for key in ["shift+right", "shift+left"] { tab.press(key) }
    2 => for button in ["Undo", "Redo"] { tab.click(button) }
    else => tab.click("Book A")
  }) == "OUT IN L OUT OUT IN L"
}
