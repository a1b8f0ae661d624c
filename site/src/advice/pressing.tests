import json
import random
import test_tabs { BrowserTab, css, wait }
import ../pages { cell, click_at, middle, open_sized, press_at, saved, swap_with }
import ../rules/fixtures { example, pair }
import ../rules/plan { Code, Plan }

with test_tabs

const notice = "The plan changed meanwhile, so nothing was applied."

// Types a code for HS01's Wed 31 with no space after it, and clicks the first swap's Apply.
fn apply_while_typing(code: Str) -> BrowserTab {
  tab = open_sized(example())
  tab.click("Relieve the night before Sun 14")
  tab.click(cell(0, 30))
  for letter in code.chars { tab.press("{letter}") }

  press_at(tab, middle(tab, "Apply: Swap HS01 and HS07"))
  wait(80ms)
  tab.pointer_up()
  tab
}

test "if pressing Apply keeps a half-typed code, nothing is applied, and a notice says so" {
  tab = apply_while_typing("R2")
  var expected = example()
  expected.trains[0].codes[30] = "R2"
  expect saved(tab) == expected and tab.is_visible(notice)
}

test "a half-typed code that changes nothing doesn't stop Apply" {
  tab = apply_while_typing("R1")
  var expected = example()
  for day in 13..23 {
    expected.trains[0].codes[day] = example().trains[6].codes[day]
    expected.trains[6].codes[day] = example().trains[0].codes[day]
  }

  expect saved(tab) == expected and not tab.is_visible(notice)
}

test "applying the best for each keeps a half-typed code, and works on the plan that has it" {
  tab = open_sized(example())
  tab.click(cell(0, 30))
  tab.press("z")
  click_at(tab, middle(tab, "Apply the best for each"))
  wait(1s)
  expect tab.is_visible("Made 4 changes. Wastes 790 km less this month.")
  expect tab.texts(css(".problem"))
    == ["HS01 is given Z on Wed 31, but no duty has that code.", "On Wed 31, no train runs R1."]
  tab.click("Undo")
  var expected = example()
  expected.trains[0].codes[30] = "Z"
  expect saved(tab) == expected and tab.is_visible("7 problems")
}

test "a chosen swap's card that goes as it's pressed applies nothing, and the next press works" {
  tab = open_sized(pair())
  tab.click(cell(0, 4))
  swap_with(tab, "T2")
  tab.click(cell(0, 4))
  tab.press("z")
  click_at(tab, middle(tab, css("#chosen-swap button", text: "Apply")))
  var expected = pair()
  expected.trains[0].codes[4] = "Z"
  expect saved(tab) == expected and tab.is_visible(notice)
  tab.click("Undo")
  tab.press_in("Apply: Swap T1 and T2", "enter")
  expect saved(tab) == pair(released: [4, 5, 6])
}

// Unlike `tab.tap`, this doesn't mind if the target moves or goes meanwhile.
fn touch(tab: BrowserTab, target: Str) {
  tab.finger_down(target, 20.0, 12.0)
  tab.finger_up()
}

test "with no change under it, a tap or the space bar applies the card, with no notice" {
  tab = open_sized(pair())
  target = "Apply: Swap T1 and T2"
  if each(true, false) { touch(tab, target) } else { tab.press_in(target, "space") }
  expect saved(tab) == pair(released: [4, 5, 6]) and not tab.is_visible(notice)
}

type Device = mouse | finger | space_bar

// `plan` is the example, with `code` on the selected day.
data Change { selected: Text, code: Code, plan: Plan }

// Goes back to the example, chooses one of its overfull nights, and selects a day to change.
fn draw_change(tab: BrowserTab, seed: Int) -> Change {
  var rng = random.new(seed), plan = example()
  tab.store(:local, "plan", json.encode(plan))
  wait(10s)
  tab.click(css("li:nth-child({2 + rng.below(3)}) > .problem"))
  (line, day) = (rng.below(10), rng.below(31))
  tab.click(cell(line, day))
  code: Code = if plan.trains[line].codes[day] == "R2" { "V1" } else { "R2" }
  plan.trains[line].codes[day] = code
  Change { selected: cell(line, day), code, plan }
}

// A mouse or a finger makes the change by leaving a half-typed code. While the space bar is held,
// it's another tab that does.
fn click_during(change: Change, tab: BrowserTab, target: Str, device: Device) {
  if device is not :space_bar {
    for letter in change.code.chars { tab.press("{letter}") }
  }

  match device {
    :mouse => click_at(tab, middle(tab, target))
    :finger => touch(tab, target)
    :space_bar => {
      tab.focus(target)
      tab.key_down("space")
      tab.store(:local, "plan", json.encode(change.plan))
      tab.key_repeat("space")
      tab.key_up("space")
    }
  }

  expect saved(tab) == change.plan
}

fn some_card(tab: BrowserTab, seed: Int) -> Text {
  ".suggestion:nth-child({1 + seed % tab.count(css(".suggestion"))})"
}

test "whatever becomes of its card when the plan changes under Apply, the planner is told" {
  set_time_limit(120s)
  (tab, device) = (open_sized(example(), height: 1200), Device.all[each(0..3)])
  for seed in 0..6 {
    change = draw_change(tab, seed)
    expect not tab.is_visible(notice)
    click_during(change, tab, css("{some_card(tab, seed)} button", text: "Apply"), device)
    expect tab.is_visible(notice)
  }
}

test "if the plan changes under Preview, no other card is previewed" {
  set_time_limit(120s)
  (tab, device) = (open_sized(example(), height: 1200), Device.all[each(0..3)])
  for seed in 0..6 {
    change = draw_change(tab, seed)
    card = some_card(tab, seed)
    pressed = tab.texts(css("{card} h3"))
    click_during(change, tab, css("{card} button", text: "Preview"), device)
    expect tab.texts(css(".previewed h3")).all(title => title == pressed[0])
  }
}

test "if the plan changes under a problem, no other is chosen" {
  set_time_limit(120s)
  (tab, device) = (open_sized(example(), height: 1200), Device.all[each(0..3)])
  for seed in 0..6 {
    change = draw_change(tab, seed)
    target = css("li:nth-child({1 + seed % 4}) > .problem")
    pressed = tab.texts(target)
    click_during(change, tab, target, device)

    // Choosing a problem would have selected its day.
    expect tab.texts(css(".problem[aria-current=true]")) == pressed
      or tab.attribute(change.selected, "aria-selected") == "true"
  }
}

test "a bar that's red only in a preview doesn't choose another problem" {
  tab = open_sized(example())
  tab.click("Relieve the night before Sun 14")
  tab.click("Preview: Swap HS01 and HS07")
  tab.click("Relieve the night before Tue 16")
  expect tab.texts(css(".problem[aria-current=true]"))
    == ["3 trains need the depot's 2 roads the night before Sun 14."]
  expect tab.texts(css(".previewed h3")) == ["Swap HS01 and HS07"]
  expect tab.is_visible("That night is overfull only in the preview.")
}
