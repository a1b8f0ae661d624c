import test_tabs { BrowserTab, css, wait }
import ../pages { cell, middle, open_sized, press_at, row, saved }
import ../rules/fixtures { example }

with test_tabs

const notice = "The plan changed meanwhile, so nothing was applied."

// Types a code for HS01's Wed 31 with no space after it, and clicks the first swap's Apply.
fn apply_while_typing(code: Str) -> BrowserTab {
  tab = open_sized(example())
  tab.click("Relieve the night before Sun 14")
  tab.click(cell(0, 30))
  for letter in code.chars { tab.press("{letter}") }

  press_at(tab, middle(tab, "Apply: Swap HS01 and HS07"))
  wait(80ms)
  tab.pointer_up()
  tab
}

test "if pressing Apply keeps a half-typed code, nothing is applied, and a notice says so" {
  tab = apply_while_typing("R2")
  var expected = example()
  expected.trains[0].codes[30] = "R2"
  expect saved(tab) == expected and tab.is_visible(notice)
}

test "a half-typed code that changes nothing doesn't stop Apply" {
  tab = apply_while_typing("R1")
  var expected = example()
  for day in 13..23 {
    expected.trains[0].codes[day] = example().trains[6].codes[day]
    expected.trains[6].codes[day] = example().trains[0].codes[day]
  }

  expect saved(tab) == expected and not tab.is_visible(notice)
}
