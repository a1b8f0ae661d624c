import test_tabs { BrowserTab, css, role }
import ../pages { open_with, table_rows }
import ../rules/fixtures { example, pair }
import ../rules/plan { Code, Duty, Train }
import ../rules/wear { DaysOut, Usage, Wear }

with test_tabs

fn sentences_on(tab: BrowserTab, name: Str) -> List<Text> {
  tab.texts(css(".suggestion:has([aria-label='Apply: {name}']) p"))
}

// Applies a card, and gives the level and the waste that Inspections then lists for this night.
fn listed_after(tab: BrowserTab, name: Str, night: Str, train: Str) -> List<Text> {
  tab.click("Apply: {name}")
  tab.click(role(:tab, "Inspections"))
  tab.click("Filter by Train")
  tab.click(role(:checkbox, train))
  tab.press("escape")
  listed = table_rows(tab).first_where(it => it.starts_with("{night} | ")) else return []
  cells = listed.split_text(" | ").list()
  ["{cells[2]}", "{cells[4]}"]
}

test "a card names the inspection that's nearest the old night" {
  var plan = example()
  plan.limits.a.km = 6000
  tab = open_with(plan)
  tab.click("Relieve the night before Thu 11")
  expect sentences_on(tab, "Swap HS04 and HS02") == [
    "They meet at Rome, and trade duties from Tue 9 to Wed 17.",
    "HS04's A moves to the night before Wed 10, with 1,660 km unused in place of 1,700 km.",
  ]
  expect listed_after(tab, "Swap HS04 and HS02", "Wed 10", "HS04") == ["A Running check", "1,660"]
}

test "a card may name a night on which the train had an inspection already" {
  var plan = pair()
  plan.limits.days_out = DaysOut {}
  plan.duties["L1"].km = 2000
  plan.duties["S1"] = Duty { from: "Milan", to: "Milan", km: 400 }
  spare = copy plan.trains[1]
  (run, stood) = (Usage { km: 6000 }, Usage { days: 9 })
  plan.trains[0].wear = Wear { a: run, b: run, c: run }
  plan.trains[1].codes.fill(Code.of("S1"))
  plan.trains.push(Train { ..spare, name: "T3", wear: Wear { a: stood, b: stood, c: stood } })
  tab = open_with(plan)
  tab.click("Relieve the night before Tue 2")
  expect sentences_on(tab, "Swap T1 and T2") == [
    "They meet at Milan, and trade duties from Mon 1 to Wed 31.",
    "T1's A moves to the night before Sat 6, with 0 km unused in place of 0 km.",
  ]
  expect listed_after(tab, "Swap T1 and T2", "Sat 6", "T1") == ["A Running check", "0"]
}

test "a card says when an inspection becomes part of a heavier one, and what that one wastes" {
  tab = open_with(example())
  tab.click("Relieve the night before Sat 27")
  expect sentences_on(tab, "Swap HS05 and HS07")
    .has("HS05's A moves to the night before Tue 30, with 140 km unused in place of 1,940 km.")
  expect sentences_on(tab, "Swap HS07 and HS02").has(
    "HS07's A becomes part of a B the night before Thu 25, with 3,400 km unused in place of 80 km."
  )
  expect listed_after(tab, "Swap HS07 and HS02", "Thu 25", "HS07") == ["B Service exam", "3,400"]
}
