import messages { English, Intl }
import test_tabs { BrowserTab, css, role }
import ../pages { open_with, table_rows }
import ../rules/advice { suggestions }
import ../rules/forecast { forecast }
import ../rules/model { PlainDay, drawn_plan, plain_month }
import ../rules/fixtures { example, february, pair, train }
import ../rules/plan { Code, Duty, Train }
import ../rules/troubles { troubles }
import ../rules/wear { DaysOut, Level, Limits, Usage, Wear }

fn sentences_on(tab: BrowserTab, name: Str) -> List<Text> {
  tab.texts(css(".suggestion:has([aria-label='Apply: {name}']) p"))
}

// Applies a card, and gives the level and the waste that Inspections then lists for this night.
fn listed_after(tab: BrowserTab, name: Str, night: Str, whose: Str) -> List<Text> {
  tab.click("Apply: {name}")
  tab.click(role(:tab, "Inspections"))
  tab.click("Filter by Train")
  tab.click(role(:checkbox, whose))
  tab.press("escape")
  listed = table_rows(tab).first_where(it => it.starts_with("{night} | ")) else return []
  cells = listed.split_text(" | ").list()
  ["{cells[2]}", "{cells[4]}"]
}

test "a card names the inspection that's nearest the old night" with test_tabs {
  var plan = example()
  plan.limits.a.km = 6000
  tab = open_with(plan)
  tab.click("Relieve the night before Thu 11")
  expect sentences_on(tab, "Swap HS04 and HS02") == [
    "They meet at Rome, and trade duties from Tue 9 to Wed 17.",
    "HS04's A moves to the night before Wed 10, with 1,660 km unused in place of 1,700 km.",
  ]
  expect listed_after(tab, "Swap HS04 and HS02", "Wed 10", "HS04") == ["A Running check", "1,660"]
}

test "a card may name a night on which the train had an inspection already" with test_tabs {
  var plan = pair()
  plan.limits.days_out = DaysOut {}
  plan.duties["L1"].km = 2000
  plan.duties["S1"] = Duty { from: "Milan", to: "Milan", km: 400 }
  spare = copy plan.trains[1]
  (run, stood) = (Usage { km: 6000 }, Usage { days: 9 })
  plan.trains[0].wear = Wear { a: run, b: run, c: run }
  plan.trains[1].codes.fill(Code.of("S1"))
  plan.trains.push(Train { ..spare, name: "T3", wear: Wear { a: stood, b: stood, c: stood } })
  tab = open_with(plan)
  tab.click("Relieve the night before Tue 2")
  expect sentences_on(tab, "Swap T1 and T2") == [
    "They meet at Milan, and trade duties from Mon 1 to Wed 31.",
    "T1's A moves to the night before Sat 6, with 0 km unused in place of 0 km.",
  ]
  expect listed_after(tab, "Swap T1 and T2", "Sat 6", "T1") == ["A Running check", "0"]
}

test "a card says when an inspection becomes part of a heavier one, and what that one wastes"
    with test_tabs {
  tab = open_with(example())
  tab.click("Relieve the night before Sat 27")
  expect sentences_on(tab, "Swap HS05 and HS07")
    .has("HS05's A moves to the night before Tue 30, with 140 km unused in place of 1,940 km.")
  expect sentences_on(tab, "Swap HS07 and HS02").has(
    "HS07's A becomes part of a B the night before Thu 25, with 3,400 km unused in place of 80 km."
  )
  expect listed_after(tab, "Swap HS07 and HS02", "Thu 25", "HS07") == ["B Service exam", "3,400"]
}

test "an early inspection's card gives the heavier one that its night has" with test_tabs {
  var plan = february([train("T1", "S L"), train("T2", "")])
  plan.limits = Limits { ..plan.limits, a: Usage { km: 5000, days: 40 } }
  plan.trains[0].wear = Wear { b: Usage { km: 18_000 }, c: Usage { km: 18_000 } }
  for index in 0..2 { plan.trains[index].bookings[3] = :a }

  tab = open_with(plan)
  expect sentences_on(tab, "Inspect T1 2 nights early") == [
    "T1's A becomes part of a B the night before Tue 2, with 1,500 km unused in place of 3,000 km.",
  ]
  expect listed_after(tab, "Inspect T1 2 nights early", "Tue 2", "T1")
    == ["B Service exam", "1,500"]
}

// The nearest night with this level or a heavier one, after the last such that the train had.
fn plain_new_night(was: [PlainDay], now: [PlainDay], level: Level, night: Size) -> Size? {
  (had, has) = (has_at_least(was, level), has_at_least(now, level))
  previous = had[..night].find_last_where(it => it) else -1
  for distance in 0..now.size {
    for other in [Int(night) - distance, night + distance] {
      if previous < other < now.size and has[other] { return other }
    }
  }

  none
}

fn has_at_least(month: [PlainDay], level: Level) -> List<Bool> {
  month.map(day => day.inspection is some(it) and Int(it) >= Int(level))
}

// What there is to say of the inspection that this train has on `night`, by the plain model.
fn plain_sentence(it: Suggestion, plan: Plan, index: Size, night: Size) -> Text {
  (was, now) = (plain_month(plan, index), plain_month(it.forecast.plan, index))
  level = was[night].inspection else panic("it has one")
  subject = "T{index}'s {level.letter}"
  found = match it.remedy {
    :early(early) => some(early.night)
    :swap(_) => plain_new_night(was, now, level, night)
  }

  new_night = found else return "{subject} isn't needed"
  listed = now[new_night].inspection else panic("the night that's named has an inspection")
  expect Int(listed) >= Int(level)
  verb = if listed == level { "moves to" } else { "becomes part of a {listed.letter}" }
  (unused, in_place_of) = (words.km(now[new_night].wasted_km), words.km(was[night].wasted_km))
  "{subject} {verb} the night before {words.day(plan, new_night)}, with {unused} unused in place of {in_place_of}."
}

test "every card tells of an inspection just what the plain model has once it's applied" (
  seed: u32,
  pick: u8,
) with Intl = English {} {
  set_time_limit(120s)
  plan = drawn_plan(seed, has_stays: each(false, true))
  before = forecast(plan)
  all = troubles(before).filter(it => it is not :overrun(_, _))
  if all.is_empty() { return }
  trouble = all[Int(pick) % all.size]
  for it in suggestions(trouble, before) {
    for index in it.remedy.trains() {
      now = plain_month(it.forecast.plan, index)
      moved = trouble.inspections(before.tracks[index], plan.limits.days_out).filter(
        ((night, level)) => not has_at_least(now, level)[night]
          and (it.remedy is not :early(early) or early.due == night)
      )
      said = moves(it, index, trouble, before).map(move => describe(move, index, trouble, plan))
      expect said.size == moved.size
      for at, (night, _) in moved {
        expect said[at].starts_with(plain_sentence(it, plan, index, night))
      }
    }
  }
}
