import random
import ./fixtures { at_bay, february, pair, row_of, train }
import ./forecast { forecast }
import ./model { PlainDay, drawn_plans, plain_fleet, plain_harms }
import ./plan { Train }
import ./stay { Stay }

// The verdict on a swap of the first two trains.
fn verdict(plan: Plan, from: Size, until: Size) -> Verdict {
  consider(Swap { first: 0, second: 1, from, until }, forecast(plan))
}

fn rows_after(plan: Plan, from: Size, until: Size) -> (Text, Text)? {
  :suggested(it) = verdict(plan, from, until) else return none
  (row_of(it.forecast.plan, 0, 3), row_of(it.forecast.plan, 1, 3))
}

fn two(ours: Str, theirs: Str) -> Plan { february([train("T1", ours), train("T2", theirs)]) }

test "two trains trade the selected days, spare ones included" {
  expect rows_after(two("L OUT IN", "S - S"), 1, 3) == ("L - S", "S OUT IN")
}

test "there's nothing to trade if the codes are the same" {
  expect verdict(two("L - S", "S - S"), 1, 3) == :refused(:same_duties)
}

test "a duty that a third train has too isn't handed on, but one that the two share may stay" {
  var plan = two("L L", "L S")
  expect rows_after(plan, 0, 2) == ("L S -", "L L -")
  plan.trains.push(train("T3", "- S"))
  expect verdict(plan, 0, 2) == :refused(:shared_duty("S", 1))
}

test "no duty is put out of place, on the selected days or after them" {
  plan = two("OUT - IN", "- - -")
  expect verdict(plan, 2, 3) == :refused(:out_of_place(1, 2, "IN", "Hub"))
  expect verdict(plan, 0, 1) == :refused(:out_of_place(0, 2, "IN", "Hub"))
}

test "the trains needn't meet, if each can start its duties" {
  // Both are spare afterward. Early in the month, T2 would run out of days at Bay.
  expect verdict(two("- ".repeat(25) + "OUT", ""), 25, 26) is :suggested(_)
  expect verdict(two("OUT", ""), 0, 1) == :refused(:harms(1, :past_limit(10, :a)))

  // T1 was given a duty that only T2 can start.
  expect rows_after(february([train("T1", "IN"), at_bay("T2", "")]), 0, 1) == ("- - -", "IN - -")
}

test "a duty that was out of place already doesn't stand in the way, unless it changes hands" {
  expect rows_after(two("L IN", "S -"), 0, 1) == ("S IN -", "L - -")
  expect verdict(two("L IN", "S -"), 0, 2) == :refused(:out_of_place(1, 1, "IN", "Hub"))
}

test "neither train is sent past a limit, or away from its booking" {
  worn = february([at_bay("T1", "FAR IN"), at_bay("T2", "IN", km: 2501)])
  expect verdict(worn, 0, 2) == :refused(:harms(1, :past_limit(1, :a)))
  var booked = two("", "OUT IN")
  booked.trains[0].bookings[1] = :a
  expect verdict(booked, 0, 2) == :refused(:harms(0, :booked_away(1)))
}

test "the month gets more clashes only if an overrun is mended" {
  expect verdict(pair(released: [4, 5]), 4, 6) == :refused(:harms(0, :new_clash(4)))
  held = Train { ..at_bay("T2", ""), stay: Stay { a: 2 } }
  expect verdict(february([at_bay("T1", "FAR"), held]), 0, 1) == :refused(:harms(1, :new_clash(0)))
  expect rows_after(february([at_bay("T1", "FAR", km: 4000), held]), 0, 1) == ("- - -", "FAR - -")
}

fn is_astray(code: Code?, day: PlainDay, plan: Plan) -> Bool {
  code is some(typed) and plan.duties.get(typed) is some(duty) and duty.from != day.stands
}

// Every reason that the plain model has against changing `plan` into `changed`.
fn plain_refusals(plan: Plan, changed: Plan) -> List<Objection> {
  if changed == plan { return [:same_duties] }
  (before, after) = (plain_fleet(plan), plain_fleet(changed))
  var found = plain_harms(before, after).map(((index, harm)) => Objection.harms(index, harm))
  for index, month in after {
    for n, day in month {
      (was, had) = (before[index][n], plan.trains[index].codes[n])
      if changed.trains[index].codes[n] is some(code) {
        if had != code and plan.trains.count(it => it.codes[n] == code) > 1 {
          found.push(:shared_duty(code, n))
        }

        if is_astray(code, day, plan) and (had != code or not is_astray(had, was, plan)) {
          found.push(:out_of_place(index, n, code, day.stands))
        }
      }
    }
  }

  found
}

test "on drawn plans, a swap is suggested unless the plain model has the reason that's given" (
  seed: u32,
) {
  set_time_limit(120s)
  var rng = random.new(seed)
  for plan in drawn_plans(seed) {
    before = forecast(plan)
    for _ in 0..4 {
      (first, from) = (rng.below(6), rng.below(28))
      second = (first + 1 + rng.below(5)) % 6
      until = if rng.below(3) == 0 { 28 } else { min(28, from + 1 + rng.below(5)) }
      var changed = copy plan
      for n in from..until {
        changed.trains[first].codes[n] = plan.trains[second].codes[n]
        changed.trains[second].codes[n] = plan.trains[first].codes[n]
      }

      reasons = plain_refusals(plan, changed)
      match consider(Swap { first, second, from, until }, before) {
        :suggested(it) => expect reasons.is_empty() and it.forecast == forecast(changed)
        :refused(reason) => expect reasons.has(reason)
      }
    }
  }
}
