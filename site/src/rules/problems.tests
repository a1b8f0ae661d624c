import ./fixtures { at_bay, february, pair, pair_with_slow_b, train }
import ./forecast { forecast }
import ./model { drawn_plans, plain_fleet, plain_load }
import ./wear { Usage, Wear }

fn besides_cover(plan: Plan) -> List<Problem> {
  problems(forecast(plan)).filter(problem => problem is not :cover(_, _))
}

test "a duty that starts elsewhere and a code that no duty has are both flagged" {
  plan = february([train("T1", "OUT L ZZ")])
  expect besides_cover(plan) == [:train(0, 1, :misplaced), :train(0, 2, :unknown_code)]
}

test "an overrun is listed once, on the day that it begins" {
  plan = february([train("T1", "OUT FAR FAR FAR FAR IN")])
  expect besides_cover(plan) == [:train(0, 3, :overrun(:a, :partway(1000)))]
}

test "a train that's past one limit is listed again when it crosses a heavier one" {
  worn = Usage { km: 18_000 }
  wear = Wear { a: Usage { km: 5001 }, b: worn, c: worn }
  plan = february([Train { ..at_bay("T1", "FAR FAR IN"), wear }])
  expect besides_cover(plan)
    == [:train(0, 0, :overrun(:a, :already_over)), :train(0, 1, :overrun(:b, :partway(500)))]
}

test "a train that begins the month away and past a limit is listed" {
  plan = february([at_bay("T1", "IN", km: 5001)])
  expect besides_cover(plan) == [:train(0, 0, :overrun(:a, :already_over))]
}

test "a booking for a night away from the depot is flagged" {
  var plan = february([train("T1", "OUT IN")])
  plan.trains[0].bookings[1] = :b
  expect besides_cover(plan) == [:train(0, 1, :booked_away)]
}

test "a night is overfull only with more trains than roads" {
  plan = february([train("T1", ""), train("T2", "")])
  expect besides_cover(plan) == [:overfull(10), :overfull(20)]
  expect besides_cover(Plan { ..plan, roads: 2 }).is_empty()
}

test "a day's gaps are the duties with no train, and those with several" {
  plan = february([train("T1", "L"), train("T2", "L"), train("T3", "OUT")])
  expect gaps(plan, 0) == Gaps { uncovered: ["S", "IN", "FAR"], doubled: ["L"] }
}

test "each duty on a held day is a clash" {
  expect problems(forecast(pair()))
    == [:train(0, 4, :clash(:c)), :train(0, 5, :clash(:c)), :overfull(20)]
  expect problems(forecast(pair(released: [4]))) == [:train(0, 5, :clash(:c))]
}

test "a train that's spare on its held days has no clash" {
  expect problems(forecast(pair(released: [4, 5, 6]))).is_empty()
  expect problems(forecast(pair_with_slow_b(177))).is_empty()
  var plan = pair(released: [4, 5])
  expect problems(forecast(plan)).all(problem => problem is not :train(_, _, _))
  plan.trains[1].bookings[6] = :a
  expect problems(forecast(plan))[0] == :overfull(6)
}

test "a clash names the heaviest level that holds the train, and an unknown code makes none" {
  var plan = pair_with_slow_b(177)
  for day in 2..5 {
    plan.trains[1].codes[day] = if day == 4 { "ZZ" } else { "L1" }
  }

  expect besides_cover(plan)[..3]
    == [:train(1, 2, :clash(:b)), :train(1, 3, :clash(:c)), :train(1, 4, :unknown_code)]
}

test "a drawn plan's problems are the plain model's, each listed once and in order" (seed: u32) {
  plan = drawn_plans(seed)[each(0..4)]
  fleet = plain_fleet(plan)
  var expected = List<Text>()
  for day in 0..28 {
    for index, it in plan.trains {
      today = fleet[index][day]
      if today.past.last() is some(level) {
        yesterday = if day > 0 { fleet[index][day - 1].past.last() } else { none }
        is_reset = today.inspection is some(done) and Int(done) >= Int(level)
        if yesterday != level or is_reset { expected.push("{index} {day} past {level.letter}") }
      }

      if it.codes[day] is some(code) {
        if code != "ZZ" and today.held_for is some(level) {
          expected.push("{index} {day} held for {level.letter}")
        }

        if code == "ZZ" {
          expected.push("{index} {day} unknown")
        } else if plan.duties[code].from != today.stands {
          expected.push("{index} {day} misplaced")
        }
      }

      if it.bookings[day] is not none and today.stands != "Hub" {
        expected.push("{index} {day} away")
      }
    }
  }

  for night, load in plain_load(fleet) {
    if load > plan.roads { expected.push("{night} overfull") }
  }

  for day in 0..28 {
    given = plan.trains.filter_map(it => it.codes[day]).filter(code => code != "ZZ").sorted()
    if given != ["FAR", "IN", "L", "OUT", "S"] { expected.push("{day} cover") }
  }

  expect problems(forecast(plan)).map(problem => in_brief(problem)) == expected
}

fn in_brief(problem: Problem) -> Text {
  match problem {
    :train(index, day, :overrun(level, _)) => "{index} {day} past {level.letter}"
    :train(index, day, :clash(level)) => "{index} {day} held for {level.letter}"
    :train(index, day, :unknown_code) => "{index} {day} unknown"
    :train(index, day, :misplaced) => "{index} {day} misplaced"
    :train(index, day, :booked_away) => "{index} {day} away"
    :overfull(night) => "{night} overfull"
    :cover(day, _) => "{day} cover"
  }
}
