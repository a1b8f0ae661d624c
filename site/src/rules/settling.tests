import ./fixtures { february, pair, slow_example, train }
import ./forecast { forecast }
import ./model { drawn_plan, expect_sound, plain_cost, plain_fleet, plain_harms }
import ./plan { Plan }
import ./problems { problems }

test "settling spreads an idle fleet's inspections over the nights" {
  var settling = Settling(forecast(february([train("T1", ""), train("T2", ""), train("T3", "")])))
  while settling.step() {}

  expect settling.changes == 2
  expect settling.outlook.load.max() == 1
}

test "settling comes back to a trouble that a later change has made mendable" {
  // Nothing helps T0 on the second day, until another has been mended.
  start = forecast(drawn_plan(15))
  expect troubles(start).has(:overrun(0, 1)) and suggestions(:overrun(0, 1), start).is_empty()
  var settling = Settling(start)
  while settling.step() {}

  expect not troubles(settling.outlook).has(:overrun(0, 1))
}

test "settling a drawn plan comes to an end, and leaves it sound and no train worse off" (
  seed: u32,
) {
  set_time_limit(120s)
  plan = drawn_plan(seed, has_stays: each(false, true))
  var settling = Settling(forecast(plan)), steps = 0

  // Each trouble takes a step every time that it's tried, and a plan may have a hundred clashes.
  most_steps = 500 + 10 * settling.start.clashes()
  while settling.step() {
    steps += 1
    expect steps < most_steps
  }

  settled = settling.outlook.plan
  expect_sound(settled)
  expect plain_harms(plain_fleet(plan), plain_fleet(settled)).is_empty()
  (was, now) = (plain_cost(plan), plain_cost(settled))
  expect now.1 <= was.1 or now.0 < was.0
  expect troubles(settling.outlook).all(it => suggestions(it, settling.outlook).is_empty())
}

fn settled(plan: Plan) -> Forecast {
  var settling = Settling(forecast(plan))
  while settling.step() {}

  settling.outlook
}

test "settling releases the pair's train for its exam, and leaves no problems" {
  expect troubles(forecast(pair())) == [:clash(0, 4), :clash(0, 5), :overfull(20)]
  expect problems(settled(pair())).is_empty()
}

test "settling the example with a slow C leaves nothing worse than an overfull night" {
  all = troubles(forecast(slow_example()))
  expect all[0] is :overrun(_, _) and all[1..5].all(it => it is :clash(_, _))
  expect problems(settled(slow_example())).all(problem => problem is :overfull(_))
}
