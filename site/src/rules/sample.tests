import ./advice { Settling, suggestions, troubles }
import ./forecast { forecast }
import ./problems { problems }

test "in a month of any length, the example has troubles that the suggestions clear" {
  plan = sample(YearMonth { year: each(2027, 2028), month: each(1, 2, 4) })
  before = forecast(plan)
  found = troubles(plan, before)
  expect found.size == 5 and problems(plan, before).size == 5
  expect found.all(trouble => suggestions(trouble, plan, before).any(it => it.remedy is :swap(_)))

  var settling = Settling(plan)
  while settling.step() {}

  expect problems(settling.plan, forecast(settling.plan)).is_empty()
}
