import ./advice { Settling, suggestions, troubles }
import ./forecast { forecast }
import ./problems { problems }

test "in a month of any length, the example has troubles that the suggestions clear" {
  plan = sample(YearMonth { year: each(2027, 2028), month: each(1, 2, 4) })
  before = forecast(plan)
  found = troubles(before)
  expect found.size == 5 and problems(before).size == 5
  expect found.all(trouble => suggestions(trouble, before).any(it => it.remedy is :swap(_)))

  var settling = Settling(before)
  while settling.step() {}

  expect problems(forecast(settling.outlook.plan)).is_empty()
}
