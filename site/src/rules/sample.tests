import json
import ./advice { suggestions }
import ./forecast { forecast }
import ./problems { problems }
import ./settling { Settling }
import ./troubles { troubles }

test "in a month of any length, the example has troubles that the suggestions clear" {
  plan = sample(YearMonth { year: each(2027, 2028), month: each(1, 2, 4) })
  before = forecast(plan)
  found = troubles(before)
  expect found.size == 5 and problems(before).size == 5
  expect found.all(trouble => suggestions(trouble, before).any(it => it.remedy is :swap(_)))

  var settling = Settling(before)
  while settling.step() {}

  expect problems(forecast(settling.outlook.plan)).is_empty()
}

test "the example gives the same answers from a file that was saved before there were stays" {
  plan = sample(YearMonth { year: 2027, month: 3 })
  older = json.encode(plan)
    .replace(`,"days_out":{"a":0,"b":0,"c":0}`, "")
    .replace(`,"stay":{"a":0,"b":0,"c":0}`, "")
  expect not older.contains("days_out") and not older.contains("stay")
  opened = forecast(json.try_decode<Plan>(older) else panic("an older file opens"))
  expect opened.plan == plan
  expect (opened.inspections(), opened.wasted_km(), problems(opened).size) == (45, 48_050, 5)
}
