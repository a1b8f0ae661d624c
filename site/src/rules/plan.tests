import json
import ./fixtures { duties, february, train }

test "a train spends the night where its duty ends, and stays there while it's spare" {
  nights = train("T1", "L OUT - ZZ IN").nights(duties())
  expect nights[..6] == ["Hub", "Hub", "Bay", "Bay", "Bay", "Hub"]
  expect nights.size == 29
}

test "a duty can only be started from its own place" {
  expect can_start("IN", "Bay", duties()) and can_start(none, "Bay", duties())
  expect not can_start("OUT", "Bay", duties())
}

test "cover counts the trains that are given a duty" {
  plan = february([train("T1", "L L"), train("T2", "S L")])
  expect [plan.cover("L", 0), plan.cover("L", 1), plan.cover("S", 1)] == [1, 2, 0]
}

test "a saved plan reads back, unless its rows don't fit its month" {
  plan = february([train("T1", "L OUT - IN", km: 1200)])
  saved = json.encode(plan)
  expect json.try_decode<Plan>(saved) == plan
  expect json.try_decode<Plan>(saved.replace("2027-02", "2027-03")) is none
}

// The page wrote this before inspections could take days.
fn older_file() -> Text {
  spare = List.filled(27, "null").join(",")
  `{"month":"2027-02","depot":"Hub","roads":1,"limits":{"a":{"km":5000,"days":10},`
    + `"b":{"km":20000,"days":40},"c":{"km":60000,"days":120}},`
    + `"duties":{"L":{"from":"Hub","to":"Hub","km":2000}},"trains":[{"name":"T1","start":"Hub",`
    + `"wear":{"a":{"km":9,"days":0},"b":{"km":9,"days":0},"c":{"km":9,"days":0}},`
    + "\"codes\":[\"L\",{spare}],\"bookings\":[null,{spare}]}]}"
}

test "an older file opens, with no days out of service" {
  var expected = february([train("T1", "L", km: 9)])
  expected.duties.retain((code, _) => code == "L")
  expect json.try_decode<Plan>(older_file()) == expected
  expect Level.all.all(level => expected.limits.days_out.at(level) == 0)
}

test "a file is refused if its days out of service would be" {
  with_days = older_file().replace(`"limits":{`, `"limits":{"days_out":?,`)
  expect json.try_decode<Plan>(with_days.replace("?", `{"b":2,"c":14}`))?.limits.days_out.c == 14
  wrong = each(`{"c":15}`, `{"a":-1}`, `{"c":1.5}`, `{"b":3,"c":2}`)
  expect json.try_decode<Plan>(with_days.replace("?", wrong)) is none
}
