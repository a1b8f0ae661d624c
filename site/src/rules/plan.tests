import json
import ./fixtures { duties, february, train }

test "a train spends the night where its duty ends, and stays there while it's spare" {
  nights = train("T1", "L OUT - ZZ IN").nights(duties())
  expect nights[..6] == ["Hub", "Hub", "Bay", "Bay", "Bay", "Hub"]
  expect nights.size == 29
}

test "a duty can only be started from its own place" {
  expect can_start("IN", "Bay", duties()) and can_start(none, "Bay", duties())
  expect not can_start("OUT", "Bay", duties())
}

test "cover counts the trains that are given a duty" {
  plan = february([train("T1", "L L"), train("T2", "S L")])
  expect [plan.cover("L", 0), plan.cover("L", 1), plan.cover("S", 1)] == [1, 2, 0]
}

test "a saved plan reads back, unless its rows don't fit its month" {
  plan = february([train("T1", "L OUT - IN", km: 1200)])
  saved = json.encode(plan)
  expect json.try_decode<Plan>(saved) == plan
  expect json.try_decode<Plan>(saved.replace("2027-02", "2027-03")) is none
}
