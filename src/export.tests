import ./samples { busy_draft }

test "a split hour lists each group's members, and leaves out a position that's withheld" {
  written = json.parse(text(busy_draft()))
  hour = written.at("hours").item(1)
  expect hour.at("is_split").bool() and hour.at("spread_km").int() == 456

  west = hour.at("groups").item(0)
  expect west.at("position").json() == `{"lat":20.167,"lon":-62.667}`
  expect west.at("members").item(0).json()
    == `{"model":"ATE","family":"atlas","weight":1.000000,"position":{"lat":20.500,"lon":-63.000}}`
  expect hour.at("groups").item(1).json().starts_with(`{"families":1,"members":[{"model":"CIR"`)
}

test "a substitution has its shift and its reason" {
  written = json.parse(text(busy_draft()))
  bor = written.at("models").item(2)
  expect bor.at("standing").text() == "stand_in"
  expect bor.at("run").at("start").text() == "2027-03-01T00:00:00.000Z"
  expect bor.at("run").at("shift").json() == `{"north":-0.300,"east":0.400,"km":53}`
  expect bor.at("passed_over").json()
    == `[{"start":"2027-03-01T06:00:00.000Z","reason":"got no answer from its feed by the cutoff"}]`
}
