import ./samples { busy_draft }

test "a record has the storm, the families, every rule and each reply" {
  written = json.parse(text(busy_draft()))
  expect written.root().entries().map(member => "{member.name}")
    == ["storm", "time", "observed", "cutoff", "families", "rules", "replies"]
  expect ["storm", "time", "observed", "cutoff"].map(name => written.at(name).json()) == [
    `"AL09"`,
    `"2027-03-01T06:00:00.000Z"`,
    `{"lat":20,"lon":-60}`,
    `"2027-03-01T09:00:00.000Z"`,
  ]
  expect written.at("families").items().map(family => family.json()) == [
    `{"name":"atlas","weight":2,"models":["ATL","ATE"]}`,
    `{"name":"boreas","weight":1,"models":["BOR"]}`,
    `{"name":"cirrus","weight":1,"models":["CIR"]}`,
    `{"name":"drift","weight":1,"models":["DRI"]}`,
  ]
  expect written.at("rules").json()
    == `{"hours":[6,24,48,72],"stand_in_ages":[6,12],"min_families":2,"split_km":200,"split_degrees":20,"max_miss_km":300,"max_speed_kmh":150,"max_gap_hours":24,"poll_seconds":15,"timeout_seconds":30}`
  expect written.at("replies").items().map(reply => reply.at("model").text())
    == ["ATL", "ATE", "ATE", "ATE", "BOR", "CIR", "DRI"]
}

test "a reply has the draft's reason, or else the points before they were moved" {
  written = json.parse(text(busy_draft()))
  expect written.at("replies").item(3).json()
    == `{"model":"ATE","start":"2027-03-01T00:00:00.000Z","arrived":"2027-03-01T08:00:00.000Z","reason":"was refused: it moves at 380 km/h before its hour 24"}`
  expect written.at("replies").item(4).json()
    == `{"model":"BOR","start":"2027-03-01T00:00:00.000Z","arrived":"2027-03-01T08:00:00.000Z","points":[{"hour":0,"lat":20.3,"lon":-59.9},{"hour":48,"lat":20.3,"lon":-63.9}]}`
}

test "every latitude and longitude reads back exactly" {
  for longitude in -geo.half_turn..geo.half_turn {
    position = Position { latitude: (longitude + 1) / 2, longitude }
    back = json.decode<List<F64>>(json.encode([place(position).lat, place(position).lon]))
    expect Position.from_degrees(back[0], back[1]) == position
  }
}
