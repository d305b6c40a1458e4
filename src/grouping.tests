import ./samples { at, model }

// Returns the groups as the positions' indexes, such as "02 1", for a storm at 0 N 0 E.
fn groups_of(positions: [Position]) -> Text {
  members = List.filled_by(positions.size, i => {
    Member { model: model("{i}", "atlas"), position: positions[i], share: 1 }
  })

  separate(members, at(0.0, 0.0), Rules {})
    .map(group => group.map(member => member.model.name).sorted().join(""))
    .sorted()
    .join(" ")
}

test "no members make no groups" { expect groups_of([]) == "" }

test "models that head different ways are separated" {
  expect groups_of([at(1.0, -8.0), at(8.0, 1.0), at(2.0, -8.0), at(8.0, -1.0)]) == "02 13"
}

test "models that are close stay together, whatever their bearings" {
  expect groups_of([at(0.5, 0.0), at(-0.5, 0.0)]) == "01"
}

test "a faster model on the same heading stays with the others" {
  expect groups_of([at(4.0, -4.0), at(10.0, -10.0)]) == "01"
}

test "a model that stalls is separated from those that leave" {
  expect groups_of([at(0.1, 0.0), at(10.0, 0.0), at(11.0, 0.0)]) == "0 12"
}

test "an even fan stays whole, and splits if its middle is missing" {
  expect groups_of([at(10.0, -3.0), at(10.0, 3.0), at(10.0, 0.0)]) == "012"
  expect groups_of([at(10.0, -3.0), at(10.0, 3.0)]) == "0 1"
}

type Nearby = Int where -8 <= it <= 8
type Spots = List<(Nearby, Nearby)> where it.size <= 10

test "matches relabeling until every pair that agrees has one label" (spots: Spots) {
  positions = spots.map(((north, east)) => at(F64(north), F64(east)))
  var labels = List.filled_by(positions.size, i => i)
  for _ in positions {
    for i, a in positions {
      for j, b in positions {
        if agree(a, b, at(0.0, 0.0), Rules {}) { labels[i] = min(labels[i], labels[j]) }
      }
    }
  }

  var expected = Map<Int, Text>()
  for i, label in labels { expected.get_or_insert(label, "").add("{i}") }
  expect groups_of(positions) == expected.values().sorted().join(" ")
}
