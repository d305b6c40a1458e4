import random
import ./samples { at, model }

// The members are named by their indexes, and each has a whole weight.
fn members_of(places: [(Position, Int)]) -> List<Member> {
  List.filled_by(places.size, i => {
    (position, weight) = places[i]
    Member { model: model("{i}", "atlas"), position, share: weight * blend.share_unit }
  })
}

// Writes groups as "02 1".
fn written(groups: [List<Member>]) -> Text {
  groups.map(group => group.map(member => member.model.name).sorted().join("")).sorted().join(" ")
}

// The storm is at 0 N 0 E.
fn weighted_groups_of(places: [(Position, Int)]) -> Text {
  written(separate(members_of(places), at(0.0, 0.0), Rules {}))
}

fn groups_of(positions: [Position]) -> Text {
  weighted_groups_of(positions.map(position => (position, 1)))
}

test "no members make no groups" { expect groups_of([]) == "" }

test "models that head different ways are separated" {
  expect groups_of([at(1.0, -8.0), at(8.0, 1.0), at(2.0, -8.0), at(8.0, -1.0)]) == "02 13"
}

test "models that are close stay together, whatever their bearings" {
  expect groups_of([at(0.5, 0.0), at(-0.5, 0.0)]) == "01"
}

test "a faster model on the same heading stays with the others" {
  expect groups_of([at(4.0, -4.0), at(10.0, -10.0)]) == "01"
}

test "a model that stalls is separated from those that leave" {
  expect groups_of([at(0.1, 0.0), at(10.0, 0.0), at(11.0, 0.0)]) == "0 12"
}

test "an even fan stays whole, and splits if its middle is missing" {
  expect groups_of([at(10.0, -3.0), at(10.0, 3.0), at(10.0, 0.0)]) == "012"
  expect groups_of([at(10.0, -3.0), at(10.0, 3.0)]) == "0 1"
}

// The claims ask this of each pair in only one order.
test "agreeing is mutual, and a position agrees with itself" (
  a: Position,
  b: Position,
  start: Position,
  split_km: center.Positive,
  split_degrees: center.Angle,
) {
  rules = Rules { split_km, split_degrees }
  expect agree(a, b, start, rules) == agree(b, a, start, rules)
  expect agree(a, a, start, rules)
}

// A degree along the equator or a meridian is 111.2 km.
test "two positions agree up to the center's limits, and no further" {
  start = at(0.0, 0.0)
  expect agree(start, at(1.798, 0.0), start, Rules {})
  expect not agree(start, at(1.799, 0.0), start, Rules {})
  expect agree(start, at(1.799, 0.0), start, Rules { split_km: 201 })

  // Their headings are 90° apart, and then 19.9° and 20.1°, on either side of north.
  expect agree(at(5.0, 0.0), at(0.0, 5.0), start, Rules { split_degrees: 91 })
  expect not agree(at(5.0, 0.0), at(0.0, 5.0), start, Rules { split_degrees: 89 })
  expect agree(at(10.0, -1.773), at(10.0, 1.773), start, Rules {})
  expect not agree(at(10.0, -1.791), at(10.0, 1.791), start, Rules {})

  // The nearer one only has a heading once it's over 200 km out.
  expect not agree(at(1.798, 0.0), at(10.0, 0.0), start, Rules {})
  expect agree(at(1.799, 0.0), at(10.0, 0.0), start, Rules {})
}

type Nearby = Int where -8 <= it <= 8
type Spots = List<(Nearby, Nearby)> where it.size <= 10

test "chains match relabeling until every pair that agrees has one label" (spots: Spots) {
  positions = spots.map(((north, east)) => at(F64(north), F64(east)))
  var labels = List.filled_by(positions.size, i => i)
  for _ in positions {
    for i, a in positions {
      for j, b in positions {
        if agree(a, b, at(0.0, 0.0), Rules {}) { labels[i] = min(labels[i], labels[j]) }
      }
    }
  }

  var expected = Map<Int, Text>()
  for i, label in labels { expected.get_or_insert(label, "").add("{i}") }
  members = members_of(positions.map(position => (position, 1)))
  expect written(chains(members, at(0.0, 0.0), Rules {})) == expected.values().sorted().join(" ")
}

// ## Dividing

// Ten degrees from the storm, on about this bearing.
fn toward(bearing: F64) -> Position {
  at(10.0 * bearing.to_radians().cos(), 10.0 * bearing.to_radians().sin())
}

test "the parts are divided in turn, and the middle one of three branches stays whole" {
  branches = [-52.0, -48.0, -2.0, 2.0, 50.0, 54.0].map(bearing => (toward(bearing), 40))
  bridges = [-35.0, -17.0, 17.0, 35.0].map(bearing => (toward(bearing), 1))
  expect weighted_groups_of(branches + bridges) == "016 237 4589"
}

test "light outliers don't draw the cut into a branch" {
  branches = [-62.0, -58.0, -2.0, 2.0].map(bearing => (toward(bearing), 40))
  light = [-42.0, -24.0, -10.0, 20.0, 40.0, 58.0].map(bearing => (toward(bearing), 1))
  expect weighted_groups_of(branches + light) == "014 2356789"
}

test "a chain still hides a light branch, or two close ones" {
  expect weighted_groups_of([(toward(0.0), 40), (toward(18.0), 1), (toward(36.0), 9)]) == "012"
  expect weighted_groups_of([(toward(0.0), 40), (toward(18.0), 1), (toward(36.0), 40)]) == "012"
}

type Load = Int where 1 <= it <= 40
type Field = List<(Nearby, Nearby, Load)> where it.size <= 30

fn members_in(field: Field) -> List<Member> {
  members_of(field.map(((north, east, share)) => (at(F64(north), F64(east)), share)))
}

fn has_four_fifths(group: [Member]) -> Bool {
  middle = blend.weighted_mean(group)
  backers = group.filter(member => agree(member.position, middle, at(0.0, 0.0), Rules {}))
  5 * backers.sum(member => member.share) >= 4 * group.sum(member => member.share)
}

test "chains stay apart, and one is divided only if over a fifth disagrees" (field: Field) {
  members = members_in(field)
  groups = separate(members, at(0.0, 0.0), Rules {})
  expect groups.all(group => has_four_fifths(group))

  for chain in chains(members, at(0.0, 0.0), Rules {}) {
    parts = groups.filter(group => group.any(member => chain.has(member)))
    expect written([parts.flat_map(part => part)]) == written([chain])
    expect (parts.size == 1) == has_four_fifths(chain)
  }
}

test "every group is still one chain after the cuts" (field: Field) {
  for group in separate(members_in(field), at(0.0, 0.0), Rules {}) {
    expect chains(group, at(0.0, 0.0), Rules {}).size == 1
  }
}

test "two groups whose models all agree are apart only if together they'd fail" (field: Field) {
  groups = separate(members_in(field), at(0.0, 0.0), Rules {})
  for i, first in groups {
    for second in groups[i + 1..] {
      expect first.any(
        a => second.any(b => not agree(a.position, b.position, at(0.0, 0.0), Rules {}))
      ) or not has_four_fifths(first + second)
    }
  }
}

// Each member is a part by itself.
fn rejoined(places: [(Position, Int)]) -> Text {
  parts: List<List<Member>> = members_of(places).map(member => [copy member])
  written(rejoin(parts, at(0.0, 0.0), Rules {}))
}

test "a part that agrees with two branches joins the closer, and doesn't bridge them" {
  expect rejoined([(toward(-15.0), 40), (toward(10.0), 30), (toward(0.0), 1)]) == "0 12"
  expect rejoined([(toward(-10.0), 40), (toward(15.0), 30), (toward(0.0), 1)]) == "02 1"
}

// ## Order

// Returns each group's models and mean.
fn outcome(members: [Member], rules: Rules) -> List<Text> {
  separate(members, at(0.0, 0.0), rules)
    .map(group => "{written([group])} {blend.weighted_mean(group)}")
    .sorted()
}

test "the members' order doesn't decide between two equal cuts" {
  members = members_of([-6.0, -3.0, 0.0, 3.0, 6.0].map(east => (at(10.0, east), 1)))
  expect outcome(members, Rules {}).size == 2
  expect outcome(members.reversed(), Rules {}) == outcome(members, Rules {})
}

test "the members' order doesn't move the mean of a group that's all around a pole" {
  members = members_of([-120.0, 0.0, 120.0].map(east => (at(85.0, east), 1)))
  expect outcome(members.reversed(), Rules {}) == outcome(members, Rules {})
}

test "the members' order never matters" (field: Field, seed: Int) {
  members = members_in(field)
  var shuffled = copy members, rng = random.new(seed)
  rng.shuffle(edit shuffled)
  expect outcome(shuffled, Rules {}) == outcome(members, Rules {})
}

type Anywhere = List<(Position, Load)> where it.size <= 12

test "members anywhere on the Earth are divided, under any rules, in any order" (
  places: Anywhere,
  split_km: center.Positive,
  split_degrees: center.Angle,
) {
  members = members_of(places.map(((position, share)) => (position, Int(share))))
  rules = Rules { split_km, split_degrees }
  expect outcome(members.reversed(), rules) == outcome(members, rules)
}
