import ./samples { at, model }

fn guess(
  name: center.Name,
  family: center.Name,
  weight: center.Weight,
  position: Position,
) -> Guess {
  Guess { model: model(name, family, weight), position }
}

test "a family's weight is divided among its models" {
  members = balance([
    guess("A1", "atlas", 2, at(20.0, -60.0)),
    guess("B1", "boreas", 1, at(23.0, -63.0)),
    guess("A2", "atlas", 2, at(20.0, -60.0)),
    guess("A3", "atlas", 2, at(20.0, -60.0)),
  ])
  expect members.map(member => member.share) == [666_666, 1_000_000, 666_666, 666_666]
  expect weighted_mean(members) == at(21.0, -61.0)
  expect family_count(members) == 2
}

// The shares of A0, A1 and so on, which are a family of weight 1.
fn shares_in_family(size: Size, favored: [Name]) -> List<Share> {
  guesses = List.filled_by(size, i => guess("A{i}", "atlas", 1, at(20.0, -60.0)))
  balance(guesses, favored).map(member => member.share)
}

test "a favored model gets half of its family's weight, or all of it if it's alone" {
  expect shares_in_family(4, ["A1"]) == [166_666, 500_000, 166_666, 166_666]
  expect shares_in_family(3, ["A1", "A1"]) == [250_000, 500_000, 250_000]
  expect shares_in_family(2, ["A1"]) == [500_000, 500_000]
  expect shares_in_family(1, ["A0"]) == [1_000_000]
}

test "a favored model that has no guess changes no share" {
  expect shares_in_family(3, ["A7"]) == [333_333, 333_333, 333_333]
  expect shares_in_family(3, ["A7", "A0"]) == [500_000, 250_000, 250_000]
}

test "a family's favored models divide one half, unless that would gain them nothing" {
  expect shares_in_family(5, ["A0", "A1"]) == [250_000, 250_000, 166_666, 166_666, 166_666]
  expect shares_in_family(4, ["A0", "A1"]) == [250_000, 250_000, 250_000, 250_000]
  expect shares_in_family(3, ["A0", "A1"]) == [333_333, 333_333, 333_333]
  expect shares_in_family(2, ["A0", "A1"]) == [500_000, 500_000]
  expect shares_in_family(3, ["A0", "A1", "A2"]) == [333_333, 333_333, 333_333]
}

test "copies of a model don't pull the position toward it" {
  copies = List.filled_by(each(1, 2, 7, 50), i => guess("A{i}", "atlas", 1, at(20.0, -60.0)))
  expect family_count(balance(copies)) == 1
  expect weighted_mean(balance(copies + [guess("B", "boreas", 1, at(22.0, -64.0))]))
    == at(21.0, -62.0)
}

test "no members are of no family" { expect family_count(balance([])) == 0 }

test "positions on both sides of the date line are combined near it" {
  west = guess("A", "atlas", 1, at(-15.0, 179.0))
  east = guess("B", "boreas", 3, at(-19.0, -177.0))
  expect weighted_mean(balance([west, east])) == at(-18.0, -178.0)
  expect weighted_mean(balance([east, west])) == at(-18.0, -178.0)
}

test "members that span 180° or more are averaged the short way from the first" {
  around = [0.0, 120.0, -90.0].map(east => guess("A", "atlas", 1, at(85.0, east)))
  expect weighted_mean(balance(around)) == at(85.0, 10.0)
  expect weighted_mean(balance(around.reversed())) == at(85.0, -110.0)
}
