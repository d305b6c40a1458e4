// How the models are grouped, and which groups get a position.
import json
import server/scenarios { CommandResult, Peers, run_command, write_file }
import ./helpers/centers { Center, Kin }
import ./helpers/fake_feeds { Feeds }
import ./helpers/postings { run_posting }
import ./helpers/tool { arguments, rows_of, with_no_feeds }

with scenarios
with Peers = Feeds {}

// A model, and where it has the storm at hour 72.
data Bound { model: Text, north: F64, east: F64 }
data BoundFamily { name: Text, weight: Int, models: List<Bound> }

fn lone(model: Str, weight: Int, north: F64, east: F64) -> BoundFamily {
  BoundFamily { name: model, weight, models: [Bound { model, north, east }] }
}

// Runs the tool for hour 72 alone, with each model's new run moving steadily to its place.
fn run_at_72(families: [BoundFamily], options: Str = "", min_families: Int = 2) -> CommandResult {
  for bound in families.flat_map(family => family.models) {
    Peers.post(run_posting(bound.model, 0, [0, 24, 48, 72].map(hour => {
      part = F64(hour) / 72.0
      (hour, 20.0 + (bound.north - 20.0) * part, -60.0 + (bound.east + 60.0) * part)
    })))
  }

  center = Center {
    families: families.map(family => Kin {
      name: family.name,
      weight: family.weight,
      models: family.models.map(bound => bound.model),
    }),
    rules: "\"hours\": [72], \"min_families\": {min_families}",
  }

  write_file("center.json", center.file())
  run_command(arguments + options)
}

fn draft_at_72(families: [BoundFamily], options: Str = "") -> Text {
  run = run_at_72(families, options)
  expect run.exit_code == 0
  run.stdout
}

fn rows_at_72(families: [BoundFamily]) -> List<Text> { rows_of(draft_at_72(families)) }

// How many families the JSON gives for each group.
fn families_at_72(families: [BoundFamily]) -> List<Text> {
  json.parse(run_at_72(families, " --json").stdout)
    .at("hours")
    .item(0)
    .at("groups")
    .items()
    .map(group => group.at("families").json())
}

// ## Splits

// Two models go west and two go north, and a light ensemble fills the space between them.
fn bridged_branches(west_weight: Int, north_weight: Int) -> List<BoundFamily> {
  [
    lone("a", west_weight, 22.0, -72.0),
    lone("b", west_weight, 23.0, -72.0),
    lone("c", north_weight, 31.0, -60.0),
    lone("d", north_weight, 31.0, -59.0),
    BoundFamily {
      name: "ensemble",
      weight: 1,
      models: [
        Bound { model: "e1", north: 26.0, east: -71.0 },
        Bound { model: "e2", north: 28.0, east: -69.0 },
        Bound { model: "e3", north: 30.0, east: -66.0 },
        Bound { model: "e4", north: 31.0, east: -63.0 },
      ],
    },
  ]
}

test "a light ensemble doesn't hide a split, in either order of the center's file" {
  forward = bridged_branches(10, 10)
  backward =
    forward.reversed().map(family => BoundFamily { ..family, models: family.models.reversed() })
  with_no_feeds(() => {
    families = each(forward, backward)
    expect rows_at_72(families) == [
      "72 1633 km 1 of 2 WNW 22.61N 71.95W 67 km 50% a b e1 e2",
      "2 of 2 N 30.99N 59.62W 58 km 50% c d e3 e4",
    ]
    expect draft_at_72(families).contains("SPLIT at hour 72")
  })
}

test "the parts of a divided group are ordinary groups in the JSON" {
  with_no_feeds(() => {
    hour = copy json.parse(draft_at_72(bridged_branches(10, 10), " --json")).at("hours").item(0)
    expect hour.at("is_split").json() == "true"

    north = hour.at("groups").item(1)
    expect north.at("position").json() == `{"lat":30.988,"lon":-59.622}`
    expect north.at("families").json() == "3"
    expect [0, 1, 2, 3].map(i => north.at("members").item(i).at("weight").json())
      == ["10.000000", "10.000000", "0.250000", "0.250000"]
  })
}

test "a light ensemble doesn't hide the lighter of two branches" {
  with_no_feeds(() => {
    expect rows_at_72(bridged_branches(35, 15)) == [
      "72 1633 km 1 of 2 WNW 22.53N 71.99W 59 km 70% a b e1 e2",
      "2 of 2 N 30.99N 59.58W 55 km 30% c d e3 e4",
    ]
  })
}

test "a light model doesn't join those that stall to those that leave" {
  families = [
    lone("a", 10, 20.5, -60.0),
    lone("b", 10, 21.0, -60.0),
    lone("c", 10, 30.0, -60.0),
    lone("d", 10, 31.0, -60.0),
    lone("e", 1, 22.5, -60.0),
  ]
  with_no_feeds(() => {
    expect rows_at_72(families) == [
      "72 1168 km 1 of 2 - 20.83N 60.00W 35 km 51% a b e",
      "2 of 2 N 30.50N 60.00W 56 km 49% c d",
    ]
  })
}

// a and b go north, and c and d go north-northeast. Only the slow b and c are close, and the cut
// parts them from the fast a and d, which are over 800 km apart.
test "a light model isn't averaged with one that it's only joined to across a cut" {
  families = [
    lone("a", 10, 35.0, -60.0),
    lone("b", 10, 23.0, -60.0),
    lone("c", 10, 22.5, -58.5),
    lone("d", 1, 33.0, -51.0),
  ]
  with_no_feeds(() => {
    expect rows_at_72(families) == [
      "72 1419 km 1 of 3 NNE 22.75N 59.25W 82 km 65% b c",
      "2 of 3 N none: 1 family - 32% a",
      "3 of 3 NNE none: 1 family - 3% d",
    ]
  })
}

// b and d go north-northwest, and a and c go north. The cuts go by distance, and leave each alone.
test "families that agree get their position, though the cuts went between them" {
  families = [
    lone("a", 1, 35.0, -62.0),
    lone("b", 3, 27.0, -64.0),
    lone("c", 2, 26.0, -59.0),
    lone("d", 3, 24.0, -62.0),
  ]
  with_no_feeds(() => {
    expect rows_at_72(families) == [
      "72 1223 km 1 of 2 NNW 25.50N 63.00W 195 km 67% b d",
      "2 of 2 N 29.00N 60.00W 463 km 33% a c",
    ]
  })
}

// Only e disagrees with the mean.
fn straggler_families(weight: Int) -> List<BoundFamily> {
  ["a", "b", "c"].map(model => lone(model, 10, 30.0, -60.0))
    + [lone("d", 10, 30.0, -56.0), lone("e", weight, 30.0, -52.0)]
}

test "a group stays whole if exactly a fifth of its weight disagrees" {
  with_no_feeds(() => {
    expect rows_at_72(straggler_families(10))
      == ["72 770 km all NNE 30.00N 57.60W 277 km 100% a b c d e"]
  })
}

// As `straggler_families`, but a has several models in one place, so their shares may be rounded.
fn ensemble_families(size: Int, weight: Int, b_weight: Int) -> List<BoundFamily> {
  models = List.filled_by(size, i => Bound { model: "a{i + 1}", north: 30.0, east: -60.0 })
  [
    BoundFamily { name: "a", weight, models },
    lone("b", b_weight, 30.0, -60.0),
    lone("c", weight, 30.0, -60.0),
    lone("d", weight, 30.0, -56.0),
    lone("e", weight, 30.0, -52.0),
  ]
}

test "a group with exactly a fifth against it stays whole, however many models a family has" {
  families = ensemble_families(each(2, 3, 7), 10, 10)
  with_no_feeds(() => {
    expect rows_at_72(families)[0].starts_with("72 770 km all NNE 30.00N 57.60W 277 km 100%")
    expect families_at_72(families) == ["4"]
  })
}

test "the slack for rounding doesn't cover a family that's lighter by one in a thousand" {
  with_no_feeds(() => {
    expect draft_at_72(ensemble_families(3, 1000, 999)).contains("SPLIT at hour 72")
  })
}

// By exact shares the mean is 19.7015 N, which rounds to a place 199.9 km from a. By three rounded
// thirds it rounds the other way, to 200.04 km, and a has a quarter of the weight. NOTES.md has
// this among its rules.
test "no position is given that over a fifth disagrees with, even if rounding moved it" {
  size = each(2, 3)
  models = List.filled_by(size, i => Bound { model: "a{i + 1}", north: 21.5, east: -60.0 })
  families = [
    BoundFamily { name: "a", weight: 1, models },
    lone("b", 1, 20.1, -60.0),
    lone("c", 2, 18.603, -60.0),
  ]
  with_no_feeds(() => {
    expect draft_at_72(families).contains("SPLIT at hour 72") == (size == 3)
  })
}

test "a group is divided if just over a fifth of its weight disagrees" {
  with_no_feeds(() => {
    expect rows_at_72(straggler_families(11)) == [
      "72 770 km 1 of 2 N 30.00N 60.00W 0 km 59% a b c",
      "2 of 2 NNE 30.00N 53.91W 192 km 41% d e",
    ]
  })
}

test "an even fan stays one group" {
  families = [lone("a", 1, 30.0, -63.0), lone("b", 1, 30.0, -60.0), lone("c", 1, 30.0, -57.0)]
  with_no_feeds(() => {
    expect rows_at_72(families) == ["72 578 km all N 30.00N 60.00W 193 km 100% a b c"]
  })
}

test "models that differ only in speed stay one group" {
  families = [("a", 24.0), ("b", 25.0), ("c", 34.0), ("d", 35.0)].map(
    ((model, north)) => lone(model, 1, north, -60.0)
  )
  with_no_feeds(() => {
    expect rows_at_72(families) == ["72 1223 km all N 29.50N 60.00W 556 km 100% a b c d"]
  })
}

// ## The families behind a position

// Only a3 joins b to the others, and b doesn't agree with their mean.
fn bystander_families() -> List<BoundFamily> {
  models = [("a1", -60.0), ("a2", -60.0), ("a3", -56.5)].map(((model, east)) => Bound {
    model,
    north: 30.0,
    east,
  })

  [BoundFamily { name: "a", weight: 10, models }, lone("b", 1, 30.0, -52.0)]
}

test "a family that's in the group but doesn't agree with its mean doesn't give it a position" {
  with_no_feeds(() => {
    run = run_at_72(bystander_families())
    expect rows_of(run.stdout) == ["72 770 km all N none: 1 family - 100% a1 a2 a3 b"]
    expect run.stdout.contains("NO POSITION at hour 72") and not run.stdout.contains("SPLIT")
    expect run.exit_code == 1
    expect families_at_72(bystander_families()) == ["1"]
  })
}

test "two of a group's three families agree, which is enough unless the center asks for three" {
  families = bystander_families() + [lone("c", 1, 30.0, -59.0)]
  with_no_feeds(() => {
    expect rows_at_72(families) == ["72 770 km all N 30.00N 58.28W 196 km 100% a1 a2 a3 b c"]
    expect families_at_72(families) == ["2"]

    run = run_at_72(families, min_families: 3)
    expect rows_of(run.stdout) == ["72 770 km all N none: 2 families - 100% a1 a2 a3 b c"]
    expect run.exit_code == 1
  })
}

test "NO POSITION gives the center's own minimum" {
  families = bystander_families() + [lone("c", 1, 30.0, -59.0)]
  with_no_feeds(() => {
    expect run_at_72(families, min_families: 3).stdout
      .contains("NO POSITION at hour 72: it takes 3 independent families that agree.")
  })
}
