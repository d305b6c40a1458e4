import ./center { Model }
import ./runs { Run }
import ./samples { at, inbox_of, model, steady_run, storm }

fn outlook_at(hour: Hour, delivered: [(Model, Run)], favored: [Name] = []) -> Outlook {
  Outlook(inbox_of(delivered), hour, storm().position, Rules {}, favored)
}

test "models that agree give one position, with their spread" {
  outlook = outlook_at(24, [
    (model("A", "atlas", 3), steady_run(0, 3.0, 0.0)),
    (model("B", "boreas", 1), steady_run(6, 4.0, 0.0)),
  ])
  expect outlook.spread_km == 111
  expect outlook.groups.map(group => group.position) == [at(23.25, -60.0)]
  expect outlook.groups[0].heading == 0.0
  expect outlook.groups[0].scatter_km() == 42  // (3 x 27.8 + 83.4) / 4
}

test "when a run ends, its relatives take over its share" {
  delivered = [
    (model("A1", "atlas"), steady_run(0, 2.0, 0.0)),
    (model("A2", "atlas"), steady_run(12, 4.0, 0.0)),
    (model("B", "boreas"), steady_run(0, 3.0, 0.0)),
  ]
  expect outlook_at(24, delivered).groups[0].position == at(23.0, -60.0)
  expect outlook_at(48, delivered).groups[0].position == at(25.0, -60.0)
}

test "a favored model only counts for more while it has a position" {
  delivered = [
    (model("A1", "atlas"), steady_run(12, 4.0, 0.0)),
    (model("A2", "atlas"), steady_run(0, 2.0, 0.0)),
    (model("A3", "atlas"), steady_run(0, 2.0, 0.0)),
    (model("B", "boreas"), steady_run(0, 3.0, 0.0)),
  ]
  expect outlook_at(24, delivered, ["A1"]).groups[0].position == at(23.0, -60.0)
  expect outlook_at(24, delivered).groups[0].position == at(22.833, -60.0)
  expect outlook_at(48, delivered, ["A1"]) == outlook_at(48, delivered)
}

test "the position is withheld once too few families are left" {
  delivered = [
    (model("A", "atlas"), steady_run(0, 3.0, 0.0)),
    (model("B", "boreas"), steady_run(6, 3.0, 0.0)),
  ]
  expect outlook_at(42, delivered).groups[0].position is not none
  expect outlook_at(43, delivered).groups[0].position is none
  expect outlook_at(43, delivered).spread_km is none
  expect outlook_at(49, delivered).groups.is_empty()
}

test "each side of a split has its own position, and a family on both sides is divided" {
  outlook = outlook_at(24, [
    (model("A1", "atlas", 2), steady_run(0, 0.0, -4.0)),
    (model("B", "boreas"), steady_run(0, 0.0, -5.0)),
    (model("A2", "atlas", 2), steady_run(0, 4.0, 0.0)),
    (model("C", "cirrus"), steady_run(0, 5.0, 0.0)),
  ])
  expect outlook.groups.size == 2
  expect outlook.groups.any(group => group.position == at(20.0, -64.5))
  expect outlook.groups.any(group => group.position == at(24.5, -60.0))
  expect outlook.groups.all(group => group.share() == 2 * share_unit)
}

test "two families that part ways give no position at all" {
  outlook = outlook_at(24, [
    (model("A", "atlas"), steady_run(0, 0.0, -4.0)),
    (model("B", "boreas"), steady_run(0, 4.0, 0.0)),
  ])
  expect outlook.groups.map(group => group.position is none) == [true, true]
  expect outlook.spread_km == 606
}

// Degrees a day, and a family. Its weight is 1, 4, 9 or 16.
type Motion = Int where -5 <= it <= 5
type FamilyNumber = Int where 1 <= it <= 4
type Field = List<(Motion, Motion, FamilyNumber)> where it.size <= 16

fn runs_of(field: Field) -> List<(Model, Run)> {
  List.filled_by(field.size, i => {
    (north, east, family) = field[i]
    (model("M{i}", "f{family}", family * family), steady_run(0, F64(north), F64(east)))
  })
}

// Their shares before rounding, times a number that every family's size divides.
fn exact_weight(members: [Member], field: Field) -> Int {
  members.sum(member => {
    family = member.model.family
    family.weight * 720_720 / field.count(((_, _, number)) => "f{number}" == family.name)
  })
}

test "four fifths of a group's weight agree with its position" (field: Field) {
  for group in outlook_at(24, runs_of(field)).groups {
    middle = group.position else continue
    backers = group.members.filter(
      member => grouping.agree(member.position, middle, storm().position, Rules {})
    )
    expect 5 * exact_weight(backers, field) >= 4 * exact_weight(group.members, field)
  }
}

fn members_by_name(outlook: Outlook) -> List<Member> {
  outlook.groups.flat_map(group => group.members).sorted_by(member => member.model.name[..])
}

type ModelNumber = Int where 0 <= it <= 15

test "favoring only moves weight within a family, and toward those favored" (
  field: Field,
  chosen: List<ModelNumber>,
) {
  favored: List<Name> = chosen.map(i => Name("M{i}"))
  usual = members_by_name(outlook_at(24, runs_of(field)))
  members = members_by_name(outlook_at(24, runs_of(field), favored))
  expect members.size == usual.size

  for i, member in members {
    kin = members.filter(other => other.model.family == member.model.family)
    whole = member.model.family.weight * share_unit
    expect whole - kin.size < kin.sum(other => other.share) <= whole
    expect member.model == usual[i].model and member.position == usual[i].position

    is_favored = favored.has(member.model.name)
    match kin.count(other => favored.has(other.model.name)) {
      0 => expect member.share == usual[i].share
      1 if kin.size == 1 => expect member.share == whole
      1 => expect member.share == if is_favored { whole / 2 } else { whole / 2 / (kin.size - 1) }
      else => expect member.share > 0 and (not is_favored or member.share >= usual[i].share)
    }
  }
}

// Models that fan out toward the northeast, so that most are one group and some are at its edge.
// The first of each pair is how far east one goes, in steps of about 14 degrees of heading.
type Step = Int where 0 <= it <= 4
type Fan = List<(Step, FamilyNumber)> where it.size <= 8

test "enough families agree with every position that's given" (fan: Fan) {
  delivered = List.filled_by(fan.size, i => {
    (step, family) = fan[i]
    (model("M{i}", "f{family}", family * family), steady_run(0, 10.0, 3.0 * F64(step)))
  })

  rules = Rules { min_families: each(2, 3) }
  for group in Outlook(inbox_of(delivered), 24, storm().position, rules).groups {
    middle = group.position else continue
    backing_families = ["f1", "f2", "f3", "f4"].count(name => group.members.any(member => {
      member.model.family.name == name
        and grouping.agree(member.position, middle, storm().position, rules)
    }))

    expect backing_families >= rules.min_families
  }
}

type FamilySize = Int where 1 <= it <= 30

// Only the last family disagrees with the mean, and it has exactly a fifth of the weight.
test "how many models the families have never decides a split" (
  sizes: [FamilySize; 5],
  weight: center.Weight,
) {
  var delivered = List<(Model, Run)>()
  for family, east in [0.0, 0.0, 0.0, 4.0, 8.0] {
    for i in 0..sizes[family] {
      delivered.push((model("M{family}-{i}", "f{family}", weight), steady_run(0, 10.0, east)))
    }
  }

  expect outlook_at(24, delivered).groups.map(group => group.position) == [at(30.0, -57.6)]
}

test "a group with too few families is divided too, and so is its family's weight" {
  outlook = outlook_at(24, [
    (model("A1", "atlas"), steady_run(0, 0.0, 0.0)),
    (model("A2", "atlas"), steady_run(0, 1.5, 0.0)),
    (model("A3", "atlas"), steady_run(0, 9.0, 0.0)),
    (model("A4", "atlas"), steady_run(0, 3.0, 0.0)),
  ])
  expect outlook.heaviest_first().map(group => group.share()) == [750_000, 250_000]
  expect not outlook.has_position()
}

test "each part needs its own families for a position" {
  outlook = outlook_at(24, [
    (model("A", "atlas"), steady_run(0, 0.0, 0.0)),
    (model("B", "boreas"), steady_run(0, 1.5, 0.0)),
    (model("C", "cirrus"), steady_run(0, 9.0, 0.0)),
    (model("D", "drift"), steady_run(0, 3.0, 0.0)),
  ])
  expect outlook.heaviest_first().map(group => group.position) == [at(21.5, -60.0), none]
}
