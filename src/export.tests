import ./center { Rules }
import ./grouping
import ./inbox { Inbox }
import ./runs { Run }
import ./samples { busy_draft, model, storm_at, track_of }

test "a split hour lists each group's members, and leaves out a position that's withheld" {
  written = json.parse(text(busy_draft()))
  hour = written.at("hours").item(1)
  expect hour.at("is_split").bool() and hour.at("spread_km").int() == 456

  west = hour.at("groups").item(0)
  expect west.at("position").json() == `{"lat":20.167,"lon":-62.667}`
  expect west.at("members").item(0).json()
    == `{"model":"ATE","family":"atlas","weight":1.000000,"position":{"lat":20.500,"lon":-63.000}}`
  expect hour.at("groups").item(1).json().starts_with(`{"families":1,"members":[{"model":"CIR"`)
}

test "a substitution has its shift and its reason" {
  written = json.parse(text(busy_draft()))
  bor = written.at("models").item(2)
  expect bor.at("standing").text() == "stand_in"
  expect bor.at("run").at("start").text() == "2027-03-01T00:00:00.000Z"
  expect bor.at("run").at("shift").json() == `{"north":-0.300,"east":0.400,"km":53}`
  expect bor.at("passed_over").json()
    == `[{"start":"2027-03-01T06:00:00.000Z","reason":"got no answer from its feed by the cutoff"}]`
}

// ## Against plain arithmetic
// The claims stop at the draft, so this works out from the runs what its JSON has to say.

// A run goes in a straight line for two days, by `north` and `east` fifths of a degree an hour. It
// has the storm `miss` tenths of a degree to the northeast of where it was seen.
data Plan { family: FamilyNumber, age: Age, north: Pace, east: Pace, miss: Pace, is_late: Bool }
type FamilyNumber = Int where 1 <= it <= 3  // This is its weight too.
type Age = Int where 0 <= it <= 12
type Pace = Int where -2 <= it <= 2
type Plans = List<Plan> where it.size <= 10

// The storm is at 20 N 179 E, so many of the runs cross the date line.
fn from_storm(north: Int, east: Int) -> Position {
  Position { latitude: 20_000 + north, longitude: geo.wrapped(179_000 + east) }
}

fn Plan.after(self, hours: Int, miss: Int) -> Position {
  from_storm(200 * @north * hours + 100 * miss, 200 * @east * hours + 100 * miss)
}

fn written_draft(plans: Plans, hours: center.Hours) -> DraftJson {
  storm = storm_at(from_storm(0, 0))
  rules = Rules { hours }
  cutoff = storm.time + 3h
  models = List.filled_by(plans.size, i => model("{i}", "f{plans[i].family}", plans[i].family))
  var received = Inbox(models, cutoff, rules.last_hour())
  for i, plan in plans {
    path = track_of([0, 24, 48].map(hour => (Hour(hour), plan.after(hour - plan.age, plan.miss))))
    run = Run(path, plan.age, storm, rules)
    _ = received.receive(i, run, if plan.is_late { cutoff + 1us } else { cutoff - 1m * i })
  }

  json.decode<DraftJson>(text(Draft(storm, rules, received)))
}

fn expected_members(plans: Plans, hour: Int) -> List<MemberJson> {
  present = List
    .filled_by(plans.size, i => (i, plans[i]))
    .filter(((_, plan)) => not plan.is_late and plan.age + hour <= 48)
  present.map(((i, plan)) => {
    relatives = present.count(((_, other)) => other.family == plan.family)
    MemberJson {
      model: "{i}",
      family: "f{plan.family}",
      weight: ShareJson.units(plan.family * 1_000_000 / relatives),
      position: place(plan.after(hour, if plan.age == 0 { plan.miss } else { 0 })),
    }
  })
}

fn PlaceJson.read_back(self) -> Position {
  Position { latitude: @lat.units, longitude: @lon.units }
}

// Every longitude is within 21° of the date line, so those west of Greenwich get a full turn.
fn expected_mean(members: [MemberJson]) -> Position {
  var whole = 0, north = 0, east = 0
  for member in members {
    position = member.position.read_back()
    weight = member.weight.units
    whole += weight
    north += weight * position.latitude
    east += weight * position.longitude.floor_mod(360_000)
  }

  longitude = geo.wrapped((east + whole / 2) / whole)
  Position { latitude: (north + whole / 2) / whole, longitude }
}

fn expected_families(members: [MemberJson]) -> Int {
  middle = expected_mean(members)
  ["f1", "f2", "f3"].count(family => members.any(member => {
    member.family == family
      and grouping.agree(member.position.read_back(), middle, from_storm(0, 0), Rules {})
  }))
}

fn expected_spread(members: [MemberJson]) -> Int? {
  if members.size < 2 { return none }

  positions = members.map(member => member.position.read_back())
  positions.flat_map(a => positions.map(b => geo.whole_km(a.km_to(b)))).max()
}

test "each hour has the runs that came in time, their weights, means and spread" (plans: Plans) {
  written = written_draft(plans, [1, 12, 40, 48, 49])
  expect written.hours.map(outlook => outlook.hour) == [1, 12, 40, 48, 49]

  for outlook in written.hours {
    members = outlook.groups.flat_map(group => group.members)
    expect members.sorted_by(member => member.model[..]) == expected_members(plans, outlook.hour)
    expect outlook.spread_km == expected_spread(members)
    expect outlook.is_split == (outlook.groups.size > 1)
    for group in outlook.groups {
      expect group.families == expected_families(group.members)
      expect group.position
        == if group.families >= 2 { place(expected_mean(group.members)) } else { none }
    }
  }
}

test "each stand-in has the shift that undoes its miss, and no other run has one" (plans: Plans) {
  written = written_draft(plans, [12])
  expect written.models.size == plans.size

  for i, plan in plans {
    shift = written.models[i].run?.shift
    expect (written.models[i].run is none) == plan.is_late
    expect (shift is not none) == (plan.age > 0 and not plan.is_late)
    if shift is some(moved) {
      expect moved.north == Degrees.units(-100 * plan.miss) and moved.east == moved.north
    }
  }
}

test "each run has its own time of arrival, and its last hour on the advisory's clock" (
  plans: Plans,
) {
  written = written_draft(plans, [12])
  for i, plan in plans {
    run = written.models[i].run else continue
    expect run.arrived == written.cutoff - 1m * i and run.last_hour == 48 - plan.age
  }
}
