// Writes a draft as JSON, for a program that plots or archives it. Unlike the text, it has each
// model's own position and share.
import json { Json }
import ./blend { Member }
import ./center { Hour, Name }
import ./draft { Draft, Standing, standing }
import ./geo { Position }
import ./inbox { Entry }
import ./outlook { Group, Outlook }

type Degrees = Decimal(3)
type ShareJson = Decimal(6)

data DraftJson {
  storm: Name,
  time: Moment,
  observed: PlaceJson,
  cutoff: Moment,
  hours: List<HourJson>,
  models: List<ModelJson>,
  what_if: Bool?,
}

data PlaceJson { lat: Degrees, lon: Degrees }
data HourJson { hour: Hour, spread_km: Int?, is_split: Bool, groups: List<GroupJson> }
data GroupJson { position: PlaceJson?, scatter_km: Int?, families: Int, members: List<MemberJson> }
data MemberJson { model: Name, family: Name, weight: ShareJson, position: PlaceJson }

data ModelJson {
  name: Name,
  family: Name,
  standing: Standing,
  run: RunJson?,
  passed_over: List<PassedOverJson>,
  favored: Bool?,
}

data RunJson { start: Moment, arrived: Moment, last_hour: Int, shift: ShiftJson?, miss_km: Int? }
data ShiftJson { north: Degrees, east: Degrees, km: Int }
data PassedOverJson { start: Moment, reason: Text }

DraftJson is Json

pub fn text(draft: Draft) -> Text {
  whole = DraftJson {
    storm: draft.storm.id,
    time: draft.storm.time,
    observed: place(draft.storm.position),
    cutoff: draft.received.cutoff,
    hours: draft.outlooks.map(outlook => hour_json(outlook)),
    models: draft.received.entries.map(entry => model_json(entry, draft)),
    what_if: if draft.is_what_if() { true } else { none },
  }

  json.encode(whole) + "\n"
}

fn hour_json(outlook: Outlook) -> HourJson {
  groups = outlook.heaviest_first().map(group => group_json(group))
  HourJson {
    hour: outlook.hour,
    spread_km: outlook.spread_km,
    is_split: outlook.is_split(),
    groups,
  }
}

fn group_json(group: Group) -> GroupJson {
  GroupJson {
    position: group.position.map(position => place(position)),
    scatter_km: group.scatter_km(),
    families: group.agreeing_families,
    members: group.members
      .sorted_by(member => member.model.name[..])
      .map(member => member_json(member)),
  }
}

fn member_json(member: Member) -> MemberJson {
  MemberJson {
    model: member.model.name,
    family: member.model.family.name,
    weight: ShareJson.units(member.share),
    position: place(member.position),
  }
}

fn model_json(entry: Entry, draft: Draft) -> ModelJson {
  ModelJson {
    name: entry.model.name,
    family: entry.model.family.name,
    standing: standing(entry),
    run: entry.arrival.map(held => run_json(held, draft)),
    passed_over: draft.passed_over(entry)
      .map(run => PassedOverJson { start: draft.storm.run_start(run.age), reason: run.reason() }),
    favored: if draft.favored.has(entry.model.name) { true } else { none },
  }
}

fn run_json(held: inbox.Arrival, draft: Draft) -> RunJson {
  run = held.run
  shift = ShiftJson {
    north: Degrees.units(run.shift.north),
    east: Degrees.units(run.shift.east),
    km: run.miss_km,
  }

  RunJson {
    start: draft.storm.run_start(run.age),
    arrived: held.time,
    last_hour: run.last_hour(),
    shift: if run.age == 0 { none } else { shift },
    miss_km: if run.starts_far_off() { run.miss_km } else { none },
  }
}

fn place(position: Position) -> PlaceJson {
  PlaceJson { lat: Degrees.units(position.latitude), lon: Degrees.units(position.longitude) }
}
