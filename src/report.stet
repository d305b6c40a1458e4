// Words a draft for a forecaster to read.
import time
import unicode
import ./center { Hour, Name }
import ./draft { Draft, Standing, standing }
import ./geo { Offset, Position }
import ./inbox { Entry }
import ./outlook { Group, Outlook }

const compass_points = [
  "N", "NNE", "NE", "ENE", "E", "ESE", "SE", "SSE", "S", "SSW", "SW", "WSW", "W", "WNW", "NW",
  "NNW",
]

pub fn text(draft: Draft) -> Text {
  sections = [title(draft), track_table(draft), warnings(draft), accounts(draft)]
  sections.filter(section => not section.is_empty()).join("\n")
}

fn title(draft: Draft) -> Text {
  storm = draft.storm
  counts = Standing.all.filter_map(kind => {
    count = draft.received.entries.count(entry => standing(entry) == kind)
    if kind is :set_aside and count == 0 { none } else { "{count} {kind.label}" }
  })

  """
    {if draft.is_what_if() { "WHAT-IF" } else { "DRAFT" }} TRACK GUIDANCE for {storm.id} (times are UTC)
    Observed at {place(storm.position)} on {date_and_time(storm.time)}, which is hour 0.
    Runs at the cutoff, {date_and_time(draft.received.cutoff)}: {counts.join(", ")}.

    """
}

// ## The track

fn track_table(draft: Draft) -> Text {
  stand_ins = Set.of(
    draft.received.entries
      .filter(entry => standing(entry) is :stand_in)
      .map(entry => entry.model.name)
  )
  var rows: List<List<Text>> = [
    ["Hour", "Spread", "Group", "Heading", "Position", "Scatter", "Weight", "Models"],
  ]
  for outlook in draft.outlooks {
    if outlook.groups.is_empty() {
      rows.push(["{outlook.hour}", "-", "-", "-", "none: no runs"])
    }

    for index, group in outlook.heaviest_first() {
      lead: List<Text> = if index == 0 {
        ["{outlook.hour}", km(outlook.spread_km)]
      } else {
        ["", ""]
      }

      label = if outlook.is_split() { "{index + 1} of {outlook.groups.size}" } else { "all" }
      rows.push(lead + [label] + group_cells(group, outlook, stand_ins))
    }
  }

  unicode.format_table(rows, [:right, :right, :left, :left, :left, :right, :right])
}

fn group_cells(group: Group, outlook: Outlook, stand_ins: Set<Name>) -> List<Text> {
  families = group.agreeing_families.with_noun("family", "families")
  percent = 100.0 * F64(group.share()) / F64(outlook.groups.sum(each => each.share()))
  names = group.members.map(member => member.model.name).sorted()
  [
    compass_point(group.heading),
    group.position.map(position => place(position)) else "none: {families}",
    km(group.scatter_km()),
    "{percent.to_fixed(0)}%",
    names.map(name => if stand_ins.has(name) { "{name}*" } else { "{name}" }).join(" "),
  ]
}

fn warnings(draft: Draft) -> Text {
  split = draft.outlooks.filter(outlook => outlook.is_split())
  withheld = draft.outlooks.filter(outlook => not outlook.has_position())

  var lines = ""
  if not split.is_empty() {
    lines.add("SPLIT at {hours(split)}: the groups head different ways, and aren't averaged.\n")
  }

  if not withheld.is_empty() {
    needed = draft.rules.min_families
    lines.add(
      "NO POSITION at {hours(withheld)}: it takes {needed} independent families that agree.\n"
    )
  }

  lines
}

// ## The models

fn accounts(draft: Draft) -> Text {
  "Models (* marks an older run that stands in)\n"
    + draft.received.entries.map(entry => account(entry, draft)).join("")
}

fn account(entry: Entry, draft: Draft) -> Text {
  var lines = opening(entry, draft)
  if entry.arrival?.run is some(run) and run.starts_far_off() {
    lines.push("It starts {run.miss_km} km from the observed position, and isn't moved.")
  }

  if entry.arrival?.run is some(run) and draft.rules.hours.any(hour => run.at(hour) is none) {
    lines.push("It ends at hour {run.last_hour()}.")
  }

  for run in draft.passed_over(entry) {
    lines.push("The run of {run_start(run.age, draft)} {run.reason()}.")
  }

  if draft.favored.has(entry.model.name) { lines.push("It's favored.") }

  lines.join("\n  ") + "\n"
}

// The first lines of a model's account, which say what's used of it.
fn opening(entry: Entry, draft: Draft) -> List<Text> {
  name = entry.model.name
  family = "({entry.model.family.name} family, weight {entry.model.family.weight})"
  match standing(entry) {
    :set_aside => ["{name} {family}: set aside."]
    :missing => ["{name} {family}: left out."]
    :new_run => ["{name} {family}: new run."]
    :stand_in => {
      run = entry.arrival?.run else panic("a stand-in is a run that has arrived")
      [
        "{name}* {family}: the run of {run_start(run.age, draft)} stands in.",
        "It's moved {run.miss_km} km to the observed position: {direction(run.shift)}.",
      ]
    }
  }
}

fn run_start(age: Hour, draft: Draft) -> Text { date_and_time(draft.storm.run_start(age)) }

// ## Units

fn place(position: Position) -> Text {
  "{angle(position.latitude, "N", "S")} {angle(position.longitude, "E", "W")}"
}

fn direction(offset: Offset) -> Text {
  "{angle(offset.north, "° north", "° south")}, {angle(offset.east, "° east", "° west")}"
}

fn angle(thousandths: Int, positive: Str, negative: Str) -> Text {
  hundredths = (thousandths.abs() + 5) / 10
  "{hundredths / 100}.{(hundredths % 100).zero_pad(2)}{if thousandths < 0 { negative } else { positive }}"
}

fn compass_point(heading: F64?) -> Text {
  bearing = heading else return "-"
  index = (bearing / 22.5).round().to_int() else panic("a bearing is finite")
  compass_points[index % compass_points.size]
}

fn km(distance: Int?) -> Text { distance.map(n => "{n} km") else "-" }

fn hours(outlooks: [Outlook]) -> Text {
  noun = if outlooks.size == 1 { "hour" } else { "hours" }
  "{noun} {outlooks.map(outlook => "{outlook.hour}").join(", ")}"
}

// Leaves out the seconds if there are none.
pub fn date_and_time(moment: Moment) -> Text {
  clock = time.time_of_day(moment)
  seconds = if clock.second == 0 { "" } else { ":{clock.second.zero_pad(2)}" }
  "{time.date(moment)} {clock.hour.zero_pad(2)}:{clock.minute.zero_pad(2)}{seconds}"
}
