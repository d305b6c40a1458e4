import json
import ./answer { Setback }
import ./center { Hour }
import ./export
import ./forecast
import ./report
import ./runs { Run }
import ./samples { at, model, storm_at, track_of }

// What a model's feed gave, at any minute around the cutoff, in any order. Its age is in sixes of
// hours.
data Event { sender: Sender, age: Sixes, minute: Minute, outcome: Outcome }
type Outcome = sound(days: Days, north: Pace, east: Pace) | unpublished | down | garbled(Text)
type Sender = Int where 0 <= it <= 3
type Sixes = Int where 0 <= it <= 2
type Minute = Int where 0 <= it <= 6
type Days = Int where 1 <= it <= 4
type Pace = Int where -3 <= it <= 3
type Events = List<Event> where it.size <= 24

// Many of the runs cross the date line.
fn storm() -> Storm { storm_at(at(20.0, 179.0)) }

fn rules() -> center.Rules { center.Rules { hours: [24, 72] } }

fn models() -> List<Model> {
  [model("A1", "a", 2), model("A2", "a", 2), model("B", "b"), model("C", "c")]
}

fn at_minute(minute: Int) -> Moment { storm().time + 2h + 1m * minute + 123us }

// The draft of a center that these came to, with no record involved. Its cutoff is at minute 5.
fn live_draft(events: [Event], cutoff_minute: Int = 5) -> Draft {
  var received = Inbox(models(), at_minute(cutoff_minute), 72)
  for event in events {
    age = 6 * event.age
    now = at_minute(event.minute)
    _ = match event.outcome {
      :unpublished => received.note(event.sender, age, :not_published, now)
      :down => received.note(event.sender, age, :feed_failed("status 503"), now)
      :garbled(words) => received.note(event.sender, age, :refused(:unreadable(words)), now)
      :sound(days, north, east) => {
        path = track_of(List.filled_by(days + 1, day => {
          position = Position {
            latitude: 20_101 + 1001 * north * day,
            longitude: geo.wrapped(179_003 + 1001 * east * day),
          }

          (Hour(age + 24 * day), position)
        }))

        received.receive(event.sender, Run(path, age, storm(), rules()), now)
      }
    }
  }

  Draft(storm(), rules(), received)
}

fn record_of(events: [Event]) -> Record {
  json.decode_strict<Record>(record.text(live_draft(events)))
}

test "a plain replay gives the same text, JSON and record" (events: Events) {
  issued = live_draft(events)
  again = replay(record_of(events), WhatIf {})
  expect report.text(again) == report.text(issued)
  expect export.text(again) == export.text(issued)
  expect record.text(again) == record.text(issued)
}

test "an earlier cutoff gives the draft of that moment, marked" (events: Events, minute: Minute) {
  // The replies come in time order here, as they do unless the clock is put back.
  in_order = events.sorted_by(event => event.minute)
  what_if = WhatIf { cutoff: at_minute(minute) }
  if minute > 5 {
    expect replay(record_of(in_order), what_if) fails _
    return
  }

  again = replay(record_of(in_order), what_if)
  then = live_draft(in_order.filter(event => event.minute <= minute), minute)
  (title, ending) = if minute < 5 { ("WHAT-IF", `],"what_if":true}`) } else { ("DRAFT", "]\}") }
  expect report.text(again) == "{title}{report.text(then).trim_prefix("DRAFT")}"
  expect export.text(again) == export.text(then).trim_suffix("]\}\n") + "{ending}\n"
}

// Which of the models are set aside by name, and whether all of family a is.
data Doubts { models: [Bool; 4], family_a: Bool }

fn Doubts.covers(self, sender: Int) -> Bool { @models[sender] or (@family_a and sender < 2) }

fn Doubts.what_if(self) -> WhatIf {
  var what_if = WhatIf {}
  for sender, each in models() {
    if @models[sender] { what_if.without_models.push(each.name) }
  }

  if @family_a { what_if.without_families.push("a") }
  what_if
}

test "the guidance is as if those set aside had never answered" (events: Events, doubts: Doubts) {
  again = json.parse(export.text(replay(record_of(events), doubts.what_if())))
  silent =
    json.parse(export.text(live_draft(events.filter(event => not doubts.covers(event.sender)))))
  expect again.at("hours").json() == silent.at("hours").json()
  expect again.at("what_if").opt_bool()
    == if [0, 1, 2, 3].any(sender => doubts.covers(sender)) { true } else { none }

  for sender in 0..4 {
    account = again.at("models").item(sender).json()
    if doubts.covers(sender) {
      expect account.ends_with(`"standing":"set_aside","passed_over":[]}`)
    } else {
      expect account == silent.at("models").item(sender).json()
    }
  }
}

test "nothing that's late or set aside changes a what-if" (
  events: Events,
  doubts: Doubts,
  minute: Minute,
) {
  cutoff = at_minute(min(minute, 5))
  what_if = WhatIf { ..doubts.what_if(), cutoff }
  whole = record_of(events)
  var trimmed = copy whole
  trimmed.replies.retain(reply => {
    sender = models().find_where(each => each.name == reply.model) else panic("it's listed")
    reply.arrived <= cutoff and not doubts.covers(sender)
  })

  expect report.text(replay(whole, what_if)) == report.text(replay(trimmed, what_if))
  expect export.text(replay(whole, what_if)) == export.text(replay(trimmed, what_if))
}

// Which of the models are favored. None of them is set aside.
fn Doubts.favoring(self, trusted: [Bool; 4]) -> WhatIf {
  var what_if = @what_if()
  for sender, each in models() {
    if trusted[sender] and not @covers(sender) { what_if.favored.push(each.name) }
  }

  what_if
}

test "favoring marks a replay and its models, and changes no model's account otherwise" (
  events: Events,
  doubts: Doubts,
  trusted: [Bool; 4],
  minute: Minute,
) {
  what_if = WhatIf { ..doubts.favoring(trusted), cutoff: at_minute(min(minute, 5)) }
  usual = replay(record_of(events), WhatIf { ..what_if, favored: [] })
  again = replay(record_of(events), what_if)
  expect again.received == usual.received
  expect again.is_what_if() == (usual.is_what_if() or not what_if.favored.is_empty())
  expect report.text(again).count("\n  It's favored.\n") == what_if.favored.size

  for sender, each in models() {
    account = json.parse(export.text(usual)).at("models").item(sender).json()
    ending = if what_if.favored.has(each.name) { `,"favored":true}` } else { "\}" }
    expect json.parse(export.text(again)).at("models").item(sender).json()
      == account.trim_suffix("\}") + ending
  }
}

test "the order of the names makes no difference, and nor does a repeat" (
  events: Events,
  doubts: Doubts,
  trusted: [Bool; 4],
) {
  what_if = doubts.favoring(trusted)
  reordered = WhatIf {
    ..what_if,
    without_models: what_if.without_models.reversed(),
    favored: what_if.favored.reversed() + what_if.favored,
  }

  saved = record_of(events)
  expect report.text(replay(saved, reordered)) == report.text(replay(saved, what_if))
  expect export.text(replay(saved, reordered)) == export.text(replay(saved, what_if))
}

// Thousandths of a degree to the north. A run that's any farther off is refused.
type Miss = Int where -2700 <= it <= 2700

test "a run that's used, new or older, is never over 100 km off unless the draft says how far" (
  miss: Miss,
  sixes: Sixes,
) {
  age = 6 * sixes
  start = Position { ..storm().position, latitude: 20_000 + miss }
  path = track_of([(age, start), (age + 24, at(24.0, 179.0))])
  var received = Inbox(models(), at_minute(5), 72)
  _ = received.receive(0, Run(path, age, storm(), rules()), at_minute(0))

  live = Draft(storm(), rules(), received)
  issued = each(live, replay(json.decode_strict<Record>(record.text(live)), WhatIf {}))
  written = report.text(issued)
  run = json.parse(export.text(issued)).at("models").item(0).at("run").json()

  // A degree of latitude is 111.194927 km.
  km = (miss.abs() * 111_194_927 + 500_000_000) / 1_000_000_000
  is_far_and_new = age == 0 and km > 100
  expect written.contains("It starts") == is_far_and_new
  expect run.contains("miss_km") == is_far_and_new
  if is_far_and_new {
    expect written.contains("new run.\n  It starts {km} km from the observed position, and isn't")
    expect run.ends_with(",\"miss_km\":{km}\}")
  } else if age > 0 {
    expect written.contains("It's moved {km} km") and run.ends_with(",\"km\":{km}\}\}")
  }
}

// ## Tracks with faults

// How a track gets to its next point. A sound step is so many sixes of hours.
type Step = sound(Stride) | gap | jump | off_the_map | same_hour
type Stride = Int where 1 <= it <= 4
type Steps = List<Step> where it.size <= 6

// It goes north by a degree every six hours, and a jump takes it to the other side of the Earth.
fn points_after(steps: [Step], age: Int) -> List<forecast.PublishedPoint> {
  var points: List<forecast.PublishedPoint> = [
    forecast.PublishedPoint { hour: age, lat: 20.0, lon: 179.0 },
  ]
  var hour = age
  for step in steps {
    hour += match step {
      :sound(sixes) => 6 * sixes
      :gap => 25
      :jump | :off_the_map => 6
      :same_hour => 0
    }

    lat = if step is :off_the_map { -999.0 } else { 20.0 + F64((hour - age) / 6) }
    points.push(forecast.PublishedPoint { hour, lat, lon: if step is :jump { 0.0 } else { 179.0 } })
  }

  points
}

fn draft_with(points: [forecast.PublishedPoint], age: Hour) -> Draft {
  var saved = record_of([])
  saved.replies.push(RecordedReply {
    model: "A1",
    start: storm().run_start(age),
    arrived: at_minute(0),
    points: json.encode_raw(copy points),
  })

  replay(saved, WhatIf {})
}

test "a fault only costs a run if it's by the last hour, and nothing after a fault is used" (
  sixes: Sixes,
  lead: Stride,
  drawn: Steps,
) {
  age = 6 * sixes
  steps = List.filled(lead, Step.sound(each(3, 4))) + drawn
  points = points_after(steps, age)
  sound_steps = steps.find_where(step => step is not :sound(_)) else steps.size
  reach = points[sound_steps].hour - age
  issued = draft_with(points, age)
  entry = issued.received.entries[0]

  if steps.has(:same_hour) or (sound_steps < steps.size and reach < 72) {
    reason = entry.setbacks.get(age)?.text() else panic("it has a reason")
    expect entry.arrival is none
      and reason.contains(
        if reach < 72 and steps.has(:off_the_map) {
          "isn't a place on the Earth"
        } else if steps.has(:same_hour) {
          "its hours are repeated"
        } else if steps[sound_steps] is :gap {
          "it has nothing between its hours {age + reach} and"
        } else {
          "km/h before its hour {age + reach + 6}"
        }
      )
  } else if reach >= 24 {
    expect entry.arrival?.run.last_hour() == reach
    expect issued.received.wants(RunId { index: 0, age }, at_minute(1)) == (reach < 72)
    expect export.text(issued) == export.text(draft_with(points[..=sound_steps], age))
  } else {
    expect entry.setbacks.get(age) == Setback.refused(:lacks_hour(age + 24))
  }
}
