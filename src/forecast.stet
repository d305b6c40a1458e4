// Reads the file that a model publishes for one run, and checks that it's a believable track.
import json { Json, RawJson }
import ./center { Hour, Name, Rules }
import ./geo { Position, whole_km }
import ./track { Point, Track }

// Says which run a file is.
pub data Label { model: Name, storm: Name, start: Moment }

data Published is Json { model: Name, storm: Name, start: Moment, points: List<PublishedPoint> }
pub data PublishedPoint is Json { hour: Hour, lat: F64, lon: F64 }

// Why a file can't be used.
pub type Fault =
  | unreadable(Text)
  | other_run(Label)
  | off_the_map(hour: Hour)
  | out_of_order
  | gap(from: Hour, to: Hour)
  | too_fast(hour: Hour, kmh: Int)
  | lacks_hour(hour: Int)
  | far_from_storm(km: Int)
  | past_pole

pub Fault is Shown {
  fn text(self) -> Text {
    match self {
      :unreadable(why) => "it can't be read: {excerpt(why)}"
      :other_run(label) =>
        "it's {excerpt(label.model)}'s run for {excerpt(label.storm)} from {label.start}"
      :off_the_map(hour) => "its hour {hour} isn't a place on the Earth"
      :out_of_order => "its hours are repeated or out of order"
      :gap(from, to) => "it has nothing between its hours {from} and {to}"
      :too_fast(hour, kmh) => "it moves at {kmh} km/h before its hour {hour}"
      :lacks_hour(hour) => "it doesn't cover its hour {hour}"
      :far_from_storm(km) => "it has the storm {km} km from the observed position"
      :past_pole => "moving it to the observed position would take it past a pole"
    }
  }
}

// A feed chooses these words, and mustn't be able to swamp the draft with them.
fn excerpt(words: Str) -> Text {
  if words.size <= 200 { words } else { "{words.first_bytes(200)}..." }
}

// A feed may answer with an old file or another storm's, so the file has to say that it's the one
// that was `wanted`. That run started `age` hours before the advisory's time.
pub fn read(body: [u8], wanted: Label, age: Hour, rules: Rules) -> Track {
  file = json.decode<Published>(body) catch e { fail Fault.unreadable("{e}") }
  label = Label { model: file.model, storm: file.storm, start: file.start }
  if label != wanted { fail Fault.other_run(label) }

  sound_track(file.points, age + rules.last_hour(), rules)
}

// Reads points as if they were in that run's file, so that any fault is in the same words.
pub fn read_points(points: RawJson, label: Label, age: Hour, rules: Rules) -> Track {
  body = json.object()
    .put("model", label.model)
    .put("storm", label.storm)
    .put("start", label.start)
    .put("points", points)
    .finish()
  read(body, label, age, rules)
}

// Returns the points before the first fault. Fails if there's a fault and they don't reach the hour
// `last_wanted`, or if the hours don't rise, wherever that is.
fn sound_track(published: [PublishedPoint], last_wanted: Int, rules: Rules) -> Track {
  // The track is the start of what was published, and has no fault in it.
  claim if succeeds {
    result.points.size <= published.size and every i, point in result.points {
      point.hour == published[i].hour
        and point.position == Position.from_degrees(published[i].lat, published[i].lon)
        and is_sound_at(published, i, rules)
    }
  }

  // It only ends early at a fault, and then it has every hour that's wanted.
  claim if succeeds and result.points.size < published.size {
    not is_sound_at(published, result.points.size, rules)
      and result.points.any(point => point.hour >= last_wanted)
  }

  // So a fault costs the run exactly when no earlier point reaches that hour.
  claim succeeds
    == ((every i in 1..published.size { published[i - 1].hour < published[i].hour })
      and every i in 0..published.size {
        is_sound_at(published, i, rules) or (i > 0 and published[i - 1].hour >= last_wanted)
      })

  rising = count_rising(published)
  Stretch { points, fault } = sound_start(published[..rising], rules)
  is_long_enough = points.last() is some(last) and last.hour >= last_wanted

  // Of several faults, the first in this order is reported.
  if not is_long_enough and first_off_the_map(published[points.size..]) is some(hour) {
    fail Fault.off_the_map(hour)
  }

  if rising < published.size { fail Fault.out_of_order }
  if not is_long_enough and fault is some(first) { fail first }

  prove Track.of(points) is not none  // So this never panics.
  Track.of(points) else panic("their hours rise")
}

// How many points come before the first whose hour doesn't rise.
fn count_rising(published: [PublishedPoint]) -> Size {
  for i in 1..published.size {
    if published[i - 1].hour >= published[i].hour { return i }
  }

  published.size
}

// Sound points, and the fault that ends them, if one does.
data Stretch { points: List<Point>, fault: Fault? }

fn sound_start(published: [PublishedPoint], rules: Rules) -> Stretch {
  proved require every i in 1..published.size { published[i - 1].hour < published[i].hour }

  var points = List<Point>()
  for next in published {
    point = next.after(points.last(), rules) catch fault { return Stretch { points, fault } }
    points.push(point)
  }

  Stretch { points, fault: none }
}

fn first_off_the_map(published: [PublishedPoint]) -> Hour? {
  published.first_where(point => point.position() is none)?.hour
}

fn PublishedPoint.position(self) -> Position? { Position.from_degrees(@lat, @lon) }

// Fails if it's off the map, or the step to it is a gap or too fast.
fn PublishedPoint.after(self, previous: Point?, rules: Rules) -> Point {
  position = @position() else fail Fault.off_the_map(@hour)
  point = Point { hour: @hour, position }
  if previous is some(from) { check_step(from, point, rules) }
  point
}

fn check_step(from: Point, to: Point, rules: Rules) {
  hours = to.hour - from.hour
  if hours > rules.max_gap_hours { fail Fault.gap(from.hour, to.hour) }

  kmh = whole_km(from.position.km_to(to.position) / F64(hours))
  if kmh > rules.max_speed_kmh { fail Fault.too_fast(to.hour, kmh) }
}

// ## What the claims mean

// The point is on the map, and the step to it is neither a gap nor too fast.
spec fn is_sound_at(published: [PublishedPoint], i: Int, rules: Rules) -> Bool {
  point = published.get(i) else return false
  to = Position.from_degrees(point.lat, point.lon) else return false
  before = published.get(i - 1) else return true
  from = Position.from_degrees(before.lat, before.lon) else return false
  hours = point.hour - before.hour
  0 < hours <= rules.max_gap_hours and whole_km(from.km_to(to) / F64(hours)) <= rules.max_speed_kmh
}
