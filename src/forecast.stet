// Reads the file that a model publishes for one run, and checks that it's a believable track.
import json { Json, RawJson }
import ./center { Hour, Name, Rules }
import ./geo { Position, whole_km }
import ./track { Point, Track }

// Says which run a file is.
pub data Label { model: Name, storm: Name, start: Moment }

data Published is Json { model: Name, storm: Name, start: Moment, points: List<PublishedPoint> }
pub data PublishedPoint is Json { hour: Hour, lat: F64, lon: F64 }

// Why a file can't be used.
pub type Fault =
  | unreadable(Text)
  | other_run(Label)
  | off_the_map(hour: Hour)
  | out_of_order
  | gap(from: Hour, to: Hour)
  | too_fast(hour: Hour, kmh: Int)
  | lacks_hour(hour: Int)
  | far_from_storm(km: Int)
  | past_pole

pub Fault is Shown {
  fn text(self) -> Text {
    match self {
      :unreadable(why) => "it can't be read: {excerpt(why)}"
      :other_run(label) =>
        "it's {excerpt(label.model)}'s run for {excerpt(label.storm)} from {label.start}"
      :off_the_map(hour) => "its hour {hour} isn't a place on the Earth"
      :out_of_order => "its hours are repeated or out of order"
      :gap(from, to) => "it has nothing between its hours {from} and {to}"
      :too_fast(hour, kmh) => "it moves at {kmh} km/h before its hour {hour}"
      :lacks_hour(hour) => "it doesn't cover its hour {hour}"
      :far_from_storm(km) => "it has the storm {km} km from the observed position"
      :past_pole => "moving it to the observed position would take it past a pole"
    }
  }
}

// A feed chooses these words, and mustn't be able to swamp the draft with them.
fn excerpt(words: Str) -> Text {
  if words.size <= 200 { words } else { "{words.first_bytes(200)}..." }
}

// A feed may answer with an old file or another storm's, so the file has to say that it's the one
// that was `wanted`.
pub fn read(body: [u8], wanted: Label, rules: Rules) -> Track {
  file = json.decode<Published>(body) catch e { fail Fault.unreadable("{e}") }
  label = Label { model: file.model, storm: file.storm, start: file.start }
  if label != wanted { fail Fault.other_run(label) }

  path = Track.of(file.points.map(point => point.on_map())) else fail Fault.out_of_order
  for i in 1..path.points.size { check_step(path.points[i - 1], path.points[i], rules) }
  path
}

// Reads points as if they were in that run's file, so that any fault is in the same words.
pub fn read_points(points: RawJson, label: Label, rules: Rules) -> Track {
  body = json.object()
    .put("model", label.model)
    .put("storm", label.storm)
    .put("start", label.start)
    .put("points", points)
    .finish()
  read(body, label, rules)
}

fn PublishedPoint.on_map(self) -> Point {
  position = Position.from_degrees(@lat, @lon) else fail Fault.off_the_map(@hour)
  Point { hour: @hour, position }
}

fn check_step(from: Point, to: Point, rules: Rules) {
  hours = to.hour - from.hour
  if hours > rules.max_gap_hours { fail Fault.gap(from.hour, to.hour) }

  kmh = whole_km(from.position.km_to(to.position) / F64(hours))
  if kmh > rules.max_speed_kmh { fail Fault.too_fast(to.hour, kmh) }
}
