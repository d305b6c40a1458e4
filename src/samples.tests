// Invented data that several modules' tests share.
import time
import ./center { Family, Hour, Model, Name, Rules, Weight }
import ./geo { Position }
import ./inbox { Inbox }
import ./runs { Run, Storm }
import ./track { Point, Track }

pub fn at(north: F64, east: F64) -> Position {
  Position.from_degrees(north, east) else panic("that's a place")
}

pub fn storm_at(position: Position) -> Storm {
  Storm { id: "AL09", time: time.parse("2027-03-01T06:00:00Z") else panic("it's a time"), position }
}

pub fn track_of(points: [(Hour, Position)]) -> Track {
  Track.of(points.map(((hour, position)) => Point { hour, position })) else panic("it's in order")
}

pub fn model(name: Name, family: Name, weight: Weight = 1) -> Model {
  Model { name, family: Family { name: family, weight } }
}

pub fn storm() -> Storm { storm_at(at(20.0, -60.0)) }

// A run that has `storm()` where it was seen, and moving so many degrees a day, for two days from
// the run's start.
pub fn steady_run(age: Hour, north: F64, east: F64) -> Run {
  hours: [Hour] = [0, 24, 48]
  path = track_of(hours.map(hour => {
    days = F64(hour - age) / 24.0
    (hour, at(20.0 + north * days, -60.0 + east * days))
  }))

  Run(path, age, storm(), Rules {}) catch fault { panic("{fault}") }
}

// An inbox that has had these runs, an hour before its cutoff.
pub fn inbox_of(delivered: [(Model, Run)]) -> Inbox {
  var received = Inbox(delivered.map(((sender, _)) => sender), storm().time + 3h)
  for index, (_, run) in delivered { _ = received.receive(index, run, storm().time + 2h) }
  received
}
