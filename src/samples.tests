// Invented data that several modules' tests share.
import time
import ./center { Family, Hour, Model, Name, Rules, Weight }
import ./draft { Draft }
import ./geo { Position }
import ./inbox { Inbox }
import ./runs { Run, Storm }
import ./track { Point, Track }

pub fn at(north: F64, east: F64) -> Position {
  Position.from_degrees(north, east) else panic("that's a place")
}

pub fn storm_at(position: Position) -> Storm {
  Storm { id: "AL09", time: time.parse("2027-03-01T06:00:00Z") else panic("it's a time"), position }
}

pub fn track_of(points: [(Hour, Position)]) -> Track {
  Track.of(points.map(((hour, position)) => Point { hour, position })) else panic("it's in order")
}

pub fn model(name: Name, family: Name, weight: Weight = 1) -> Model {
  Model { name, family: Family { name: family, weight } }
}

pub fn storm() -> Storm { storm_at(at(20.0, -60.0)) }

// A run that has `storm()` where it was seen, and moving so many degrees a day, for two days from
// the run's start.
pub fn steady_run(age: Hour, north: F64, east: F64) -> Run {
  hours: [Hour] = [0, 24, 48]
  path = track_of(hours.map(hour => {
    days = F64(hour - age) / 24.0
    (hour, at(20.0 + north * days, -60.0 + east * days))
  }))

  Run(path, age, storm(), Rules {}) catch fault { panic("{fault}") }
}

// An inbox that has had these runs, an hour before its cutoff.
pub fn inbox_of(delivered: [(Model, Run)]) -> Inbox {
  var received = Inbox(delivered.map(((sender, _)) => sender), storm().time + 3h, 48)
  for index, (_, run) in delivered { _ = received.receive(index, run, storm().time + 2h) }
  received
}

// It has new runs, stand-ins, a missing model, a split and hours with no position.
pub fn busy_draft() -> Draft {
  models = [
    model("ATL", "atlas", 2),
    model("ATE", "atlas", 2),
    model("BOR", "boreas"),
    model("CIR", "cirrus"),
    model("DRI", "drift"),
  ]
  now = storm().time + 2h
  var received = Inbox(models, now + 1h, 72)
  _ = received.receive(0, steady_run(0, 0.0, -3.0), now)
  _ = received.receive(1, steady_run(12, 0.5, -3.0), now)
  _ = received.note(1, 0, :not_published, now)
  _ = received.note(1, 6, :refused(:too_fast(24, 380)), now)
  off_target = track_of([(0, at(20.3, -59.9)), (48, at(20.3, -63.9))])
  _ = received.receive(2, Run(off_target, 6, storm(), Rules {}), now)
  _ = received.receive(3, steady_run(0, 3.0, 0.0), now)
  _ = received.note(4, 0, :feed_failed("status 503"), now)
  Draft(storm(), Rules { hours: [6, 24, 48, 72] }, received)
}
