// Invented data that several modules' tests share.
import time
import ./center { Hour }
import ./geo { Position }
import ./runs { Storm }
import ./track { Point, Track }

pub fn at(north: F64, east: F64) -> Position {
  Position.from_degrees(north, east) else panic("that's a place")
}

pub fn storm_at(position: Position) -> Storm {
  Storm { id: "AL09", time: time.parse("2027-03-01T06:00:00Z") else panic("it's a time"), position }
}

pub fn track_of(points: [(Hour, Position)]) -> Track {
  Track.of(points.map(((hour, position)) => Point { hour, position })) else panic("it's in order")
}
