// Invented data that several modules' tests share.
import ./geo { Position }

pub fn at(north: F64, east: F64) -> Position {
  Position.from_degrees(north, east) else panic("that's a place")
}
