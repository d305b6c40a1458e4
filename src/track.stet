// A storm's path, as positions at some of the hours after a model's run starts.
import ./center { Hour }
import ./geo { Latitude, Position }

pub data Point { hour: Hour, position: Position }

pub type Track { pub readonly points: List<Point> } where is_in_order(points)

fn is_in_order(points: [Point]) -> Bool {
  every i in 1..points.size { points[i - 1].hour < points[i].hour }
}

// Returns none unless each point's hour is later than the one before.
pub fn Track.of(take points: List<Point>) -> Track? {
  if is_in_order(points) { Track { points } } else { none }
}

// The storm moves steadily between two points. Nothing is made up before the first point or after
// the last.
pub fn Track.at(self, hour: Int) -> Position? {
  claim (result is not none)
    == (@points.any(point => point.hour <= hour) and @points.any(point => point.hour >= hour))

  index = try @points.find_where(point => point.hour >= hour)
  next = @points[index]
  if next.hour == hour { return next.position }
  if index == 0 { return none }
  between(@points[index - 1], next, hour)
}

fn between(first: Point, last: Point, hour: Int) -> Position {
  require first.hour < hour < last.hour

  way = first.position.offset_to(last.position)
  elapsed = hour - first.hour
  span = last.hour - first.hour
  Position {
    latitude: first.position.latitude + way.north * elapsed / span,
    longitude: geo.wrapped(first.position.longitude + way.east * elapsed / span),
  }
}
