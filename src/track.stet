// A storm's path, as positions at some of the hours after a model's run starts.
import ./center { Hour }
import ./geo { Latitude, Position }

pub data Point { hour: Hour, position: Position }

pub type Track { pub readonly points: List<Point> } where is_in_order(points)

fn is_in_order(points: [Point]) -> Bool {
  every i in 1..points.size { points[i - 1].hour < points[i].hour }
}

// Returns none unless each point's hour is later than the one before.
pub fn Track.of(take points: List<Point>) -> Track? {
  if is_in_order(points) { Track { points } } else { none }
}

// The storm moves steadily between two points. Nothing is made up before the first point or after
// the last.
pub fn Track.at(self, hour: Int) -> Position? {
  claim (result is not none)
    == (@points.any(point => point.hour <= hour) and @points.any(point => point.hour >= hour))
  claim every point in @points {
    if point.hour == hour { result == point.position }
  }

  claim every i in 1..@points.size {
    if @points[i - 1].hour < hour < @points[i].hour {
      result is some(position) and is_on_the_way(position, hour, @points[i - 1], @points[i])
    }
  }

  // So a track whose points can be moved without passing a pole can be moved at every hour.
  claim if result is some(position) {
    @points.any(point => point.position.latitude <= position.latitude)
      and @points.any(point => point.position.latitude >= position.latitude)
  }

  prove every j in 0..@points.size {
    every i in 0..j { @points[i].hour < @points[j].hour }
  }

  index = try @points.find_where(point => point.hour >= hour)
  next = @points[index]
  if next.hour == hour { return next.position }
  if index == 0 { return none }
  between(@points[index - 1], next, hour)
}

// The storm has gone the same part of the short way as of the time, to a thousandth of a degree.
pub spec fn is_on_the_way(position: Position, hour: Int, first: Point, last: Point) -> Bool {
  gone = first.position.offset_to(position)
  way = first.position.offset_to(last.position)
  elapsed = hour - first.hour
  span = last.hour - first.hour
  -span < gone.north * span - way.north * elapsed < span
    and -span < gone.east * span - way.east * elapsed < span
}

fn between(first: Point, last: Point, hour: Int) -> Position {
  require first.hour < hour < last.hour
  claim is_on_the_way(result, hour, first, last)
  claim min(first.position.latitude, last.position.latitude) <= result.latitude
  claim result.latitude <= max(first.position.latitude, last.position.latitude)

  way = first.position.offset_to(last.position)
  elapsed = hour - first.hour
  span = last.hour - first.hour
  Position {
    latitude: first.position.latitude + way.north * elapsed / span,
    longitude: geo.wrapped(first.position.longitude + way.east * elapsed / span),
  }
}
