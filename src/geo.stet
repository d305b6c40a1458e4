// Places on the Earth. They're whole thousandths of a degree, about 100 m, so that moving and
// averaging them is exact. Only distances and bearings use floats.

pub const degree = 1000
const quarter_turn = 90 * degree
pub const half_turn = 180 * degree
pub const full_turn = 360 * degree
const earth_radius_km = 6371.0

pub type Latitude = Int where -quarter_turn <= it <= quarter_turn
pub type Longitude = Int where -half_turn <= it < half_turn

pub data Position { latitude: Latitude, longitude: Longitude }

// The way from one position to another. South and west are negative.
pub data Offset { north: Northward, east: Longitude }
pub type Northward = Int where -half_turn <= it <= half_turn

// Returns the same meridian, named by a longitude from 180 W up to 180 E.
pub fn wrapped(east: Int) -> Longitude {
  claim (result - east) % full_turn == 0

  turned = east.floor_mod(full_turn)
  if turned < half_turn { turned } else { turned - full_turn }
}

// How far east it is from one meridian to another, which is less than a full turn.
pub spec fn eastward(from: Longitude, to: Longitude) -> Int {
  if to >= from { to - from } else { to - from + full_turn }
}

// Returns none if that's no place on the Earth.
pub fn Position.from_degrees(north: F64, east: F64) -> Position? {
  latitude = try (north * F64(degree)).round().to_int(-quarter_turn, quarter_turn)
  longitude = try (east * F64(degree)).round().to_int(-half_turn, half_turn)
  Position { latitude, longitude: wrapped(longitude) }
}

// Goes the short way around, which may cross the date line.
pub fn Position.offset_to(self, other: Position) -> Offset {
  claim @moved(result) == other

  Offset { north: other.latitude - @latitude, east: wrapped(other.longitude - @longitude) }
}

// Returns none if that would pass a pole.
pub fn Position.moved(self, offset: Offset) -> Position? {
  latitude = try Latitude.of(@latitude + offset.north)
  Position { latitude, longitude: wrapped(@longitude + offset.east) }
}

// The distance along a great circle, by the haversine formula.
pub fn Position.km_to(self, other: Position) -> F64 {
  half_north = radians(other.latitude - @latitude) / 2.0
  half_east = radians(other.longitude - @longitude) / 2.0
  narrowing = radians(@latitude).cos() * radians(other.latitude).cos()
  haversine = half_north.sin().powi(2) + narrowing * half_east.sin().powi(2)

  // Rounding can take it just over 1 for opposite points.
  2.0 * earth_radius_km * min(haversine, 1.0).sqrt().asin()
}

// The direction in which the great circle sets out, in degrees clockwise from north.
pub fn Position.bearing_to(self, other: Position) -> F64 {
  start = radians(@latitude)
  end = radians(other.latitude)
  across = radians(other.longitude - @longitude)
  east = end.cos() * across.sin()
  north = start.cos() * end.sin() - start.sin() * end.cos() * across.cos()
  east.atan2(north).to_degrees().floor_mod(360.0)
}

// The angle between two bearings, from 0 to 180 degrees.
pub fn angle_between(a: F64, b: F64) -> F64 {
  turn = (a - b).abs()
  min(turn, 360.0 - turn)
}

pub fn whole_km(distance: F64) -> Int {
  distance.round().to_int() else panic("a distance on the Earth is finite")
}

fn radians(angle: Int) -> F64 { (F64(angle) / F64(degree)).to_radians() }
