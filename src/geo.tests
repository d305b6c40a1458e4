import ./samples { at }

test "degrees are rounded to thousandths, and have to be on the Earth" {
  expect at(24.5004, -71.2006) == Position { latitude: 24_500, longitude: -71_201 }
  expect at(0.0, 180.0) == at(0.0, -180.0)
  expect Position.from_degrees(each(90.1, -90.1, F64.nan(), F64.infinity()), 0.0) is none
  expect Position.from_degrees(0.0, each(180.1, -180.1, F64.nan())) is none
}

test "an offset goes the short way across the date line" {
  expect at(10.0, 179.0).offset_to(at(11.0, -179.0)) == Offset { north: 1000, east: 2000 }
  expect at(10.0, -179.0).offset_to(at(9.0, 179.0)) == Offset { north: -1000, east: -2000 }
}

test "nothing moves past a pole" {
  expect at(89.5, 0.0).moved(Offset { north: 1000, east: 0 }) is none
}

test "known distances" {
  expect whole_km(at(0.0, 0.0).km_to(at(1.0, 0.0))) == 111
  expect whole_km(at(60.0, 179.5).km_to(at(60.0, -179.5))) == 56
  expect whole_km(at(36.12, -86.67).km_to(at(33.94, -118.40))) == 2886  // Nashville to Los Angeles
  expect whole_km(at(20.0, 10.0).km_to(at(-20.0, -170.0))) == 20_015
}

test "a distance is the same both ways, and at most half of the equator" (
  a: Position,
  b: Position,
) {
  expect a.km_to(b) == b.km_to(a)
  expect 0 <= whole_km(a.km_to(b)) <= 20_015
}

test "known bearings" {
  expect at(0.0, 0.0).bearing_to(at(5.0, 0.0)).is_near(0.0, 0.001)
  expect at(0.0, 179.0).bearing_to(at(0.0, -179.0)).is_near(90.0, 0.001)
  expect at(0.0, 0.0).bearing_to(at(45.0, -90.0)).is_near(315.0, 0.001)
  expect angle_between(350.0, 10.0) == 20.0
}
