import ./samples { at }

fn track(points: [(Hour, Position)]) -> Track? {
  Track.of(points.map(((hour, position)) => Point { hour, position }))
}

test "hours have to rise" {
  expect track([(0, at(20.0, -60.0)), (12, at(21.0, -61.0)), (each(6, 12), at(22.0, -62.0))])
    is none
}

test "a track has positions from its first point to its last" {
  path = track([(6, at(20.0, -60.0)), (18, at(22.0, -64.0))]) else panic("it's in order")
  expect path.at(5) is none
  expect path.at(6) == at(20.0, -60.0)
  expect path.at(9) == at(20.5, -61.0)
  expect path.at(18) == at(22.0, -64.0)
  expect path.at(19) is none
}

test "a track crosses the date line the short way" {
  path = track([(0, at(-15.0, 179.0)), (12, at(-17.0, -177.0))]) else panic("it's in order")
  expect path.at(6) == at(-16.0, -179.0)
}
