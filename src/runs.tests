import ./samples { at, storm_at, track_of }

fn recurving() -> Track {
  track_of([(0, at(20.0, -60.0)), (12, at(21.0, -62.0)), (24, at(24.0, -63.0))])
}

test "a new run is used as it is" {
  run = Run(recurving(), 0, storm_at(at(20.1, -60.0)), Rules {})
  expect run.at(12) == at(21.0, -62.0)
  expect run.miss_km == 11
}

test "an older run is moved on in time, and over to the observed position" {
  // It expected 20.5 N 61 W by now.
  run = Run(recurving(), 6, storm_at(at(20.8, -61.2)), Rules {})
  expect run.shift == Offset { north: 300, east: -200 }
  expect run.at(0) == at(20.8, -61.2)
  expect run.at(12) == at(22.8, -62.7)
  expect run.at(18) == at(24.3, -63.2)
  expect run.at(19) is none
}

test "an older run is moved across the date line" {
  path = track_of([(0, at(-15.0, 179.0)), (24, at(-15.0, -179.0))])
  run = Run(path, 6, storm_at(at(-15.0, -179.9)), Rules {})
  expect run.shift == Offset { north: 0, east: 600 }
  expect run.at(18) == at(-15.0, -178.4)
}

test "a run that has lost the storm is refused, new or old" {
  expect Run(recurving(), each(0, 6), storm_at(at(25.0, -60.0)), Rules {}) fails :far_from_storm(_)
}

test "a run has to cover the advisory's time and its first forecast hour" {
  storm = storm_at(at(22.5, -62.5))
  expect Run(track_of([]), 0, storm, Rules {}) fails :lacks_hour(0)
  expect Run(recurving(), 30, storm, Rules {}) fails :lacks_hour(30)
  expect Run(recurving(), 18, storm, Rules {}) fails :lacks_hour(30)
}

test "a run isn't moved past a pole" {
  path = track_of([(0, at(87.0, 0.0)), (24, at(89.9, 0.0))])
  expect Run(path, 6, storm_at(at(88.5, 0.0)), Rules {}) fails :past_pole
}
