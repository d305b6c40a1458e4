import time
import ./samples { at }

const good_file = `
  {"model": "ATL", "storm": "AL09", "start": "2027-03-01T06:00:00Z", "points": [
    {"hour": 0, "lat": 20.0, "lon": -60.0, "wind_kt": 85},
    {"hour": 12, "lat": 21, "lon": -62.5}
  ]}
  `

fn wanted() -> Label {
  start = time.parse("2027-03-01T06:00:00Z") else panic("that's a time")
  Label { model: "ATL", storm: "AL09", start }
}

fn read_with(piece: Str, replacement: Str) -> Track {
  read(good_file.replace(piece, replacement), wanted(), 0, Rules {})
}

test "a good file is read, and fields that aren't needed are skipped" {
  expect read(good_file, wanted(), 0, Rules {}).points
    == [Point { hour: 0, position: at(20.0, -60.0) }, Point { hour: 12, position: at(21.0, -62.5) }]
}

test "another model's, storm's or time's file is refused" {
  expect read_with("ATL", "BOR") fails :other_run(_)
  expect read_with("AL09", "AL10") fails :other_run(_)
  expect read_with("T06", "T00") fails :other_run(_)
}

test "an unbelievable track is refused" {
  expect read_with(`"lat": 21`, `"lat": 91`) fails :off_the_map(12)
  expect read_with("-62.5", "-999") fails :off_the_map(12)
  expect read_with(`"hour": 12`, `"hour": 0`) fails :out_of_order
  expect read_with(`"hour": 12`, `"hour": -12`) fails :unreadable(_)
  expect read_with(`"hour": 12`, `"hour": 25`) fails :gap(0, 25)
  expect read_with(`"hour": 12`, `"hour": 24`).points.size == 2
  expect read_with(`"lat": 21`, `"lat": -21`) fails :too_fast(12, 381)
}

test "a track may go as fast as the center's limit, and no faster" {
  expect read(good_file, wanted(), 0, Rules { max_speed_kmh: 24 }).points.size == 2
  expect read(good_file, wanted(), 0, Rules { max_speed_kmh: 23 }) fails :too_fast(12, 24)
}

test "every step of a track is checked, and not just the first" {
  expect read_with("-62.5\}", `-62.5}, {"hour": 37, "lat": 21, "lon": -63}`) fails :gap(12, 37)
  expect read_with("-62.5\}", `-62.5}, {"hour": 13, "lat": 23, "lon": -62.5}`) fails :too_fast(
    13,
    222,
  )
}

test "each fault gives the forecaster its own reason" {
  faults: List<Fault> = [
    :off_the_map(12),
    :out_of_order,
    :gap(6, 36),
    :lacks_hour(18),
    :far_from_storm(420),
    :past_pole,
  ]
  expect faults.map(fault => "{fault}") == [
    "its hour 12 isn't a place on the Earth",
    "its hours are repeated or out of order",
    "it has nothing between its hours 6 and 36",
    "it doesn't cover its hour 18",
    "it has the storm 420 km from the observed position",
    "moving it to the observed position would take it past a pole",
  ]
}

test "a file that's only partly written is refused" {
  expect read(good_file.bytes[..each(0..good_file.size)], wanted(), 0, Rules {}) fails :unreadable(
    _
  )
}

test "a damaged file gives a track or a fault, and never a panic" (position: u16, byte: u8) {
  var body = copy good_file.bytes
  body[Int(position) % body.size] = byte
  _ = read(body, wanted(), 0, Rules {}) catch fault { expect not "{fault}".is_empty() }
}

test "a fault repeats only a little of what the feed sent" {
  long = "x".repeat(100_000)
  (piece, replacement) = each(("ATL", long), ("AL09", long), (`"wind_kt": 85`, "\"{long}\": [!"))
  said = ("{read_with(piece, replacement).points.size} points") catch fault { "{fault}" }
  expect said.starts_with("it") and said.size < 300
}
