// Invented runs for the fake feeds to publish.
import json
import server/scenarios { Peers }
import ./fake_feeds { Feeds, Posting, nine }

with Peers = Feeds {}

// A run that goes due west by two degrees a day, along the latitude `north`, and is at 60 W at
// 06:00.
pub fn westward(model: Str, age: Int, north: F64 = 20.0) -> Posting {
  run_posting(model, age, [0, 24, 48].map(hour => (hour, north, -60.0 - F64(hour - age) / 12.0)))
}

// Each place has its hour from the run's own start, its latitude and its longitude.
pub fn points_json(places: [(Int, F64, F64)]) -> List<Text> {
  places.map(((hour, north, east)) => {
    json.object().put("hour", hour).put("lat", north).put("lon", east).finish()
  })
}

pub fn run_posting(model: Str, age: Int, places: [(Int, F64, F64)]) -> Posting {
  start = nine() - 3h - 1h * age
  body = json.object()
    .put("model", model)
    .put("storm", "AL09")
    .put("start", "{start}")
    .raw_list("points", points_json(places))
    .finish()
  Posting { model, age, body }
}

// A run that goes due north from the observed position by so many degrees a day, and ends at this
// hour of the advisory.
pub fn northward(model: Str, age: Int, pace: Int, last_hour: Int) -> Posting {
  places = List.filled_by((age + last_hour) / 6 + 1, i => {
    (6 * i, 20.0 + F64(pace * (6 * i - age)) / 24.0, -60.0)
  })

  run_posting(model, age, places)
}

pub fn short_copy(age: Int) -> Posting { northward("b", age, 2, 24) }

pub fn whole_copy(age: Int) -> Posting { northward("b", age, 3, 72) }

// With these and the usual center, only bor's new run is awaited.
pub fn all_but_one() -> List<Posting> {
  [westward("atl", 0), westward("ate", 0), westward("bor", 6)]
}

fn daily_places(age: Int) -> List<(Int, F64, F64)> {
  List.filled_by(6, day => (age + 24 * day, 20.0 + F64(day), -60.0))
}

// Returns the names of so many models. The new runs of the first `late` are never published.
pub fn post_models(count: Int, late: Int = 0) -> List<Text> {
  models = List.filled_by(count, i => "M{i}")
  for i, model in models {
    for age in [0, 6, 12] {
      if age > 0 or i >= late { Peers.post(run_posting(model, age, daily_places(age))) }
    }
  }

  models
}

// ## Generated postings

// What b's feed has for one of its runs, from this minute on. Its age is in sixes of hours.
pub data Piece { age: Sixes, minute: Minute, content: Content }
pub type Content = sound(days: Days) | half_written | down | withdrawn
pub type Sixes = Int where 0 <= it <= 2
pub type Days = Int where 1 <= it <= 4
pub type Minute = Int where 0 <= it <= 4
pub type Pieces = List<Piece> where it.size <= 10

// Each minute's copy has its own pace, so the draft shows which one it's from.
pub fn Piece.posting(self) -> Posting {
  days = if @content is :sound(reach) { reach } else { 3 }
  posting = Posting { ..northward("b", 6 * @age, 2 + @minute, 24 * days), from: 1m * @minute }
  match @content {
    :sound(_) => posting
    :half_written => Posting { ..posting, body: posting.body.first_bytes(100) }
    :down => Posting { ..posting, status: 503 }
    :withdrawn => Posting { ..posting, status: 404 }
  }
}
