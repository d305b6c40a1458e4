// Lines a model's run up with the advisory, so that an older run can stand in for a late one.
import ./center { Hour, Name, Rules }
import ./forecast { Fault }
import ./geo { Offset, Position, whole_km }
import ./track { Track }

const far_start_km = 100

pub type WholeHour = Moment where it.micros() % 1h.micros() == 0, "must be on the hour"

// The storm was seen at `position` at `time`, which is the advisory's hour 0.
pub data Storm { id: Name, time: Moment, position: Position }

// When the run of this age started. The new run is 0 hours old.
pub fn Storm.run_start(self, age: Hour) -> Moment { @time - 1h * age }

pub type Run {
  pub readonly age: Hour,
  pub readonly track: Track,  // as it was published
  pub readonly miss_km: Int,  // how far from the observed position the track had the storm
  pub readonly shift: Offset,
}
  // Every run has a last hour, which is no earlier than the advisory's hour 0.
  claim @track.points.last() is some(last) and last.hour >= @age

// Fails if the run isn't following this storm, or has nothing to say about the advisory's hours.
pub fn Run.new(take path: Track, age: Hour, storm: Storm, rules: Rules) -> Run {
  claim if succeeds { result.age == age and result.track == old path }

  // An older run sets out from the observed position, and a new run isn't moved.
  claim if succeeds and age > 0 { result.at(0) == storm.position }
  claim if succeeds and age == 0 {
    every hour: Hour { result.at(hour) == result.track.at(hour) }
  }

  // At each hour it's where the track has the storm at that same time, moved as it is at hour 0.
  // That move is the `shift` that the draft reports, and it costs the run none of its hours.
  claim if succeeds {
    every hour: Hour {
      match result.track.at(age + hour) {
        none => result.at(hour) is none
        some(published) => result.at(hour) is some(used) and is_moved(published, used, result.shift)
      }
    }
  }

  // It has a position for every hour up to its last, and for none after that.
  claim if succeeds {
    every hour: Hour {
      (result.at(hour) is not none) == (hour <= result.last_hour())
    }
  }

  // A sound run is never refused, and no other is accepted.
  claim succeeds == is_sound(old path, age, storm, rules)

  expected = path.at(age) else fail Fault.lacks_hour(age)
  miss_km = whole_km(expected.km_to(storm.position))
  if miss_km > rules.max_miss_km { fail Fault.far_from_storm(miss_km) }

  // Such a stub would push out an older run that has a real forecast.
  first_needed = age + rules.hours[0]
  if path.at(first_needed) is none { fail Fault.lacks_hour(first_needed) }

  shift = if age == 0 { Offset { north: 0, east: 0 } } else { expected.offset_to(storm.position) }
  if path.points.any(point => point.position.moved(shift) is none) { fail Fault.past_pole }

  Run { age, track: path, miss_km, shift }
}

pub spec fn is_moved(from: Position, to: Position, shift: Offset) -> Bool {
  to.latitude - from.latitude == shift.north
    and (to.longitude - from.longitude - shift.east) % geo.full_turn == 0
}

pub spec fn is_sound(path: Track, age: Hour, storm: Storm, rules: Rules) -> Bool {
  expected = path.at(age) else return false
  north = if age == 0 { 0 } else { storm.position.latitude - expected.latitude }
  whole_km(expected.km_to(storm.position)) <= rules.max_miss_km
    and path.points.any(point => point.hour >= age + rules.hours[0])
    and path.points.all(point => (point.position.latitude + north).abs() <= 90 * geo.degree)
}

// Where the run has the storm, at an hour of the advisory.
pub fn Run.at(self, hour: Hour) -> Position? {
  published = try @track.at(@age + hour)
  published.moved(@shift)
}

// The last hour of the advisory that the run reaches.
pub fn Run.last_hour(self) -> Int {
  last = @track.points.last() else panic("a run covers the advisory's time")
  last.hour - @age
}

// A new run isn't moved, so one that starts far from the storm can cause a split by that alone.
pub fn Run.starts_far_off(self) -> Bool { @age == 0 and @miss_km > far_start_km }
