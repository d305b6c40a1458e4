// What a cyclone center has settled on: its models, their families, and its rules for using them.
import json { Json }

// A name goes into addresses and reports as it is.
pub type Name = Text where is_name(it), "must be letters, digits, - or _"

pub type Weight = Int where 1 <= it <= 1000

// Hours of a forecast. A year is far more than any model runs for.
pub const max_hour = 8760
pub type Hour = Int where 0 <= it <= max_hour
pub type Hours = List<Hour> where is_rising_from_one(it), "must be above 0, and in rising order"
pub type Positive = Int where it >= 1

// Models that share code or data, and so tend to be wrong together.
pub data Family { name: Name, weight: Weight }
pub data Model { name: Name, family: Family }

// README.md explains each of these.
pub data Rules {
  hours: Hours = [12, 24, 36, 48, 72, 96, 120],
  stand_in_ages: Hours = [6, 12],
  min_families: FamilyMinimum = 2,
  split_km: Positive = 200,
  split_degrees: Angle = 20,
  max_miss_km: Positive = 300,
  max_speed_kmh: Positive = 150,
  max_gap_hours: Positive = 24,
  poll_seconds: Positive = 15,
  timeout_seconds: Positive = 30,
} where hours.size > 0, "needs at least one hour to forecast"

pub Rules is Json

// The ages in hours of the runs to ask each model for, newest first.
pub fn Rules.run_ages(self) -> List<Hour> { [0] + @stand_in_ages }

pub fn Rules.last_hour(self) -> Hour {
  claim @hours.has(result) and every hour in @hours { hour <= result }

  @hours.max() else panic("there's at least one hour")
}

pub type FamilyMinimum = Int where it >= 2, "must be at least 2"
pub type Angle = Int where 0 <= it <= 180

fn is_name(text: Str) -> Bool {
  not text.is_empty() and text.bytes.all(c => c.is_letter() or c.is_digit() or c is '-' | '_')
}

fn is_rising_from_one(hours: [Hour]) -> Bool {
  not hours.has(0) and every i in 1..hours.size { hours[i - 1] < hours[i] }
}
