// The command line, and which of its arguments go together.
import cli
import ./center { Name }
import ./failure { Failure }
import ./geo { Position }
import ./replay { WhatIf }
import ./runs { Storm, WholeHour }

// Drafts a storm's combined track from the forecasts that arrive by a cutoff. It needs CENTER,
// --storm, --time, --lat, --lon and --cutoff, or else --replay.
pub data Options {
  center: cli.File?,  // a JSON file of the families, their models and the rules
  storm: Name?,  // the storm's id, such as AL09
  time: WholeHour?,  // when it was observed and the new runs start, such as 2027-09-14T12:00:00Z
  lat: F64?,  // its observed latitude, negative in the south
  lon: F64?,  // its observed longitude, negative in the west
  cutoff: Moment?,  // when to stop waiting, and issue the draft. A replay may have an earlier one
  json: Bool,  // write the draft as JSON
  out: cli.File?,  // save the draft in this new file, in place of printing it
  record: cli.File?,  // also save what the draft was made from, in this new file
  replay: cli.File?,  // make the draft again from this record
  without: List<Text>,  // in a replay, set this model aside
  without_family: List<Text>,  // in a replay, set this family's models aside
  favor: List<Text>,  // in a replay, give this model half of its family's weight
}

pub Options is cli.Cli {
  center as "CENTER",
  storm as "--storm ID",
  time as "--time TIME",
  lat as "--lat DEGREES",
  lon as "--lon DEGREES",
  cutoff as "--cutoff TIME",
  out as "--out FILE",
  record as "--record FILE",
  replay as "--replay FILE",
  without as "--without MODEL",
  without_family as "--without-family FAMILY",
  favor as "--favor MODEL"
}

// Fails if an argument for gathering is given with --replay, or one for a replay without it.
pub fn Options.check_mode(self) {
  if @replay is not none and @only_for_gathering() is some(argument) {
    fail Failure.cannot_start("{argument} can't be given with --replay")
  }

  if @replay is none and @only_for_replay() is some(argument) {
    fail Failure.cannot_start("{argument} needs --replay")
  }
}

fn Options.only_for_gathering(self) -> Literal? {
  if @center is not none { return "a center's file" }
  if @storm is not none { return "--storm" }
  if @time is not none { return "--time" }
  if @lat is not none { return "--lat" }
  if @lon is not none { return "--lon" }
  if @record is not none { return "--record" }
  none
}

fn Options.only_for_replay(self) -> Literal? {
  if not @without.is_empty() { return "--without" }
  if not @without_family.is_empty() { return "--without-family" }
  if not @favor.is_empty() { return "--favor" }
  none
}

// Fails unless every argument that gathering needs is given.
pub fn Options.storm_and_cutoff(self) -> (Storm, Moment) {
  id = @storm else fail missing("--storm")
  time = @time else fail missing("--time")
  lat = @lat else fail missing("--lat")
  lon = @lon else fail missing("--lon")
  cutoff = @cutoff else fail missing("--cutoff")
  if @center is none { fail missing("CENTER") }

  position = Position.from_degrees(lat, lon)
    else fail Failure.cannot_start("--lat must be -90 to 90, and --lon -180 to 180")
  (Storm { id, time, position }, cutoff)
}

fn missing(argument: Literal) -> Failure { :cannot_start("{argument} is needed (see --help)") }

pub fn Options.what_if(self) -> WhatIf {
  WhatIf {
    cutoff: @cutoff,
    without_models: @without,
    without_families: @without_family,
    favored: @favor,
  }
}

pub fn Options.draft_file(self) -> Path? { @out?.path() }

pub fn Options.record_file(self) -> Path? { @record?.path() }
