// advisory CENTER --storm ID --time TIME --lat DEGREES --lon DEGREES --cutoff TIME
//   [--json] [--out FILE] [--record FILE]
// advisory --replay FILE [--cutoff TIME] [--without MODEL]... [--without-family FAMILY]...
//   [--favor MODEL]... [--json] [--out FILE]
//
// Gathers the models' forecasts until the cutoff, and prints draft guidance for the storm's track.
import cli
import client
import io
import settings
import ./center { Name }
import ./config
import ./draft { Draft }
import ./failure { Failure, report_failure }
import ./gather { gather }
import ./geo { Position }
import ./output { check_draft_file, check_record_file, issue, save_record, wording }
import ./progress { UnblockedLog }
import ./record { Record }
import ./replay { WhatIf, replay }
import ./runs { Storm, WholeHour }

// The only way that it writes a file is one that refuses a name that's taken.
claim never uses files except [files.read, io.save_new]

// Drafts a storm's combined track from the forecasts that arrive by a cutoff. It needs CENTER,
// --storm, --time, --lat, --lon and --cutoff, or else --replay.
data Options {
  center: cli.File?,  // a JSON file of the families, their models and the rules
  storm: Name?,  // the storm's id, such as AL09
  time: WholeHour?,  // when it was observed and the new runs start, such as 2027-09-14T12:00:00Z
  lat: F64?,  // its observed latitude, negative in the south
  lon: F64?,  // its observed longitude, negative in the west
  cutoff: Moment?,  // when to stop waiting, and issue the draft. A replay may have an earlier one
  json: Bool,  // write the draft as JSON
  out: cli.File?,  // save the draft in this new file, in place of printing it
  record: cli.File?,  // also save what the draft was made from, in this new file
  replay: cli.File?,  // make the draft again from this record
  without: List<Text>,  // in a replay, set this model aside
  without_family: List<Text>,  // in a replay, set this family's models aside
  favor: List<Text>,  // in a replay, give this model half of its family's weight
}

Options is cli.Cli {
  center as "CENTER",
  storm as "--storm ID",
  time as "--time TIME",
  lat as "--lat DEGREES",
  lon as "--lon DEGREES",
  cutoff as "--cutoff TIME",
  out as "--out FILE",
  record as "--record FILE",
  replay as "--replay FILE",
  without as "--without MODEL",
  without_family as "--without-family FAMILY",
  favor as "--favor MODEL"
}

fn read_center() -> config.File {
  settings.load(() => {
    file = cli.given<Options>().center else panic("the caller has checked that it's given")
    settings.read_json<config.File>(file.path())
  })
}

fn run(options: Options) {
  // One draft goes out at most, by one of the two ways, and each says which draft that is.
  claim issue.calls.size <= 1
  claim never uses issue except [gather_and_issue, issue_again]
  claim never uses Stdout except [issue]
  claim never uses io.save_new except [issue, save_record]

  issued = if options.replay is some(file) {
    issue_again(file.path(), options)
  } else {
    gather_and_issue(options)
  }

  if not issued.has_any_position() {
    fail Failure.no_position("the draft has no combined position for any hour")
  }
}

fn gather_and_issue(options: Options) -> Draft {
  // The draft is made from what was gathered for this storm, by the cutoff that was asked for.
  claim before Draft.new(drafted, rules, received, is_cutoff_earlier, favored) {
    any gather(_, asked, used_rules, deadline) returned gathered {
      identical(gathered, received)
        and asked == drafted
        and used_rules == rules
        and options.cutoff == deadline
        and not is_cutoff_earlier
        and favored.is_empty()
    }
  }

  // Only that draft is issued, and only once.
  claim before issue(words, _) {
    any Draft.new(_, _, _, _, _) returned made { words == wording(made, options.json) }
  }

  claim issue.calls.size <= 1

  // The record is of that draft, and isn't begun until the draft has gone out or failed to.
  claim before save_record(recorded, _) {
    (issue returned _ or issue failed _)
      and any Draft.new(_, _, _, _, _) returned made { identical(made, recorded) }
  }

  claim after issue(_, _) returned _ { save_record called }
  claim after issue(_, _) failed _ { save_record called }

  if not options.without.is_empty() { fail Failure.cannot_start("--without needs --replay") }
  if not options.without_family.is_empty() {
    fail Failure.cannot_start("--without-family needs --replay")
  }

  if not options.favor.is_empty() { fail Failure.cannot_start("--favor needs --replay") }

  id = options.storm else fail missing("--storm")
  time = options.time else fail missing("--time")
  lat = options.lat else fail missing("--lat")
  lon = options.lon else fail missing("--lon")
  cutoff = options.cutoff else fail missing("--cutoff")
  if options.center is none { fail missing("CENTER") }

  position = Position.from_degrees(lat, lon)
    else fail Failure.cannot_start("--lat must be -90 to 90, and --lon -180 to 180")
  storm = Storm { id, time, position }

  out = options.out?.path()
  record_file = options.record?.path()
  check_record_file(record_file, out)

  listing = read_center() catch e { fail Failure.cannot_start("{e}") }
  feeds = listing.feeds() catch e { fail Failure.cannot_start("{e}") }

  // Whatever was fetched now would be late.
  if Clock.now() >= cutoff {
    fail Failure.cannot_start("the cutoff, {cutoff}, has passed")
  }

  check_draft_file(out)

  Log.line("asking {feeds.size} models, until {cutoff} at the latest")
  received = with Http = client.new_pool(quiet: true) {
    gather(feeds, storm, listing.rules, cutoff)
  }

  issued = Draft(storm, listing.rules, received)
  issue(wording(issued, options.json), out) catch failure {
    save_record(issued, record_file) catch another { _ = report_failure(another) }
    fail failure
  }

  save_record(issued, record_file)
  issued
}

fn missing(argument: Literal) -> Failure { :cannot_start("{argument} is needed (see --help)") }

fn issue_again(file: Path, options: Options) -> Draft {
  // Only the replay that was asked for is issued, and only once.
  claim before issue(words, _) {
    any replay(_, asked) returned made {
      asked.cutoff == options.cutoff
        and asked.without_models == options.without
        and asked.without_families == options.without_family
        and asked.favored == options.favor
        and words == wording(made, options.json)
    }
  }

  claim issue.calls.size <= 1
  claim never uses io.save_new except [issue]

  // The log writes to standard error as if it were a connection.
  claim never uses network except [Log.line]

  if options.only_for_gathering() is some(argument) {
    fail Failure.cannot_start("{argument} can't be given with --replay")
  }

  out = options.out?.path()
  check_draft_file(out)

  saved = settings.json_file<Record>(file) catch e { fail Failure.cannot_start("{e}") }
  what_if = WhatIf {
    cutoff: options.cutoff,
    without_models: options.without,
    without_families: options.without_family,
    favored: options.favor,
  }

  issued = replay(saved, what_if) catch e { fail Failure.cannot_start("{file}: {e}") }
  issue(wording(issued, options.json), out)
  issued
}

// Returns an argument that was given, and has no place in a replay.
fn Options.only_for_gathering(self) -> Literal? {
  if @center is not none { return "a center's file" }
  if @storm is not none { return "--storm" }
  if @time is not none { return "--time" }
  if @lat is not none { return "--lat" }
  if @lon is not none { return "--lon" }
  if @record is not none { return "--record" }
  none
}

fn main() -> u8 {
  options = cli.read<Options>("advisory", reject_repeats: true) catch e { return cli.report(e) }
  with Log = UnblockedLog() {
    run(options) catch failure { return report_failure(failure) }
  }

  0
}
