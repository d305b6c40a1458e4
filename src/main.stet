// advisory CENTER --storm ID --time TIME --lat DEGREES --lon DEGREES --cutoff TIME
//   [--json] [--out FILE] [--record FILE]
// advisory --replay FILE [--cutoff TIME] [--without MODEL]... [--without-family FAMILY]...
//   [--favor MODEL]... [--json] [--out FILE]
//
// Gathers the models' forecasts until the cutoff, and prints draft guidance for the storm's track.
import cli
import client
import io
import settings
import ./center { Rules }
import ./config { Feed }
import ./draft { Draft }
import ./failure { Failure, report_failure }
import ./gather { gather }
import ./options { Options }
import ./output { check_draft_file, check_record_file, issue, save_record, wording }
import ./record { Record }
import ./replay { replay }
import ./runs { Storm }
import ./unblocked_log { UnblockedLog }

// The only way that it writes a file is one that refuses a name that's taken.
claim never uses files except [files.read, io.save_new]

fn main() -> u8 {
  options = cli.read<Options>("advisory", reject_repeats: true) catch e { return cli.report(e) }
  with Log = UnblockedLog() {
    run(options) catch failure { return report_failure(failure) }
  }

  0
}

fn run(options: Options) {
  // One draft goes out at most, by one of the two ways, and each says which draft that is.
  claim issue.calls.size <= 1
  claim never uses issue except [gather_and_issue, issue_again]
  claim never uses Stdout except [issue]
  claim never uses io.save_new except [issue, save_record]

  options.check_mode()
  issued = if options.replay is some(file) {
    issue_again(file.path(), options)
  } else {
    gather_and_issue(options)
  }

  if not issued.has_any_position() {
    fail Failure.no_position("the draft has no combined position for any hour")
  }
}

// ## Gathering

fn gather_and_issue(options: Options) -> Draft {
  // The draft is made from what was gathered for this storm, by the cutoff that was asked for.
  claim before Draft.new(drafted, rules, received, is_cutoff_earlier, favored) {
    any gather(_, asked, used_rules, deadline) returned gathered {
      identical(gathered, received)
        and asked == drafted
        and used_rules == rules
        and options.cutoff == deadline
        and not is_cutoff_earlier
        and favored.is_empty()
    }
  }

  // Only that draft is issued, and only once.
  claim before issue(words, _) {
    any Draft.new(_, _, _, _, _) returned made { words == wording(made, options.json) }
  }

  claim issue.calls.size <= 1

  // The record is of that draft, and isn't begun until the draft has gone out or failed to.
  claim before save_record(recorded, _) {
    (issue returned _ or issue failed _)
      and any Draft.new(_, _, _, _, _) returned made { identical(made, recorded) }
  }

  claim after issue(_, _) returned _ { save_record called }
  claim after issue(_, _) failed _ { save_record called }

  issued = gather_draft(prepare(options))
  issue_and_record(issued, options)
  issued
}

data Plan { storm: Storm, cutoff: Moment, feeds: List<Feed>, rules: Rules }

// Makes every check that can refuse the command, before any feed is asked.
fn prepare(options: Options) -> Plan {
  (storm, cutoff) = options.storm_and_cutoff()
  check_record_file(options.record_file(), options.draft_file())

  listing = read_center() catch e { fail Failure.cannot_start("{e}") }
  feeds = listing.feeds() catch e { fail Failure.cannot_start("{e}") }

  // Whatever was fetched now would be late.
  if Clock.now() >= cutoff {
    fail Failure.cannot_start("the cutoff, {cutoff}, has passed")
  }

  check_draft_file(options.draft_file())
  Plan { storm, cutoff, feeds, rules: listing.rules }
}

// The program may only connect to hosts that are read inside `settings.load`. That can't be handed
// a value, so the file's name has to come from the command line again.
fn read_center() -> config.File {
  settings.load(() => {
    file = cli.given<Options>().center else panic("the caller has checked that it's given")
    settings.read_json<config.File>(file.path())
  })
}

fn gather_draft(plan: Plan) -> Draft {
  Log.line("asking {plan.feeds.size} models, until {plan.cutoff} at the latest")
  received = with Http = client.new_pool(quiet: true) {
    gather(plan.feeds, plan.storm, plan.rules, plan.cutoff)
  }

  Draft(plan.storm, plan.rules, received)
}

// The record is saved whether or not the draft goes out.
fn issue_and_record(issued: Draft, options: Options) {
  issue(wording(issued, options.json), options.draft_file()) catch failure {
    save_record(issued, options.record_file()) catch another { _ = report_failure(another) }
    fail failure
  }

  save_record(issued, options.record_file())
}

// ## Replaying

fn issue_again(file: Path, options: Options) -> Draft {
  // Only the replay that was asked for is issued, and only once.
  claim before issue(words, _) {
    any replay(_, asked) returned made {
      asked.cutoff == options.cutoff
        and asked.without_models == options.without
        and asked.without_families == options.without_family
        and asked.favored == options.favor
        and words == wording(made, options.json)
    }
  }

  claim issue.calls.size <= 1
  claim never uses io.save_new except [issue]

  // The log writes to standard error as if it were a connection.
  claim never uses network except [Log.line]

  check_draft_file(options.draft_file())
  saved = settings.json_file<Record>(file) catch e { fail Failure.cannot_start("{e}") }
  issued = replay(saved, options.what_if()) catch e { fail Failure.cannot_start("{file}: {e}") }
  issue(wording(issued, options.json), options.draft_file())
  issued
}
