// advisory CENTER
//
// Checks a center's file, and lists its models.
import cli
import io
import settings
import ./config

// Drafts a storm's combined track from the forecasts that arrive by a cutoff.
data Options {
  center: cli.File,  // a JSON file of the families, their models and the rules
}

Options is cli.Cli { center as "CENTER" }

// The ways that a run can fail. Each one holds the message for the user.
type Failure = cannot_start(LogLine)

fn read_center() -> config.File {
  settings.load(() => settings.read_json<config.File>(cli.given<Options>().center.path()))
}

fn run() {
  center = read_center() catch e { fail Failure.cannot_start("{e}") }
  feeds = center.feeds() catch e { fail Failure.cannot_start("{e}") }
  for feed in feeds {
    Console.print("{feed.model.name} of {feed.model.family.name}")
  }
}

fn main() -> u8 {
  _ = cli.read<Options>("advisory") catch e { return cli.report(e) }
  run() catch failure {
    return match failure {
      :cannot_start(message) => io.report(2, "advisory: {message}")
    }
  }

  0
}
