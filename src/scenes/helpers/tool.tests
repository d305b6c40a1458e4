// Runs the tool against the fake feeds. A helper whose name begins with `with_` runs a scene.
import server/scenarios { Peers, run_command, write_file }
import ../../main { with_tool }
import ./centers { Center, lone_families, usual_center }
import ./fake_feeds { Feeds, Posting, nine }
import ./postings { northward }

with Peers = Feeds {}

pub const arguments = "center.json --storm AL09 --time 2027-03-01T06:00:00Z --lat 20 --lon -60 --cutoff 2027-03-01T09:10:00Z"

pub fn arguments_due_in(time_left: Duration) -> Text {
  arguments.replace("2027-03-01T09:10:00Z", "{nine() + time_left}")
}

pub fn with_feeds(postings: [Posting], center: Center = usual_center, scene: fn()) {
  for posting in postings { Peers.post(posting) }
  with_tool(center.file(), scene)
}

pub fn with_no_feeds(scene: fn()) { with_feeds([], scene) }

// Guidance is for hours 24 and 72. The new run of a is whole from the start, and b has these.
pub fn with_feed_of_b(postings: [Posting], more_rules: Str = "", scene: fn()) {
  center = Center { families: lone_families(["a", "b"]), rules: "{more_rules}\"hours\": [24, 72]" }
  with_feeds([northward("a", 0, 4, 72)] + postings, center, scene)
}

pub fn expect_at_cutoff() { expect 10m <= Clock.now() - nine() < 10m + 1s }

// The rows of the draft's table, with one space between words.
pub fn rows_of(draft: Str) -> List<Text> {
  draft.lines().filter(line => line.contains("%")).map(line => line.words().list().join(" "))
}

// Returns what the tool says when one piece of its arguments or its center's file is replaced.
pub fn complaint(piece: Str, replacement: Str) -> Text {
  write_file("center.json", usual_center.file().replace(piece, replacement))
  run = run_command(arguments.replace(piece, replacement))
  expect run.exit_code == 2 and run.stdout == ""
  run.stderr
}
