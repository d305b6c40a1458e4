// Builds records by hand, replays them and reads the drafts.
import json
import server/scenarios { CommandResult, run_command, write_file }
import ./centers { Kin }
import ./postings { points_json }

// ## Building a record

// A reply on 2027-09-14, for the run that started at this hour.
pub fn reply_at(model: Str, start: Str, arrived: Str) -> json.Writer {
  json.object()
    .put("model", model)
    .put("start", "2027-09-14T{start}:00:00Z")
    .put("arrived", "2027-09-14T{arrived}Z")
}

pub fn reason_reply(model: Str, arrived: Str, reason: Str) -> Text {
  reply_at(model, "12", arrived).put("reason", reason).finish()
}

pub fn track_reply(model: Str, age: Int, arrived: Str, places: [(Int, F64, F64)]) -> Text {
  reply_at(model, (12 - age).zero_pad(2), arrived).raw_list("points", points_json(places)).finish()
}

// It has a place for each day, from the advisory's hour 0.
pub fn daily_reply(model: Str, age: Int, arrived: Str, places: [(F64, F64)]) -> Text {
  timed = List.filled_by(places.size, day => (age + 24 * day, places[day].0, places[day].1))
  track_reply(model, age, arrived, timed)
}

// Its points are all at 60 W.
pub fn meridian_reply(model: Str, age: Int, arrived: Str, places: [(Int, F64)]) -> Text {
  track_reply(model, age, arrived, places.map(((hour, north)) => (hour, north, -60.0)))
}

pub fn along(east: F64, norths: [F64]) -> List<(F64, F64)> { norths.map(north => (north, east)) }

pub fn record_of(families: [Kin], rules: Str, replies: [Text]) -> Text {
  listed = families.map(family => family.text(model => "\"{model}\"")).join(", ")
  """
    \{"storm": "AL09", "time": "2027-09-14T12:00:00Z", "observed": \{"lat": 20, "lon": -60},
    "cutoff": "2027-09-14T15:00:00Z", "families": [{listed}], "rules": {rules},
    "replies": [{replies.join(",\n")}]}
    """
}

// ## Records that several files use

// B's new run is unpublished, down, refused and then late. C's is short until the cutoff's instant.
pub fn eventful_record(more: [Text] = []) -> Text {
  families = [
    Kin { name: "a", weight: 2, models: ["A1", "A2"] },
    Kin { name: "b", models: ["B"] },
    Kin { name: "c", models: ["C"] },
  ]
  replies: List<Text> = [
    daily_reply("A1", 0, "14:00:01", along(-60.0, [20.0, 24.0, 28.0, 32.0])),
    reason_reply("B", "14:00:01", "wasn't published when last asked for"),
    daily_reply("B", 6, "14:00:02", along(-60.5, [20.5, 23.5, 26.5, 29.5])),
    daily_reply("C", 0, "14:00:03", along(-60.0, [20.0, 22.0])),
    reason_reply("B", "14:20:00", "couldn't be fetched: status 503"),
    daily_reply("A2", 0, "14:20:01", [(20.0, -60.0), (24.0, -59.2), (28.0, -58.4), (32.0, -57.6)]),
    daily_reply("B", 0, "14:40:00", along(-60.0, [24.0, 27.0, 30.0, 33.0])),
    daily_reply("C", 0, "15:00:00", along(-60.0, [20.0, 23.0, 27.0, 31.0])),
    daily_reply("B", 0, "15:00:01", [(20.0, -60.0), (24.0, -61.0), (28.0, -62.0), (32.0, -63.0)]),
  ]
  record_of(families, `{"hours": [24, 72], "stand_in_ages": [6]}`, replies + more)
}

// A1 comes last. A4 ends at hour 24, and so does B1's stand-in.
pub fn ensemble_record() -> Text {
  families = [
    Kin { name: "a", weight: 2, models: ["A1", "A2", "A3", "A4"] },
    Kin { name: "b", models: ["B1", "B2", "B3"] },
    Kin { name: "c", models: ["C"] },
  ]
  replies: List<Text> = [
    reason_reply("B1", "14:00:00", "wasn't published when last asked for"),
    daily_reply("B1", 6, "14:01:00", [(20.5, -60.5), (24.5, -59.7)]),
    daily_reply("A2", 0, "14:02:00", along(-60.0, [20.0, 23.0, 26.0, 29.0])),
    daily_reply("A3", 0, "14:03:00", [(20.0, -60.0), (23.0, -59.6), (26.0, -59.2), (29.0, -58.8)]),
    daily_reply("A4", 0, "14:04:00", [(20.0, -60.0), (23.0, -60.4)]),
    daily_reply("B2", 0, "14:05:00", along(-60.0, [20.0, 23.4, 26.8, 30.2])),
    daily_reply("B3", 0, "14:06:00", along(-60.0, [20.0, 23.8, 27.6, 31.4])),
    daily_reply("C", 0, "14:07:00", along(-60.0, [20.0, 23.4, 26.8, 30.2])),
    daily_reply("A1", 0, "14:40:00", [(20.0, -60.0), (24.2, -60.6), (28.4, -61.2), (32.6, -61.8)]),
  ]
  record_of(families, `{"hours": [24, 72], "stand_in_ages": [6]}`, replies)
}

// ## Replaying

pub fn replayed(saved: Str, options: Str = "") -> CommandResult {
  write_file("record.json", saved)
  run_command("--replay record.json {options}")
}

pub fn replay_refusal(saved: Str, options: Str = "") -> Text {
  run = replayed(saved, options)
  expect run.exit_code == 2 and run.stdout == ""
  run.stderr
}

const expected_drafts = embed "../drafts/"

// The draft has to be that file's, byte for byte, but for the file's line breaks and indents.
pub fn expect_whole_json(run: CommandResult, file: Str) {
  (_, laid_out) =
    expected_drafts.first_where(((name, _)) => name == file) else panic("drafts/ has that file")
  expected = laid_out.utf8_lossy().lines().map(line => line.trim_start()).join("")
  expect run.exit_code == 0 and run.stdout == expected + "\n"
}
