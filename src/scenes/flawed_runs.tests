// What the draft does with a run that starts far from the storm, or has a fault in its track.
import json
import server/scenarios { CommandResult, Peers }
import ./helpers/centers { Kin, lone_families }
import ./helpers/fake_feeds { Feeds }
import ./helpers/records {
  along, daily_reply, expect_whole_json, meridian_reply, reason_reply, record_of, replayed,
  track_reply,
}
import ./helpers/tool { with_no_feeds }

with scenarios
with Peers = Feeds {}

// One number from each model's `run` in a JSON draft.
fn run_fields(run: CommandResult, name: Str) -> List<Int?> {
  json.parse(run.stdout).at("models").items().map(model => model.at("run").at(name).opt_int())
}

// ## New runs that start far from the storm

test "the draft says that a new run starts far from the storm, and still doesn't move it" {
  replies = [
    track_reply("A", 0, "14:00:00", [(0, 20.0, -60.0), (12, 21.0, -60.0)]),
    track_reply("B", 0, "14:10:00", [(0, 20.0, -57.2), (12, 21.0, -57.2)]),
  ]
  with_no_feeds(() => {
    run = replayed(record_of(lone_families(["A", "B"]), `{"hours": [12]}`, replies))
    expect run.exit_code == 1 and run.stdout == """
      DRAFT TRACK GUIDANCE for AL09 (times are UTC)
      Observed at 20.00N 60.00W on 2027-09-14 12:00, which is hour 0.
      Runs at the cutoff, 2027-09-14 15:00: 2 new, 0 standing in, 0 missing.

      Hour  Spread  Group   Heading  Position        Scatter  Weight  Models
        12  291 km  1 of 2  -        none: 1 family        -     50%  A
                    2 of 2  ENE      none: 1 family        -     50%  B

      SPLIT at hour 12: the groups head different ways, and aren't averaged.
      NO POSITION at hour 12: it takes 2 independent families that agree.

      Models (* marks an older run that stands in)
      A (a family, weight 1): new run.
      B (b family, weight 1): new run.
        It starts 293 km from the observed position, and isn't moved.

      """
  })
}

// A starts 100 km from the storm, B 101 km, C's stand-in 167 km and D 222 km.
fn far_starts_record() -> Text {
  replies: List<Text> = [
    daily_reply("A", 0, "14:00:00", along(-60.0, [20.902, 24.0, 27.0])),
    daily_reply("B", 0, "14:05:00", along(-60.0, [19.094, 23.0])),
    daily_reply("C", 6, "14:06:00", along(-60.0, [21.5, 25.0, 28.0])),
    daily_reply("D", 0, "14:07:00", along(-60.0, [22.0, 24.6, 27.6])),
    reason_reply("C", "14:50:00", "wasn't published when last asked for"),
  ]
  rules = `{"hours": [24, 48], "stand_in_ages": [6]}`
  record_of(lone_families(["A", "B", "C", "D"]), rules, replies)
}

test "a start that's over 100 km away is the first note on a new run that's used" {
  with_no_feeds(() => {
    run = replayed(far_starts_record(), "--favor B --without D")
    expect run.exit_code == 0 and run.stdout == """
      WHAT-IF TRACK GUIDANCE for AL09 (times are UTC)
      Observed at 20.00N 60.00W on 2027-09-14 12:00, which is hour 0.
      Runs at the cutoff, 2027-09-14 15:00: 2 new, 1 standing in, 0 missing, 1 set aside.

      Hour  Spread  Group  Heading  Position       Scatter  Weight  Models
        24  111 km  all    N        23.50N 60.00W    37 km    100%  A B C*
        48   56 km  all    N        26.75N 60.00W    28 km    100%  A C*

      Models (* marks an older run that stands in)
      A (a family, weight 1): new run.
      B (b family, weight 1): new run.
        It starts 101 km from the observed position, and isn't moved.
        It ends at hour 24.
        It's favored.
      C* (c family, weight 1): the run of 2027-09-14 06:00 stands in.
        It's moved 167 km to the observed position: 1.50° south, 0.00° east.
        The run of 2027-09-14 12:00 wasn't published when last asked for.
      D (d family, weight 1): set aside.

      """
  })
}

test "in the JSON, such a run ends with its distance" {
  with_no_feeds(() => {
    run = replayed(far_starts_record(), "--json")
    expect run_fields(run, "miss_km") == [none, 101, none, 222]
    expect_whole_json(run, "far_starts.json")
  })
}

// ## Faults in a track

fn thinning_record() -> Text {
  b = [
    (0, 20.0, -60.0),
    (24, 23.2, -59.6),
    (48, 26.4, -59.2),
    (72, 29.6, -58.8),
    (96, 32.8, -58.4),
    (120, 36.0, -58.0),
    (168, 45.0, -55.0),
  ]
  replies = [
    daily_reply("A", 0, "14:00:00", along(-60.0, [20.0, 23.6, 27.2, 30.8, 34.4, 38.0])),
    track_reply("B", 0, "14:10:00", b),
  ]
  record_of(lone_families(["A", "B"]), `{"hours": [24, 72, 120]}`, replies)
}

test "a gap after the last hour doesn't cost a run" {
  with_no_feeds(() => {
    run = replayed(thinning_record())
    expect run.exit_code == 0 and run.stdout == """
      DRAFT TRACK GUIDANCE for AL09 (times are UTC)
      Observed at 20.00N 60.00W on 2027-09-14 12:00, which is hour 0.
      Runs at the cutoff, 2027-09-14 15:00: 2 new, 0 standing in, 0 missing.

      Hour  Spread  Group  Heading  Position       Scatter  Weight  Models
        24   60 km  all    N        23.40N 59.80W    30 km    100%  A B
        72  176 km  all    N        30.20N 59.40W    88 km    100%  A B
       120  285 km  all    N        37.00N 59.00W   142 km    100%  A B

      Models (* marks an older run that stands in)
      A (a family, weight 1): new run.
      B (b family, weight 1): new run.

      """
  })
}

test "a run, new or older, ends at its last point before a jump, a place off the map or a gap" {
  replies: List<Text> = [
    track_reply("A", 0, "14:00:00", [
      (0, 20.0, -60.0),
      (24, 23.0, -60.0),
      (48, 26.0, -60.0),
      (72, 29.0, -60.0),
      (84, 50.0, -40.0),
      (96, 52.0, -38.0),
    ]),
    daily_reply("B", 6, "14:05:00", [
      (20.5, -60.0),
      (23.5, -59.2),
      (26.5, -58.4),
      (-999.0, -999.0),
    ]),
    meridian_reply("C", 0, "14:10:00", [
      (0, 20.0),
      (24, 24.0),
      (36, 26.0),
      (60, 30.0),
      (108, 36.0),
    ]),
    reason_reply("B", "14:50:00", "wasn't published when last asked for"),
  ]
  families = lone_families(["A", "B"]) + [Kin { name: "c", weight: 2, models: ["C"] }]
  with_no_feeds(() => {
    run = replayed(
      record_of(families, `{"hours": [24, 48], "stand_in_ages": [6]}`, replies),
      "--json",
    )
    expect run_fields(run, "last_hour") == [72, 48, 60]
    expect_whole_json(run, "cut_at_faults.json")
  })
}

test "a fault before the last hour still refuses a run, and so do hours that don't rise" {
  replies = [
    daily_reply("A", 0, "14:00:00", along(-60.0, [20.0, 23.0, 26.0])),
    track_reply("B", 0, "14:01:00", [
      (0, 20.0, -60.0),
      (24, 23.0, -59.0),
      (48, 26.0, -58.4),
      (96, 32.0, -56.0),
    ]),
    meridian_reply("C", 0, "14:02:00", [(0, 20.0), (24, 23.0), (42, 25.0), (72, 29.0)]),
    meridian_reply("D", 6, "14:03:00", [(6, 20.0), (24, 22.0), (48, 25.0), (96, 31.0)]),
    meridian_reply("E", 0, "14:04:00", [(0, 20.0), (24, 23.0), (48, 26.0), (72, 29.0), (72, 30.0)]),
  ]
  rules = `{"hours": [24, 48], "stand_in_ages": [6]}`
  with_no_feeds(() => {
    run = replayed(record_of(lone_families(["A", "B", "C", "D", "E"]), rules, replies))
    expect run.exit_code == 0 and run.stdout == """
      DRAFT TRACK GUIDANCE for AL09 (times are UTC)
      Observed at 20.00N 60.00W on 2027-09-14 12:00, which is hour 0.
      Runs at the cutoff, 2027-09-14 15:00: 2 new, 0 standing in, 3 missing.

      Hour  Spread  Group  Heading  Position       Scatter  Weight  Models
        24  102 km  all    N        23.00N 59.50W    51 km    100%  A B
        48  160 km  all    N        26.00N 59.20W    80 km    100%  A B

      Models (* marks an older run that stands in)
      A (a family, weight 1): new run.
      B (b family, weight 1): new run.
      C (c family, weight 1): left out.
        The run of 2027-09-14 12:00 was refused: it has nothing between its hours 42 and 72.
        The run of 2027-09-14 06:00 got no answer from its feed by the cutoff.
      D (d family, weight 1): left out.
        The run of 2027-09-14 12:00 got no answer from its feed by the cutoff.
        The run of 2027-09-14 06:00 was refused: it has nothing between its hours 48 and 96.
      E (e family, weight 1): left out.
        The run of 2027-09-14 12:00 was refused: its hours are repeated or out of order.
        The run of 2027-09-14 06:00 got no answer from its feed by the cutoff.

      """
  })
}
