// These tests run the real main against fake feeds, on a simulated network and clock. Each begins
// on 2027-03-01 at 09:00 UTC, and has its cutoff at 09:10.
import json
import tasks
import server/scenarios {
  CommandResult, Peers, move_clock, peer_address, read_file, run_command, set_peer, write_file,
}
import ./scenes/helpers/centers { Kin, lone_families, on_one_server, usual_center }
import ./scenes/helpers/fake_feeds { Feeds, Posting, RateLimit, nine }
import ./scenes/helpers/postings {
  Pieces, all_but_one, northward, post_models, run_posting, westward,
}
import ./scenes/helpers/records {
  along, daily_reply, ensemble_record, eventful_record, expect_whole_json, meridian_reply,
  reason_reply, record_of, replay_refusal, replayed, reply_at, track_reply,
}
import ./scenes/helpers/tool {
  arguments, arguments_due_in, complaint, with_feed_of_b, with_feeds, with_no_feeds,
}

with scenarios
with Peers = Feeds {}

// Runs a scene on a machine that has the tool, and this center's file as center.json.
pub fn with_tool(center_file: Str, scene: fn()) {
  scenarios.run(main, autostart: false, files: [("center.json", center_file)], scene)
}

// ## Replaying

// Each model's share at one of the hours of a JSON draft, where the models are one group.
fn shares_at(run: CommandResult, hour_index: Int) -> Text {
  whole = json.parse(run.stdout)
  members = whole.at("hours").item(hour_index).at("groups").item(0).at("members")
  members.items().map(member => member.at("weight").json()).join(" ")
}

// One number from each model's `run` in a JSON draft.
fn run_fields(run: CommandResult, name: Str) -> List<Int?> {
  json.parse(run.stdout).at("models").items().map(model => model.at("run").at(name).opt_int())
}

test "a replay takes the replies by the usual rules, at once, before or after their date" {
  with_no_feeds(() => {
    move_clock(each(0h, 24h * 400))
    began = Clock.monotonic()
    run = replayed(eventful_record())
    expect Clock.monotonic() - began < 1s and Peers.requests.is_empty()
    expect run.exit_code == 0 and run.stdout == """
      DRAFT TRACK GUIDANCE for AL09 (times are UTC)
      Observed at 20.00N 60.00W on 2027-09-14 12:00, which is hour 0.
      Runs at the cutoff, 2027-09-14 15:00: 3 new, 1 standing in, 0 missing.

      Hour  Spread  Group  Heading  Position       Scatter  Weight  Models
        24  138 km  all    N        23.50N 59.80W    65 km    100%  A1 A2 B* C
        72  405 km  all    N        31.00N 59.40W   154 km    100%  A1 A2 B* C

      Models (* marks an older run that stands in)
      A1 (a family, weight 2): new run.
      A2 (a family, weight 2): new run.
      B* (b family, weight 1): the run of 2027-09-14 06:00 stands in.
        It's moved 76 km to the observed position: 0.50° south, 0.50° east.
        The run of 2027-09-14 12:00 was refused: it has the storm 445 km from the observed position.
      C (c family, weight 1): new run.

      """
  })
}

test "a replay's draft can be saved, but never over a file" {
  with_no_feeds(() => {
    printed = replayed(eventful_record(), "--json").stdout
    expect replayed(eventful_record(), "--json --out draft.json") == CommandResult { exit_code: 0 }
    expect replay_refusal(eventful_record(), "--out draft.json").contains("already exists")
    expect read_file("draft.json") == printed

    unsaved = replayed(eventful_record(), "--json --out missing/draft.json")
    expect unsaved.exit_code == 3 and unsaved.stdout == printed
  })
}

test "replies go by the list's order, and not by their times" {
  with_no_feeds(() => {
    earlier = reason_reply("B", "13:00:00", "was lost")
    expect replayed(eventful_record([earlier])).stdout.contains("12:00 was lost.\n")
  })
}

test "a record's points are refused in the same words as a feed's" {
  points = each(
    `[{"hour": -1, "lat": 20, "lon": -60}]`,
    `[{"hour": 0, "lat": "20", "lon": -60}]`,
    `[{"hour": 0, "lat": 1e999, "lon": -60}]`,
    `[{"hour": 0, "lat": 91, "lon": -60}]`,
    `[{"hour": 0, "lat": 20}]`,
    `[{"hour": 0, "lat": 20, "lon": -60, "wind_kt": 85}, {"hour": 25, "lat": 20, "lon": -60}]`,
    `[]`,
    `7`,
  )
  published =
    `{"model": "bor", "storm": "AL09", "start": "2027-03-01T06:00:00Z", "points": ` + points + "\}"
  with_feeds(all_but_one() + [Posting { model: "bor", age: 0, body: published }], () => {
    (_, some(said)) = run_command(arguments).stdout.cut_text("was refused: ")
      else panic("the feed's run is refused")

    reply = reply_at("B", "12", "14:50:00").raw("points", points).finish()
    expect replayed(eventful_record([reply])).stdout.contains("was refused: {said}")
  })
}

test "a record can't write lines of its own into the draft" {
  with_no_feeds(() => {
    forged = reason_reply("B", "14:50:00", "x\nFORGED\u{1b}")
    expect replayed(eventful_record([forged])).stdout.contains("x\u{fffd}FORGED\u{fffd}.\n")
  })
}

test "a record that no draft could have had is refused, with the cause" {
  (piece, replacement, cause) = each(
    (`"replies": [`, `"replies": [[`, "record.json"),
    (`"replies"`, `"answers"`, ":3: the name at column 1 isn't allowed here"),
    (`"hours"`, `"huors"`, "huors"),
    ("[24, 72]", "[72, 24]", "in rising order"),
    (`"hours"`, `"min_families": 4, "hours"`, "needs 4 families"),
    (`"weight": 2`, `"weight": 0`, "weight must be 1 to 1000"),
    (`"A1", "A2"`, `"A1", "A2", "a1"`, "the model a1 is listed twice"),
    (`"name": "b"`, `"name": "A"`, "the family A is listed twice"),
    (`["C"]`, "[]", "can't be empty"),
    ("AL09", "AL 9", "must be letters, digits, - or _"),
    (`"time": "2027-09-14T12:00`, `"time": "2027-09-14T12:30`, "must be on the hour"),
    (`"lat": 20`, `"lat": 91`, "observed must have a lat"),
  )
  with_no_feeds(() => {
    expect replay_refusal(eventful_record().replace(piece, replacement)).contains(cause)
    expect run_command("--replay missing.json").exit_code == 2
  })
}

test "so is one with a reply that couldn't have come, even a late one" {
  arrived = each("14:00:01", "16:00:00")
  unpublished = "wasn't published when last asked for"
  (reply, cause) = each(
    (reason_reply("STRAY", arrived, unpublished), "STRAY"),
    (reason_reply("b", arrived, unpublished), "isn't listed"),
    (daily_reply("B", 12, arrived, []), "wouldn't be asked for"),
    (reply_at("B", "13", arrived).put("reason", "x").finish(), "wouldn't be asked for"),
    (reply_at("B", "12", arrived).put("reason", "x").raw("points", "[]").finish(), "both"),
    (reply_at("B", "12", arrived).finish(), "neither"),
    (reply_at("B", "12", arrived).raw("points", "null").finish(), "neither"),
  )
  with_no_feeds(() => {
    expect replay_refusal(eventful_record([reply])).contains(cause)
  })
}

test "what's only for gathering is refused beside --replay" {
  (options, cause) = each(
    ("center.json", "a center's file"),
    ("--storm AL09", "--storm"),
    ("--time 2027-09-14T12:00:00Z", "--time"),
    ("--lat 20", "--lat"),
    ("--lon -60", "--lon"),
    ("--record new.json", "--record"),
  )
  with_no_feeds(() => {
    expect replay_refusal(eventful_record(), options)
      == "advisory: {cause} can't be given with --replay\n"
  })
}

test "without --replay, each of the usual arguments is still needed" {
  (piece, name) = each(
    ("center.json", "CENTER"),
    ("--storm AL09", "--storm"),
    ("--time 2027-03-01T06:00:00Z", "--time"),
    ("--lat 20", "--lat"),
    ("--lon -60", "--lon"),
    ("--cutoff 2027-03-01T09:10:00Z", "--cutoff"),
  )
  with_no_feeds(() => {
    expect complaint(piece, "") == "advisory: {name} is needed (see --help)\n"
  })
}

// ## What if

test "an earlier cutoff has the copies and the reasons of that moment" {
  with_no_feeds(() => {
    run = replayed(eventful_record(), "--cutoff 2027-09-14T14:20:00Z")
    expect run.exit_code == 0 and run.stdout == """
      WHAT-IF TRACK GUIDANCE for AL09 (times are UTC)
      Observed at 20.00N 60.00W on 2027-09-14 12:00, which is hour 0.
      Runs at the cutoff, 2027-09-14 14:20: 2 new, 1 standing in, 1 missing.

      Hour  Spread  Group  Heading  Position       Scatter  Weight  Models
        24  222 km  all    N        23.25N 60.00W    83 km    100%  A1 B* C
        72  334 km  all    N        31.00N 60.00W   148 km    100%  A1 B*

      Models (* marks an older run that stands in)
      A1 (a family, weight 2): new run.
      A2 (a family, weight 2): left out.
        The run of 2027-09-14 12:00 got no answer from its feed by the cutoff.
        The run of 2027-09-14 06:00 got no answer from its feed by the cutoff.
      B* (b family, weight 1): the run of 2027-09-14 06:00 stands in.
        It's moved 76 km to the observed position: 0.50° south, 0.50° east.
        The run of 2027-09-14 12:00 couldn't be fetched: status 503.
      C (c family, weight 1): new run.
        It ends at hour 24.

      """
  })
}

test "a cutoff after the record's is refused" {
  with_no_feeds(() => {
    late = each("15:00:01", "15:00:00.000001")
    expect replay_refusal(eventful_record(), "--cutoff 2027-09-14T{late}Z").contains("cutoff")
  })
}

// Only C joins A and B to D and E.
fn fan_record() -> Text {
  turns = [("A", -1.0), ("B", -1.0), ("C", 0.0), ("D", 1.0), ("E", 1.0)]
  replies = turns.map(((model, east)) => {
    places = [(20.0, 0.0), (23.0, 1.0), (26.0, 2.0), (30.0, 3.0)]
    daily_reply(model, 0, "14:00:01", places.map(((north, days)) => (north, -60.0 + east * days)))
  })

  record_of(lone_families(turns.map(((model, _)) => model)), `{"hours": [72]}`, replies)
}

test "the record's own cutoff isn't a what-if" {
  with_no_feeds(() => {
    run = replayed(fan_record(), "--cutoff 2027-09-14T15:00:00Z")
    expect run.exit_code == 0 and run.stdout == """
      DRAFT TRACK GUIDANCE for AL09 (times are UTC)
      Observed at 20.00N 60.00W on 2027-09-14 12:00, which is hour 0.
      Runs at the cutoff, 2027-09-14 15:00: 5 new, 0 standing in, 0 missing.

      Hour  Spread  Group  Heading  Position       Scatter  Weight  Models
        72  578 km  all    N        30.00N 60.00W   231 km    100%  A B C D E

      Models (* marks an older run that stands in)
      A (a family, weight 1): new run.
      B (b family, weight 1): new run.
      C (c family, weight 1): new run.
      D (d family, weight 1): new run.
      E (e family, weight 1): new run.

      """
  })
}

test "the groups are worked out afresh without a model that joined them" {
  with_no_feeds(() => {
    run = replayed(fan_record(), "--without C")
    expect run.exit_code == 0 and run.stdout == """
      WHAT-IF TRACK GUIDANCE for AL09 (times are UTC)
      Observed at 20.00N 60.00W on 2027-09-14 12:00, which is hour 0.
      Runs at the cutoff, 2027-09-14 15:00: 4 new, 0 standing in, 0 missing, 1 set aside.

      Hour  Spread  Group   Heading  Position       Scatter  Weight  Models
        72  578 km  1 of 2  NNW      30.00N 63.00W     0 km     50%  A B
                    2 of 2  NNE      30.00N 57.00W     0 km     50%  D E

      SPLIT at hour 72: the groups head different ways, and aren't averaged.

      Models (* marks an older run that stands in)
      A (a family, weight 1): new run.
      B (b family, weight 1): new run.
      C (c family, weight 1): set aside.
      D (d family, weight 1): new run.
      E (e family, weight 1): new run.

      """
  })
}

test "the weight of a model that's set aside goes to the rest of its family" {
  with_no_feeds(() => {
    run = replayed(eventful_record(), "--without A2 --json")
    expect shares_at(run, 0) == "2.000000 1.000000 1.000000"
    expect json.parse(run.stdout).at("models").item(1).at("standing").text() == "set_aside"
    expect_whole_json(run, "without_a2.json")
  })
}

test "what's set aside may overlap, and leave too few families" {
  with_no_feeds(() => {
    run = replayed(eventful_record(), "--without-family a --without C --without A1")
    expect run.exit_code == 1 and run.stdout == """
      WHAT-IF TRACK GUIDANCE for AL09 (times are UTC)
      Observed at 20.00N 60.00W on 2027-09-14 12:00, which is hour 0.
      Runs at the cutoff, 2027-09-14 15:00: 0 new, 1 standing in, 0 missing, 3 set aside.

      Hour  Spread  Group  Heading  Position        Scatter  Weight  Models
        24       -  all    N        none: 1 family        -    100%  B*
        72       -  all    N        none: 1 family        -    100%  B*

      NO POSITION at hours 24, 72: it takes 2 independent families that agree.

      Models (* marks an older run that stands in)
      A1 (a family, weight 2): set aside.
      A2 (a family, weight 2): set aside.
      B* (b family, weight 1): the run of 2027-09-14 06:00 stands in.
        It's moved 76 km to the observed position: 0.50° south, 0.50° east.
        The run of 2027-09-14 12:00 was refused: it has the storm 445 km from the observed position.
      C (c family, weight 1): set aside.

      """
  })
}

test "every model can be set aside, and none has a stand-in or a reason" {
  with_no_feeds(() => {
    run = replayed(
      eventful_record(),
      "--without-family a --without-family c --without B --without B",
    )
    expect run.exit_code == 1 and run.stdout.contains("0 standing in, 0 missing, 4 set aside.\n")
    expect run.stdout.contains("\nB (b family, weight 1): set aside.\nC (c family")
  })
}

test "only a replay can set aside, and only by a name that's exactly in the record" {
  with_no_feeds(() => {
    for name in ["a", "a1", "A", "B 2"] {
      expect replay_refusal(eventful_record(), "--without '{name}'").contains(name)
    }

    for name in ["B", "d"] {
      expect replay_refusal(eventful_record(), "--without-family {name}")
        .contains("no family named {name}")
    }

    expect complaint("--lat", "--without bor --lat") == "advisory: --without needs --replay\n"
    expect complaint("--lat", "--without-family atlas --lat")
      == "advisory: --without-family needs --replay\n"
  })
}

// ## Favoring

test "a favored model pulls the position toward it" {
  with_no_feeds(() => {
    run = replayed(ensemble_record(), "--favor A1")
    expect run.exit_code == 0 and run.stdout == """
      WHAT-IF TRACK GUIDANCE for AL09 (times are UTC)
      Observed at 20.00N 60.00W on 2027-09-14 12:00, which is hour 0.
      Runs at the cutoff, 2027-09-14 15:00: 7 new, 1 standing in, 0 missing.

      Hour  Spread  Group  Heading  Position       Scatter  Weight  Models
        24  168 km  all    N        23.58N 60.08W    58 km    100%  A1 A2 A3 A4 B1* B2 B3 C
        72  492 km  all    N        30.65N 60.30W   150 km    100%  A1 A2 A3 B2 B3 C

      Models (* marks an older run that stands in)
      A1 (a family, weight 2): new run.
        It's favored.
      A2 (a family, weight 2): new run.
      A3 (a family, weight 2): new run.
      A4 (a family, weight 2): new run.
        It ends at hour 24.
      B1* (b family, weight 1): the run of 2027-09-14 06:00 stands in.
        It's moved 76 km to the observed position: 0.50° south, 0.50° east.
        It ends at hour 24.
        The run of 2027-09-14 12:00 wasn't published when last asked for.
      B2 (b family, weight 1): new run.
      B3 (b family, weight 1): new run.
      C (c family, weight 1): new run.

      """
  })
}

test "a favored stand-in has half of its family's weight until it ends" {
  with_no_feeds(() => {
    run = replayed(ensemble_record(), "--favor A1 --favor B1 --json")

    // The models are A1 to A4, B1 to B3 and C. By hour 72, A4 and B1 have ended.
    expect shares_at(run, 0)
      == "1.000000 0.333333 0.333333 0.333333 0.500000 0.250000 0.250000 1.000000"
    expect shares_at(run, 1) == "1.000000 0.500000 0.500000 0.500000 0.500000 1.000000"
    expect_whole_json(run, "favoring_a1_and_b1.json")
  })
}

test "favoring is marked even if no share changes, and a repeat counts once" {
  with_no_feeds(() => {
    run = replayed(ensemble_record(), "--favor C --favor B1 --favor C --without B3")
    expect run.exit_code == 0 and run.stdout == """
      WHAT-IF TRACK GUIDANCE for AL09 (times are UTC)
      Observed at 20.00N 60.00W on 2027-09-14 12:00, which is hour 0.
      Runs at the cutoff, 2027-09-14 15:00: 6 new, 1 standing in, 0 missing, 1 set aside.

      Hour  Spread  Group  Heading  Position       Scatter  Weight  Models
        24  168 km  all    N        23.43N 59.98W    49 km    100%  A1 A2 A3 A4 B1* B2 C
        72  492 km  all    N        30.20N 60.10W   110 km    100%  A1 A2 A3 B2 C

      Models (* marks an older run that stands in)
      A1 (a family, weight 2): new run.
      A2 (a family, weight 2): new run.
      A3 (a family, weight 2): new run.
      A4 (a family, weight 2): new run.
        It ends at hour 24.
      B1* (b family, weight 1): the run of 2027-09-14 06:00 stands in.
        It's moved 76 km to the observed position: 0.50° south, 0.50° east.
        It ends at hour 24.
        The run of 2027-09-14 12:00 wasn't published when last asked for.
        It's favored.
      B2 (b family, weight 1): new run.
      B3 (b family, weight 1): set aside.
      C (c family, weight 1): new run.
        It's favored.

      """
  })
}

test "a model that's missing can be favored" {
  with_no_feeds(() => {
    run = replayed(ensemble_record(), "--favor A1 --cutoff 2027-09-14T14:30:00Z")
    expect run.exit_code == 0 and run.stdout == """
      WHAT-IF TRACK GUIDANCE for AL09 (times are UTC)
      Observed at 20.00N 60.00W on 2027-09-14 12:00, which is hour 0.
      Runs at the cutoff, 2027-09-14 14:30: 6 new, 1 standing in, 1 missing.

      Hour  Spread  Group  Heading  Position       Scatter  Weight  Models
        24  165 km  all    N        23.28N 59.93W    41 km    100%  A2 A3 A4 B1* B2 B3 C
        72  291 km  all    N        29.75N 59.70W    97 km    100%  A2 A3 B2 B3 C

      Models (* marks an older run that stands in)
      A1 (a family, weight 2): left out.
        The run of 2027-09-14 12:00 got no answer from its feed by the cutoff.
        The run of 2027-09-14 06:00 got no answer from its feed by the cutoff.
        It's favored.
      A2 (a family, weight 2): new run.
      A3 (a family, weight 2): new run.
      A4 (a family, weight 2): new run.
        It ends at hour 24.
      B1* (b family, weight 1): the run of 2027-09-14 06:00 stands in.
        It's moved 76 km to the observed position: 0.50° south, 0.50° east.
        It ends at hour 24.
        The run of 2027-09-14 12:00 wasn't published when last asked for.
      B2 (b family, weight 1): new run.
      B3 (b family, weight 1): new run.
      C (c family, weight 1): new run.

      """
  })
}

// A1 turns west, and only A2 joins it to the others.
fn outlier_record() -> Text {
  families = [
    Kin { name: "a", weight: 3, models: ["A1", "A2", "A3", "A4", "A5", "A6"] },
    Kin { name: "b", weight: 2, models: ["B"] },
    Kin { name: "c", models: ["C"] },
  ]
  turns = [
    ("A1", -2.0),
    ("A2", -1.0),
    ("A3", 0.0),
    ("A4", 0.0),
    ("A5", 0.0),
    ("A6", 0.0),
    ("B", 0.2),
    ("C", 0.0),
  ]
  replies = List.filled_by(turns.size, i => {
    (model, east) = turns[i]
    places = [0.0, 1.0, 2.0, 3.0].map(days => (20.0 + 3.0 * days, -60.0 + east * days))
    daily_reply(model, 0, "14:0{i + 1}:00", places)
  })

  record_of(families, `{"hours": [72]}`, replies)
}

test "a favored model can be heavy enough to split its group" {
  with_no_feeds(() => {
    expect not replayed(outlier_record()).stdout.contains("SPLIT")

    run = replayed(outlier_record(), "--favor A1")
    expect run.exit_code == 0 and run.stdout == """
      WHAT-IF TRACK GUIDANCE for AL09 (times are UTC)
      Observed at 20.00N 60.00W on 2027-09-14 12:00, which is hour 0.
      Runs at the cutoff, 2027-09-14 15:00: 8 new, 0 standing in, 0 missing.

      Hour  Spread  Group   Heading  Position        Scatter  Weight  Models
        72  642 km  1 of 2  N        29.00N 59.71W     29 km     70%  A3 A4 A5 A6 B C
                    2 of 2  NNW      none: 1 family        -     30%  A1 A2

      SPLIT at hour 72: the groups head different ways, and aren't averaged.

      Models (* marks an older run that stands in)
      A1 (a family, weight 3): new run.
        It's favored.
      A2 (a family, weight 3): new run.
      A3 (a family, weight 3): new run.
      A4 (a family, weight 3): new run.
      A5 (a family, weight 3): new run.
      A6 (a family, weight 3): new run.
      B (b family, weight 2): new run.
      C (c family, weight 1): new run.

      """
  })
}

test "two favored models of one family don't give it more than its weight" {
  options = each("--favor A1 --favor A2", "--favor A2 --favor A1")
  with_no_feeds(() => {
    both = replayed(ensemble_record(), "{options} --json")
    expect shares_at(both, 1) == "0.666666 0.666666 0.666666 0.500000 0.500000 1.000000"

    alone = replayed(ensemble_record(), "{options} --without A3 --json")
    expect shares_at(alone, 1) == "1.000000 1.000000 0.500000 0.500000 1.000000"

    // A1 hasn't come, so A2 has the half to itself.
    earlier = replayed(ensemble_record(), "{options} --cutoff 2027-09-14T14:30:00Z --json")
    expect shares_at(earlier, 0) == "1.000000 0.500000 0.500000 0.333333 0.333333 0.333333 1.000000"
  })
}

test "a model that's set aside can't be favored" {
  options = each(
    "--favor A1 --without-family a",
    "--without-family a --favor A1",
    "--favor A1 --without A1",
    "--without A1 --favor C --favor A1",
  )
  with_no_feeds(() => {
    expect replay_refusal(ensemble_record(), options)
      == "advisory: \"record.json\": \"A1\" is set aside, so it can't be favored\n"
  })
}

test "only a replay can favor, and only by a name that's exactly in the record" {
  with_no_feeds(() => {
    for name in ["b2", "a", "A", "B 2"] {
      expect replay_refusal(ensemble_record(), "--favor A1 --favor '{name}'").contains(name)
    }

    expect replay_refusal(ensemble_record(), "--favor X --favor Y")
      == replay_refusal(ensemble_record(), "--favor Y --favor X")
    expect complaint("--lat", "--favor bor --lat") == "advisory: --favor needs --replay\n"
  })
}

// ## New runs that start far from the storm

test "the draft says that a new run starts far from the storm, and still doesn't move it" {
  replies = [
    track_reply("A", 0, "14:00:00", [(0, 20.0, -60.0), (12, 21.0, -60.0)]),
    track_reply("B", 0, "14:10:00", [(0, 20.0, -57.2), (12, 21.0, -57.2)]),
  ]
  with_no_feeds(() => {
    run = replayed(record_of(lone_families(["A", "B"]), `{"hours": [12]}`, replies))
    expect run.exit_code == 1 and run.stdout == """
      DRAFT TRACK GUIDANCE for AL09 (times are UTC)
      Observed at 20.00N 60.00W on 2027-09-14 12:00, which is hour 0.
      Runs at the cutoff, 2027-09-14 15:00: 2 new, 0 standing in, 0 missing.

      Hour  Spread  Group   Heading  Position        Scatter  Weight  Models
        12  291 km  1 of 2  -        none: 1 family        -     50%  A
                    2 of 2  ENE      none: 1 family        -     50%  B

      SPLIT at hour 12: the groups head different ways, and aren't averaged.
      NO POSITION at hour 12: it takes 2 independent families that agree.

      Models (* marks an older run that stands in)
      A (a family, weight 1): new run.
      B (b family, weight 1): new run.
        It starts 293 km from the observed position, and isn't moved.

      """
  })
}

// A starts 100 km from the storm, B 101 km, C's stand-in 167 km and D 222 km.
fn far_starts_record() -> Text {
  replies: List<Text> = [
    daily_reply("A", 0, "14:00:00", along(-60.0, [20.902, 24.0, 27.0])),
    daily_reply("B", 0, "14:05:00", along(-60.0, [19.094, 23.0])),
    daily_reply("C", 6, "14:06:00", along(-60.0, [21.5, 25.0, 28.0])),
    daily_reply("D", 0, "14:07:00", along(-60.0, [22.0, 24.6, 27.6])),
    reason_reply("C", "14:50:00", "wasn't published when last asked for"),
  ]
  rules = `{"hours": [24, 48], "stand_in_ages": [6]}`
  record_of(lone_families(["A", "B", "C", "D"]), rules, replies)
}

test "a start that's over 100 km away is the first note on a new run that's used" {
  with_no_feeds(() => {
    run = replayed(far_starts_record(), "--favor B --without D")
    expect run.exit_code == 0 and run.stdout == """
      WHAT-IF TRACK GUIDANCE for AL09 (times are UTC)
      Observed at 20.00N 60.00W on 2027-09-14 12:00, which is hour 0.
      Runs at the cutoff, 2027-09-14 15:00: 2 new, 1 standing in, 0 missing, 1 set aside.

      Hour  Spread  Group  Heading  Position       Scatter  Weight  Models
        24  111 km  all    N        23.50N 60.00W    37 km    100%  A B C*
        48   56 km  all    N        26.75N 60.00W    28 km    100%  A C*

      Models (* marks an older run that stands in)
      A (a family, weight 1): new run.
      B (b family, weight 1): new run.
        It starts 101 km from the observed position, and isn't moved.
        It ends at hour 24.
        It's favored.
      C* (c family, weight 1): the run of 2027-09-14 06:00 stands in.
        It's moved 167 km to the observed position: 1.50° south, 0.00° east.
        The run of 2027-09-14 12:00 wasn't published when last asked for.
      D (d family, weight 1): set aside.

      """
  })
}

test "in the JSON, such a run ends with its distance" {
  with_no_feeds(() => {
    run = replayed(far_starts_record(), "--json")
    expect run_fields(run, "miss_km") == [none, 101, none, 222]
    expect_whole_json(run, "far_starts.json")
  })
}

// ## Faults after the last hour

fn thinning_record() -> Text {
  b = [
    (0, 20.0, -60.0),
    (24, 23.2, -59.6),
    (48, 26.4, -59.2),
    (72, 29.6, -58.8),
    (96, 32.8, -58.4),
    (120, 36.0, -58.0),
    (168, 45.0, -55.0),
  ]
  replies = [
    daily_reply("A", 0, "14:00:00", along(-60.0, [20.0, 23.6, 27.2, 30.8, 34.4, 38.0])),
    track_reply("B", 0, "14:10:00", b),
  ]
  record_of(lone_families(["A", "B"]), `{"hours": [24, 72, 120]}`, replies)
}

test "a gap after the last hour doesn't cost a run" {
  with_no_feeds(() => {
    run = replayed(thinning_record())
    expect run.exit_code == 0 and run.stdout == """
      DRAFT TRACK GUIDANCE for AL09 (times are UTC)
      Observed at 20.00N 60.00W on 2027-09-14 12:00, which is hour 0.
      Runs at the cutoff, 2027-09-14 15:00: 2 new, 0 standing in, 0 missing.

      Hour  Spread  Group  Heading  Position       Scatter  Weight  Models
        24   60 km  all    N        23.40N 59.80W    30 km    100%  A B
        72  176 km  all    N        30.20N 59.40W    88 km    100%  A B
       120  285 km  all    N        37.00N 59.00W   142 km    100%  A B

      Models (* marks an older run that stands in)
      A (a family, weight 1): new run.
      B (b family, weight 1): new run.

      """
  })
}

test "a run, new or older, ends at its last point before a jump, a place off the map or a gap" {
  replies: List<Text> = [
    track_reply("A", 0, "14:00:00", [
      (0, 20.0, -60.0),
      (24, 23.0, -60.0),
      (48, 26.0, -60.0),
      (72, 29.0, -60.0),
      (84, 50.0, -40.0),
      (96, 52.0, -38.0),
    ]),
    daily_reply("B", 6, "14:05:00", [
      (20.5, -60.0),
      (23.5, -59.2),
      (26.5, -58.4),
      (-999.0, -999.0),
    ]),
    meridian_reply("C", 0, "14:10:00", [
      (0, 20.0),
      (24, 24.0),
      (36, 26.0),
      (60, 30.0),
      (108, 36.0),
    ]),
    reason_reply("B", "14:50:00", "wasn't published when last asked for"),
  ]
  families = lone_families(["A", "B"]) + [Kin { name: "c", weight: 2, models: ["C"] }]
  with_no_feeds(() => {
    run = replayed(
      record_of(families, `{"hours": [24, 48], "stand_in_ages": [6]}`, replies),
      "--json",
    )
    expect run_fields(run, "last_hour") == [72, 48, 60]
    expect_whole_json(run, "cut_at_faults.json")
  })
}

test "a fault before the last hour still refuses a run, and so do hours that don't rise" {
  replies = [
    daily_reply("A", 0, "14:00:00", along(-60.0, [20.0, 23.0, 26.0])),
    track_reply("B", 0, "14:01:00", [
      (0, 20.0, -60.0),
      (24, 23.0, -59.0),
      (48, 26.0, -58.4),
      (96, 32.0, -56.0),
    ]),
    meridian_reply("C", 0, "14:02:00", [(0, 20.0), (24, 23.0), (42, 25.0), (72, 29.0)]),
    meridian_reply("D", 6, "14:03:00", [(6, 20.0), (24, 22.0), (48, 25.0), (96, 31.0)]),
    meridian_reply("E", 0, "14:04:00", [(0, 20.0), (24, 23.0), (48, 26.0), (72, 29.0), (72, 30.0)]),
  ]
  rules = `{"hours": [24, 48], "stand_in_ages": [6]}`
  with_no_feeds(() => {
    run = replayed(record_of(lone_families(["A", "B", "C", "D", "E"]), rules, replies))
    expect run.exit_code == 0 and run.stdout == """
      DRAFT TRACK GUIDANCE for AL09 (times are UTC)
      Observed at 20.00N 60.00W on 2027-09-14 12:00, which is hour 0.
      Runs at the cutoff, 2027-09-14 15:00: 2 new, 0 standing in, 3 missing.

      Hour  Spread  Group  Heading  Position       Scatter  Weight  Models
        24  102 km  all    N        23.00N 59.50W    51 km    100%  A B
        48  160 km  all    N        26.00N 59.20W    80 km    100%  A B

      Models (* marks an older run that stands in)
      A (a family, weight 1): new run.
      B (b family, weight 1): new run.
      C (c family, weight 1): left out.
        The run of 2027-09-14 12:00 was refused: it has nothing between its hours 42 and 72.
        The run of 2027-09-14 06:00 got no answer from its feed by the cutoff.
      D (d family, weight 1): left out.
        The run of 2027-09-14 12:00 got no answer from its feed by the cutoff.
        The run of 2027-09-14 06:00 was refused: it has nothing between its hours 48 and 96.
      E (e family, weight 1): left out.
        The run of 2027-09-14 12:00 was refused: its hours are repeated or out of order.
        The run of 2027-09-14 06:00 got no answer from its feed by the cutoff.

      """
  })
}

test "a run that's cut at a fault is final, and its record replays" {
  places = [0, 24, 48, 72, 96, 120, 168].map(hour => (hour, 20.0 + F64(hour) / 8.0, -60.0))
  with_feeds(
    [northward("a", 0, 4, 120), run_posting("b", 0, places)],
    on_one_server(["a", "b"]),
    () => {
      format = each("", "--json")
      expect_replays(arguments, format)
      expect Clock.now() - nine() < 1s

      draft = run_command("--replay record.json {format}").stdout
      if format == "" {
        expect draft.contains("2 new")
      } else {
        expect json.parse(draft).at("models").item(1).at("run").at("last_hour").int() == 120
      }
    },
  )
}

// ## Replaying what was recorded

// Runs the command with a record, which has to give the same draft and exit code.
fn expect_replays(command: Str, format: Str) {
  live = run_command("{command} {format} --record record.json")
  again = run_command("--replay record.json {format}")
  expect live.exit_code <= 1 and again.exit_code == live.exit_code and again.stdout == live.stdout
}

test "whatever a feed has from minute to minute, a replay is the same" (
  drawn: Pieces,
  is_json: Bool,
) {
  with_feed_of_b(drawn.sorted_by(piece => piece.minute).map(piece => piece.posting()), () => {
    command = arguments.replace("T09:10:00", "T09:03:30.000500")
    expect_replays(command, if is_json { "--json" } else { "" })
  })
}

test "a replay is the same however a feed is broken" {
  with_feeds(all_but_one(), () => {
    set_peer("ate", each(:stall, :drop, :down, :status(500), :status(302), :slow(1h)))
    expect_replays(arguments.replace("T09:10", "T09:01"), each("", "--json"))
  })
}

test "a replay is the same whatever words a feed gets into a reason" {
  body = each(
    `{"x\nFORGED\u001b\u2028\u202e\\\"": [}`,
    `{"start": "\ud800"}`,
    westward("é".repeat(300), 0).body,
    westward("x".repeat(300), 0).body,
  )
  with_feeds(all_but_one() + [Posting { model: "bor", age: 0, body }], () => {
    expect_replays(arguments.replace("T09:10", "T09:01"), each("", "--json"))
  })
}

test "a replay is the same when runs were turned away" {
  models = post_models(6, late: 3)
  Peers.set_limit(RateLimit { answers: 2 })
  with_feeds([], on_one_server(models), () => {
    expect_replays(arguments_due_in(each(3s, 30s)), each("", "--json"))
  })
}

test "a replay is the same whatever the network does" {
  with_feeds(all_but_one() + [Posting { ..westward("bor", 0, 21.0), from: 30s }], () => {
    set_peer(each("atl", "bor"), :flaky(50), optional: true)
    simulate(only: [], () => expect_replays(arguments.replace("T09:10", "T09:01"), "--json"))
  })
}

test "a replay is the same if the clock jumped while the replies came" {
  down = Posting { ..westward("bor", 0), status: 503, delay_ms: 20_000 }
  jump = each(1h, 0s - 2m)
  with_feeds(all_but_one() + [down], () => {
    _ = tasks.all(
      () => expect_replays(arguments, "--json"),
      () => {
        _ = tasks.sleep(10s)
        move_clock(jump)
      },
    )
  })
}

test "a replay is the same for the earliest and latest times that can be written" {
  with_no_feeds(() => {
    odd = arguments.replace("2027-03-01T06", each("0000-01-01T00", "9999-12-31T23"))
    expect_replays(odd.replace("T09:10", "T09:01"), "--json")
  })
}

// ## Mistakes

test "a center's file can't make a model or a family count twice" {
  with_no_feeds(() => {
    expect complaint(`"bor"`, `"ATL"`) == "advisory: the model ATL is listed twice\n"
    expect complaint("boreas", "atlas") == "advisory: the family atlas is listed twice\n"
  })
}

test "a mistake in the center's file is pointed out" {
  with_no_feeds(() => {
    expect complaint(`"bor"`, `"b r"`).contains("must be letters, digits, - or _")
    expect complaint(`"weight": 1`, `"weight": 0`).contains(":2: weight must be 1 to 1000")
    expect complaint(peer_address("bor"), "b").contains("the feed of bor isn't an HTTP address")
    expect complaint("[12, 24]", each("[24, 12]", "[12, 12]", "[0]")).contains("in rising order")
    expect complaint("[12, 24]", "[]").contains("at least one hour")
    expect complaint("hours", "huors").contains("huors")
    expect complaint(`"hours"`, `"poll_seconds": 0, "hours"`).contains("poll_seconds")
    expect complaint(`"hours"`, `"min_families": 1, "hours"`)
      .contains("min_families: must be at least 2")
    expect complaint(`"hours"`, `"min_families": 3, "hours"`).contains("needs 3 families")
  })
}

test "the rules for agreeing have their limits" {
  with_no_feeds(() => {
    expect complaint(`"hours"`, `"split_degrees": ` + each("181", "-1") + `, "hours"`)
      .contains("split_degrees")
    expect complaint(`"hours"`, `"split_km": 0, "hours"`).contains("split_km")

    widest = `"split_km": 1, "split_degrees": 180, "hours"`
    write_file("center.json", usual_center.file().replace(`"hours"`, widest))
    run = run_command(arguments.replace("T09:10", "T08:59"))
    expect run.exit_code == 2 and run.stdout == "" and run.stderr.contains("has passed")
  })
}

test "a mistake in the arguments is pointed out" {
  with_no_feeds(() => {
    expect complaint("--lat 20", "--lat 91").contains("--lat must be -90 to 90")
    expect complaint("T06:00", "T06:30").contains("must be on the hour")
    expect complaint("AL09", "../x").contains("must be letters, digits, - or _")
    expect complaint("T09:10", "T08:59")
      == "advisory: the cutoff, 2027-03-01T08:59:00.000Z, has passed\n"
  })
}

test "the earliest and latest times that can be written don't crash it" {
  with_no_feeds(() => {
    odd = arguments.replace(
      "2027-03-01T06",
      each("0000-01-01T00", "1969-12-31T23", "9999-12-31T23"),
    )
    expect run_command(odd).exit_code == 1
  })
}

// ## Options that are given twice

test "a replay with two cutoffs is refused, in either order" {
  (first, second) = each(("14:10", "14:50"), ("14:50", "14:10"))
  options = "--cutoff 2027-09-14T{first}:00Z --cutoff 2027-09-14T{second}:00Z"
  with_no_feeds(() => {
    expect replay_refusal(eventful_record(), options).contains("--cutoff was given twice")
  })
}

test "any option that takes one value is refused the second time, even with the same value" {
  live = "{arguments} --out draft.txt --record new.json"
  again = "--replay record.json --cutoff 2027-09-14T14:50:00Z --out draft.txt"
  words = each(live, again).words().map(word => "{word}")
  with_feeds(all_but_one(), () => {
    write_file("record.json", eventful_record())
    for i, option in words {
      if not option.starts_with("--") { continue }
      for joint in [" ", "="] {
        run = run_command("{words.join(" ")} {option}{joint}{words[i + 1]}")
        expect run.exit_code == 2 and run.stdout == ""
        expect run.stderr.contains("{option} was given twice")
      }
    }

    expect Peers.requests.is_empty() and read_file("draft.txt") is none
  })
}

test "the other options may be repeated, in any order" {
  options: List<Text> = ["--json", "--without A2", "--without-family c", "--favor A1"]
  with_no_feeds(() => {
    once = replayed(ensemble_record(), options.join(" "))
    expect once.exit_code == 0 and once.stdout.starts_with("\{")
    expect replayed(ensemble_record(), (options.reversed() + options).join(" ")) == once
  })
}
