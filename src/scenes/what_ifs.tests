// Replays with an earlier cutoff, or with models set aside or favored.
import json
import server/scenarios { CommandResult, Peers }
import ./helpers/centers { Kin, lone_families }
import ./helpers/fake_feeds { Feeds }
import ./helpers/records {
  daily_reply, ensemble_record, eventful_record, expect_whole_json, record_of, replay_refusal,
  replayed,
}
import ./helpers/tool { complaint, with_no_feeds }

with scenarios
with Peers = Feeds {}

// Each model's share at one of the hours of a JSON draft, where the models are one group.
fn shares_at(run: CommandResult, hour_index: Int) -> Text {
  whole = json.parse(run.stdout)
  members = whole.at("hours").item(hour_index).at("groups").item(0).at("members")
  members.items().map(member => member.at("weight").json()).join(" ")
}

// ## An earlier cutoff, and models set aside

test "an earlier cutoff has the copies and the reasons of that moment" {
  with_no_feeds(() => {
    run = replayed(eventful_record(), "--cutoff 2027-09-14T14:20:00Z")
    expect run.exit_code == 0 and run.stdout == """
      WHAT-IF TRACK GUIDANCE for AL09 (times are UTC)
      Observed at 20.00N 60.00W on 2027-09-14 12:00, which is hour 0.
      Runs at the cutoff, 2027-09-14 14:20: 2 new, 1 standing in, 1 missing.

      Hour  Spread  Group  Heading  Position       Scatter  Weight  Models
        24  222 km  all    N        23.25N 60.00W    83 km    100%  A1 B* C
        72  334 km  all    N        31.00N 60.00W   148 km    100%  A1 B*

      Models (* marks an older run that stands in)
      A1 (a family, weight 2): new run.
      A2 (a family, weight 2): left out.
        The run of 2027-09-14 12:00 got no answer from its feed by the cutoff.
        The run of 2027-09-14 06:00 got no answer from its feed by the cutoff.
      B* (b family, weight 1): the run of 2027-09-14 06:00 stands in.
        It's moved 76 km to the observed position: 0.50° south, 0.50° east.
        The run of 2027-09-14 12:00 couldn't be fetched: status 503.
      C (c family, weight 1): new run.
        It ends at hour 24.

      """
  })
}

test "a cutoff after the record's is refused" {
  with_no_feeds(() => {
    late = each("15:00:01", "15:00:00.000001")
    expect replay_refusal(eventful_record(), "--cutoff 2027-09-14T{late}Z").contains("cutoff")
  })
}

// Only C joins A and B to D and E.
fn fan_record() -> Text {
  turns = [("A", -1.0), ("B", -1.0), ("C", 0.0), ("D", 1.0), ("E", 1.0)]
  replies = turns.map(((model, east)) => {
    places = [(20.0, 0.0), (23.0, 1.0), (26.0, 2.0), (30.0, 3.0)]
    daily_reply(model, 0, "14:00:01", places.map(((north, days)) => (north, -60.0 + east * days)))
  })

  record_of(lone_families(turns.map(((model, _)) => model)), `{"hours": [72]}`, replies)
}

test "the record's own cutoff isn't a what-if" {
  with_no_feeds(() => {
    run = replayed(fan_record(), "--cutoff 2027-09-14T15:00:00Z")
    expect run.exit_code == 0 and run.stdout == """
      DRAFT TRACK GUIDANCE for AL09 (times are UTC)
      Observed at 20.00N 60.00W on 2027-09-14 12:00, which is hour 0.
      Runs at the cutoff, 2027-09-14 15:00: 5 new, 0 standing in, 0 missing.

      Hour  Spread  Group  Heading  Position       Scatter  Weight  Models
        72  578 km  all    N        30.00N 60.00W   231 km    100%  A B C D E

      Models (* marks an older run that stands in)
      A (a family, weight 1): new run.
      B (b family, weight 1): new run.
      C (c family, weight 1): new run.
      D (d family, weight 1): new run.
      E (e family, weight 1): new run.

      """
  })
}

test "the groups are worked out afresh without a model that joined them" {
  with_no_feeds(() => {
    run = replayed(fan_record(), "--without C")
    expect run.exit_code == 0 and run.stdout == """
      WHAT-IF TRACK GUIDANCE for AL09 (times are UTC)
      Observed at 20.00N 60.00W on 2027-09-14 12:00, which is hour 0.
      Runs at the cutoff, 2027-09-14 15:00: 4 new, 0 standing in, 0 missing, 1 set aside.

      Hour  Spread  Group   Heading  Position       Scatter  Weight  Models
        72  578 km  1 of 2  NNW      30.00N 63.00W     0 km     50%  A B
                    2 of 2  NNE      30.00N 57.00W     0 km     50%  D E

      SPLIT at hour 72: the groups head different ways, and aren't averaged.

      Models (* marks an older run that stands in)
      A (a family, weight 1): new run.
      B (b family, weight 1): new run.
      C (c family, weight 1): set aside.
      D (d family, weight 1): new run.
      E (e family, weight 1): new run.

      """
  })
}

test "the weight of a model that's set aside goes to the rest of its family" {
  with_no_feeds(() => {
    run = replayed(eventful_record(), "--without A2 --json")
    expect shares_at(run, 0) == "2.000000 1.000000 1.000000"
    expect json.parse(run.stdout).at("models").item(1).at("standing").text() == "set_aside"
    expect_whole_json(run, "without_a2.json")
  })
}

test "what's set aside may overlap, and leave too few families" {
  with_no_feeds(() => {
    run = replayed(eventful_record(), "--without-family a --without C --without A1")
    expect run.exit_code == 1 and run.stdout == """
      WHAT-IF TRACK GUIDANCE for AL09 (times are UTC)
      Observed at 20.00N 60.00W on 2027-09-14 12:00, which is hour 0.
      Runs at the cutoff, 2027-09-14 15:00: 0 new, 1 standing in, 0 missing, 3 set aside.

      Hour  Spread  Group  Heading  Position        Scatter  Weight  Models
        24       -  all    N        none: 1 family        -    100%  B*
        72       -  all    N        none: 1 family        -    100%  B*

      NO POSITION at hours 24, 72: it takes 2 independent families that agree.

      Models (* marks an older run that stands in)
      A1 (a family, weight 2): set aside.
      A2 (a family, weight 2): set aside.
      B* (b family, weight 1): the run of 2027-09-14 06:00 stands in.
        It's moved 76 km to the observed position: 0.50° south, 0.50° east.
        The run of 2027-09-14 12:00 was refused: it has the storm 445 km from the observed position.
      C (c family, weight 1): set aside.

      """
  })
}

test "every model can be set aside, and none has a stand-in or a reason" {
  with_no_feeds(() => {
    run = replayed(
      eventful_record(),
      "--without-family a --without-family c --without B --without B",
    )
    expect run.exit_code == 1 and run.stdout.contains("0 standing in, 0 missing, 4 set aside.\n")
    expect run.stdout.contains("\nB (b family, weight 1): set aside.\nC (c family")
  })
}

test "only a replay can set aside, and only by a name that's exactly in the record" {
  with_no_feeds(() => {
    for name in ["a", "a1", "A", "B 2"] {
      expect replay_refusal(eventful_record(), "--without '{name}'").contains(name)
    }

    for name in ["B", "d"] {
      expect replay_refusal(eventful_record(), "--without-family {name}")
        .contains("no family named {name}")
    }

    expect complaint("--lat", "--without bor --lat") == "advisory: --without needs --replay\n"
    expect complaint("--lat", "--without-family atlas --lat")
      == "advisory: --without-family needs --replay\n"
  })
}

// ## Favoring

test "a favored model pulls the position toward it" {
  with_no_feeds(() => {
    run = replayed(ensemble_record(), "--favor A1")
    expect run.exit_code == 0 and run.stdout == """
      WHAT-IF TRACK GUIDANCE for AL09 (times are UTC)
      Observed at 20.00N 60.00W on 2027-09-14 12:00, which is hour 0.
      Runs at the cutoff, 2027-09-14 15:00: 7 new, 1 standing in, 0 missing.

      Hour  Spread  Group  Heading  Position       Scatter  Weight  Models
        24  168 km  all    N        23.58N 60.08W    58 km    100%  A1 A2 A3 A4 B1* B2 B3 C
        72  492 km  all    N        30.65N 60.30W   150 km    100%  A1 A2 A3 B2 B3 C

      Models (* marks an older run that stands in)
      A1 (a family, weight 2): new run.
        It's favored.
      A2 (a family, weight 2): new run.
      A3 (a family, weight 2): new run.
      A4 (a family, weight 2): new run.
        It ends at hour 24.
      B1* (b family, weight 1): the run of 2027-09-14 06:00 stands in.
        It's moved 76 km to the observed position: 0.50° south, 0.50° east.
        It ends at hour 24.
        The run of 2027-09-14 12:00 wasn't published when last asked for.
      B2 (b family, weight 1): new run.
      B3 (b family, weight 1): new run.
      C (c family, weight 1): new run.

      """
  })
}

test "a favored stand-in has half of its family's weight until it ends" {
  with_no_feeds(() => {
    run = replayed(ensemble_record(), "--favor A1 --favor B1 --json")

    // The models are A1 to A4, B1 to B3 and C. By hour 72, A4 and B1 have ended.
    expect shares_at(run, 0)
      == "1.000000 0.333333 0.333333 0.333333 0.500000 0.250000 0.250000 1.000000"
    expect shares_at(run, 1) == "1.000000 0.500000 0.500000 0.500000 0.500000 1.000000"
    expect_whole_json(run, "favoring_a1_and_b1.json")
  })
}

test "favoring is marked even if no share changes, and a repeat counts once" {
  with_no_feeds(() => {
    run = replayed(ensemble_record(), "--favor C --favor B1 --favor C --without B3")
    expect run.exit_code == 0 and run.stdout == """
      WHAT-IF TRACK GUIDANCE for AL09 (times are UTC)
      Observed at 20.00N 60.00W on 2027-09-14 12:00, which is hour 0.
      Runs at the cutoff, 2027-09-14 15:00: 6 new, 1 standing in, 0 missing, 1 set aside.

      Hour  Spread  Group  Heading  Position       Scatter  Weight  Models
        24  168 km  all    N        23.43N 59.98W    49 km    100%  A1 A2 A3 A4 B1* B2 C
        72  492 km  all    N        30.20N 60.10W   110 km    100%  A1 A2 A3 B2 C

      Models (* marks an older run that stands in)
      A1 (a family, weight 2): new run.
      A2 (a family, weight 2): new run.
      A3 (a family, weight 2): new run.
      A4 (a family, weight 2): new run.
        It ends at hour 24.
      B1* (b family, weight 1): the run of 2027-09-14 06:00 stands in.
        It's moved 76 km to the observed position: 0.50° south, 0.50° east.
        It ends at hour 24.
        The run of 2027-09-14 12:00 wasn't published when last asked for.
        It's favored.
      B2 (b family, weight 1): new run.
      B3 (b family, weight 1): set aside.
      C (c family, weight 1): new run.
        It's favored.

      """
  })
}

test "a model that's missing can be favored" {
  with_no_feeds(() => {
    run = replayed(ensemble_record(), "--favor A1 --cutoff 2027-09-14T14:30:00Z")
    expect run.exit_code == 0 and run.stdout == """
      WHAT-IF TRACK GUIDANCE for AL09 (times are UTC)
      Observed at 20.00N 60.00W on 2027-09-14 12:00, which is hour 0.
      Runs at the cutoff, 2027-09-14 14:30: 6 new, 1 standing in, 1 missing.

      Hour  Spread  Group  Heading  Position       Scatter  Weight  Models
        24  165 km  all    N        23.28N 59.93W    41 km    100%  A2 A3 A4 B1* B2 B3 C
        72  291 km  all    N        29.75N 59.70W    97 km    100%  A2 A3 B2 B3 C

      Models (* marks an older run that stands in)
      A1 (a family, weight 2): left out.
        The run of 2027-09-14 12:00 got no answer from its feed by the cutoff.
        The run of 2027-09-14 06:00 got no answer from its feed by the cutoff.
        It's favored.
      A2 (a family, weight 2): new run.
      A3 (a family, weight 2): new run.
      A4 (a family, weight 2): new run.
        It ends at hour 24.
      B1* (b family, weight 1): the run of 2027-09-14 06:00 stands in.
        It's moved 76 km to the observed position: 0.50° south, 0.50° east.
        It ends at hour 24.
        The run of 2027-09-14 12:00 wasn't published when last asked for.
      B2 (b family, weight 1): new run.
      B3 (b family, weight 1): new run.
      C (c family, weight 1): new run.

      """
  })
}

// A1 turns west, and only A2 joins it to the others.
fn outlier_record() -> Text {
  families = [
    Kin { name: "a", weight: 3, models: ["A1", "A2", "A3", "A4", "A5", "A6"] },
    Kin { name: "b", weight: 2, models: ["B"] },
    Kin { name: "c", models: ["C"] },
  ]
  turns = [
    ("A1", -2.0),
    ("A2", -1.0),
    ("A3", 0.0),
    ("A4", 0.0),
    ("A5", 0.0),
    ("A6", 0.0),
    ("B", 0.2),
    ("C", 0.0),
  ]
  replies = List.filled_by(turns.size, i => {
    (model, east) = turns[i]
    places = [0.0, 1.0, 2.0, 3.0].map(days => (20.0 + 3.0 * days, -60.0 + east * days))
    daily_reply(model, 0, "14:0{i + 1}:00", places)
  })

  record_of(families, `{"hours": [72]}`, replies)
}

test "a favored model can be heavy enough to split its group" {
  with_no_feeds(() => {
    expect not replayed(outlier_record()).stdout.contains("SPLIT")

    run = replayed(outlier_record(), "--favor A1")
    expect run.exit_code == 0 and run.stdout == """
      WHAT-IF TRACK GUIDANCE for AL09 (times are UTC)
      Observed at 20.00N 60.00W on 2027-09-14 12:00, which is hour 0.
      Runs at the cutoff, 2027-09-14 15:00: 8 new, 0 standing in, 0 missing.

      Hour  Spread  Group   Heading  Position        Scatter  Weight  Models
        72  642 km  1 of 2  N        29.00N 59.71W     29 km     70%  A3 A4 A5 A6 B C
                    2 of 2  NNW      none: 1 family        -     30%  A1 A2

      SPLIT at hour 72: the groups head different ways, and aren't averaged.

      Models (* marks an older run that stands in)
      A1 (a family, weight 3): new run.
        It's favored.
      A2 (a family, weight 3): new run.
      A3 (a family, weight 3): new run.
      A4 (a family, weight 3): new run.
      A5 (a family, weight 3): new run.
      A6 (a family, weight 3): new run.
      B (b family, weight 2): new run.
      C (c family, weight 1): new run.

      """
  })
}

test "two favored models of one family don't give it more than its weight" {
  options = each("--favor A1 --favor A2", "--favor A2 --favor A1")
  with_no_feeds(() => {
    both = replayed(ensemble_record(), "{options} --json")
    expect shares_at(both, 1) == "0.666666 0.666666 0.666666 0.500000 0.500000 1.000000"

    alone = replayed(ensemble_record(), "{options} --without A3 --json")
    expect shares_at(alone, 1) == "1.000000 1.000000 0.500000 0.500000 1.000000"

    // A1 hasn't come, so A2 has the half to itself.
    earlier = replayed(ensemble_record(), "{options} --cutoff 2027-09-14T14:30:00Z --json")
    expect shares_at(earlier, 0) == "1.000000 0.500000 0.500000 0.333333 0.333333 0.333333 1.000000"
  })
}

test "a model that's set aside can't be favored" {
  options = each(
    "--favor A1 --without-family a",
    "--without-family a --favor A1",
    "--favor A1 --without A1",
    "--without A1 --favor C --favor A1",
  )
  with_no_feeds(() => {
    expect replay_refusal(ensemble_record(), options)
      == "advisory: \"record.json\": \"A1\" is set aside, so it can't be favored\n"
  })
}

test "only a replay can favor, and only by a name that's exactly in the record" {
  with_no_feeds(() => {
    for name in ["b2", "a", "A", "B 2"] {
      expect replay_refusal(ensemble_record(), "--favor A1 --favor '{name}'").contains(name)
    }

    expect replay_refusal(ensemble_record(), "--favor X --favor Y")
      == replay_refusal(ensemble_record(), "--favor Y --favor X")
    expect complaint("--lat", "--favor bor --lat") == "advisory: --favor needs --replay\n"
  })
}
