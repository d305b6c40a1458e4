// Mistakes in the arguments and in the center's file, and odd values that aren't mistakes.
import server/scenarios { Peers, peer_address, read_file, run_command, write_file }
import ./helpers/centers { usual_center }
import ./helpers/fake_feeds { Feeds }
import ./helpers/postings { all_but_one }
import ./helpers/records { ensemble_record, eventful_record, replay_refusal, replayed }
import ./helpers/tool { arguments, complaint, with_feeds, with_no_feeds }

with scenarios
with Peers = Feeds {}

// ## The center's file

test "a center's file can't make a model or a family count twice" {
  with_no_feeds(() => {
    expect complaint(`"bor"`, `"ATL"`) == "advisory: the model ATL is listed twice\n"
    expect complaint("boreas", "atlas") == "advisory: the family atlas is listed twice\n"
  })
}

test "a mistake in the center's file is pointed out" {
  with_no_feeds(() => {
    expect complaint(`"bor"`, `"b r"`).contains("must be letters, digits, - or _")
    expect complaint(`"weight": 1`, `"weight": 0`).contains(":2: weight must be 1 to 1000")
    expect complaint(peer_address("bor"), "b").contains("the feed of bor isn't an HTTP address")
    expect complaint("[12, 24]", each("[24, 12]", "[12, 12]", "[0]")).contains("in rising order")
    expect complaint("[12, 24]", "[]").contains("at least one hour")
    expect complaint("hours", "huors").contains("huors")
    expect complaint(`"hours"`, `"poll_seconds": 0, "hours"`).contains("poll_seconds")
    expect complaint(`"hours"`, `"min_families": 1, "hours"`)
      .contains("min_families: must be at least 2")
    expect complaint(`"hours"`, `"min_families": 3, "hours"`).contains("needs 3 families")
  })
}

test "the rules for agreeing have their limits" {
  with_no_feeds(() => {
    expect complaint(`"hours"`, `"split_degrees": ` + each("181", "-1") + `, "hours"`)
      .contains("split_degrees")
    expect complaint(`"hours"`, `"split_km": 0, "hours"`).contains("split_km")

    widest = `"split_km": 1, "split_degrees": 180, "hours"`
    write_file("center.json", usual_center.file().replace(`"hours"`, widest))
    run = run_command(arguments.replace("T09:10", "T08:59"))
    expect run.exit_code == 2 and run.stdout == "" and run.stderr.contains("has passed")
  })
}

// ## The arguments

test "what's only for gathering is refused beside --replay" {
  (options, cause) = each(
    ("center.json", "a center's file"),
    ("--storm AL09", "--storm"),
    ("--time 2027-09-14T12:00:00Z", "--time"),
    ("--lat 20", "--lat"),
    ("--lon -60", "--lon"),
    ("--record new.json", "--record"),
  )
  with_no_feeds(() => {
    expect replay_refusal(eventful_record(), options)
      == "advisory: {cause} can't be given with --replay\n"
  })
}

test "without --replay, each of the usual arguments is still needed" {
  (piece, name) = each(
    ("center.json", "CENTER"),
    ("--storm AL09", "--storm"),
    ("--time 2027-03-01T06:00:00Z", "--time"),
    ("--lat 20", "--lat"),
    ("--lon -60", "--lon"),
    ("--cutoff 2027-03-01T09:10:00Z", "--cutoff"),
  )
  with_no_feeds(() => {
    expect complaint(piece, "") == "advisory: {name} is needed (see --help)\n"
  })
}

test "a mistake in the arguments is pointed out" {
  with_no_feeds(() => {
    expect complaint("--lat 20", "--lat 91").contains("--lat must be -90 to 90")
    expect complaint("T06:00", "T06:30").contains("must be on the hour")
    expect complaint("AL09", "../x").contains("must be letters, digits, - or _")
    expect complaint("T09:10", "T08:59")
      == "advisory: the cutoff, 2027-03-01T08:59:00.000Z, has passed\n"
  })
}

test "the earliest and latest times that can be written don't crash it" {
  with_no_feeds(() => {
    odd = arguments.replace(
      "2027-03-01T06",
      each("0000-01-01T00", "1969-12-31T23", "9999-12-31T23"),
    )
    expect run_command(odd).exit_code == 1
  })
}

// ## Options that are given twice

test "a replay with two cutoffs is refused, in either order" {
  (first, second) = each(("14:10", "14:50"), ("14:50", "14:10"))
  options = "--cutoff 2027-09-14T{first}:00Z --cutoff 2027-09-14T{second}:00Z"
  with_no_feeds(() => {
    expect replay_refusal(eventful_record(), options).contains("--cutoff was given twice")
  })
}

test "any option that takes one value is refused the second time, even with the same value" {
  live = "{arguments} --out draft.txt --record new.json"
  again = "--replay record.json --cutoff 2027-09-14T14:50:00Z --out draft.txt"
  words = each(live, again).words().map(word => "{word}")
  with_feeds(all_but_one(), () => {
    write_file("record.json", eventful_record())
    for i, option in words {
      if not option.starts_with("--") { continue }
      for joint in [" ", "="] {
        run = run_command("{words.join(" ")} {option}{joint}{words[i + 1]}")
        expect run.exit_code == 2 and run.stdout == ""
        expect run.stderr.contains("{option} was given twice")
      }
    }

    expect Peers.requests.is_empty() and read_file("draft.txt") is none
  })
}

test "the other options may be repeated, in any order" {
  options: List<Text> = ["--json", "--without A2", "--without-family c", "--favor A1"]
  with_no_feeds(() => {
    once = replayed(ensemble_record(), options.join(" "))
    expect once.exit_code == 0 and once.stdout.starts_with("\{")
    expect replayed(ensemble_record(), (options.reversed() + options).join(" ")) == once
  })
}
