// Replays with no what-if.
import json
import tasks
import server/scenarios { CommandResult, Peers, move_clock, read_file, run_command, set_peer }
import ./helpers/centers { on_one_server }
import ./helpers/fake_feeds { Feeds, Posting, RateLimit, nine }
import ./helpers/postings { Pieces, all_but_one, northward, post_models, run_posting, westward }
import ./helpers/records {
  daily_reply, eventful_record, reason_reply, replay_refusal, replayed, reply_at,
}
import ./helpers/tool { arguments, arguments_due_in, with_feed_of_b, with_feeds, with_no_feeds }

with scenarios
with Peers = Feeds {}

// ## Replaying what was recorded

// Runs the command with a record, which has to give the same draft and exit code.
fn expect_replays(command: Str, format: Str) {
  live = run_command("{command} {format} --record record.json")
  again = run_command("--replay record.json {format}")
  expect live.exit_code <= 1 and again.exit_code == live.exit_code and again.stdout == live.stdout
}

test "whatever a feed has from minute to minute, a replay is the same" (
  drawn: Pieces,
  is_json: Bool,
) {
  with_feed_of_b(drawn.sorted_by(piece => piece.minute).map(piece => piece.posting()), () => {
    command = arguments.replace("T09:10:00", "T09:03:30.000500")
    expect_replays(command, if is_json { "--json" } else { "" })
  })
}

test "a replay is the same however a feed is broken" {
  with_feeds(all_but_one(), () => {
    set_peer("ate", each(:stall, :drop, :down, :status(500), :status(302), :slow(1h)))
    expect_replays(arguments.replace("T09:10", "T09:01"), each("", "--json"))
  })
}

test "a replay is the same whatever words a feed gets into a reason" {
  body = each(
    `{"x\nFORGED\u001b\u2028\u202e\\\"": [}`,
    `{"start": "\ud800"}`,
    westward("é".repeat(300), 0).body,
    westward("x".repeat(300), 0).body,
  )
  with_feeds(all_but_one() + [Posting { model: "bor", age: 0, body }], () => {
    expect_replays(arguments.replace("T09:10", "T09:01"), each("", "--json"))
  })
}

test "a replay is the same when runs were turned away" {
  models = post_models(6, late: 3)
  Peers.set_limit(RateLimit { answers: 2 })
  with_feeds([], on_one_server(models), () => {
    expect_replays(arguments_due_in(each(3s, 30s)), each("", "--json"))
  })
}

test "a replay is the same whatever the network does" {
  with_feeds(all_but_one() + [Posting { ..westward("bor", 0, 21.0), from: 30s }], () => {
    set_peer(each("atl", "bor"), :flaky(50), optional: true)
    simulate(only: [], () => expect_replays(arguments.replace("T09:10", "T09:01"), "--json"))
  })
}

test "a replay is the same if the clock jumped while the replies came" {
  down = Posting { ..westward("bor", 0), status: 503, delay_ms: 20_000 }
  jump = each(1h, 0s - 2m)
  with_feeds(all_but_one() + [down], () => {
    _ = tasks.all(
      () => expect_replays(arguments, "--json"),
      () => {
        _ = tasks.sleep(10s)
        move_clock(jump)
      },
    )
  })
}

test "a replay is the same for the earliest and latest times that can be written" {
  with_no_feeds(() => {
    odd = arguments.replace("2027-03-01T06", each("0000-01-01T00", "9999-12-31T23"))
    expect_replays(odd.replace("T09:10", "T09:01"), "--json")
  })
}

test "a run that's cut at a fault is final, and its record replays" {
  places = [0, 24, 48, 72, 96, 120, 168].map(hour => (hour, 20.0 + F64(hour) / 8.0, -60.0))
  with_feeds(
    [northward("a", 0, 4, 120), run_posting("b", 0, places)],
    on_one_server(["a", "b"]),
    () => {
      format = each("", "--json")
      expect_replays(arguments, format)
      expect Clock.now() - nine() < 1s

      draft = run_command("--replay record.json {format}").stdout
      if format == "" {
        expect draft.contains("2 new")
      } else {
        expect json.parse(draft).at("models").item(1).at("run").at("last_hour").int() == 120
      }
    },
  )
}

// ## Replaying a record that was written by hand

test "a replay takes the replies by the usual rules, at once, before or after their date" {
  with_no_feeds(() => {
    move_clock(each(0h, 24h * 400))
    began = Clock.monotonic()
    run = replayed(eventful_record())
    expect Clock.monotonic() - began < 1s and Peers.requests.is_empty()
    expect run.exit_code == 0 and run.stdout == """
      DRAFT TRACK GUIDANCE for AL09 (times are UTC)
      Observed at 20.00N 60.00W on 2027-09-14 12:00, which is hour 0.
      Runs at the cutoff, 2027-09-14 15:00: 3 new, 1 standing in, 0 missing.

      Hour  Spread  Group  Heading  Position       Scatter  Weight  Models
        24  138 km  all    N        23.50N 59.80W    65 km    100%  A1 A2 B* C
        72  405 km  all    N        31.00N 59.40W   154 km    100%  A1 A2 B* C

      Models (* marks an older run that stands in)
      A1 (a family, weight 2): new run.
      A2 (a family, weight 2): new run.
      B* (b family, weight 1): the run of 2027-09-14 06:00 stands in.
        It's moved 76 km to the observed position: 0.50° south, 0.50° east.
        The run of 2027-09-14 12:00 was refused: it has the storm 445 km from the observed position.
      C (c family, weight 1): new run.

      """
  })
}

test "a replay's draft can be saved, but never over a file" {
  with_no_feeds(() => {
    printed = replayed(eventful_record(), "--json").stdout
    expect replayed(eventful_record(), "--json --out draft.json") == CommandResult { exit_code: 0 }
    expect replay_refusal(eventful_record(), "--out draft.json").contains("already exists")
    expect read_file("draft.json") == printed

    unsaved = replayed(eventful_record(), "--json --out missing/draft.json")
    expect unsaved.exit_code == 3 and unsaved.stdout == printed
  })
}

test "replies go by the list's order, and not by their times" {
  with_no_feeds(() => {
    earlier = reason_reply("B", "13:00:00", "was lost")
    expect replayed(eventful_record([earlier])).stdout.contains("12:00 was lost.\n")
  })
}

test "a record's points are refused in the same words as a feed's" {
  points = each(
    `[{"hour": -1, "lat": 20, "lon": -60}]`,
    `[{"hour": 0, "lat": "20", "lon": -60}]`,
    `[{"hour": 0, "lat": 1e999, "lon": -60}]`,
    `[{"hour": 0, "lat": 91, "lon": -60}]`,
    `[{"hour": 0, "lat": 20}]`,
    `[{"hour": 0, "lat": 20, "lon": -60, "wind_kt": 85}, {"hour": 25, "lat": 20, "lon": -60}]`,
    `[]`,
    `7`,
  )
  published =
    `{"model": "bor", "storm": "AL09", "start": "2027-03-01T06:00:00Z", "points": ` + points + "\}"
  with_feeds(all_but_one() + [Posting { model: "bor", age: 0, body: published }], () => {
    (_, some(said)) = run_command(arguments).stdout.cut_text("was refused: ")
      else panic("the feed's run is refused")

    reply = reply_at("B", "12", "14:50:00").raw("points", points).finish()
    expect replayed(eventful_record([reply])).stdout.contains("was refused: {said}")
  })
}

test "a record can't write lines of its own into the draft" {
  with_no_feeds(() => {
    forged = reason_reply("B", "14:50:00", "x\nFORGED\u{1b}")
    expect replayed(eventful_record([forged])).stdout.contains("x\u{fffd}FORGED\u{fffd}.\n")
  })
}

test "a record that no draft could have had is refused, with the cause" {
  (piece, replacement, cause) = each(
    (`"replies": [`, `"replies": [[`, "record.json"),
    (`"replies"`, `"answers"`, ":3: the name at column 1 isn't allowed here"),
    (`"hours"`, `"huors"`, "huors"),
    ("[24, 72]", "[72, 24]", "in rising order"),
    (`"hours"`, `"min_families": 4, "hours"`, "needs 4 families"),
    (`"weight": 2`, `"weight": 0`, "weight must be 1 to 1000"),
    (`"A1", "A2"`, `"A1", "A2", "a1"`, "the model a1 is listed twice"),
    (`"name": "b"`, `"name": "A"`, "the family A is listed twice"),
    (`["C"]`, "[]", "can't be empty"),
    ("AL09", "AL 9", "must be letters, digits, - or _"),
    (`"time": "2027-09-14T12:00`, `"time": "2027-09-14T12:30`, "must be on the hour"),
    (`"lat": 20`, `"lat": 91`, "observed must have a lat"),
  )
  with_no_feeds(() => {
    expect replay_refusal(eventful_record().replace(piece, replacement)).contains(cause)
    expect run_command("--replay missing.json").exit_code == 2
  })
}

test "so is one with a reply that couldn't have come, even a late one" {
  arrived = each("14:00:01", "16:00:00")
  unpublished = "wasn't published when last asked for"
  (reply, cause) = each(
    (reason_reply("STRAY", arrived, unpublished), "STRAY"),
    (reason_reply("b", arrived, unpublished), "isn't listed"),
    (daily_reply("B", 12, arrived, []), "wouldn't be asked for"),
    (reply_at("B", "13", arrived).put("reason", "x").finish(), "wouldn't be asked for"),
    (reply_at("B", "12", arrived).put("reason", "x").raw("points", "[]").finish(), "both"),
    (reply_at("B", "12", arrived).finish(), "neither"),
    (reply_at("B", "12", arrived).raw("points", "null").finish(), "neither"),
  )
  with_no_feeds(() => {
    expect replay_refusal(eventful_record([reply])).contains(cause)
  })
}
