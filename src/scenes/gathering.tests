// Which run of each model the draft uses, and when the draft comes.
import json
import tasks
import time
import server/scenarios { Peers, move_clock, run_command, set_peer }
import ./helpers/fake_feeds { Feeds, Posting, nine }
import ./helpers/postings {
  Days, Minute, Piece, Pieces, Sixes, all_but_one, northward, short_copy, westward, whole_copy,
}
import ./helpers/tool { arguments, expect_at_cutoff, rows_of, with_feed_of_b, with_feeds }

with scenarios
with Peers = Feeds {}

test "the draft comes as soon as every new run is in" {
  postings = [
    westward("atl", 0),
    westward("ate", 0, 20.4),
    Posting { ..westward("bor", 0, 21.0), from: 2m },
  ]
  with_feeds(postings, () => {
    run = run_command(arguments)
    expect run.exit_code == 0 and run.stdout.contains("3 new, 0 standing in, 0 missing")
    expect run.stdout.contains("24  111 km  all    WNW      20.60N 62.00W")
    expect 2m <= Clock.now() - nine() < 2m + 16s
  })
}

test "a late model's previous run stands in, at the cutoff" {
  with_feeds([westward("atl", 0), westward("bor", 6, 21.0), westward("bor", 12, 19.0)], () => {
    run = run_command(arguments)
    expect 10m <= Clock.now() - nine() < 10m + 1s
    expect run.exit_code == 0 and run.stdout.contains("20.00N 62.00W")
    expect run.stdout.ends_with("""
      bor* (boreas family, weight 1): the run of 2027-03-01 00:00 stands in.
        It's moved 111 km to the observed position: 1.00° south, 0.00° east.
        The run of 2027-03-01 06:00 wasn't published when last asked for.

      """)
  })
}

test "one family alone gives a draft with no position, and exit code 1" {
  with_feeds([westward("atl", 0), westward("ate", 0)], () => {
    set_peer("bor", :status(503))
    run = run_command(arguments)
    expect run.exit_code == 1 and run.stdout.contains("NO POSITION at hours 12, 24")
    expect run.stdout.contains("couldn't be fetched: status 503")
  })
}

test "--json writes the same draft for a program" {
  with_feeds([westward("atl", 0), westward("ate", 0), westward("bor", 0, 21.0)], () => {
    written = json.parse(run_command("{arguments} --json").stdout)
    expect written.at("hours").item(1).at("groups").item(0).at("position").json()
      == `{"lat":20.500,"lon":-62.000}`
  })
}

// ## Runs that are published a piece at a time

test "a short new run is asked for again, and the draft comes once it's whole" {
  with_feed_of_b([short_copy(0), Posting { ..whole_copy(0), from: 2m }], () => {
    run = run_command(arguments)
    expect 2m <= Clock.now() - nine() < 2m + 16s
    expect rows_of(run.stdout) == [
      "24 111 km all N 23.50N 60.00W 56 km 100% a b",
      "72 334 km all N 30.50N 60.00W 167 km 100% a b",
    ]
    expect run.exit_code == 0 and not run.stdout.contains("It ends")
  })
}

test "a short new run beats a whole older one, and the rest of it is too late after the cutoff" {
  // One is published late. The other is asked for in time, but takes too long to come.
  late = each(
    Posting { ..whole_copy(0), from: 10m + 1ms },
    Posting { ..whole_copy(0), from: 9m + 50s, delay_ms: 11_000 },
  )
  with_feed_of_b([short_copy(0), late, whole_copy(6)], () => {
    draft = run_command(arguments).stdout
    expect_at_cutoff()
    expect rows_of(draft)
      == ["24 222 km all N 23.00N 60.00W 111 km 100% a b", "72 - all N none: 1 family - 100% a"]
    expect draft.ends_with("b (b family, weight 1): new run.\n  It ends at hour 24.\n")
  })
}

test "only a sound copy that reaches further changes what the draft has of a run" {
  whole = whole_copy(0)
  postings = [
    northward("b", 0, 2, 48),
    Posting { ..whole, from: 1m, body: whole.body.first_bytes(whole.body.size / 2) },
    Posting { ..whole, from: 2m, status: 503 },
    Posting { ..northward("b", 0, 3, 48), from: 3m },
    Posting { ..northward("b", 0, 3, 24), from: 4m },
    Posting { ..whole, from: 5m, status: 404 },
  ]
  with_feed_of_b(postings, () => {
    draft = run_command(arguments).stdout
    expect_at_cutoff()
    expect rows_of(draft)[0] == "24 222 km all N 23.00N 60.00W 111 km 100% a b"
    expect draft.ends_with("b (b family, weight 1): new run.\n  It ends at hour 48.\n")
  })
}

test "a short older run is asked for again too" {
  with_feed_of_b([short_copy(6), Posting { ..whole_copy(6), from: 2m }], () => {
    draft = run_command(arguments).stdout
    expect_at_cutoff()
    expect rows_of(draft) == [
      "24 111 km all N 23.50N 60.00W 56 km 100% a b*",
      "72 334 km all N 30.50N 60.00W 167 km 100% a b*",
    ]
    expect draft.contains("b* (b family, weight 1): the run of 2027-03-01 00:00 stands in.")
  })
}

test "the JSON says when the copy in use arrived, and the last hour of the advisory that it reaches" {
  with_feed_of_b([short_copy(6), Posting { ..whole_copy(6), from: 2m }], () => {
    written = json.parse(run_command("{arguments} --json").stdout)
    run = written.at("models").item(1).at("run")
    expect run.at("last_hour").int() == 72

    arrived = time.parse(run.at("arrived").text()) else panic("it's a time")
    expect 2m <= arrived - nine() < 2m + 16s
  })
}

data SoundCopy { age: Sixes, minute: Minute, days: Days }

// Of the newest sound run, the first copy that reaches hour 72, or else the first of the longest.
fn expected_copy(in_time: [Piece]) -> SoundCopy? {
  copies = in_time.filter_map(piece => {
    :sound(days) = piece.content else return none
    SoundCopy { age: piece.age, minute: piece.minute, days }
  })

  newest = try copies.map(each => each.age).min()
  of_newest = copies.filter(each => each.age == newest)
  longest = try of_newest.map(each => each.days).max()
  of_newest.first_where(each => each.days >= 3)
    else of_newest.first_where(each => each.days == longest)
}

test "whatever a feed has from minute to minute, the draft uses the right copy" (drawn: Pieces) {
  var pieces = drawn.sorted_by(piece => (piece.minute, piece.age))
  pieces.dedup_by(piece => (piece.minute, piece.age))
  expected = expected_copy(pieces.filter(piece => piece.minute <= 3))

  with_feed_of_b(pieces.map(piece => piece.posting()), () => {
    written = json.parse(run_command("{arguments.replace("T09:10:00", "T09:03:30")} --json").stdout)
    ready = if expected is some(used) and used.age == 0 and used.days >= 3 {
      1m * used.minute
    } else {
      3m + 30s
    }

    expect ready <= Clock.now() - nine() < ready + 16s

    b = written.at("models").item(1)
    used = expected else {
      expect b.at("standing").text() == "missing"
      return
    }

    expect b.at("run").at("start").text() == "{nine() - 3h - 6h * used.age}"
    expect b.at("passed_over").items().count() == used.age

    member = written.at("hours").item(0).at("groups").item(0).at("members").item(1)
    expect member.at("position").at("lat").json() == "{22 + used.minute}.000"
  })
}

// ## The cutoff, and feeds that misbehave

fn expect_on_time() { expect Clock.now() - nine() < 10m + 1s }

test "a run that's published a second before the cutoff is used" {
  with_feeds(all_but_one() + [Posting { ..westward("bor", 0, 21.0), from: 9m + 59s }], () => {
    expect run_command(arguments).stdout.contains("3 new, 0 standing in")
  })
}

test "a run that arrives after the cutoff leaves the draft just as it would have been" {
  // One is published late. The other is asked for in time, but takes too long to come.
  late = each(
    Posting { ..westward("bor", 0, 21.0), from: 10m + 1ms },
    Posting { ..westward("bor", 0, 21.0), from: 9m + 50s, delay_ms: 11_000 },
  )
  with_feeds(all_but_one(), () => {
    without = run_command(arguments)
    expect without.stdout.contains("2 new, 1 standing in")

    Peers.post(Posting { ..late, from: late.from + 10m })
    expect run_command(arguments.replace("T09:10", "T09:20")).stdout
      == without.stdout.replace("09:10", "09:20")
  })
}

test "a clock that jumps past the cutoff shuts out a run that's on its way" {
  with_feeds(all_but_one() + [Posting { ..westward("bor", 0, 21.0), delay_ms: 20_000 }], () => {
    (run, _) = tasks.all(
      () => run_command(arguments),
      () => {
        _ = tasks.sleep(10s)
        move_clock(1h)
      },
    )
    expect run.stdout.contains("2 new, 1 standing in")
  })
}

test "a new run that hangs doesn't keep the older one from being fetched" {
  with_feeds(all_but_one() + [Posting { ..westward("bor", 0), delay_ms: 3_600_000 }], () => {
    run = run_command(arguments)
    expect run.stdout.contains("bor* (boreas family, weight 1): the run of 2027-03-01 00:00 stands")
    expect_on_time()
  })
}

test "an older run that hangs doesn't hold up a draft that's ready" {
  hanging = Posting { ..westward("bor", 6), delay_ms: 3_600_000 }
  with_feeds(all_but_one() + [hanging, westward("bor", 0)], () => {
    expect run_command(arguments).stdout.contains("3 new")
    expect Clock.now() - nine() < 1s
  })
}

test "slow feeds are waited for side by side" {
  slow = ["atl", "ate", "bor"].map(model => Posting { ..westward(model, 0), delay_ms: 20_000 })
  with_feeds(slow, () => {
    expect run_command(arguments).stdout.contains("3 new")
    expect Clock.now() - nine() < 21s
  })
}

test "a feed that's broken in any way costs only its own model" {
  with_feeds(all_but_one(), () => {
    set_peer("ate", each(:stall, :drop, :down, :status(500), :status(302), :slow(1h)))
    run = run_command(arguments)
    expect run.exit_code == 0 and run.stdout.contains("1 new, 1 standing in, 1 missing")
    expect run.stdout.contains("The run of 2027-03-01 06:00 couldn't be fetched: ")
    expect_on_time()
  })
}

test "a half-written file is asked for again" {
  whole = westward("bor", 0)
  half = Posting { ..whole, body: whole.body.first_bytes(70) }
  with_feeds(all_but_one() + [half, Posting { ..whole, from: 5m }], () => {
    run = run_command(arguments)
    expect run.stdout.contains("3 new")
    expect run.stderr.count("bor: the run of 2027-03-01 06:00 was refused: it can't be read") == 1
  })
}

test "an old file under the new run's name isn't taken for the new run" {
  with_feeds(all_but_one() + [Posting { ..westward("bor", 6), age: 0 }], () => {
    run = run_command(arguments)
    expect run.stdout.contains("2 new, 1 standing in")
    expect run.stdout.contains("was refused: it's bor's run for AL09 from 2027-03-01T00:00")
  })
}

test "a feed can't write lines of its own into the draft" {
  forged =
    each(`{"model": "x\nFORGED\u001b"}`, `{"x\nFORGED\u001b": [}`, `{"start": "\nFORGED\u001b"}`)
  with_feeds(all_but_one() + [Posting { model: "bor", age: 0, body: forged }], () => {
    run = run_command(arguments)
    expect run.stdout.contains("was refused: it can't be read")
    expect not run.stdout.contains("\nFORGED") and not run.stdout.has(27)
  })
}

test "whatever the network does, the draft is on time and true to what the feeds had" {
  with_feeds(all_but_one() + [Posting { ..westward("bor", 0, 21.0), from: 30s }], () => {
    set_peer(each("atl", "bor"), :flaky(each(50, 95)), optional: true)
    run = simulate(only: [], () => run_command(arguments.replace("T09:10", "T09:01")))
    expect Clock.now() - nine() < 1m + 5s

    if run.stdout.contains("bor (boreas family, weight 1): new run.") {
      expect run.exit_code == 0 and run.stdout.contains("20.50N 62.00W")
    } else if run.stdout.contains("bor* (boreas") {
      expect run.exit_code == 0 and run.stdout.contains("20.00N 62.00W")
    } else {
      expect run.exit_code == 1 and run.stdout.contains("NO POSITION at hours 12, 24")
    }
  })
}
