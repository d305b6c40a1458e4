// These tests run the real main against fake feeds, on a simulated network and clock. Each begins
// on 2027-03-01 at 09:00 UTC, and has its cutoff at 09:10.
import json
import time
import server/scenarios {
  CommandResult, FakeResponse, PeerRequest, Peers, peer_address, run_command, set_peer, write_file,
}

with scenarios

// ## The fake feeds

// A file that a feed has from some time on. A later one replaces it.
data Posting { model: Text, age: Int, from: Duration = 0s, body: Text, delay_ms: Int = 0 }

shared type Feeds { postings: List<Posting> = [] }

Feeds is Peers {
  fn respond(edit self, request: PeerRequest) -> FakeResponse {
    ["GET", "AL09", file] = request.route else return FakeResponse { status: 400 }
    posting = @postings.last_where(each => {
      each.model == request.peer
        and file == file_name(each.age)
        and request.at >= nine() + each.from
    }) else return FakeResponse { status: 404 }

    FakeResponse { body: posting.body, delay_ms: posting.delay_ms }
  }
}

fn Feeds.post(edit self, take posting: Posting) { @postings.push(posting) }

with Peers = Feeds {}

table file_name(age: Int) -> Str {
  0    => "2027030106.json"
  6    => "2027030100.json"
  else => "2027022818.json"
}

fn nine() -> Moment {
  time.parse("2027-03-01T09:00:00Z") else panic("that's a time")
}

// A run that goes due west by two degrees a day, along the latitude `north`, and is at 60 W at
// 06:00.
fn westward(model: Str, age: Int, north: F64 = 20.0) -> Posting {
  points = [0, 24, 48].map(hour => {
    `{"hour": ` + "{hour}, \"lat\": {north}, \"lon\": {-60.0 - F64(hour - age) / 12.0}\}"
  })

  start = nine() - 3h - 1h * age
  body = json.object()
    .put("model", model)
    .put("storm", "AL09")
    .put("start", "{start}")
    .raw_list("points", points)
    .finish()
  Posting { model, age, body }
}

// ## Running the tool

const arguments = "center.json --storm AL09 --time 2027-03-01T06:00:00Z --lat 20 --lon -60 --cutoff 2027-03-01T09:10:00Z"

fn center_file() -> Text {
  """
    \{"rules": \{"hours": [12, 24]}, "families": [
      \{"name": "atlas", "weight": 1, "models": [{listed("atl")}, {listed("ate")}]},
      \{"name": "boreas", "weight": 1, "models": [{listed("bor")}]}
    ]}
    """
}

fn listed(model: Str) -> Text {
  json.object().put("name", model).put("feed", peer_address(model)).finish()
}

fn with_feeds(postings: [Posting], scene: fn()) {
  for posting in postings { Peers.post(posting) }
  scenarios.run(main, autostart: false, files: [("center.json", center_file())], scene)
}

// ## Gathering

test "the draft comes as soon as every new run is in" {
  postings = [
    westward("atl", 0),
    westward("ate", 0, 20.4),
    Posting { ..westward("bor", 0, 21.0), from: 2m },
  ]
  with_feeds(postings, () => {
    run = run_command(arguments)
    expect run.exit_code == 0 and run.stdout.contains("3 new, 0 standing in, 0 missing")
    expect run.stdout.contains("24  111 km  all    WNW      20.60N 62.00W")
    expect 2m <= Clock.now() - nine() < 2m + 16s
  })
}

test "a late model's previous run stands in, at the cutoff" {
  with_feeds([westward("atl", 0), westward("bor", 6, 21.0), westward("bor", 12, 19.0)], () => {
    run = run_command(arguments)
    expect 10m <= Clock.now() - nine() < 10m + 1s
    expect run.exit_code == 0 and run.stdout.contains("20.00N 62.00W")
    expect run.stdout.ends_with("""
      bor* (boreas family, weight 1): the run of 2027-03-01 00:00 stands in.
        It's moved 111 km to the observed position: 1.00° south, 0.00° east.
        The run of 2027-03-01 06:00 wasn't published when last asked for.

      """)
  })
}

test "one family alone gives a draft with no position, and exit code 1" {
  with_feeds([westward("atl", 0), westward("ate", 0)], () => {
    set_peer("bor", :status(503))
    run = run_command(arguments)
    expect run.exit_code == 1 and run.stdout.contains("NO POSITION at hours 12, 24")
    expect run.stdout.contains("couldn't be fetched: status 503")
  })
}

// ## Mistakes

// Returns what the tool says when one piece of its arguments or its center's file is replaced.
fn complaint(piece: Str, replacement: Str) -> Text {
  write_file("center.json", center_file().replace(piece, replacement))
  run = run_command(arguments.replace(piece, replacement))
  expect run.exit_code == 2 and run.stdout == ""
  run.stderr
}

test "a center's file can't make a model or a family count twice" {
  with_feeds([], () => {
    expect complaint(`"bor"`, `"ATL"`) == "advisory: the model ATL is listed twice\n"
    expect complaint("boreas", "atlas") == "advisory: the family atlas is listed twice\n"
  })
}

test "a mistake in the center's file is pointed out" {
  with_feeds([], () => {
    expect complaint(`"bor"`, `"b r"`).contains("must be letters, digits, - or _")
    expect complaint(`"weight": 1`, `"weight": 0`).contains(":2: weight must be 1 to 1000")
    expect complaint(peer_address("bor"), "b").contains("the feed of bor isn't an HTTP address")
    expect complaint("[12, 24]", each("[24, 12]", "[12, 12]", "[0]")).contains("in rising order")
    expect complaint("[12, 24]", "[]").contains("at least one hour")
    expect complaint("hours", "huors").contains("huors")
    expect complaint(`"hours"`, `"min_families": 1, "hours"`).contains("must be at least 2")
    expect complaint(`"hours"`, `"min_families": 3, "hours"`).contains("needs 3 families")
  })
}

test "a mistake in the arguments is pointed out" {
  with_feeds([], () => {
    expect complaint("--lat 20", "--lat 91").contains("--lat must be -90 to 90")
    expect complaint("T06:00", "T06:30").contains("must be on the hour")
    expect complaint("AL09", "../x").contains("must be letters, digits, - or _")
    expect complaint("T09:10", "T08:59")
      == "advisory: the cutoff, 2027-03-01T08:59:00.000Z, has passed\n"
  })
}
