// When each run is asked for, and how the asking gets past stalls and rate limits.
import server/scenarios { Peers, run_command, set_peer }
import ./helpers/centers { on_one_server }
import ./helpers/fake_feeds { Feeds, Posting, RateLimit, nine }
import ./helpers/postings { northward, post_models, short_copy, whole_copy }
import ./helpers/tool { arguments, arguments_due_in, expect_at_cutoff, with_feed_of_b, with_feeds }

with scenarios
with Peers = Feeds {}

// ## The usual pace

test "a feed is left alone for poll_seconds between requests, until the cutoff is near" {
  // The run is short and stays so, or is never published.
  age = each(0, 6)
  postings: List<Posting> = each([short_copy(age)], [])
  (rule, pause) = each(("", 15s), (`"poll_seconds": 40, `, 40s))
  with_feed_of_b(postings, rule, () => {
    _ = run_command(arguments)

    times = Peers.times_asked("b", age)
    near_cutoff = nine() + 10m - pause * 2
    expect times.any(asked => asked > near_cutoff)
    for i in 1..times.size {
      if times[i - 1] <= near_cutoff { expect pause <= times[i] - times[i - 1] < pause + 1s }
    }
  })
}

test "a run that's final isn't asked for again" {
  age = each(0, 6)
  with_feed_of_b([whole_copy(age)], () => {
    _ = run_command(arguments)
    expect Peers.times_asked("a", 0).size == 1 and Peers.times_asked("b", age).size == 1
  })
}

// ## Requests that stall

// A request that waits this long is never answered.
const stall = 1h

// The most of these requests that were ever open at once, if each had the wait that's at its place.
fn most_open(times: [Moment], waits: [Duration]) -> Int {
  ends = List.filled_by(times.size, i => times[i] + min(waits.get(i) else 0s, 29_900ms))
  List.filled_by(times.size, i => 1 + ends[..i].count(end => end > times[i])).max() else 0
}

test "a run whose first request is never answered is asked for again in time" {
  time_left = each(25s, 4s)
  with_feed_of_b([whole_copy(0), whole_copy(6), whole_copy(12)], () => {
    Peers.keep_waiting("b", 0, [stall])
    expect run_command(arguments_due_in(time_left)).stdout
      .contains("2 new, 0 standing in, 0 missing")
    expect Clock.now() - nine() < time_left
  })
}

test "a slow answer still counts after its run has been asked for again" {
  with_feed_of_b([Posting { ..whole_copy(0), delay_ms: 20_000 }, whole_copy(6)], () => {
    expect run_command(arguments_due_in(25s)).stdout.contains("2 new")
    expect Clock.now() - nine() < 21s
  })
}

test "a feed that never answers has two requests open for a run, and no more" {
  time_left = each(25s, 5m)
  stalls = List.filled(100, stall)
  with_feed_of_b([whole_copy(0), whole_copy(6)], () => {
    Peers.keep_waiting("b", 0, stalls)
    expect run_command(arguments_due_in(time_left)).stdout.contains("1 new, 1 standing in")
    expect time_left <= Clock.now() - nine() < time_left + 1s
    expect most_open(Peers.times_asked("b", 0), stalls) == 2
  })
}

type Seconds = Int where 0 <= it <= 45
type Turn = Int where 0 <= it <= 3

test "whichever request stalls, a run that's published two seconds before the cutoff is had" (
  is_new: Bool,
  published: Seconds,
  to_spare: Seconds,
  answered_first: Turn,
) {
  age = if is_new { 0 } else { 6 }
  with_feed_of_b([Posting { ..whole_copy(age), from: 1s * published }], () => {
    Peers.keep_waiting("b", age, List.filled(answered_first, 0s) + [stall])
    draft = run_command(arguments_due_in(1s * (published + to_spare + 2))).stdout
    expect draft.contains(if is_new { "2 new" } else { "1 new, 1 standing in" })
  })
}

type Waits = List<Seconds> where it.size <= 6

test "however slow its answers, the first that's in time counts, and two requests are enough" (
  drawn: Waits,
  to_spare: Seconds,
) {
  // The odd fractions keep an answer from tying with a timeout or the cutoff.
  waits = drawn.map(seconds => 1s * seconds + 10s + 330ms)
  cutoff = nine() + 2s * (to_spare + 1)
  with_feed_of_b([whole_copy(0)], () => {
    Peers.keep_waiting("b", 0, waits)
    draft = run_command(arguments_due_in(cutoff - nine())).stdout

    times = Peers.times_asked("b", 0)
    answers = List
      .filled_by(times.size, i => (times[i], waits.get(i) else 0s))
      .filter(((asked, wait)) => wait < 30s and asked + wait < cutoff)
      .map(((asked, wait)) => asked + wait)
    ready = answers.min() else cutoff
    expect ready <= Clock.now() < ready + 100ms
    expect draft.contains("2 new") == not answers.is_empty()
    expect most_open(times, waits) <= 2
  })
}

// ## Servers with a rate limit

test "late models don't shut out published ones on a server with a rate limit" {
  rules = each("", `"poll_seconds": 2`)
  models = post_models(24, late: 12)
  Peers.set_limit(RateLimit { answers: 10 })
  with_feeds([], on_one_server(each(models, models.reversed()), rules), () => {
    expect run_command(arguments_due_in(1m)).stdout.contains("12 new, 12 standing in, 0 missing")
  })
}

data Crowd { late: Late, published: Few, answers: Few, per_seconds: Few, poll_seconds: Poll }
type Late = Int where 0 <= it <= 10
type Few = Int where 1 <= it <= 4
type Poll = Int where 1 <= it <= 15

test "whatever the limit and however many are late, each model gets its newest run" (
  crowd: Crowd,
  are_late_first: Bool,
) {
  set_time_limit(120s)
  models = post_models(crowd.late + crowd.published + 1, crowd.late)
  per = 1s * crowd.per_seconds
  Peers.set_limit(RateLimit { answers: crowd.answers, per })

  // That's twice the time that the server needs to answer once for every run, and three pauses.
  time_left = per * 2 * (3 * models.size).ceil_div(crowd.answers) + 3s * crowd.poll_seconds
  listing = if are_late_first { models } else { models.reversed() }
  rules = "\"poll_seconds\": {crowd.poll_seconds}, \"hours\": [24]"
  with_feeds([], on_one_server(listing, rules), () => {
    draft = run_command(arguments_due_in(time_left)).stdout
    expect draft.contains("{crowd.published + 1} new, {crowd.late} standing in, 0 missing")
    expect not draft.contains("2027-02-28 18:00 stands in")
    expect Clock.now() - nine() < time_left + 1s
  })
}

test "a model that's always turned away costs only itself, and isn't asked much more for it" {
  postings = [
    Posting { ..whole_copy(0), model: "shut", status: 429 },
    Posting { ..whole_copy(6), model: "shut", status: 429 },
    northward("a", 0, 4, 120),
    Posting { ..northward("b", 0, 4, 120), from: each(1m, 9m + 59s) },
  ]
  with_feeds(postings, on_one_server(["shut", "a", "b"]), () => {
    draft = run_command(arguments).stdout
    expect_at_cutoff()
    expect draft.contains("2 new, 0 standing in, 1 missing") and draft.contains("status 429")
    expect Peers.times_asked("shut", 0).size < 2 * Peers.times_asked("shut", 12).size
  })
}

test "a server that turns runs away doesn't slow the asking of another" {
  with_feed_of_b([], () => {
    set_peer("a", :status(429))
    _ = run_command(arguments)

    times = Peers.times_asked("b", 0)
    for i in 1..38 { expect 15s <= times[i] - times[i - 1] < 15s + 100ms }
  })
}
