import ./center { Rules }
import ./samples { model, steady_run, storm, track_of }

fn cutoff() -> Moment { storm().time + 3h }

fn empty_inbox() -> Inbox {
  Inbox([model("ATL", "atlas"), model("BOR", "boreas")], cutoff(), 72)
}

test "the newest run is held, in whatever order they come" {
  var inbox = empty_inbox()
  orders: [[Hour; 3]] = [[0, 6, 12], [12, 6, 0], [6, 0, 12]]
  for age in orders[each(0..3)] { _ = inbox.receive(0, steady_run(age, 1.0, 1.0), cutoff()) }

  expect inbox.entries[0].arrival?.run.age == 0
  expect inbox.entries[1].arrival is none
}

test "a second copy of a run that reaches no further doesn't replace the first" {
  var inbox = empty_inbox()
  expect inbox.receive(0, steady_run(0, 1.0, 1.0), cutoff() - 1m)
  expect not inbox.receive(0, steady_run(0, 2.0, 2.0), cutoff())
  expect inbox.entries[0].arrival?.run == steady_run(0, 1.0, 1.0)
}

// A storm that stays where it is, until this hour of the advisory.
fn run_until(age: Hour, last_hour: Hour) -> Run {
  path = track_of([(0, storm().position), (age + last_hour, storm().position)])
  Run(path, age, storm(), Rules {})
}

test "longer copies of a run replace it until one reaches the advisory's last hour" {
  age: Hour = each(0, 6)
  var inbox = empty_inbox()
  for last_hour in [24, 71, 72] {
    expect inbox.wants(RunId { index: 0, age }, cutoff())
    expect not inbox.receive(0, run_until(age, last_hour), cutoff() + 1us)
    expect inbox.receive(0, run_until(age, last_hour), cutoff())
  }

  expect not inbox.wants(RunId { index: 0, age }, cutoff())
  expect not inbox.receive(0, run_until(age, 120), cutoff())
  expect inbox.entries[0].arrival?.run == run_until(age, 72)
}

test "the cutoff's own instant is in time, and the next isn't" {
  var inbox = empty_inbox()
  expect not inbox.receive(0, steady_run(0, 1.0, 1.0), cutoff() + 1us)
  expect not inbox.note(0, 0, :not_published, cutoff() + 1us)
  expect inbox == empty_inbox()
  expect inbox.receive(0, steady_run(0, 1.0, 1.0), cutoff())
}

test "a run's latest setback is kept, and is news only once" {
  var inbox = empty_inbox()
  expect inbox.note(1, 0, :not_published, cutoff())
  expect not inbox.note(1, 0, :not_published, cutoff())
  expect inbox.note(1, 0, :refused(:out_of_order), cutoff())
  expect inbox.entries[1].setbacks.get(0) == Setback.refused(:out_of_order)
}

test "the replies are every copy that was held and every change of reason, in the order taken" {
  var inbox = empty_inbox()
  _ = inbox.note(0, 0, :not_published, cutoff() - 9m)
  _ = inbox.note(0, 0, :not_published, cutoff() - 8m)  // a repeat
  _ = inbox.receive(1, run_until(6, 24), cutoff() - 7m)
  _ = inbox.receive(1, run_until(6, 24), cutoff() - 6m)  // no longer
  _ = inbox.note(1, 12, :not_published, cutoff() - 5m)   // not wanted
  _ = inbox.note(0, 0, :feed_failed("status 503"), cutoff() - 4m)
  _ = inbox.note(0, 0, :not_published, cutoff())
  _ = inbox.receive(1, run_until(6, 48), cutoff() - 1h)  // The clock was put back.
  _ = inbox.receive(1, run_until(0, 72), cutoff() + 1us)

  listed = inbox.replies.map(reply => {
    news = match reply.news {
      :held(path) => "to hour {path.points[1].hour}"
      :reason(words) => words
    }

    "{reply.index} {reply.age} {(cutoff() - reply.time).seconds() / 60} {news}"
  })

  expect listed == [
    "0 0 9 wasn't published when last asked for",
    "1 6 7 to hour 30",
    "0 0 4 couldn't be fetched: status 503",
    "0 0 0 wasn't published when last asked for",
    "1 6 60 to hour 54",
  ]
}

test "faults that differ only in what the draft leaves out are a repeat" {
  var inbox = empty_inbox()
  long = "x".repeat(200)
  expect inbox.note(0, 0, :refused(:unreadable("{long}a")), cutoff())
  expect not inbox.note(0, 0, :refused(:unreadable("{long}b")), cutoff())
}
