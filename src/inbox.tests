import ./center { Rules }
import ./samples { model, steady_run, storm, track_of }

fn cutoff() -> Moment { storm().time + 3h }

fn empty_inbox() -> Inbox {
  Inbox([model("ATL", "atlas"), model("BOR", "boreas")], cutoff(), 72)
}

test "the newest run is held, in whatever order they come" {
  var inbox = empty_inbox()
  orders: [[Hour; 3]] = [[0, 6, 12], [12, 6, 0], [6, 0, 12]]
  for age in orders[each(0..3)] { _ = inbox.receive(0, steady_run(age, 1.0, 1.0), cutoff()) }

  expect inbox.entries[0].arrival?.run.age == 0
  expect inbox.entries[1].arrival is none
}

test "a second copy of a run that reaches no further doesn't replace the first" {
  var inbox = empty_inbox()
  expect inbox.receive(0, steady_run(0, 1.0, 1.0), cutoff() - 1m)
  expect not inbox.receive(0, steady_run(0, 2.0, 2.0), cutoff())
  expect inbox.entries[0].arrival?.run == steady_run(0, 1.0, 1.0)
}

// A storm that stays where it is, until this hour of the advisory.
fn run_until(age: Hour, last_hour: Hour) -> Run {
  path = track_of([(0, storm().position), (age + last_hour, storm().position)])
  Run(path, age, storm(), Rules {})
}

test "longer copies of a run replace it until one reaches the advisory's last hour" {
  age: Hour = each(0, 6)
  var inbox = empty_inbox()
  for last_hour in [24, 71, 72] {
    expect inbox.wants(0, age, cutoff())
    expect not inbox.receive(0, run_until(age, last_hour), cutoff() + 1us)
    expect inbox.receive(0, run_until(age, last_hour), cutoff())
  }

  expect not inbox.wants(0, age, cutoff())
  expect not inbox.receive(0, run_until(age, 120), cutoff())
  expect inbox.entries[0].arrival?.run == run_until(age, 72)
}

test "the cutoff's own instant is in time, and the next isn't" {
  var inbox = empty_inbox()
  expect not inbox.receive(0, steady_run(0, 1.0, 1.0), cutoff() + 1us)
  expect not inbox.note(0, 0, :not_published, cutoff() + 1us)
  expect inbox == empty_inbox()
  expect inbox.receive(0, steady_run(0, 1.0, 1.0), cutoff())
}

test "a run's latest setback is kept, and is news only once" {
  var inbox = empty_inbox()
  expect inbox.note(1, 0, :not_published, cutoff())
  expect not inbox.note(1, 0, :not_published, cutoff())
  expect inbox.note(1, 0, :refused(:out_of_order), cutoff())
  expect inbox.entries[1].setbacks.get(0) == Setback.refused(:out_of_order)
}
