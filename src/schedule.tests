// The cutoff is far off.
fn after(elapsed: Duration) -> Now {
  Now { clock: MonotonicTime.distant_past() + elapsed, time_left: 1h - elapsed }
}

fn new_run(index: Size) -> RunId { RunId { index, age: 0 } }

// With a pause of a second, it has asked for the runs 0 and 1. Only run 0 was answered.
fn one_turned_away() -> Schedule {
  var schedule = Schedule(Rules { poll_seconds: 1 }, List.filled(3, "shared:80"))
  for index, status in [404, 429] {
    expect schedule.take_turn(new_run(index), after(0s)) is :ask
    schedule.end_request(new_run(index), u16(status), after(0s))
  }

  schedule
}

// Run 1 is turned away until this time. Returns when run 0 is next asked for.
fn next_asked(turned_away_until: Duration) -> Duration {
  var schedule = one_turned_away(), elapsed = 0s, is_had = false
  while schedule.take_turn(new_run(0), after(elapsed)) is not :ask {
    if not is_had and schedule.take_turn(new_run(1), after(elapsed)) is :ask {
      is_had = elapsed >= turned_away_until
      schedule.end_request(new_run(1), if is_had { 200 } else { 429 }, after(elapsed))
    }

    elapsed += 10ms
  }

  expect is_had == (turned_away_until < 30s)
  elapsed
}

test "an answered run gives way to one that's turned away, until just after that's answered" {
  until = each(0s, 1s, 3s, 10s)
  expect until + 1s <= next_asked(until) <= until * 2 + 2s
}

test "it stops giving way to one that's turned away for good" { expect next_asked(1h) == 30s }

test "a run doesn't give way if its own request is unanswered, or ended with no status" {
  var schedule = one_turned_away()
  expect schedule.take_turn(new_run(2), after(0s)) is :ask
  if each(false, true) { schedule.end_request(new_run(2), none, after(0s)) }

  expect schedule.take_turn(new_run(0), after(1s)) is :wait(_)
  expect schedule.take_turn(new_run(2), after(1s)) is :ask
}
