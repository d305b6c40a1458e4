// Decides when each run is next asked for. It reads no clock, and is told the time.
import ./center { Hour, Rules }

const shortest_pause = 250ms

// A run, by its model's place in the inbox and its age.
pub data RunId { index: Size, age: Hour }

// `time_left` is until the cutoff.
pub data Now { clock: MonotonicTime, time_left: Duration }

// A run that hasn't been asked for yet isn't in `due`.
pub type Schedule { poll: Duration, due: Map<RunId, MonotonicTime> = Map() }

pub fn Schedule.new(rules: Rules) -> Schedule {
  Schedule { poll: Duration.from_seconds(rules.poll_seconds) }
}

// `wait` says when to try again, and the turn may have been put off or taken by then.
pub type Turn = ask | wait(Duration)

// The run is due again a pause after it's asked for, in case that request is never answered.
pub fn Schedule.take_turn(edit self, run: RunId, now: Now) -> Turn {
  if @due.get(run) is some(due) and due > now.clock { return :wait(due - now.clock) }

  @due[run] = now.clock + now.shortened(@poll)
  :ask
}

pub fn Schedule.end_request(edit self, run: RunId, now: Now) {
  @due[run] = now.clock + now.shortened(@poll)
}

// Pauses shorten toward the cutoff, so that a run that's published just before it is seen.
fn Now.shortened(self, pause: Duration) -> Duration {
  min(pause, max(@time_left / 2, shortest_pause))
}
