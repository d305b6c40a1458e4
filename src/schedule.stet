// Decides when each run is next asked for. It reads no clock, and is told the time.
import random
import ./center { Rules }
import ./inbox { RunId }

const shortest_pause = 250ms

// Rate limits often count by the second.
const usual_limit_window = 1s

// A run that keeps being turned away backs off this far, even if `poll_seconds` is less.
const shortest_full_backoff = 15s

// `time_left` is until the cutoff.
pub data Now { clock: MonotonicTime, time_left: Duration }

// `servers` has the host and port of each model's feed. `runs` has those that have been asked for,
// and `backlogs` the servers that have turned any away.
pub type Schedule {
  poll: Duration,
  servers: List<Text>,
  runs: Map<RunId, Progress> = Map(),
  backlogs: Map<Text, Backlog> = Map(),
  jitter: random.Rng = random.new(0),
}

data Progress { due: MonotonicTime, state: State }
type State = unanswered | answered | turned_away(since: MonotonicTime)

// The runs that a server has turned away, which will all have had their next try by `retried`. Its
// answered runs give way until then. But one may be turned away for good, so they only do until
// `lapses`, which is put off whenever a run joins the backlog or leaves it.
data Backlog { retried: MonotonicTime, lapses: MonotonicTime }

pub fn Schedule.new(rules: Rules, take servers: List<Text>) -> Schedule {
  Schedule { poll: Duration.from_seconds(rules.poll_seconds), servers }
}

// `wait` says when to try again, and the turn may have been put off or taken by then.
pub type Turn = ask | wait(Duration)

// The run is due again a pause after it's asked for, in case that request is never answered.
pub fn Schedule.take_turn(edit self, run: RunId, now: Now) -> Turn {
  edit progress = @runs.get_or_insert(run, Progress { due: now.clock, state: :unanswered })
  if progress.state is :answered and @backlogs.get(@servers[run.index]) is some(backlog) {
    progress.due = max(progress.due, min(backlog.retried, backlog.lapses))
  }

  if progress.due > now.clock { return :wait(progress.due - now.clock) }

  progress.due = now.clock + now.shortened(@poll)
  if progress.state is :answered { progress.state = :unanswered }
  :ask
}

// `status` is none if the request ended without one.
pub fn Schedule.end_request(edit self, run: RunId, status: u16?, now: Now) {
  since = if @runs.get(run)?.state is some(:turned_away(first)) { first } else { none }
  is_turned_away = status == 429
  if is_turned_away != (since is not none) {
    // That's time for the limit to clear, and then for each run in the backlog to have a try.
    @backlog_of(run, now).lapses = now.clock + now.shortened(@full_backoff() * 2)
  }

  if is_turned_away {
    @back_off(run, since else now.clock, now)
  } else {
    state: State = if status is none { :unanswered } else { :answered }
    @runs[run] = Progress { due: now.clock + now.shortened(@poll), state }
  }
}

// The pause is short at first, and grows. It's drawn, so that the same runs aren't always last.
fn Schedule.back_off(edit self, run: RunId, since: MonotonicTime, now: Now) {
  longest = now.shortened(min(now.clock - since + usual_limit_window, @full_backoff()))
  shortest = max(longest / 2, shortest_pause)
  due = now.clock + Duration.from_ms(@jitter.between(shortest.ms(), longest.ms()))
  @runs[run] = Progress { due, state: :turned_away(since) }

  edit backlog = @backlog_of(run, now)
  backlog.retried = max(backlog.retried, due + usual_limit_window)
}

fn Schedule.full_backoff(self) -> Duration { max(@poll, shortest_full_backoff) }

fn Schedule.backlog_of(edit self, run: RunId, now: Now) -> edit Backlog {
  @backlogs.get_or_insert(@servers[run.index], Backlog { retried: now.clock, lapses: now.clock })
}

// Pauses shorten toward the cutoff, so that a run that's published just before it is seen.
fn Now.shortened(self, pause: Duration) -> Duration {
  min(pause, max(@time_left / 2, shortest_pause))
}
