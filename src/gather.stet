// Asks every model's feed for its runs at the same time, until the new runs are all final or the
// cutoff comes.
import system
import tasks
import time
import web
import ./answer { Answer }
import ./center { Rules }
import ./config { Feed }
import ./inbox { Inbox, RunId }
import ./report { date_and_time }
import ./runs { Storm }
import ./schedule { Now, Schedule }

const max_open_requests = 2  // for each run

shared port Arrivals = Inbox { wants, deliver, snapshot }
shared port Turns = Schedule { take_turn, end_request }

// What all of the tasks share, and none changes.
data Gathering { feeds: [Feed], storm: read Storm, rules: read Rules, cutoff: Moment }

// Older runs are fetched alongside the new one, since there's no time for that after the cutoff.
pub fn gather(feeds: [Feed], storm: Storm, rules: Rules, cutoff: Moment) -> Inbox {
  // The runs go in one inbox, which has this cutoff, and only by way of `hand_in`.
  claim never uses Inbox.receive except [Gathering.hand_in]
  claim before Inbox.new(models, deadline, last_hour, set_aside) {
    deadline == cutoff
      and last_hour == rules.last_hour()
      and models == feeds.map(feed => feed.model)
      and set_aside.is_empty()
  }

  claim any Inbox.snapshot(_) returned held { identical(held, result) }

  gathering = Gathering { feeds, storm, rules, cutoff }
  with Arrivals = Inbox(feeds.map(feed => feed.model), cutoff, rules.last_hour()),
      Turns = Schedule(rules, feeds.map(feed => server_of(feed))) {
    _ = tasks.within(cutoff - Clock.now(), () => {
      tasks.each_index(feeds.size, index => gathering.poll_model(index))
    })

    Arrivals.snapshot()
  }
}

// Each run has several tasks, which take turns to ask for it. So one can ask while another's
// request is unanswered.
fn Gathering.poll_model(self, index: Size) {
  run_of_task = @rules.run_ages().map(age => RunId { index, age }).repeat(max_open_requests)
  tasks.each_index(run_of_task.size, task => {
    id = run_of_task[task]
    @poll(id)

    // The model's other tasks have nothing left to get, and one that hangs mustn't hold up the
    // draft.
    if id.age == 0 { tasks.cancel_siblings() }
  })
}

// A refused file is asked for again too, since it may be half written, or be corrected. So is a run
// that ends early, since its model may publish as it goes.
fn Gathering.poll(self, id: RunId) {
  client = web.Client {
    site: @feeds[id.index].site,
    timeout: Duration.from_seconds(@rules.timeout_seconds),
  }

  while Arrivals.wants(id, Clock.now()) {
    if Turns.take_turn(id, @now()) is :wait(pause) {
      if tasks.sleep(pause) is not :woke { return }
      continue
    }

    reply = client.send("/{@storm.id}/{stamp(@storm.run_start(id.age))}.json", web.Request {})

    // Being cut off is no fault of the feed's.
    if reply is not :response(_) and tasks.is_canceled() { return }

    status = reply.status()
    @hand_in(id, answer_in(reply))
    Turns.end_request(id, status, @now())
  }
}

fn Gathering.now(self) -> Now {
  Now { clock: Clock.monotonic(), time_left: @cutoff - Clock.now() }
}

fn Gathering.hand_in(self, id: RunId, answer: Answer) {
  // The clock is read once the answer is here, so a slow run can't pass for one that came in time.
  claim before Arrivals.deliver(given, _, now, _, _) { given == id and Clock.now returned now }

  news = Arrivals.deliver(id, answer, Clock.now(), @storm, @rules) else return
  words: Text = match news {
    :held(_) => "has arrived"
    :reason(reason) => reason
  }

  start = date_and_time(@storm.run_start(id.age))
  line = "{@feeds[id.index].model.name}: the run of {start} {words}"
  Log.line("{system.unquoted_line(line)}")
}

fn answer_in(take reply: web.SendResult) -> Answer {
  match take reply {
    :response(response) if response.status == 200 => :file(take response.body)
    :response(response) if response.status == 404 => :setback(:not_published)
    :response(response) => :setback(:feed_failed("status {response.status}"))
    other => :setback(:feed_failed(other.describe()))
  }
}

fn server_of(feed: Feed) -> Text {
  address = feed.site.destination() else panic("a feed has an HTTP address")
  "{address.host}:{address.port}".lower_ascii()
}

// Runs are named as YYYYMMDDHH.
fn stamp(start: Moment) -> Text {
  "{time.date(start)}{time.time_of_day(start).hour.zero_pad(2)}".replace("-", "")
}
