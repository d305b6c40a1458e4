// Asks every model's feed for its runs at the same time, until the new runs are all final or the
// cutoff comes.
import system
import tasks
import time
import web
import ./center { Hour, Rules }
import ./config { Feed }
import ./forecast { Label }
import ./inbox { Inbox, Setback }
import ./report { date_and_time }
import ./runs { Run, Storm }
import ./schedule { Now, RunId, Schedule }

// Each run has this many tasks, which take turns to ask for it. So one can ask while another's
// request is unanswered.
const max_open_requests = 2

shared port Arrivals = Inbox { wants, receive, note, snapshot }
shared port Turns = Schedule { take_turn, end_request }

// One run of one model. `index` is the model's place in the inbox.
data Errand { index: Size, feed: read Feed, storm: read Storm, age: Hour }

// Older runs are fetched alongside the new one, since there's no time for that after the cutoff.
pub fn gather(feeds: [Feed], storm: Storm, rules: Rules, cutoff: Moment) -> Inbox {
  // The runs go in one inbox, which has this cutoff, and only by way of `deliver`.
  claim never uses Inbox.receive except [deliver]
  claim before Inbox.new(models, deadline, last_hour, set_aside) {
    deadline == cutoff
      and last_hour == rules.last_hour()
      and models == feeds.map(feed => feed.model)
      and set_aside.is_empty()
  }

  claim any Inbox.snapshot(_) returned held { identical(held, result) }

  ages = rules.run_ages()
  with Arrivals = Inbox(feeds.map(feed => feed.model), cutoff, rules.last_hour()),
      Turns = Schedule(rules) {
    _ = tasks.within(cutoff - Clock.now(), () => tasks.each_index(feeds.size, index => {
      tasks.each_index(ages.size * max_open_requests, i => {
        age = ages[i % ages.size]
        poll(Errand { index, feed: feeds[index], storm, age }, rules, cutoff)

        // The model's other tasks have nothing left to get, and one that hangs mustn't hold up the
        // draft.
        if age == 0 { tasks.cancel_siblings() }
      })
    }))

    Arrivals.snapshot()
  }
}

// A refused file is asked for again too, since it may be half written, or be corrected. So is a run
// that ends early, since its model may publish as it goes.
fn poll(errand: Errand, rules: Rules, cutoff: Moment) {
  client = web.Client {
    site: errand.feed.site,
    timeout: Duration.from_seconds(rules.timeout_seconds),
  }

  run = RunId { index: errand.index, age: errand.age, server: server_of(errand.feed) }
  while errand.is_wanted() {
    if Turns.take_turn(run, now_before(cutoff)) is :wait(pause) {
      if tasks.sleep(pause) is not :woke { return }
      continue
    }

    reply = client.send("/{errand.storm.id}/{stamp(errand.start())}.json", web.Request {})

    // Being cut off is no fault of the feed's.
    if reply is not :response(_) and tasks.is_canceled() { return }

    deliver(errand, reply, rules)
    Turns.end_request(run, reply.status(), now_before(cutoff))
  }
}

fn server_of(feed: Feed) -> Text {
  address = feed.site.destination() else panic("a feed has an HTTP address")
  "{address.host}:{address.port}".lower_ascii()
}

fn now_before(cutoff: Moment) -> Now {
  Now { clock: Clock.monotonic(), time_left: cutoff - Clock.now() }
}

fn deliver(errand: Errand, reply: web.SendResult, rules: Rules) {
  // The clock is read once the reply is here, so a slow run can't pass for one that came in time.
  claim before Arrivals.receive(index, _, now) { index == errand.index and Clock.now returned now }
  claim before Arrivals.note(index, _, _, now) { index == errand.index and Clock.now returned now }

  arrived = Clock.now()
  run = run_in(reply, errand, rules) catch setback {
    if Arrivals.note(errand.index, errand.age, setback, arrived) { log(errand, "{setback}") }
    return
  }

  if Arrivals.receive(errand.index, run, arrived) { log(errand, "has arrived") }
}

fn run_in(reply: web.SendResult, errand: Errand, rules: Rules) -> Run {
  :response(response) = reply else fail Setback.feed_failed(reply.describe())
  if response.status == 404 { fail Setback.not_published }
  if response.status != 200 { fail Setback.feed_failed("status {response.status}") }

  label = Label { model: errand.feed.model.name, storm: errand.storm.id, start: errand.start() }
  age = errand.age
  Run(forecast.read(response.body, label, age, rules), age, errand.storm, rules) catch fault {
    fail Setback.refused(fault)
  }
}

fn Errand.is_wanted(self) -> Bool { Arrivals.wants(@index, @age, Clock.now()) }

fn Errand.start(self) -> Moment { @storm.run_start(@age) }

// Runs are named as YYYYMMDDHH.
fn stamp(start: Moment) -> Text {
  "{time.date(start)}{time.time_of_day(start).hour.zero_pad(2)}".replace("-", "")
}

fn log(errand: Errand, news: Str) {
  line = "{errand.feed.model.name}: the run of {date_and_time(errand.start())} {news}"
  Log.line("{system.unquoted_line(line)}")
}
