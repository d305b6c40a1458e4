// The server that plays every model's feed.
import time
import server/scenarios { FakeResponse, PeerRequest, Peers }

// When each scene begins.
pub fn nine() -> Moment {
  time.parse("2027-03-01T09:00:00Z") else panic("that's a time")
}

// A file that a feed has from some time on. A later one replaces it.
pub data Posting {
  model: Text,
  age: Int,
  from: Duration = 0s,
  status: Int = 200,
  body: Text,
  delay_ms: Int = 0,
}

// `waits` has how long each of the next requests for a model's file is kept waiting.
pub shared type Feeds {
  pub postings: List<Posting> = [],
  pub requests: List<PeerRequest> = [],
  pub waits: Map<(Text, Text), Deque<Duration>> = Map(),
  pub limit: RateLimit? = none,
  pub answered: Deque<Moment> = Deque(),
}

// It's for all of the feeds together.
pub data RateLimit { answers: Int, per: Duration = 1s }

pub Feeds is Peers {
  fn respond(edit self, request: PeerRequest) -> FakeResponse {
    @requests.push(request)
    if not @admits(request.at) { return FakeResponse { status: 429 } }

    (model, file) = file_in(request) else return FakeResponse { status: 400 }
    wait = @waits.get_or_insert((model, file), Deque()).pop_front() else 0s
    posting = @postings.last_where(each => {
      each.model == model and file == file_name(each.age) and request.at >= nine() + each.from
    }) else return FakeResponse { status: 404, delay_ms: wait.ms() }

    FakeResponse {
      status: posting.status,
      body: posting.body,
      delay_ms: posting.delay_ms + wait.ms(),
    }
  }
}

// Returns the model and the file's name. A model has a server of its own, or a folder on one.
fn file_in(request: PeerRequest) -> (Text, Text)? {
  match request.route {
    ["GET", "AL09", file] => (request.peer, file)
    ["GET", model, "AL09", file] => (model, file)
    else => none
  }
}

fn Feeds.admits(edit self, now: Moment) -> Bool {
  limit = @limit else return true
  while @answered.first() is some(oldest) and oldest <= now - limit.per {
    _ = @answered.pop_front()
  }

  if @answered.size >= limit.answers { return false }
  @answered.push_back(now)
  true
}

pub fn Feeds.set_limit(edit self, limit: RateLimit) { @limit = limit }

pub fn Feeds.post(edit self, take posting: Posting) { @postings.push(posting) }

pub fn Feeds.keep_waiting(edit self, model: Str, age: Int, waits: [Duration]) {
  for wait in waits {
    @waits.get_or_insert((model, file_name(age)), Deque()).push_back(wait)
  }
}

pub fn Feeds.times_asked(self, model: Str, age: Int) -> List<Moment> {
  @requests
    .filter(
      request => file_in(request) is some((asked, file))
        and asked == model
        and file == file_name(age)
    )
    .map(request => request.at)
}

table file_name(age: Int) -> Str {
  0    => "2027030106.json"
  6    => "2027030100.json"
  else => "2027022818.json"
}
