// What has come from each model by the cutoff. The draft is made from this alone.
import ./answer { Answer, Setback }
import ./center { Hour, Model, Name, Rules }
import ./runs { Run, Storm }
import ./track { Track }

// One model's run. `index` is the model's place in the inbox.
pub data RunId { index: Size, age: Hour }

pub data Arrival { run: Run, time: Moment }

// `setbacks` has the latest one for each age of run, to explain why a newer run isn't used.
pub data Entry {
  model: Model,
  is_set_aside: Bool = false,
  arrival: Arrival? = none,
  setbacks: Map<Hour, Setback> = Map(),
}

// Whether a run of this age, which covers the advisory up to the hour `reach`, would be better than
// the one that's held. A newer run is, however short. None is wanted of a model that's set aside.
pub fn Entry.prefers(self, age: Hour, reach: Int) -> Bool {
  if @is_set_aside { return false }
  held = @arrival else return true
  age < held.run.age or (age == held.run.age and reach > held.run.last_hour())
}

// Something that changed the entry at `index`. The tracks are shared, so that however many there
// have been, copying the inbox doesn't hold up the draft.
pub data Reply { index: Size, age: Hour, time: Moment, news: News }
pub type News = held(Frozen<Track>) | reason(Text)

// A copy of a run is final once it reaches `last_hour`, the last that guidance is given for.
// `replies` is in the order that they were taken, whatever the clock did.
pub type Inbox {
  pub readonly cutoff: Moment,
  pub readonly last_hour: Hour,
  pub readonly entries: List<Entry>,
  pub readonly replies: List<Reply> = [],
}
  // Each model has one entry, which has room for one run.
  claim every i in 0..@entries.size {
    every j in 0..i { @entries[i].model.name != @entries[j].model.name }
  }

  // No run that it holds came after the cutoff.
  claim every entry in @entries {
    if entry.arrival is some(held) { held.time <= @cutoff }
  }

  // It holds nothing from a model that's set aside.
  claim every entry in @entries {
    if entry.is_set_aside { entry.arrival is none and entry.setbacks.is_empty() }
  }

  claim every reply in @replies { reply.index < @entries.size and reply.time <= @cutoff }

pub fn Inbox.new(
  models: [Model],
  cutoff: Moment,
  last_hour: Hour,
  set_aside: [Name] = [],
) -> Inbox {
  require every i in 0..models.size {
    every j in 0..i { models[i].name != models[j].name }
  }

  claim result.cutoff == cutoff and result.last_hour == last_hour
  claim result.entries.map(entry => entry.model) == models
  claim every entry in result.entries { entry.arrival is none }
  claim every entry in result.entries { entry.is_set_aside == set_aside.has(entry.model.name) }
  claim result.replies.is_empty()

  entries = models.map(model => Entry { model, is_set_aside: set_aside.has(model.name) })
  Inbox { cutoff, last_hour, entries }
}

// A run is still worth asking for if a whole copy of it would be kept.
pub fn Inbox.wants(self, id: RunId, now: Moment) -> Bool {
  @would_keep(id.index, id.age, @last_hour, now)
}

// Hours after `last_hour` don't make a copy any better.
fn Inbox.would_keep(self, index: Size, age: Hour, reach: Int, now: Moment) -> Bool {
  now <= @cutoff and @entries[index].prefers(age, min(reach, @last_hour))
}

// A newer run is better however short it is. Of two copies of one run, the better covers more of
// the hours up to `last_hour`.
pub spec fn is_better(run: Run, other: Run, last_hour: Hour) -> Bool {
  if run.age != other.age { return run.age < other.age }
  min(run.last_hour(), last_hour) > min(other.last_hour(), last_hour)
}

// Checks an answer, and files its run or its setback. Returns the news, if that changed anything.
pub fn Inbox.deliver(
  edit self,
  id: RunId,
  answer: Answer,
  now: Moment,
  storm: Storm,
  rules: Rules,
) -> News? {
  require id.index < @entries.size

  // It's filed under its own model, at the time that it came.
  claim before Inbox.receive(_, index, _, time) { index == id.index and time == now }
  claim before Inbox.note(_, index, _, _, time) { index == id.index and time == now }

  // Whatever it holds, an answer that's late or from a model that's set aside changes nothing.
  claim if now > old @cutoff or (old @entries)[id.index].is_set_aside { identical(self, old self) }

  claim @cutoff == old @cutoff and @entries.size == old @entries.size
  claim every i, entry in @entries {
    entry.model == (old @entries)[i].model and entry.is_set_aside == (old @entries)[i].is_set_aside
  }

  run = answer.run(@entries[id.index].model.name, id.age, storm, rules) catch setback {
    return if @note(id.index, id.age, setback, now) { @latest_news() } else { none }
  }

  if @receive(id.index, run, now) { @latest_news() } else { none }
}

fn Inbox.latest_news(self) -> News? { @replies.last()?.news }

// Returns whether the run was kept.
pub fn Inbox.receive(edit self, index: Size, take run: Run, now: Moment) -> Bool {
  require index < @entries.size

  claim if now > old @cutoff { identical(self, old self) }

  // A run that's in time is kept, unless the model is set aside or has delivered one that's at
  // least as good.
  claim result
    == (now <= @cutoff
      and not (old @entries)[index].is_set_aside
      and not ((old @entries)[index].arrival is some(held)
        and not is_better(old run, held.run, @last_hour)))
  claim if result {
    @entries[index].arrival == Arrival { run: old run, time: now }
  }

  // Every copy that's kept is listed, as it was published.
  claim if result {
    @replies
      == old @replies
        + [Reply { index, age: (old run).age, time: now, news: :held(Frozen.of((old run).track)) }]
  }

  // A model never goes back to an older run, or to less of the same one.
  claim if (old @entries)[index].arrival is some(before) {
    @entries[index].arrival is some(held)
      and held.run.age <= before.run.age
      and (held.run.age < before.run.age or held.run.last_hour() >= before.run.last_hour())
  }

  claim @entries[index].model == (old @entries)[index].model
  claim @entries[index].is_set_aside == (old @entries)[index].is_set_aside
  claim if not result { identical(self, old self) }
  claim @cutoff == old @cutoff and @last_hour == old @last_hour
  claim @entries.size == old @entries.size
  claim every i, entry in @entries {
    if i != index { identical(entry, (old @entries)[i]) }
  }

  if not @would_keep(index, run.age, run.last_hour(), now) { return false }

  @replies.push(Reply { index, age: run.age, time: now, news: :held(Frozen.of(run.track)) })
  @entries[index].arrival = Arrival { run, time: now }
  true
}

// Returns whether this is news, and not a setback in the same words as the last.
pub fn Inbox.note(edit self, index: Size, age: Hour, take setback: Setback, now: Moment) -> Bool {
  require index < @entries.size

  claim if now > old @cutoff { identical(self, old self) }
  claim if (old @entries)[index].is_set_aside { identical(self, old self) }
  claim @cutoff == old @cutoff and @last_hour == old @last_hour
  claim @entries.size == old @entries.size
  claim every i, entry in @entries {
    entry.model == (old @entries)[i].model
      and entry.arrival == (old @entries)[i].arrival
      and entry.is_set_aside == (old @entries)[i].is_set_aside
  }

  // No reason changes without being listed.
  claim if not result { identical(self, old self) }
  claim if result {
    @replies
      == old @replies + [Reply { index, age, time: now, news: :reason((old setback).text()) }]
  }

  if not @wants(RunId { index, age }, now) { return false }
  reason = setback.text()
  if @entries[index].setbacks.get(age)?.text() == reason { return false }

  @replies.push(Reply { index, age, time: now, news: :reason(reason) })
  @entries[index].setbacks[age] = setback
  true
}

pub fn Inbox.snapshot(self) -> Inbox {
  claim identical(result, self)

  self
}
