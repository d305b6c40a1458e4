// Makes a draft again from its record, by putting the replies through an inbox as they first came.
import error
import ./answer { Answer }
import ./center { Family, Model, Name }
import ./config
import ./draft { Draft }
import ./geo { Position }
import ./inbox { Inbox, RunId }
import ./record { Record, RecordedReply }
import ./runs { Storm }

// How a replay differs from what happened.
pub data WhatIf {
  cutoff: Moment? = none,
  without_models: List<Text> = [],
  without_families: List<Text> = [],
  favored: List<Text> = [],
}

// A reply that the center could have asked for.
data Delivery { id: RunId, arrived: Moment, answer: Answer }

// Fails if no draft could have had this record, or it can't answer the what-if.
pub fn replay(saved: Record, what_if: WhatIf) -> Draft uses nothing {
  // It has the record's rules, and the cutoff that was asked for, which is never a later one.
  claim if succeeds {
    result.rules == saved.rules
      and result.received.cutoff == (what_if.cutoff else saved.cutoff)
      and result.received.cutoff <= saved.cutoff
  }

  // Each model that's named, or whose family is, is set aside.
  claim if succeeds {
    every entry in result.received.entries {
      entry.is_set_aside
        == (what_if.without_models.has(entry.model.name)
          or what_if.without_families.has(entry.model.family.name))
    }
  }

  // Just the models that are named are favored, and none of them is set aside.
  claim if succeeds {
    every entry in result.received.entries {
      result.favored.has(entry.model.name) == what_if.favored.has(entry.model.name)
        and not (entry.is_set_aside and what_if.favored.has(entry.model.name))
    }
  }

  // A what-if is always marked, and a plain replay never is.
  claim if succeeds {
    result.is_what_if()
      == (result.received.cutoff != saved.cutoff
        or not what_if.without_models.is_empty()
        or not what_if.without_families.is_empty()
        or not what_if.favored.is_empty())
  }

  position = Position.from_degrees(saved.observed.lat, saved.observed.lon)
    else fail error.other("observed must have a lat of -90 to 90, and a lon of -180 to 180")
  storm = Storm { id: saved.storm, time: saved.time, position }
  models = models_of(saved)

  cutoff = what_if.cutoff else saved.cutoff
  if cutoff > saved.cutoff {
    fail error.other("--cutoff is after the record's cutoff, {saved.cutoff}")
  }

  received = inbox_of(saved, models, storm, cutoff, what_if.set_aside(models))
  prove every i, model in models { received.entries[i].model == model }
  favored = what_if.favored_among(models)
  Draft(storm, saved.rules, received, is_cutoff_earlier: cutoff < saved.cutoff, favored: favored)
}

// Favoring changes neither the runs that are used, nor the reasons for passing others over.
pub fn favoring_changes_no_run(saved: Record, what_if: WhatIf) -> ProofOnly<Bool> {
  claim if succeeds { result }

  favoring = replay(saved, what_if)
  usual = replay(saved, WhatIf { ..what_if, favored: [] })
  proof_only(identical(favoring.received, usual.received))
}

fn WhatIf.set_aside(self, models: [Model]) -> List<Name> {
  // A name that matches nothing is refused, so naming anything sets some model aside.
  claim if succeeds and not (@without_models.is_empty() and @without_families.is_empty()) {
    any model in models { @sets_aside(model) }
  }

  claim if succeeds {
    result == models.filter(model => @sets_aside(model)).map(model => model.name)
  }

  for name in @without_models {
    if not models.any(model => model.name == name) {
      fail error.other("the record has no model named {name}")
    }
  }

  for name in @without_families {
    if not models.any(model => model.family.name == name) {
      fail error.other("the record has no family named {name}")
    }
  }

  models.filter(model => @sets_aside(model)).map(model => model.name)
}

fn WhatIf.sets_aside(self, model: Model) -> Bool {
  @without_models.has(model.name) or @without_families.has(model.family.name)
}

fn WhatIf.favored_among(self, models: [Model]) -> List<Name> {
  // A name that matches nothing is refused, so naming anything favors some model.
  claim if succeeds { result.is_empty() == @favored.is_empty() }
  claim if succeeds {
    every model in models { result.has(model.name) == @favored.has(model.name) }
  }

  claim if succeeds {
    every model in models { not (@favored.has(model.name) and @sets_aside(model)) }
  }

  // They're sorted so that the order of the options doesn't decide which name is refused.
  for name in @favored.sorted() {
    if not models.any(model => model.name == name) {
      fail error.other("the record has no model named {name}")
    }

    if models.any(model => model.name == name and @sets_aside(model)) {
      fail error.other("{name} is set aside, so it can't be favored")
    }
  }

  models.map(model => model.name).filter(name => @favored.has(name))
}

fn models_of(saved: Record) -> List<Model> {
  config.check_names(
    saved.families.map(listed => listed.name),
    saved.families.flat_map(listed => listed.models),
    saved.rules,
  )

  saved.families.flat_map(listed => {
    family = Family { name: listed.name, weight: listed.weight }
    listed.models.map(name => Model { name, family })
  })
}

// It isn't told which models are favored.
fn inbox_of(
  saved: Record,
  models: [Model],
  storm: Storm,
  cutoff: Moment,
  set_aside: [Name],
) -> Inbox {
  claim if succeeds {
    result.cutoff == cutoff and result.entries.size == models.size
  }

  claim if succeeds {
    every i, entry in result.entries {
      entry.model == models[i] and entry.is_set_aside == set_aside.has(models[i].name)
    }
  }

  var received = Inbox(models, cutoff, saved.rules.last_hour(), set_aside)
  for delivery in deliveries_of(saved, models, storm) {
    _ = received.deliver(delivery.id, delivery.answer, delivery.arrived, storm, saved.rules)
  }

  received
}

fn deliveries_of(saved: Record, models: [Model], storm: Storm) -> List<Delivery> {
  var indexes = Map<Name, Size>()
  for index, model in models { indexes[model.name] = index }
  ages = Map.of(saved.rules.run_ages(), age => (storm.run_start(age).micros(), age))

  saved.replies.map(reply => {
    index = indexes.get(reply.model) else fail refusal(reply, "is for a model that isn't listed")
    age = ages.get(reply.start.micros())
      else fail refusal(reply, "is for a start that wouldn't be asked for")
    Delivery { id: RunId { index, age }, arrived: reply.arrived, answer: answer_in(reply) }
  })
}

fn answer_in(reply: RecordedReply) -> Answer {
  points = if reply.points?.text() == "null" { none } else { reply.points }
  match (points, reply.reason) {
    (some(given), none) => :points(given)
    (none, some(given)) => :setback(:recorded(given))
    (some(_), some(_)) => fail refusal(reply, "has both points and a reason")
    (none, none) => fail refusal(reply, "has neither points nor a reason")
  }
}

fn refusal(reply: RecordedReply, cause: Literal) -> error.Error {
  error.other("the reply of {reply.model} for the run of {reply.start} {cause}")
}
