// The draft guidance: an outlook for each hour, and an account of each model.
import ./center { Hour, Rules }
import ./inbox { Entry, Inbox, Setback }
import ./outlook { Outlook }
import ./runs { Storm }

pub data Draft { storm: Storm, rules: Rules, received: Inbox, outlooks: List<Outlook> }

// It uses no clock and no network, so the same inbox always gives the same draft.
pub fn Draft.new(storm: Storm, rules: Rules, received: Inbox) -> Draft uses nothing {
  outlooks = rules.hours.map(hour => Outlook(received, hour, storm.position, rules))
  Draft { storm, rules, received, outlooks }
}

// A run that would have been preferred. With no setback, its feed hadn't answered by the cutoff.
pub data PassedOver { age: Hour, setback: Setback? }

// Lists the runs that are newer than the one in use, or all of them if the model has none.
pub fn Draft.passed_over(self, entry: Entry) -> List<PassedOver> {
  // A model's new run is never left out without a word.
  claim result.any(run => run.age == 0) != (entry.arrival is some(held) and held.run.age == 0)

  @rules.run_ages()
    .filter(age => entry.wants(age))
    .map(age => PassedOver { age, setback: entry.setbacks.get(age) })
}

pub fn PassedOver.reason(self) -> Text {
  if @setback is some(setback) { "{setback}" } else { "got no answer from its feed by the cutoff" }
}

pub table Standing | label: Str {
  new_run          | "new"
  stand_in         | "standing in"
  missing          | "missing"
}

pub fn standing(entry: Entry) -> Standing {
  held = entry.arrival else return :missing
  if held.run.age == 0 { :new_run } else { :stand_in }
}

pub fn Draft.has_any_position(self) -> Bool { @outlooks.any(outlook => outlook.has_position()) }
