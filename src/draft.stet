// The draft guidance: an outlook for each hour, and an account of each model.
import ./answer { Setback }
import ./center { Hour, Name, Rules }
import ./inbox { Entry, Inbox }
import ./outlook { Outlook }
import ./runs { Storm }

// Other modules can't make one or change one, so what `Draft.new` claims is true of every draft.
pub type Draft {
  pub readonly storm: Storm,
  pub readonly rules: Rules,
  pub readonly received: Inbox,
  pub readonly outlooks: List<Outlook>,
  pub readonly is_cutoff_earlier: Bool,  // than that of the draft that was issued
  pub readonly favored: List<Name>,
}

// It uses no clock and no network, so the same inbox always gives the same draft.
pub fn Draft.new(
  storm: Storm,
  rules: Rules,
  received: Inbox,
  is_cutoff_earlier: Bool = false,
  favored: [Name] = [],
) -> Draft uses nothing {
  claim result.storm == storm and result.rules == rules and identical(result.received, received)
  claim result.is_cutoff_earlier == is_cutoff_earlier and result.favored == favored

  // There's an outlook for each hour that was asked for, in order, and each is from this inbox.
  claim result.outlooks.map(outlook => outlook.hour) == rules.hours
  claim every i, outlook in result.outlooks {
    identical(outlook, Outlook(received, rules.hours[i], storm.position, rules, favored))
  }

  // No model's position is from a run that came after the cutoff, or is for another hour, and
  // a model that's set aside has none.
  claim every outlook in result.outlooks {
    every member in outlook.groups.flat_map(group => group.members) {
      any entry in received.entries {
        entry.model == member.model
          and not entry.is_set_aside
          and entry.arrival is some(held)
          and held.time <= received.cutoff
          and held.run.at(outlook.hour) == member.position
      }
    }
  }

  outlooks = rules.hours.map(hour => Outlook(received, hour, storm.position, rules, favored))
  Draft { storm, rules, received, outlooks, is_cutoff_earlier, favored }
}

pub fn Draft.is_what_if(self) -> Bool {
  @is_cutoff_earlier
    or not @favored.is_empty()
    or @received.entries.any(entry => entry.is_set_aside)
}

// A run that would have been preferred. With no setback, its feed hadn't answered by the cutoff.
pub data PassedOver { age: Hour, setback: Setback? }

// Lists the runs that are newer than the one in use, or all of them if the model has none. A
// model that's set aside has no list.
pub fn Draft.passed_over(self, entry: Entry) -> List<PassedOver> {
  // A model's new run is never left out without a word.
  claim result.any(run => run.age == 0)
    != (entry.is_set_aside or (entry.arrival is some(held) and held.run.age == 0))

  // Nor is any other run that was asked for and is newer, and each has its own reason.
  claim every age: Hour {
    result.any(run => run.age == age)
      == ((age == 0 or @rules.stand_in_ages.has(age))
        and not entry.is_set_aside
        and not (entry.arrival is some(held) and held.run.age <= age))
  }

  claim every run in result { run.setback == entry.setbacks.get(run.age) }

  // A newer run is one that would be preferred even if it ended at once.
  @rules.run_ages()
    .filter(age => entry.prefers(age, reach: 0))
    .map(age => PassedOver { age, setback: entry.setbacks.get(age) })
}

pub fn PassedOver.reason(self) -> Text {
  if @setback is some(setback) { "{setback}" } else { "got no answer from its feed by the cutoff" }
}

pub table Standing | label: Str {
  new_run          | "new"
  stand_in         | "standing in"
  missing          | "missing"
  set_aside        | "set aside"
}

pub fn standing(entry: Entry) -> Standing {
  // An older run is never passed off as a new one.
  claim (result is :stand_in) == (entry.arrival is some(held) and held.run.age > 0)
  claim (result is :missing) == (entry.arrival is none and not entry.is_set_aside)
  claim (result is :set_aside) == (entry.arrival is none and entry.is_set_aside)

  held = entry.arrival else return if entry.is_set_aside { :set_aside } else { :missing }
  if held.run.age == 0 { :new_run } else { :stand_in }
}

pub fn Draft.has_any_position(self) -> Bool { @outlooks.any(outlook => outlook.has_position()) }
