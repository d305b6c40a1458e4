// The guidance for one hour of the advisory.
import ./blend { Guess, Member, family_total, share_unit }
import ./center { Family, Hour, Name, Rules }
import ./geo { Position, whole_km }
import ./grouping
import ./inbox { Entry, Inbox }

// With two or more groups the models have split, and nothing averages one group with another.
// `spread_km` is the distance between the two models that are farthest apart.
pub data Outlook { hour: Hour, spread_km: Int?, groups: List<Group> }

// `heading` is a bearing from the observed position, or none if the group is still near there.
// `agreeing_families` counts those with a member that agrees with the group's mean.
pub data Group {
  members: List<Member>,
  heading: F64?,
  agreeing_families: Size,
  position: Position?,
}

pub fn Outlook.new(
  received: Inbox,
  hour: Hour,
  start: Position,
  rules: Rules,
  favored: [Name] = [],
) -> Outlook {
  spec used = result.groups.flat_map(group => group.members)

  claim result.hour == hour
  claim (result.spread_km is not none) == (used.size >= 2)

  // No model counts twice, even in different groups, and each is where its one run puts it.
  claim used.all_distinct(member => member.model.name)
  claim every member in used {
    any entry in received.entries {
      guess_of(entry, hour) == Guess { model: member.model, position: member.position }
    }
  }

  // No model is left out that has a position for this hour.
  claim used.size == received.entries.count(entry => guess_of(entry, hour) is not none)

  // A family that's in several groups doesn't get its weight in each. It gets it once, less only
  // rounding, divided among those of its models that have a position.
  claim every family: Family { family_total(used, family) <= family.weight * share_unit }
  claim every family: Family { blend.is_weight_divided(used, family) }
  claim blend.are_shares_due(used, favored)

  // A group has a position exactly when enough families agree with its mean.
  claim every group in result.groups {
    group.agreeing_families
        == families_behind(blend.weighted_mean(group.members), group.members, start, rules)
      and (group.position is not none) == (group.agreeing_families >= rules.min_families)
  }

  // No position is given unless enough families each have a model that agrees with it.
  claim every group in result.groups {
    if group.position is some(middle) {
      families_behind(middle, group.members, start, rules) >= rules.min_families
    }
  }

  // A group's position is its own models' mean by their shares, and is never beyond them all.
  claim every group in result.groups {
    if group.position is some(middle) {
      blend.is_mean(middle, group.members) and blend.is_among(middle, group.members)
    }
  }

  // Models with at least four fifths of a group's weight agree with the position given for it.
  claim every group in result.groups {
    if group.position is some(middle) { grouping.backs(group.members, middle, start, rules) }
  }

  // However light a model is, it's only in a group that agreeing models join it to.
  claim every group in result.groups { grouping.is_chain(group.members, start, rules) }

  // The groups are those of `separate`, which only parts models for a reason. So those that all go
  // one way are never split.
  claim result.groups.map(group => group.members)
    == grouping.separate(blend.balance(guesses_at(received, hour), favored), start, rules)
  claim if grouping.all_agree(used, start, rules) {
    result.groups.size <= 1 or grouping.lacks_backing(used, start, rules)
  }

  // No two groups are shown as heading different ways when all of their models agree.
  claim grouping.no_two_can_join(result.groups.map(group => group.members), start, rules)

  // A chain that holds together is one group, whatever the other models do.
  claim every chain in grouping.chains(
    blend.balance(guesses_at(received, hour), favored),
    start,
    rules,
  ) {
    if grouping.holds_together(chain, start, rules) {
      result.groups.any(group => group.members == chain)
    }
  }

  guesses = guesses_at(received, hour)
  members = blend.balance(guesses, favored)
  separated = grouping.separate(members, start, rules)
  groups = separated.map(group => Group(group, start, rules))

  proof same_members(groups, separated)
  prove groups.map(group => group.members) == separated

  Outlook { hour, spread_km: spread_km(members), groups }
}

pub spec fn families_behind(
  middle: Position,
  members: [Member],
  start: Position,
  rules: Rules,
) -> Int {
  backers = members.filter(member => grouping.agree(member.position, middle, start, rules))
  Set.of(backers.map(member => member.model.family.name)).size
}

proof fn same_members(groups: [Group], lists: [List<Member>]) {
  require groups.size == lists.size, every i, group in groups { group.members == lists[i] }
  claim groups.flat_map(group => group.members) == lists.flat_map(list => list)

  last = groups.size - 1
  if last >= 0 { same_members(groups[..last], lists[..last]) }
}

fn guesses_at(received: Inbox, hour: Hour) -> List<Guess> {
  claim result.all_distinct(guess => guess.model.name)
  claim result.size == received.entries.count(entry => guess_of(entry, hour) is not none)
  claim every guess in result {
    any entry in received.entries { guess_of(entry, hour) == guess }
  }

  received.entries.filter_map(entry => guess_of(entry, hour))
}

fn guess_of(entry: Entry, hour: Hour) -> Guess? {
  claim (result is not none) == (entry.arrival is some(held) and held.run.at(hour) is not none)
  claim if result is some(guess) {
    guess.model == entry.model
      and entry.arrival is some(held)
      and held.run.at(hour) == guess.position
  }

  arrival = try entry.arrival
  Guess { model: entry.model, position: try arrival.run.at(hour) }
}

fn Group.new(members: [Member], start: Position, rules: Rules) -> Group {
  claim result.members == members

  // One family never speaks for all, however many models it has.
  claim if result.position is not none {
    any member in members { member.model.family.name != members[0].model.family.name }
  }

  middle = blend.weighted_mean(members)
  backers = members.filter(member => grouping.agree(member.position, middle, start, rules))
  agreeing_families = blend.family_count(backers)
  Group {
    members,
    heading: grouping.heading(middle, start, rules),
    agreeing_families,
    position: if agreeing_families >= rules.min_families { middle } else { none },
  }
}

// One model has no spread, and 0 km would suggest that it's certain.
fn spread_km(members: [Member]) -> Int? {
  if members.size < 2 { return none }

  var widest = 0.0
  for i, member in members {
    for other in members[..i] { widest = max(widest, member.position.km_to(other.position)) }
  }

  whole_km(widest)
}

pub fn Outlook.is_split(self) -> Bool { @groups.size > 1 }

pub fn Outlook.has_position(self) -> Bool { @groups.any(group => group.position is not none) }

// Equal groups go by their models' names.
pub fn Outlook.heaviest_first(self) -> List<Group> {
  @groups.sorted_by(
    group => (-group.share(), group.members.map(member => member.model.name).sorted())
  )
}

pub fn Group.share(self) -> Int { @members.sum(member => member.share) }

// How far the members are from the combined position, on average by weight.
pub fn Group.scatter_km(self) -> Int? {
  middle = try @position
  var total = 0.0
  for member in @members { total += F64(member.share) * member.position.km_to(middle) }
  whole_km(total / F64(@share()))
}
