// Separates the models that head different ways.
part proofs/grouping

import ./blend { Member }
import ./center { Name, Rules }
import ./geo { Position }

// Two positions agree if they're close, or lie the same way from `start`, where the storm was seen.
// So a model that's only faster than another isn't split from it.
pub fn agree(a: Position, b: Position, start: Position, rules: Rules) -> Bool {
  if a.km_to(b) <= F64(rules.split_km) { return true }

  some(first) = heading(a, start, rules) else return false
  some(second) = heading(b, start, rules) else return false
  geo.angle_between(first, second) <= F64(rules.split_degrees)
}

// A storm that has hardly moved isn't heading anywhere.
pub fn heading(position: Position, start: Position, rules: Rules) -> F64? {
  if start.km_to(position) <= F64(rules.split_km) { none } else { start.bearing_to(position) }
}

// Finds the chains of members that agree, and divides each until its parts hold together. Parts
// that turn out to belong together are then joined again.
pub fn separate(members: [Member], start: Position, rules: Rules) -> List<List<Member>> {
  // No member is lost, or is in two groups.
  claim is_permutation(result.flat_map(group => group), members)
  claim every group in result {
    is_chain(group, start, rules) and holds_together(group, start, rules)
  }

  claim no_two_can_join(result, start, rules)
  claim if all_agree(flattened(result), start, rules) {
    result.size <= 1 or lacks_backing(flattened(result), start, rules)
  }

  // A chain is parted only by the cuts of `parts_of`, each of which has a cause.
  claim every chain in chains(members, start, rules) {
    if holds_together(chain, start, rules) {
      result.has(chain)
    } else {
      keeps_whole(result, parts_of(chain, start, rules))
    }
  }

  claim terminates

  joined = chains(members, start, rules)
  groups = joined.flat_map(chain => rejoined_groups_in(chain, start, rules))

  // The claims hold of each chain's groups, and so of them all.
  spec divided = joined.map(chain => rejoined_groups_in(chain, start, rules))
  prove groups == divided.flat_map(parts => parts)

  // Without this step, the claim about `keeps_whole` takes a long search.
  prove every i, chain in joined {
    if holds_together(chain, start, rules) {
      divided[i].size == 1 and divided[i][0] == chain
    } else {
      keeps_whole(divided[i], parts_of(chain, start, rules))
    }
  }

  proof separated_chain_by_chain(joined, divided, start, rules)
  groups
}

fn rejoined_groups_in(chain: [Member], start: Position, rules: Rules) -> List<List<Member>> {
  proved require is_chain(chain, start, rules)

  parts = groups_in_chain(chain, start, rules)
  if parts.size == 1 { parts } else { rejoin(parts, start, rules) }
}

// ## Chains

// Two members are in one chain if members that agree join them, however light those are.
pub fn chains(members: [Member], start: Position, rules: Rules) -> List<List<Member>> {
  claim is_permutation(result.flat_map(group => group), members)
  claim every group in result { is_chain(group, start, rules) }
  claim every i, group in result { none_agree(flattened(result[..i]), group, start, rules) }

  // Order settles ties, and the mean of a group that spans over 180° of longitude. So it mustn't be
  // the order of the center's file.
  var left = members.sorted_by(member => member.model.name[..])
  var groups = List<List<Member>>()
  while left.pop() is some(first) {
    invariant is_permutation(groups.flat_map(group => group) + left, members)
    invariant every i, group in groups { none_agree(flattened(groups[..i]), group, start, rules) }
    invariant none_agree(flattened(groups), left, start, rules)

    groups.push(take_group(first, edit left, start, rules))
  }

  groups
}

// Moves all that are joined to `first` out of `left`.
fn take_group(
  take first: Member,
  edit left: List<Member>,
  start: Position,
  rules: Rules,
) -> List<Member> {
  claim is_chain(result, start, rules)
  claim is_permutation(result + left, [old first] + old left)
  claim none_agree(result, left, start, rules)

  var group: List<Member> = [first], searched = 0
  while searched < group.size {
    invariant is_chain(group, start, rules)
    invariant none_agree(group[..searched], left, start, rules)

    position = group[searched].position
    joining = left.filter(other => agree(position, other.position, start, rules))
    if not joining.is_empty() {  // Most bring in nobody new, and a second search would be slow.
      group.append(joining)
      left.retain(other => not agree(position, other.position, start, rules))
    }

    searched += 1
  }

  group
}

// ## Dividing

// Members with at least four fifths of the group's weight agree with its mean.
pub fn holds_together(group: [Member], start: Position, rules: Rules) -> Bool {
  claim result == backs(group, blend.weighted_mean(group), start, rules)
  claim result or lacks_backing(group, start, rules)

  middle = blend.weighted_mean(group)
  var backing = 0, dissent = 0
  for i, member in group {
    invariant backing - 4 * dissent == surplus(group[..i], middle, start, rules)

    if agree(member.position, middle, start, rules) {
      backing += member.share + 1  // Its share was rounded down, by less than this.
    } else {
      dissent += member.share
    }
  }

  backing >= 4 * dissent
}

// A chain that holds together is one group, and any other is divided.
fn groups_in_chain(chain: [Member], start: Position, rules: Rules) -> List<List<Member>> {
  proved require is_chain(chain, start, rules)
  claim is_permutation(result.flat_map(part => part), chain)
  claim every part in result {
    is_chain(part, start, rules) and holds_together(part, start, rules)
  }

  claim is_parted_for_cause(result, start, rules)
  claim if holds_together(chain, start, rules) {
    result.size == 1 and result[0] == chain
  } else {
    result == parts_of(chain, start, rules)
  }

  claim terminates
  decreases (chain.size, 1)

  if holds_together(chain, start, rules) { [copy chain] } else { parts_of(chain, start, rules) }
}

fn parts_of(group: [Member], start: Position, rules: Rules) -> List<List<Member>> {
  proved require lacks_backing(group, start, rules)
  claim is_permutation(result.flat_map(part => part), group)
  claim every part in result {
    is_chain(part, start, rules) and holds_together(part, start, rules)
  }

  claim is_parted_for_cause(result, start, rules)
  claim terminates
  decreases (group.size, 0)

  (one_side, other_side) = divide(group)
  first = groups_on_side(one_side, start, rules)
  second = groups_on_side(other_side, start, rules)
  proof unbacked_in_any_order(group, flattened(first + second), start, rules)
  proof joined_for_cause(first, second, start, rules)
  first + second
}

// A side's members may have been joined only through the other side, so its chains are found afresh
// once it holds together. Doing that after every cut would take half as long again.
fn groups_on_side(side: [Member], start: Position, rules: Rules) -> List<List<Member>> {
  require side.size > 0
  claim is_permutation(result.flat_map(part => part), side)
  claim every part in result {
    is_chain(part, start, rules) and holds_together(part, start, rules)
  }

  claim is_parted_for_cause(result, start, rules)
  claim terminates
  decreases (side.size, 3)

  if holds_together(side, start, rules) { return regroup(side, start, rules) }
  parts_of(side, start, rules)
}

// Finds the chains within one side of a cut, and divides each until its parts hold together.
fn regroup(members: [Member], start: Position, rules: Rules) -> List<List<Member>> {
  claim is_permutation(result.flat_map(group => group), members)
  claim every group in result {
    is_chain(group, start, rules) and holds_together(group, start, rules)
  }

  claim is_parted_for_cause(result, start, rules)
  claim terminates
  decreases (members.size, 2)

  joined = chains(members, start, rules)
  divided = joined.map(chain => groups_in_chain(chain, start, rules))
  proof chain_by_chain(joined, divided, start, rules)
  divided.flat_map(parts => parts)
}

// Lines the members up from one end of the group to the other, and cuts where the two sides are
// tightest. A cut that's just halfway would often go through a branch, since the ends may be light
// outliers.
fn divide(group: [Member]) -> (List<Member>, List<Member>) {
  require group.size >= 2  // One member always agrees with itself.
  claim is_permutation(result.0 + result.1, group)
  claim result.0.size > 0 and result.1.size > 0

  ends = Ends(group)
  line = group.sorted_by(member => ends.along(member))
  cut = tightest_cut(line, ends)
  (line[..cut], line[cut..])
}

// The member that's farthest from a group's mean, and the one that's farthest from that.
data Ends { first: Position, last: Position }

fn Ends.new(group: [Member]) -> Ends {
  first = farthest(group, blend.weighted_mean(group))
  Ends { first, last: farthest(group, first) }
}

fn farthest(group: [Member], from: Position) -> Position {
  found = group.max_by(member => member.position.km_to(from)) else panic("a group has members")
  found.position
}

// How much nearer a member is to the last end than to the first.
fn Ends.along(self, member: Member) -> F64 {
  member.position.km_to(@first) - member.position.km_to(@last)
}

// Returns how many members go before the cut that leaves the least weighted variance within its two
// sides. That's the one with the most between them, which takes only running totals.
fn tightest_cut(line: [Member], ends: Ends) -> Size {
  require line.size >= 2
  claim 0 < result < line.size

  whole_weight = line.sum(member => F64(member.share))
  whole_moment = line.sum(member => F64(member.share) * ends.along(member))
  var weight = 0.0, moment = 0.0, best_cut = 1, most_between = 0.0
  for cut in 1..line.size {
    member = line[cut - 1]
    weight += F64(member.share)
    moment += F64(member.share) * ends.along(member)

    gap = (whole_moment - moment) / (whole_weight - weight) - moment / weight
    between = weight * (whole_weight - weight) * gap * gap
    if between > most_between {
      best_cut = cut
      most_between = between
    }
  }

  best_cut
}

// ## Rejoining

// A cut is made before its sides are divided, so it may go between models that would have made a
// sound group. Only parts whose models all agree are joined, so this never hides a branch.
fn rejoin(parts: [List<Member>], start: Position, rules: Rules) -> List<List<Member>> {
  proved require every part in parts {
    is_chain(part, start, rules) and holds_together(part, start, rules)
  }

  claim is_permutation(flattened(result), flattened(parts))
  claim every group in result {
    is_chain(group, start, rules) and holds_together(group, start, rules)
  }

  claim keeps_whole(result, parts)
  claim every group in result { adds_no_dissent(group, parts, start, rules) }
  claim no_two_can_join(result, start, rules)
  claim terminates

  // Heaviest first, each part joins the closest earlier group that it belongs with. What they make
  // then gets a turn too.
  var left = parts.sorted_by(part => part.sum(member => member.share))
  var groups = List<List<Member>>()
  proof reordered_groups(left, parts)
  while left.pop() is some(next) {
    invariant is_permutation(flattened(groups) + flattened(left), flattened(parts))
    invariant keeps_whole(groups + left, parts)
    invariant every group in groups + left { adds_no_dissent(group, parts, start, rules) }
    invariant no_two_can_join(groups, start, rules)
    invariant every group in groups {
      is_chain(group, start, rules) and holds_together(group, start, rules)
    }

    invariant every group in left {
      is_chain(group, start, rules) and holds_together(group, start, rules)
    }

    decreases groups.size + 2 * left.size

    prove flattened(left + [next]) == flattened(left) + next
    if closest_partner(groups, next, start, rules) is some(index) {
      proof joined_chains(groups[index], next, start, rules)
      proof without_one(groups, index, start, rules)
      proof still_whole(groups, index, left, next, parts)
      whole = groups.remove(index) + next
      prove is_chain(whole, start, rules)
      prove adds_no_dissent(whole, parts, start, rules)
      prove holds_together(whole, start, rules)
      prove flattened(left + [whole]) == flattened(left) + whole
      left.push(whole)
    } else {
      prove flattened(groups + [next]) == flattened(groups) + next
      groups.push(next)
    }
  }

  groups
}

fn closest_partner(groups: [List<Member>], part: [Member], start: Position, rules: Rules) -> Size? {
  claim if result is some(index) {
    index < groups.size and belong_together(groups[index], part, start, rules)
  } else {
    every group in groups { cannot_join(group, part, start, rules) }
  }

  middle = blend.weighted_mean(part)
  List
    .filled_by(groups.size, index => Size(index))
    .filter(index => belong_together(groups[index], part, start, rules))
    .min_by(index => blend.weighted_mean(groups[index]).km_to(middle))
}

fn belong_together(first: [Member], second: [Member], start: Position, rules: Rules) -> Bool {
  claim result or cannot_join(first, second, start, rules)
  claim if result {
    holds_together(first + second, start, rules) and every a in first {
      every b in second { agree(a.position, b.position, start, rules) }
    }
  }

  first.all(a => second.all(b => agree(a.position, b.position, start, rules)))
    and holds_together(first + second, start, rules)
}

// ## What the claims mean

// Each member after the first agrees with an earlier one, so none is joined only through outsiders.
pub spec fn is_chain(group: [Member], start: Position, rules: Rules) -> Bool {
  group.size > 0 and every i in 1..group.size {
    any j in 0..i { agree(group[j].position, group[i].position, start, rules) }
  }
}

// Members with at least four fifths of the group's weight agree with `middle`, which is four times
// the weight of the rest. Each of them is allowed the millionth that its share may have lost.
pub spec fn backs(group: [Member], middle: Position, start: Position, rules: Rules) -> Bool {
  surplus(group, middle, start, rules) >= 0
}

spec fn surplus(group: [Member], middle: Position, start: Position, rules: Rules) -> Int {
  group.sum(member => {
    if agree(member.position, middle, start, rules) { member.share + 1 } else { -4 * member.share }
  })
}

// Either there's one group, or they're two lots that had to be parted, and the same goes for each
// lot. Two lots have to be parted if nobody in one agrees with anybody in the other, or if over a
// fifth of their weight doesn't agree with their joint mean.
pub spec fn is_parted_for_cause(groups: [List<Member>], start: Position, rules: Rules) -> Bool {
  groups.size <= 1 or any cut in 1..groups.size {
    (none_agree(flattened(groups[..cut]), flattened(groups[cut..]), start, rules)
        or lacks_backing(flattened(groups), start, rules))
      and is_parted_for_cause(groups[..cut], start, rules)
      and is_parted_for_cause(groups[cut..], start, rules)
  }
}

// Take any two groups, wherever the cuts went. Either somebody in one doesn't agree with somebody
// in the other, or over a fifth of their weight doesn't agree with their joint mean.
pub spec fn no_two_can_join(groups: [List<Member>], start: Position, rules: Rules) -> Bool {
  every j in 0..groups.size {
    every i in 0..j { cannot_join(groups[i], groups[j], start, rules) }
  }
}

spec fn cannot_join(first: [Member], second: [Member], start: Position, rules: Rules) -> Bool {
  lacks_backing(first + second, start, rules) or any a in first {
    any b in second { not agree(a.position, b.position, start, rules) }
  }
}

pub spec fn none_agree(first: [Member], second: [Member], start: Position, rules: Rules) -> Bool {
  every a in first {
    every b in second { not agree(a.position, b.position, start, rules) }
  }
}

pub spec fn all_agree(group: [Member], start: Position, rules: Rules) -> Bool {
  every a in group {
    every b in group { agree(a.position, b.position, start, rules) }
  }
}

pub spec fn lacks_backing(group: [Member], start: Position, rules: Rules) -> Bool {
  any middle: Position {
    blend.is_mean(middle, group) and not backs(group, middle, start, rules)
  }
}

pub spec fn flattened(groups: [List<Member>]) -> [Member] { groups.flat_map(group => group) }

// Each of `parts` is within one of `groups`.
spec fn keeps_whole(groups: [List<Member>], parts: [List<Member>]) -> Bool {
  every part in parts {
    any group in groups { part.all(member => group.has(member)) }
  }
}

// Any two members of `group` agree, unless one of `parts` has both.
spec fn adds_no_dissent(
  group: [Member],
  parts: [List<Member>],
  start: Position,
  rules: Rules,
) -> Bool {
  every a in group {
    every b in group {
      agree(a.position, b.position, start, rules)
        or agree(b.position, a.position, start, rules)
        or any part in parts { part.has(a) and part.has(b) }
    }
  }
}
