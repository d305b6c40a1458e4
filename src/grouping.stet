// Separates the models that head different ways.
import ./blend { Member }
import ./center { Rules }
import ./geo { Position }

// Two positions agree if they're close, or lie the same way from `start`, where the storm was seen.
// So a model that's only faster than another isn't split from it.
pub fn agree(a: Position, b: Position, start: Position, rules: Rules) -> Bool {
  if a.km_to(b) <= F64(rules.split_km) { return true }

  some(first) = heading(a, start, rules) else return false
  some(second) = heading(b, start, rules) else return false
  geo.angle_between(first, second) <= F64(rules.split_degrees)
}

// A storm that has hardly moved isn't heading anywhere.
pub fn heading(position: Position, start: Position, rules: Rules) -> F64? {
  if start.km_to(position) <= F64(rules.split_km) { none } else { start.bearing_to(position) }
}

// Two members share a group if a chain of members that agree joins them. So the groups don't depend
// on the members' order, and an even fan of tracks stays whole.
pub fn separate(members: [Member], start: Position, rules: Rules) -> List<List<Member>> {
  // No member is lost, or is in two groups.
  claim is_permutation(result.flat_map(group => group), members)
  claim every group in result { group.size > 0 }

  var groups = List<List<Member>>(), left = copy members
  while left.pop() is some(first) {
    invariant is_permutation(groups.flat_map(group => group) + left, members)

    groups.push(take_group(first, edit left, start, rules))
  }

  groups
}

// Moves all that are joined to `first` out of `left`.
fn take_group(
  take first: Member,
  edit left: List<Member>,
  start: Position,
  rules: Rules,
) -> List<Member> {
  claim result.size > 0
  claim is_permutation(result + left, [old first] + old left)

  var group: List<Member> = [first], searched = 0
  while searched < group.size {
    invariant group.size > 0 and is_permutation(group + left, [old first] + old left)

    position = group[searched].position
    group.append(left.filter(other => agree(position, other.position, start, rules)))
    left.retain(other => not agree(position, other.position, start, rules))
    searched += 1
  }

  group
}
