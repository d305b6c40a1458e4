// Lemmas for the claim that models are only parted for a reason.
part of grouping

proof fn joined_for_cause(
  first: [List<Member>],
  second: [List<Member>],
  start: Position,
  rules: Rules,
) {
  require is_parted_for_cause(first, start, rules), is_parted_for_cause(second, start, rules)
  require are_apart(flattened(first), flattened(second), start, rules)
    or lacks_backing(flattened(first + second), start, rules)
  claim is_parted_for_cause(first + second, start, rules)

  both = first + second
  if first.size > 0 and second.size > 0 {
    prove both[..first.size] == first and both[first.size..] == second
  }
}

pub proof fn unanimous_stay_together(groups: [List<Member>], start: Position, rules: Rules) {
  require is_parted_for_cause(groups, start, rules), every group in groups { group.size > 0 }
  claim if all_agree(flattened(groups), start, rules) {
    groups.size <= 1 or lacks_backing(flattened(groups), start, rules)
  }

  if all_agree(flattened(groups), start, rules) {
    prove every cut in 1..groups.size {
      not are_apart(flattened(groups[..cut]), flattened(groups[cut..]), start, rules)
    } by {
      first = flattened(groups[..cut])
      second = flattened(groups[cut..])
      prove flattened(groups)[0] == first[0] and flattened(groups)[first.size] == second[0]
    }
  }
}

proof fn apart_in_any_order(
  first: [Member],
  second: [Member],
  first_again: [Member],
  second_again: [Member],
  start: Position,
  rules: Rules,
) {
  require is_permutation(first_again, first), is_permutation(second_again, second)
  require are_apart(first, second, start, rules)
  claim are_apart(first_again, second_again, start, rules)
}

proof fn unbacked_in_any_order(
  group: [Member],
  reordered: [Member],
  start: Position,
  rules: Rules,
) {
  require is_permutation(reordered, group), lacks_backing(group, start, rules)
  claim lacks_backing(reordered, start, rules)

  prove every middle: Position {
    if blend.is_mean(middle, group) { blend.is_mean(middle, reordered) }
  }
}
