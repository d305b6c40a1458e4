// Lemmas for the claims that models are only parted for a reason, and that rejoining loses none,
// and the proof that rounding their shares is no such reason.
part of grouping

// The claims of `separate`, from what's true of each chain's own groups.
proof fn separated_chain_by_chain(
  joined: [List<Member>],
  divided: [List<List<Member>>],
  start: Position,
  rules: Rules,
) {
  require divided.size == joined.size, every chain in joined { chain.size > 0 }
  require every i, chain in joined { none_agree(flattened(joined[..i]), chain, start, rules) }
  require every i, parts in divided { is_permutation(flattened(parts), joined[i]) }
  require every parts in divided {
    every part in parts { part.size > 0 }
  }

  require every parts in divided { no_two_can_join(parts, start, rules) }
  require every i, parts in divided { parts.size <= 1 or lacks_backing(joined[i], start, rules) }

  spec groups = divided.flat_map(parts => parts)
  claim is_permutation(flattened(groups), flattened(joined))
  claim no_two_can_join(groups, start, rules)
  claim if all_agree(flattened(groups), start, rules) {
    groups.size <= 1 or lacks_backing(flattened(groups), start, rules)
  }

  claim every parts in divided {
    every part in parts { groups.has(part) }
  }

  chain_by_chain(joined, divided, start, rules)
  unanimous_are_one_chain(joined, flattened(groups), start, rules)
}

// `divided` has the groups of each chain of `joined`. Two chains' groups never agree, so what's
// true of each chain's groups is true of them all.
proof fn chain_by_chain(
  joined: [List<Member>],
  divided: [List<List<Member>>],
  start: Position,
  rules: Rules,
) {
  require divided.size == joined.size
  require every i, chain in joined { none_agree(flattened(joined[..i]), chain, start, rules) }
  require every i, parts in divided { is_permutation(flattened(parts), joined[i]) }
  require every parts in divided {
    every part in parts { part.size > 0 }
  }

  spec groups = divided.flat_map(parts => parts)
  claim is_permutation(flattened(groups), flattened(joined))
  claim if divided.all(parts => no_two_can_join(parts, start, rules)) {
    no_two_can_join(groups, start, rules)
  }

  claim if divided.all(parts => is_parted_for_cause(parts, start, rules)) {
    is_parted_for_cause(groups, start, rules)
  }

  last = joined.size - 1
  if last >= 0 {
    chain_by_chain(joined[..last], divided[..last], start, rules)

    earlier = divided[..last].flat_map(parts => parts)
    none_agree_in_any_order(
      flattened(joined[..last]),
      joined[last],
      flattened(earlier),
      flattened(divided[last]),
      start,
      rules,
    )
    if divided.all(parts => no_two_can_join(parts, start, rules)) {
      cannot_join_if_none_agree(earlier, divided[last], start, rules)
    }

    if divided.all(parts => is_parted_for_cause(parts, start, rules)) {
      joined_for_cause(earlier, divided[last], start, rules)
    }
  }
}

proof fn joined_for_cause(
  first: [List<Member>],
  second: [List<Member>],
  start: Position,
  rules: Rules,
) {
  require is_parted_for_cause(first, start, rules), is_parted_for_cause(second, start, rules)
  require none_agree(flattened(first), flattened(second), start, rules)
    or lacks_backing(flattened(first + second), start, rules)
  claim is_parted_for_cause(first + second, start, rules)

  both = first + second
  if first.size > 0 and second.size > 0 {
    prove both[..first.size] == first and both[first.size..] == second
  }
}

proof fn none_agree_in_any_order(
  first: [Member],
  second: [Member],
  first_again: [Member],
  second_again: [Member],
  start: Position,
  rules: Rules,
) {
  require is_permutation(first_again, first), is_permutation(second_again, second)
  require none_agree(first, second, start, rules)
  claim none_agree(first_again, second_again, start, rules)
}

proof fn unbacked_in_any_order(
  group: [Member],
  reordered: [Member],
  start: Position,
  rules: Rules,
) {
  require is_permutation(reordered, group), lacks_backing(group, start, rules)
  claim lacks_backing(reordered, start, rules)

  prove every middle: Position {
    if blend.is_mean(middle, group) { blend.is_mean(middle, reordered) }
  }
}

proof fn cannot_join_if_none_agree(
  first: [List<Member>],
  second: [List<Member>],
  start: Position,
  rules: Rules,
) {
  require no_two_can_join(first, start, rules), no_two_can_join(second, start, rules)
  require every group in first { group.size > 0 }, every group in second { group.size > 0 }
  require none_agree(flattened(first), flattened(second), start, rules)
  claim no_two_can_join(first + second, start, rules)

  prove every a in first {
    every b in second { cannot_join(a, b, start, rules) }
  } by {
    prove not agree(a[0].position, b[0].position, start, rules)
  }
}

// `members` has those of `joined`, in any order.
proof fn unanimous_are_one_chain(
  joined: [List<Member>],
  members: [Member],
  start: Position,
  rules: Rules,
) {
  require is_permutation(members, flattened(joined)), every chain in joined { chain.size > 0 }
  require every i, chain in joined { none_agree(flattened(joined[..i]), chain, start, rules) }
  claim if all_agree(members, start, rules) { joined.size <= 1 }
  claim if joined.size == 1 and lacks_backing(joined[0], start, rules) {
    lacks_backing(members, start, rules)
  }

  if joined.size > 1 {
    prove not agree(joined[0][0].position, joined[1][0].position, start, rules)
  }

  if joined.size == 1 and lacks_backing(joined[0], start, rules) {
    unbacked_in_any_order(joined[0], members, start, rules)
  }
}

proof fn without_one(groups: [List<Member>], index: Size, start: Position, rules: Rules) {
  require index < groups.size, no_two_can_join(groups, start, rules)

  spec rest = groups[..index] + groups[index + 1..]
  claim is_permutation(flattened(rest) + groups[index], flattened(groups))
  claim no_two_can_join(rest, start, rules)
}

proof fn joined_chains(first: [Member], second: [Member], start: Position, rules: Rules) {
  require is_chain(first, start, rules), is_chain(second, start, rules)
  require agree(first[0].position, second[0].position, start, rules)
  claim is_chain(first + second, start, rules)
}

// A member's count is a sum over the groups, and a sum doesn't depend on their order.
proof fn reordered_groups(groups: [List<Member>], others: [List<Member>]) {
  require is_permutation(groups, others)
  claim is_permutation(flattened(groups), flattened(others))

  prove every member: Member {
    flattened(groups).count_of(member) == flattened(others).count_of(member)
  } by {
    count_by_groups(groups, member)
  }
}

proof fn count_by_groups(groups: [List<Member>], member: Member) {
  claim flattened(groups).count_of(member) == groups.sum(group => group.count_of(member))

  if groups.size > 0 { count_by_groups(groups[..groups.size - 1], member) }
}

// Joining `next` to one of the groups splits no part.
proof fn still_whole(
  groups: [List<Member>],
  index: Size,
  left: [List<Member>],
  next: [Member],
  parts: [List<Member>],
) {
  require index < groups.size, keeps_whole(groups + (left + [next]), parts)

  spec after = groups[..index] + groups[index + 1..] + (left + [groups[index] + next])
  claim keeps_whole(after, parts)
}

// Models are only parted where `backs` is false, and rounding their shares never makes it so. Exact
// shares are fractions, so they're compared at a `scale` that makes them all whole.
pub proof fn rounding_loses_no_backing(
  group: [Member],
  everyone: [Member],
  favored: [Name],
  scale: Int,
  middle: Position,
  start: Position,
  rules: Rules,
) {
  require blend.are_shares_due(everyone, favored), every member in group { everyone.has(member) }
  require scale > 0,
    every member in everyone { scale % blend.divisor(member, everyone, favored) == 0 }

  spec whole = group.sum(member => blend.exact_share(member, everyone, favored, scale))
  spec backing = group.sum(member => {
    if agree(member.position, middle, start, rules) {
      blend.exact_share(member, everyone, favored, scale)
    } else {
      0
    }
  })

  claim if 5 * backing >= 4 * whole { backs(group, middle, start, rules) }

  prove every member in group {
    scale * member.share
      <= blend.exact_share(member, everyone, favored, scale)
      <= scale * (member.share + 1)
  } by {
    blend.share_is_rounded_down(member, everyone, favored, scale)
  }

  surplus_covers_rounding(group, everyone, favored, scale, middle, start, rules)
}

// Member by member, the surplus is at least what the exact shares would give.
proof fn surplus_covers_rounding(
  group: [Member],
  everyone: [Member],
  favored: [Name],
  scale: Int,
  middle: Position,
  start: Position,
  rules: Rules,
) {
  require every member in group {
    scale * member.share
      <= blend.exact_share(member, everyone, favored, scale)
      <= scale * (member.share + 1)
  }

  spec whole = group.sum(member => blend.exact_share(member, everyone, favored, scale))
  spec backing = group.sum(member => {
    if agree(member.position, middle, start, rules) {
      blend.exact_share(member, everyone, favored, scale)
    } else {
      0
    }
  })

  claim scale * surplus(group, middle, start, rules) >= 5 * backing - 4 * whole

  last = group.size - 1
  if last >= 0 {
    surplus_covers_rounding(group[..last], everyone, favored, scale, middle, start, rules)
  }
}
