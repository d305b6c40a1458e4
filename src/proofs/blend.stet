// What's proved of favoring and of rounded shares, and the lemmas for the claims in blend.stet.
part of blend

// With one favored model, a family's weight is in two halves, unless that model is alone. With
// none, its models have equal shares.
pub proof fn one_favored_model_gets_half(member: Member, everyone: [Member], favored: [Name]) {
  require are_shares_due(everyone, favored), everyone.has(member)

  spec whole = member.model.family.weight * share_unit
  spec favorites = favored_count(everyone, member.model.family, favored)
  spec others = unfavored_count(everyone, member.model.family, favored)
  claim if favorites == 0 { others > 0 and member.share == whole / others }
  claim if favorites == 1 {
    if favored.has(member.model.name) {
      member.share == if others == 0 { whole } else { whole / 2 }
    } else {
      others > 0 and member.share == whole / 2 / others
    }
  }
}

// However many of its relatives are favored too, a model never loses by being favored.
pub proof fn favoring_costs_a_model_nothing(guesses: [Guess], favored: [Name], i: Size) {
  require i < guesses.size, favored.has(guesses[i].model.name)
  claim balance(guesses, favored)[i].share >= balance(guesses, [])[i].share
}

// A model's share is the same, whichever models of other families are favored.
pub proof fn favoring_leaves_other_families(
  guesses: [Guess],
  some_names: [Name],
  other_names: [Name],
  i: Size,
) {
  require i < guesses.size
  require every guess in guesses {
    if guess.model.family == guesses[i].model.family {
      some_names.has(guess.model.name) == other_names.has(guess.model.name)
    }
  }

  claim balance(guesses, some_names)[i].share == balance(guesses, other_names)[i].share
}

// The exact share is no less than the rounded one, and at most one unit more.
pub proof fn share_is_rounded_down(
  member: Member,
  everyone: [Member],
  favored: [Name],
  scale: Int,
) {
  require are_shares_due(everyone, favored), everyone.has(member), scale > 0
  claim scale * member.share
    <= exact_share(member, everyone, favored, scale)
    <= scale * (member.share + 1)

  parts = divisor(member, everyone, favored)
  weight = member.model.family.weight * share_unit
  prove scale * member.share * parts <= weight * scale < scale * (member.share + 1) * parts
}

proof fn same_counts(guesses: [Guess], members: [Member], favored: [Name], family: Family) {
  require members.size == guesses.size
  require every i, member in members { member.model == guesses[i].model }

  spec favorites = guesses.filter(guess => favored.has(guess.model.name))
  claim favorites.count(guess => guess.model.family == family)
    == favored_count(members, family, favored)
  claim guesses.count(guess => guess.model.family == family)
    == favored_count(members, family, favored) + unfavored_count(members, family, favored)

  last = members.size - 1
  if last >= 0 {
    same_counts(guesses[..last], members[..last], favored, family)
  }
}

proof fn due_shares_add_up(members: [Member], favored: [Name], family: Family) {
  require are_shares_due(members, favored)
  claim is_weight_divided(members, family)

  whole = family.weight * share_unit
  favorites = favored_count(members, family, favored)
  others = unfavored_count(members, family, favored)
  if 0 < favorites < others {
    total_of_two_shares(members, favored, family, whole / (2 * favorites), whole / (2 * others))
  } else {
    share = whole / max(favorites + others, 1)
    total_of_two_shares(members, favored, family, share, share)
  }
}

proof fn total_of_two_shares(
  members: [Member],
  favored: [Name],
  family: Family,
  favored_share: Int,
  other_share: Int,
) {
  require every member in members {
    if member.model.family == family {
      member.share == if favored.has(member.model.name) { favored_share } else { other_share }
    }
  }

  spec favorites = favored_count(members, family, favored)
  spec others = unfavored_count(members, family, favored)
  claim members.count(member => member.model.family == family) == favorites + others
  claim family_total(members, family) == favored_share * favorites + other_share * others

  last = members.size - 1
  if last >= 0 {
    total_of_two_shares(members[..last], favored, family, favored_share, other_share)
  }
}

// Measuring every value from another place moves their mean by just as much.
proof fn moved_moment(terms: [Term], members: [Member], west: Longitude, lead: Int) {
  require terms.size == members.size
  require every i, term in terms {
    term.share == members[i].share
      and term.value + lead == eastward(west, members[i].position.longitude)
  }

  claim terms.sum(term => term.share) == members.sum(member => member.share)
  claim moment_from(west, members)
    == terms.sum(term => term.share * term.value) + lead * terms.sum(term => term.share)

  last = terms.size - 1
  if last >= 0 { moved_moment(terms[..last], members[..last], west, lead) }
}
