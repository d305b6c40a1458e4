// Balances related models, and combines their positions for one hour.
part proofs/blend

import ./center { Family, Model, Name }
import ./geo { Longitude, Position, eastward, half_turn }

// Shares are counted in millionths of a weight, so that their sums are exact.
pub const share_unit = 1_000_000
pub type Share = Int where 0 <= it <= 1000 * share_unit

// Where one model has the storm.
pub data Guess { model: Model, position: Position }

// A guess, and how much it counts for.
pub data Member { model: Model, position: Position, share: Share }

// Divides each family's weight among those of its models that have a guess.
pub fn balance(guesses: [Guess], favored: [Name] = []) -> List<Member> {
  claim result.map(member => Guess { model: member.model, position: member.position }) == guesses

  claim are_shares_due(result, favored)

  // However many models a family has, and however many are favored, together they never exceed its
  // weight. They fall short of it only by rounding.
  claim every family: Family { is_weight_divided(result, family) }

  favorites = guesses.filter(guess => favored.has(guess.model.name))
  members = guesses.map(guess => {
    family = guess.model.family
    share = share_of(
      family.weight,
      favored.has(guess.model.name),
      guesses.count(other => other.model.family == family),
      favorites.count(other => other.model.family == family),
    )

    Member { model: guess.model, position: guess.position, share }
  })

  prove every family: Family {
    favorites.count(other => other.model.family == family)
        == favored_count(members, family, favored)
      and guesses.count(other => other.model.family == family)
        == favored_count(members, family, favored) + unfavored_count(members, family, favored)
  } by {
    same_counts(guesses, members, favored, family)
  }

  prove every family: Family { is_weight_divided(members, family) } by {
    due_shares_add_up(members, favored, family)
  }

  members
}

// A family's favored models divide one half of its weight, and its others divide the other. But if
// they're half of its models or more, that would gain them nothing, so all have equal shares.
fn share_of(weight: center.Weight, is_favored: Bool, size: Size, favored_size: Size) -> Share {
  whole = weight * share_unit
  if favored_size == 0 or 2 * favored_size >= size { return whole / size }
  whole / (2 * if is_favored { favored_size } else { size - favored_size })
}

pub fn family_count(members: [Member]) -> Size {
  Set.of(members.map(member => member.model.family.name)).size
}

// Longitudes are measured from the first member's, so 179 E and 179 W meet at the date line.
pub fn weighted_mean(members: [Member]) -> Position {
  require members.size > 0
  claim is_mean(result, members)
  claim is_among(result, members)

  origin = members[0].position
  north = mean(members.map(member => Term { share: member.share, value: member.position.latitude }))
  offsets = members.map(member => Term {
    share: member.share,
    value: origin.offset_to(member.position).east,
  })

  east = mean(offsets)
  longitude = geo.wrapped(origin.longitude + east)

  // Wherever longitudes are measured from, each is its offset plus the origin's own.
  prove every west: Longitude {
    if is_west_of_all(west, members) {
      east_of_west = eastward(west, origin.longitude) + east
      eastward(west, longitude) == east_of_west
        and is_nearest(east_of_west, moment_from(west, members), members.sum(each => each.share))
    }
  } by {
    lead = eastward(west, origin.longitude)
    prove every i, term in offsets {
      term.value + lead == eastward(west, members[i].position.longitude)
    }

    prove 0 <= east + lead < half_turn
    prove eastward(west, longitude) == east + lead
    moved_moment(offsets, members, west, lead)
  }

  Position { latitude: north, longitude }
}

data Term { share: Share, value: Int }

// Rounds to the nearest whole number.
fn mean(terms: [Term]) -> Int {
  require terms.size > 0

  spec whole = terms.sum(term => term.share)
  claim is_nearest(result, terms.sum(term => term.share * term.value), whole)
  claim any term in terms { term.value <= result }
  claim any term in terms { term.value >= result }

  var total = i128(0), moment = i128(0)
  spec var low = terms[0].value
  spec var high = terms[0].value
  for i, term in terms {
    invariant moment == terms[..i].sum(seen => seen.share * seen.value)
    invariant total >= 0 and low * total <= moment <= high * total
    invariant any seen in terms { seen.value == low }
    invariant any seen in terms { seen.value == high }

    total += term.share
    moment += i128(term.share) * term.value
    spec low = min(low, term.value)
    spec high = max(high, term.value)
  }

  Int((2 * moment + total).floor_div(2 * total))
}

// ## What the claims mean

pub spec fn family_total(members: [Member], family: Family) -> Int {
  members.sum(member => if member.model.family == family { member.share } else { 0 })
}

// Each member has its part of its family's weight, rounded down.
pub spec fn are_shares_due(members: [Member], favored: [Name]) -> Bool {
  every member in members {
    parts = divisor(member, members, favored)
    parts > 0 and member.share == member.model.family.weight * share_unit / parts
  }
}

// What its family's weight is divided by, for a member's share. `everyone` is all of the hour's
// members.
pub spec fn divisor(member: Member, everyone: [Member], favored: [Name]) -> Int {
  favorites = favored_count(everyone, member.model.family, favored)
  others = unfavored_count(everyone, member.model.family, favored)
  if not (0 < favorites < others) { return favorites + others }
  if favored.has(member.model.name) { 2 * favorites } else { 2 * others }
}

pub spec fn favored_count(members: [Member], family: Family, favored: [Name]) -> Int {
  members.count(member => member.model.family == family and favored.has(member.model.name))
}

pub spec fn unfavored_count(members: [Member], family: Family, favored: [Name]) -> Int {
  members.count(member => member.model.family == family and not favored.has(member.model.name))
}

// A member's share before it's rounded, times `scale`.
pub spec fn exact_share(member: Member, everyone: [Member], favored: [Name], scale: Int) -> Int {
  member.model.family.weight * share_unit * scale / max(divisor(member, everyone, favored), 1)
}

// Each share is rounded down by less than one unit.
pub spec fn is_weight_divided(members: [Member], family: Family) -> Bool {
  size = members.count(member => member.model.family == family)
  shortfall = family.weight * share_unit - family_total(members, family)
  shortfall >= 0 and (size == 0 or shortfall < size)
}

// It's the members' mean by their shares, to the nearest thousandth of a degree. Longitudes are
// measured from any meridian that has all of them in the 180° to its east, so the date line is like
// any other. If there's no such meridian, they have no one mean.
pub spec fn is_mean(middle: Position, members: [Member]) -> Bool {
  whole = members.sum(member => member.share)
  is_nearest(middle.latitude, members.sum(member => member.share * member.position.latitude), whole)
    and every west: Longitude {
      if is_west_of_all(west, members) {
        is_nearest(eastward(west, middle.longitude), moment_from(west, members), whole)
      }
    }
}

// It's never north, south, east or west of every member.
pub spec fn is_among(middle: Position, members: [Member]) -> Bool {
  members.any(member => member.position.latitude >= middle.latitude)
    and members.any(member => member.position.latitude <= middle.latitude)
    and every west: Longitude {
      if is_west_of_all(west, members) {
        east = eastward(west, middle.longitude)
        members.any(member => eastward(west, member.position.longitude) >= east)
          and members.any(member => eastward(west, member.position.longitude) <= east)
      }
    }
}

pub spec fn is_west_of_all(west: Longitude, members: [Member]) -> Bool {
  every member in members { eastward(west, member.position.longitude) < half_turn }
}

pub spec fn moment_from(west: Longitude, members: [Member]) -> Int {
  members.sum(member => member.share * eastward(west, member.position.longitude))
}

// Whether `value` is `moment / whole`, rounded. A half is rounded up.
pub spec fn is_nearest(value: Int, moment: Int, whole: Int) -> Bool {
  -whole < 2 * (value * whole - moment) <= whole
}
