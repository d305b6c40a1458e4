// Balances related models, and combines their positions for one hour.
import ./center { Family, Model }
import ./geo { Position }

// Shares are counted in millionths of a weight, so that their sums are exact.
pub const share_unit = 1_000_000
pub type Share = Int where 0 <= it <= 1000 * share_unit

// Where one model has the storm.
pub data Guess { model: Model, position: Position }

// A guess, and how much it counts for.
pub data Member { model: Model, position: Position, share: Share }

// Divides each family's weight equally among those of its models that have a guess.
pub fn balance(guesses: [Guess]) -> List<Member> {
  claim result.map(member => Guess { model: member.model, position: member.position }) == guesses

  // However many models a family has, together they never exceed its weight. They fall short of it
  // only by rounding.
  claim every family: Family { is_weight_divided(result, family) }

  members = guesses.map(guess => {
    share = equal_share(guesses, guess.model.family)
    Member { model: guess.model, position: guess.position, share }
  })

  prove every family: Family { is_weight_divided(members, family) } by {
    equal_shares_add_up(guesses, members, family)
  }

  members
}

fn equal_share(guesses: [Guess], family: Family) -> Share {
  family.weight * share_unit / guesses.count(guess => guess.model.family == family)
}

pub spec fn family_total(members: [Member], family: Family) -> Int {
  members.sum(member => if member.model.family == family { member.share } else { 0 })
}

// Each share is rounded down by less than one unit.
pub spec fn is_weight_divided(members: [Member], family: Family) -> Bool {
  size = members.count(member => member.model.family == family)
  shortfall = family.weight * share_unit - family_total(members, family)
  shortfall >= 0 and (size == 0 or shortfall < size)
}

proof fn equal_shares_add_up(guesses: [Guess], members: [Member], family: Family) {
  require members.size == guesses.size
  require every i, member in members { member.model == guesses[i].model }
  require every member in members {
    if member.model.family == family {
      member.share
        == family.weight * share_unit / guesses.count(guess => guess.model.family == family)
    }
  }

  claim is_weight_divided(members, family)

  size = guesses.count(guess => guess.model.family == family)
  if size > 0 {
    total_of_equal_shares(guesses, members, family, family.weight * share_unit / size)
  }
}

proof fn total_of_equal_shares(guesses: [Guess], members: [Member], family: Family, share: Int) {
  require members.size == guesses.size
  require every i, member in members { member.model == guesses[i].model }
  require every member in members {
    if member.model.family == family { member.share == share }
  }

  claim members.count(member => member.model.family == family)
    == guesses.count(guess => guess.model.family == family)
  claim family_total(members, family)
    == share * guesses.count(guess => guess.model.family == family)

  last = members.size - 1
  if last >= 0 {
    total_of_equal_shares(guesses[..last], members[..last], family, share)
  }
}

pub fn family_count(members: [Member]) -> Size {
  Set.of(members.map(member => member.model.family.name)).size
}

// Returns none if the members come from too few families.
pub fn combine(members: [Member], min_families: center.FamilyMinimum) -> Position? {
  claim (result is not none)
    == (Set.of(members.map(member => member.model.family.name)).size >= min_families)

  // One family never speaks for all, however many models it has.
  claim if result is not none {
    any member in members { member.model.family.name != members[0].model.family.name }
  }

  if family_count(members) >= min_families { weighted_mean(members) } else { none }
}

// Longitudes are measured from the first member's, so 179 E and 179 W meet at the date line.
pub fn weighted_mean(members: [Member]) -> Position {
  require members.size > 0

  // It's never north of every member, or south of every member.
  claim any member in members { member.position.latitude >= result.latitude }
  claim any member in members { member.position.latitude <= result.latitude }

  origin = members[0].position
  north = mean(members.map(member => Term { share: member.share, value: member.position.latitude }))
  east = mean(members.map(member => Term {
    share: member.share,
    value: origin.offset_to(member.position).east,
  }))

  Position { latitude: north, longitude: geo.wrapped(origin.longitude + east) }
}

data Term { share: Share, value: Int }

// Rounds to the nearest whole number.
fn mean(terms: [Term]) -> Int {
  require terms.size > 0

  spec whole = terms.sum(term => term.share)
  claim -whole <= 2 * (result * whole - terms.sum(term => term.share * term.value)) <= whole
  claim any term in terms { term.value <= result }
  claim any term in terms { term.value >= result }

  var total = i128(0), moment = i128(0)
  spec var low = terms[0].value
  spec var high = terms[0].value
  for i, term in terms {
    invariant total == terms[..i].sum(seen => seen.share)
    invariant moment == terms[..i].sum(seen => seen.share * seen.value)
    invariant total >= 0 and low * total <= moment <= high * total
    invariant any seen in terms { seen.value == low }
    invariant any seen in terms { seen.value == high }

    total += term.share
    moment += i128(term.share) * term.value
    spec low = min(low, term.value)
    spec high = max(high, term.value)
  }

  Int((2 * moment + total).floor_div(2 * total))
}
