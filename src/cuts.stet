// Which holdings still stand after an entitlement's count has been cut.

import ./estate { Entitlement, Estate, Holding, licenses_held }

// The order in which holdings lose their licenses.
type Turn = holder_is_gone | borrowed | other

// A subsidiary, a product, whether the holder is a person, and its name.
type HolderName = (Text, Text, Bool, Text)

// Whether the holding's entitlement is still there, with enough licenses for all who hold them.
pub spec fn is_uncut(estate: Estate, holding: Holding) -> Bool {
  any entitlement in estate.entitlements {
    entitlement.id == holding.entitlement
      and licenses_held(estate.holdings, entitlement.id) <= entitlement.count
  }
}

// How many licenses each holding has left, once each entitlement's excess has been dropped.
pub fn standing(estate: Estate) -> List<Int> {
  claim result.size == estate.holdings.size
  claim every at, holding in estate.holdings {
    result[at] <= holding.licenses
      and if is_uncut(estate, holding) { result[at] == holding.licenses }
  }

  var left: List<Int> = estate.holdings.map(holding => holding.licenses)
  var excess = find_excess(estate)
  if excess.all((_, over) => over == 0) { return left }
  turns = list_turns(estate)
  last_first = List.filled_by(left.size, at => Size(at)).reversed()
  for at in last_first.sorted_by(place => Int(turns[place])) {
    invariant left.size == estate.holdings.size and every _, over in excess { over >= 0 }
    invariant every other, given in estate.holdings {
      0 <= left[other] <= given.licenses
        and if is_uncut(estate, given) {
          left[other] == given.licenses and (excess.get(given.entitlement) else 0) == 0
        }
    }

    edit over = excess[estate.holdings[at].entitlement]
    dropped = min(left[at], over)
    left[at] -= dropped
    over -= dropped
  }

  left
}

// How many more licenses of each entitlement are held than it has.
fn find_excess(estate: Estate) -> Map<Text, Int> {
  claim every _, over in result { over >= 0 }
  claim every holding in estate.holdings {
    if is_uncut(estate, holding) { (result.get(holding.entitlement) else 0) == 0 }
  }

  var excess = Map<Text, Int>()
  for at, holding in estate.holdings {
    invariant every id: Text {
      (excess.get(id) else 0) == licenses_held(estate.holdings[..at], id)
    }

    excess.get_or_insert(holding.entitlement, 0) += holding.licenses
  }

  for done, entitlement in estate.entitlements {
    invariant every id, over in excess { 0 <= over <= licenses_held(estate.holdings, id) }
    invariant every seen in estate.entitlements[..done] {
      if licenses_held(estate.holdings, seen.id) <= seen.count { (excess.get(seen.id) else 0) == 0 }
    }

    if edit excess.get(entitlement.id) is some(over) { over = max(over - entitlement.count, 0) }
  }

  excess
}

fn list_turns(estate: Estate) -> List<Turn> {
  var present = Set<HolderName>()
  for installation in estate.installations {
    present.add((installation.subsidiary, installation.product, false, installation.device))
    if installation.user is some(user) {
      present.add((installation.subsidiary, installation.product, true, user))
    }
  }

  positions = estate.entitlement_positions()
  estate.holdings.map(holding => {
    position = positions.get(holding.entitlement) else return Turn.other
    turn_of(holding, estate.entitlements[position], present)
  })
}

fn turn_of(holding: Holding, entitlement: Entitlement, present: Set<HolderName>) -> Turn {
  is_person = entitlement.metric is :user
  if not present.has((holding.subsidiary, entitlement.product, is_person, holding.holder)) {
    return :holder_is_gone
  }

  if holding.subsidiary != entitlement.owner { :borrowed } else { :other }
}
