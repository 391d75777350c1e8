// Which holdings still stand after an entitlement's count has been cut.

import ./estate { Entitlement, Estate, Holding }

// Why a holding loses its licenses sooner or later than others.
type Turn = holder_is_gone | borrowed | other

// A subsidiary, a product, whether the holder is a person, and its name.
type Holder = (Text, Text, Bool, Text)

// How many licenses each holding has left, once each entitlement's excess has been dropped.
pub fn standing(estate: Estate) -> List<Int> {
  var left: List<Int> = estate.holdings.map(holding => holding.licenses)
  var excess = Map<Text, Int>()
  for holding in estate.holdings {
    excess.get_or_insert(holding.entitlement, 0) += holding.licenses
  }

  for entitlement in estate.entitlements {
    if edit excess.get(entitlement.id) is some(over) { over = max(over - entitlement.count, 0) }
  }

  if excess.all((_, over) => over == 0) { return left }
  turns = list_turns(estate)
  for turn in Turn.all {
    for at, holding in reverse estate.holdings {
      if turns[at] != turn { continue }
      dropped = min(left[at], excess[holding.entitlement])
      left[at] -= dropped
      excess[holding.entitlement] -= dropped
    }
  }

  left
}

fn list_turns(estate: Estate) -> List<Turn> {
  var present = Set<Holder>()
  for installation in estate.installations {
    present.add((installation.subsidiary, installation.product, false, installation.device))
    if installation.user is some(user) {
      present.add((installation.subsidiary, installation.product, true, user))
    }
  }

  positions = estate.entitlement_positions()
  estate.holdings.map(holding => {
    position = positions.get(holding.entitlement) else return Turn.other
    turn_of(holding, estate.entitlements[position], present)
  })
}

fn turn_of(holding: Holding, entitlement: Entitlement, present: Set<Holder>) -> Turn {
  is_person = entitlement.metric is :user
  if not present.has((holding.subsidiary, entitlement.product, is_person, holding.holder)) {
    return :holder_is_gone
  }

  if holding.subsidiary != entitlement.owner { :borrowed } else { :other }
}
