// Carries on from the last assignment. Held licenses are put to use where they are, and the spares
// then go to what's still uncovered. Only after that may free licenses move.
//
// The locked licenses are withheld from each market, so their grants don't draw on its stock.

part of assignment

fn carry_on(estate: Estate, market: Market, roster: Roster, held: [Stake]) -> Proposal {
  kept = stakes.settle(estate, roster, held)
  Proposal { alone, shared } = take serve(estate, market.left_by(estate, kept))
  own = kept.filter(grant => not is_free_loan(estate, grant)) + alone
  free = held.filter(stake => not stake.is_locked(estate))
  promised = list_covered(estate, own)
  Proposal { alone: own, shared: rework(estate, market, roster, free, kept + shared, promised) }
}

fn is_free_loan(estate: Estate, grant: Grant) -> Bool {
  borrower = estate.installations[grant.installations[0]].subsidiary
  borrower != estate.entitlements[grant.entitlement].owner and not rules.check_locked(estate, grant)
}

fn list_covered(estate: Estate, grants: [Grant]) -> Set<Size> {
  var behind = Map<Size, Int>(), covered = Set<Size>()
  for grant in grants {
    for at in grant.installations {
      behind.get_or_insert(at, 0) += grant.licenses
      if behind[at] == estate.installations[at].required() { covered.add(at) }
    }
  }

  covered
}

// Moves free licenses where a rule or a gain calls for it. No trade uncovers what's `promised`.
fn rework(
  estate: Estate,
  market: Market,
  roster: Roster,
  free: [Stake],
  grants: [Grant],
  promised: Set<Size>,
) -> List<Grant> {
  var seating = Seating.carry_on(estate, market, grants)
  if market.has_servers {
    servers.carry_on(edit seating)
  } else {
    workstations.carry_on(estate, edit seating, promised)
  }

  var found = savings.make(estate, market, seating.into_carried_grants(roster, free))
  reclaim(roster, free, edit found)
  found
}

// A license that's back with the holder that had it has stayed, and keeps its date.
fn reclaim(roster: Roster, free: [Stake], edit grants: List<Grant>) {
  var lost = list_lost(free, grants), places = Map<(Size, Size), List<Size>>()
  for place, stake in lost {
    for at in roster.holders[stake.holder].installations {
      places.get_or_insert((stake.entitlement, at), []).push(place)
    }
  }

  for number in 0..grants.size {
    if grants[number].holding is not none { continue }
    grant = copy grants[number]
    for place in grant.installations.flat_map(
      at => copy (places.get((grant.entitlement, at)) else [])
    ) {
      licenses = min(grants[number].licenses, lost[place].licenses)
      grants[number].licenses -= licenses
      lost[place].licenses -= licenses
      grants.push(Grant { ..grant, licenses, holding: lost[place].holding })
    }
  }

  grants.retain(grant => grant.licenses > 0)
}

// Each locked holding's licenses, as if they were all idle.
fn list_locked(estate: Estate, standing: [Int]) -> List<Grant> {
  positions = estate.entitlement_positions()
  var locked = List<Grant>()
  for at, holding in estate.holdings {
    if standing[at] == 0 { continue }
    entitlement = positions[holding.entitlement]
    grant = Grant { entitlement, licenses: standing[at], installations: [], holding: at }
    if rules.check_locked(estate, grant) { locked.push(grant) }
  }

  locked
}

// The locked licenses that the grants have no use for.
fn list_idle(estate: Estate, locked: [Grant], grants: [Grant]) -> List<Grant> {
  kept = rules.count_kept(estate, grants)
  locked.filter_map(grant => {
    licenses = grant.licenses - kept[try grant.holding]
    if licenses > 0 { Grant { ..grant, licenses } } else { none }
  })
}
