// Carries on from the last assignment. Held licenses are put to use where they are, and the spares
// then go to what's still uncovered. Only after that may free licenses move.
//
// The locked licenses are withheld from each market, so their grants don't draw on its stock.

part of assignment

// Who held what in one market. `free` is those of its stakes that aren't locked, by entitlement.
type Past { roster: read Roster, free: Map<Size, List<Stake>> }

fn carry_on(estate: Estate, market: Market, roster: Roster, held: [Stake]) -> Proposal {
  if held.is_empty() { return serve(estate, market) }

  free = held.filter(stake => not stake.is_locked(estate)).group_by(stake => stake.entitlement)
  past = Past { roster, free }
  kept = stakes.settle(estate, roster, held)
  start = add_spares(estate, market, kept)
  if split_by_subsidiary(estate, market).size == 1 {
    found = rework(estate, market, past, start, promised: Set())
    return Proposal { alone: found, shared: found }
  }

  alone = stand_alone(estate, market, past, kept)
  Proposal { shared: keep_promises(estate, market, past, start, alone), alone }
}

// Covers what it can without touching the grants.
fn add_spares(estate: Estate, market: Market, grants: [Grant]) -> List<Grant> {
  grants + serve(estate, market.left_by(estate, grants)).shared
}

// Moves free licenses where a rule or a gain calls for it. No trade uncovers what's `promised`.
fn rework(
  estate: Estate,
  market: Market,
  past: Past,
  grants: [Grant],
  promised: Set<Size>,
) -> List<Grant> {
  var seating = Seating.carry_on(estate, market, grants)
  if market.has_servers {
    servers.carry_on(edit seating)
  } else {
    workstations.carry_on(estate, edit seating, promised)
  }

  free = market.entitlements.flat_map(at => copy (past.free.get(at) else []))
  var found = savings.make(estate, market, seating.into_carried_grants(past.roster, free))
  reclaim(past.roster, free, edit found)
  found
}

// A license that's back with the holder that had it has stayed, and keeps its date.
fn reclaim(roster: Roster, free: [Stake], edit grants: List<Grant>) {
  var lost = list_lost(free, grants), places = Map<(Size, Size), List<Size>>()
  for place, stake in lost {
    for at in roster.holders[stake.holder].installations {
      places.get_or_insert((stake.entitlement, at), []).push(place)
    }
  }

  for number in 0..grants.size {
    if grants[number].holding is not none { continue }
    grant = copy grants[number]
    for place in grant.installations.flat_map(
      at => copy (places.get((grant.entitlement, at)) else [])
    ) {
      licenses = min(grants[number].licenses, lost[place].licenses)
      grants[number].licenses -= licenses
      lost[place].licenses -= licenses
      grants.push(Grant { ..grant, licenses, holding: lost[place].holding })
    }
  }

  grants.retain(grant => grant.licenses > 0)
}

// Each locked holding's licenses, as if they were all idle.
fn list_locked(estate: Estate, standing: [Int]) -> List<Grant> {
  positions = estate.entitlement_positions()
  var locked = List<Grant>()
  for at, holding in estate.holdings {
    if standing[at] == 0 { continue }
    entitlement = positions[holding.entitlement]
    grant = Grant { entitlement, licenses: standing[at], installations: [], holding: at }
    if rules.check_locked(estate, grant) { locked.push(grant) }
  }

  locked
}

// The locked licenses that the grants have no use for.
fn list_idle(estate: Estate, locked: [Grant], grants: [Grant]) -> List<Grant> {
  kept = rules.count_kept(estate, grants)
  locked.filter_map(grant => {
    licenses = grant.licenses - kept[try grant.holding]
    if licenses > 0 { Grant { ..grant, licenses } } else { none }
  })
}
