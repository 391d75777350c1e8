// Carries on from the last assignment. Held licenses are put to use where they are, and the spares
// then go to what's still uncovered.
//
// The locked licenses are withheld from each market, so their grants don't draw on its stock.

part of assignment

fn carry_on(estate: Estate, market: Market, roster: Roster, held: [Stake]) -> Proposal {
  kept = stakes.settle(estate, roster, held).filter(grant => rules.check_locked(estate, grant))
  Proposal { alone, shared } = take serve(estate, market.left_by(estate, kept))
  Proposal { alone: kept + alone, shared: savings.make(estate, market, kept + shared) }
}

// Each locked holding's licenses, as if they were all idle.
fn list_locked(estate: Estate, standing: [Int]) -> List<Grant> {
  positions = estate.entitlement_positions()
  var locked = List<Grant>()
  for at, holding in estate.holdings {
    if standing[at] == 0 { continue }
    entitlement = positions[holding.entitlement]
    grant = Grant { entitlement, licenses: standing[at], installations: [], holding: at }
    if rules.check_locked(estate, grant) { locked.push(grant) }
  }

  locked
}

// The locked licenses that the grants have no use for.
fn list_idle(estate: Estate, locked: [Grant], grants: [Grant]) -> List<Grant> {
  kept = rules.count_kept(estate, grants)
  locked.filter_map(grant => {
    licenses = grant.licenses - kept[try grant.holding]
    if licenses > 0 { Grant { ..grant, licenses } } else { none }
  })
}
