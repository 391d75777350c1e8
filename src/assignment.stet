// Decides which licenses stand behind which installations. The search proposes an assignment, one
// product at a time, and the audit has the last word.

part carrying, promises, reruns

import ./cuts
import ./estate { Entitlement, Estate }
import ./loans
import ./roster { Roster, Stake, list_lost }
import ./rules { Grant }
import ./savings
import ./seating { Market, Seating }
import ./servers
import ./stakes
import ./tallies { find_lack, is_free_loan, list_covered }
import ./workstations

// What the subsidiaries would have with only their own licenses, and what they have by sharing.
type Proposal { alone: List<Grant> = [], shared: List<Grant> = [] }

// Returns the grants in the order of their first installations, and then the idle ones. Fails with
// an `estate.Problem` if the estate contradicts itself.
pub fn assign(estate: Estate) -> List<Grant> {
  claim succeeds == estate.is_consistent()
  claim if succeeds { rules.obeys_rules(estate, result) }
  claim if succeeds {
    rules.respects_holdings(estate, cuts.standing(estate), result)
  }

  claim if succeeds {
    rules.keeps_covered(estate, propose(estate, cuts.standing(estate)).alone, result)
  }

  estate.validate()
  standing = cuts.standing(estate)
  Proposal { alone, shared } = take propose(estate, standing)
  if rules.audit(estate, shared) is some(breach) { panic("the search broke a rule: {breach}") }
  if not rules.check_holdings(estate, standing, shared) { panic("the search broke a lock") }
  if not rules.check_kept(estate, alone, shared) { panic("the search uncovered a purchaser's own") }
  shared
}

fn propose(estate: Estate, standing: [Int]) -> Proposal {
  roster = Roster.new(estate, standing)
  var markets = Map<(Str, Bool), Market>()
  for at, entitlement in estate.entitlements {
    key = market_of(entitlement)
    markets.get_or_insert(key, Market { estate, roster, has_servers: key.1 }).entitlements.push(at)
  }

  for at, installation in estate.installations {
    key = (installation.product[..], installation.cores is not none)
    markets.get_or_insert(key, Market { estate, roster, has_servers: key.1 }).installations.push(at)
  }

  locked = list_locked(estate, standing)
  for grant in locked {
    edit market = markets[market_of(estate.entitlements[grant.entitlement])]
    market.withheld.get_or_insert(grant.entitlement, 0) += grant.licenses
  }

  var held = Map<(Str, Bool), List<Stake>>()
  for stake in roster.stakes {
    held.get_or_insert(market_of(estate.entitlements[stake.entitlement]), []).push(stake)
  }

  var proposal = Proposal {}
  for key, market in markets {
    Proposal { alone, shared } = take if estate.date is none {
      serve_fairly(market)
    } else {
      Run { market, held: held.get(key) else [] }.carry_on()
    }

    proposal.alone.append(alone)
    proposal.shared.append(shared)
  }

  proposal.shared.sort_by(
    grant => (grant.installations[0], grant.entitlement, grant.holding is none)
  )
  proposal.shared.append(list_idle(estate, locked, proposal.shared))
  proposal
}

fn market_of(entitlement: Entitlement) -> (Str, Bool) {
  (entitlement.product, entitlement.metric is :core)
}

// Serves a market in which nothing is held.
fn serve_fairly(market: Market) -> Proposal {
  Proposal { alone, shared } = take serve(market)
  Proposal { shared: loans.make_first_fair(market, shared, list_covered(market, alone)), alone }
}

// Serves each subsidiary as if there were no others, and then lends what that leaves.
fn serve(market: Market) -> Proposal {
  subsidiaries = split_by_subsidiary(market)
  alone = subsidiaries.flat_map(own => {
    found = if market.has_servers {
      servers.cover_alone(own)
    } else {
      workstations.cover_alone(own)
    }

    savings.make(own, found)
  })

  if subsidiaries.size == 1 { return Proposal { alone, shared: alone } }
  found = if market.has_servers {
    servers.cover_with_loans(market, alone)
  } else {
    workstations.cover_with_loans(market, alone)
  }

  Proposal { alone, shared: savings.make(market, found) }
}

fn split_by_subsidiary(market: Market) -> List<Market> {
  Market { estate, roster, has_servers, .. } = market
  empty = Market { estate, roster, has_servers }
  var parts = Map<Size, Market>()
  for at in market.entitlements {
    edit own = parts.get_or_insert(roster.owners[at], empty)
    own.entitlements.push(at)
    if market.withheld.get(at) is some(licenses) { own.withheld[at] = licenses }
  }

  for at in market.installations {
    edit own = parts.get_or_insert(roster.sites[at].subsidiary, empty)
    own.installations.push(at)
    if market.supplied.get(at) is some(licenses) { own.supplied[at] = licenses }
  }

  parts.values()
}
