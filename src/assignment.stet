// Decides which licenses stand behind which installations. The search proposes an assignment, one
// product at a time, and the audit has the last word.

import ./estate { Estate }
import ./rules { Grant }
import ./savings
import ./seating { Market }
import ./servers
import ./workstations

// What the subsidiaries would have with only their own licenses, and what they have by sharing.
type Proposal { alone: List<Grant> = [], shared: List<Grant> = [] }

// Returns the grants in the order of their first installations. Fails with an `estate.Problem` if
// the estate contradicts itself.
pub fn assign(estate: Estate) -> List<Grant> {
  claim succeeds == estate.is_consistent()
  claim if succeeds { rules.obeys_rules(estate, result) }
  claim if succeeds { rules.keeps_covered(estate, propose(estate).alone, result) }

  estate.validate()
  Proposal { alone, shared } = take propose(estate)
  if rules.audit(estate, shared) is some(breach) { panic("the search broke a rule: {breach}") }
  if not rules.check_kept(estate, alone, shared) { panic("the search uncovered a purchaser's own") }
  shared
}

fn propose(estate: Estate) -> Proposal {
  var markets = Map<(Str, Bool), Market>()
  for at, entitlement in estate.entitlements {
    key = (entitlement.product[..], entitlement.metric is :core)
    markets.get_or_insert(key, Market {}).entitlements.push(at)
  }

  for at, installation in estate.installations {
    key = (installation.product[..], installation.cores is not none)
    markets.get_or_insert(key, Market {}).installations.push(at)
  }

  var proposal = Proposal {}
  for (_, has_servers), market in markets {
    Proposal { alone, shared } = take serve(estate, market, has_servers)
    proposal.alone.append(alone)
    proposal.shared.append(shared)
  }

  proposal.shared.sort_by(grant => (grant.installations[0], grant.entitlement))
  proposal
}

// Serves each subsidiary as if there were no others, and then lends what that leaves.
fn serve(estate: Estate, market: Market, has_servers: Bool) -> Proposal {
  subsidiaries = split_by_subsidiary(estate, market)
  alone = subsidiaries.flat_map(own => {
    found = if has_servers {
      servers.cover_alone(estate, own)
    } else {
      workstations.cover_alone(estate, own)
    }

    savings.make(estate, own, found)
  })

  if subsidiaries.size == 1 { return Proposal { alone, shared: alone } }
  found = if has_servers {
    servers.cover_with_loans(estate, market, alone)
  } else {
    workstations.cover_with_loans(estate, market, alone)
  }

  Proposal { alone, shared: savings.make(estate, market, found) }
}

fn split_by_subsidiary(estate: Estate, market: Market) -> List<Market> {
  var parts = Map<Str, Market>()
  for at in market.entitlements {
    parts.get_or_insert(estate.entitlements[at].owner, Market {}).entitlements.push(at)
  }

  for at in market.installations {
    parts.get_or_insert(estate.installations[at].subsidiary, Market {}).installations.push(at)
  }

  parts.values()
}
