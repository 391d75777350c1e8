// Decides which licenses stand behind which installations. The search proposes an assignment, one
// product at a time, and the audit has the last word.

import ./estate { Estate }
import ./rules { Grant }
import ./savings
import ./seating { Market }
import ./servers
import ./workstations

// Returns the grants in the order of their first installations. Fails with an `estate.Problem` if
// the estate contradicts itself.
pub fn assign(estate: Estate) -> List<Grant> {
  claim if succeeds { rules.obeys_rules(estate, result) }

  estate.validate()
  grants = propose(estate)
  if rules.audit(estate, grants) is some(breach) { panic("the search broke a rule: {breach}") }
  grants
}

fn propose(estate: Estate) -> List<Grant> {
  var markets = Map<(Str, Bool), Market>()
  for at, entitlement in estate.entitlements {
    key = (entitlement.product[..], entitlement.metric is :core)
    markets.get_or_insert(key, Market {}).entitlements.push(at)
  }

  for at, installation in estate.installations {
    key = (installation.product[..], installation.cores is not none)
    markets.get_or_insert(key, Market {}).installations.push(at)
  }

  var grants = List<Grant>()
  for (_, has_servers), market in markets { grants.append(serve(estate, market, has_servers)) }

  grants.sort_by(grant => (grant.installations[0], grant.entitlement))
  grants
}

// Serves each subsidiary as if there were no others, and then lends what that leaves.
fn serve(estate: Estate, market: Market, has_servers: Bool) -> List<Grant> {
  subsidiaries = split_by_subsidiary(estate, market)
  own_grants = subsidiaries.flat_map(own => {
    found = if has_servers {
      servers.cover_alone(estate, own)
    } else {
      workstations.cover_alone(estate, own)
    }

    savings.make(estate, own, found)
  })

  if subsidiaries.size == 1 { return own_grants }
  found = if has_servers {
    servers.cover_with_loans(estate, market, own_grants)
  } else {
    workstations.cover_with_loans(estate, market, own_grants)
  }

  savings.make(estate, market, found)
}

fn split_by_subsidiary(estate: Estate, market: Market) -> List<Market> {
  var parts = Map<Str, Market>()
  for at in market.entitlements {
    parts.get_or_insert(estate.entitlements[at].owner, Market {}).entitlements.push(at)
  }

  for at in market.installations {
    parts.get_or_insert(estate.installations[at].subsidiary, Market {}).installations.push(at)
  }

  parts.values()
}
