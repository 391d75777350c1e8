// Decides which licenses stand behind which installations. The search proposes an assignment, one
// product at a time, and the audit has the last word.

import ./estate { Estate }
import ./rules { Grant }
import ./servers
import ./workstations

// What competes for the same licenses, as positions in the estate.
type Market { entitlements: List<Size> = [], installations: List<Size> = [] }

// Returns the grants in the order of their first installations. Fails with an `estate.Problem` if
// the estate contradicts itself.
pub fn assign(estate: Estate) -> List<Grant> {
  claim if succeeds { rules.obeys_rules(estate, result) }

  estate.validate()
  grants = propose(estate)
  if rules.audit(estate, grants) is some(breach) { panic("the search broke a rule: {breach}") }
  grants
}

fn propose(estate: Estate) -> List<Grant> {
  var markets = Map<(Str, Bool), Market>()
  for at, entitlement in estate.entitlements {
    key = (entitlement.product[..], entitlement.metric is :core)
    markets.get_or_insert(key, Market {}).entitlements.push(at)
  }

  for at, installation in estate.installations {
    key = (installation.product[..], installation.cores is not none)
    markets.get_or_insert(key, Market {}).installations.push(at)
  }

  var grants = List<Grant>()
  for (_, is_for_servers), market in markets {
    Market { entitlements, installations } = market
    grants.append(
      if is_for_servers {
        servers.cover(estate, entitlements, installations)
      } else {
        workstations.cover(estate, entitlements, installations)
      }
    )
  }

  grants.sort_by(grant => (grant.installations[0], grant.entitlement))
  grants
}
