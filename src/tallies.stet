// What the search asks about its grants, none of which is idle. The audit has its own code.

import ./rules { Grant }
import ./seating { Market }

// Whether the grant is a loan that its lender could recall, or its borrower give back.
pub fn is_free_loan(market: Market, grant: Grant) -> Bool {
  roster = market.roster
  roster.sites[grant.installations[0]].subsidiary != roster.owners[grant.entitlement]
    and not roster.is_locked(grant.holding)
}

// The installations that have all the licenses that they require.
pub fn list_covered(market: Market, grants: [Grant]) -> Set<Size> {
  var behind = Map<Size, Int>(), covered = Set<Size>()
  for grant in grants {
    for at in grant.installations {
      required = market.roster.sites[at].required
      if grant.licenses < required {
        behind.get_or_insert(at, 0) += grant.licenses
        if behind[at] < required { continue }
      }

      covered.add(at)
    }
  }

  covered
}

// What a market still lacks after some grants.
pub data Lack { uncovered: List<Size>, to_buy: Int }

pub fn find_lack(market: Market, grants: [Grant]) -> Lack {
  left = market.left_by(grants)
  var purchases = Set<(Size, Size)>(), to_buy = 0
  for at in left.installations {
    // One purchase does for every copy of a version on a device.
    site = market.roster.sites[at]
    if purchases.add((site.device, site.kind)) { to_buy += left.wanted(at) }
  }

  Lack { uncovered: left.installations, to_buy }
}

// Whether less is left to buy, or more is covered and nothing uncovered.
pub fn Lack.is_gain_on(self, before: Lack) -> Bool {
  @to_buy < before.to_buy
    or (@uncovered.size < before.uncovered.size
      and Set.of(before.uncovered).has_all(Set.of(@uncovered)))
}
