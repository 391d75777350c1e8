// What must never happen to a company that trusts a report, shown to follow from the rules.

part of rules

// No installation counts as covered on more licenses than the company has bought for it, so a
// server can't be covered by fewer cores than it has.
pub proof fn coverage_was_paid_for(estate: Estate, grants: [Grant], at: Int) {
  require obeys_rules(estate, grants), is_covered(estate, grants, at)
  claim (estate.installations[at].cores else 1) <= bought_for(estate, at, estate.entitlements.size)

  behind_is_bought(estate, grants, at, estate.entitlements.size)
}

// A subsidiary that has to buy has had the full use of what it bought. Each of its licenses with
// rights to the uncovered installation is in use, and none by another subsidiary unless it's
// locked.
pub proof fn purchaser_had_full_use(estate: Estate, grants: [Grant], at: Size, position: Size) {
  require obeys_rules(estate, grants)
  require at < estate.installations.size, position < estate.entitlements.size
  require estate.entitlements[position].owner == estate.installations[at].subsidiary
  require has_rights(estate.entitlements[position], estate.installations[at])
  require not is_covered(estate, grants, at)
  claim licenses_used(grants.filter(grant => not is_free_loan(estate, grant)), position)
    == estate.entitlements[position].count
}

// The licenses with rights to an installation, among the first few entitlements.
pub spec fn bought_for(estate: Estate, at: Int, first: Int) -> Int {
  require 0 <= at < estate.installations.size, 0 <= first <= estate.entitlements.size

  estate.entitlements[..first].sum(entitlement => {
    if has_rights(entitlement, estate.installations[at]) { entitlement.count } else { 0 }
  })
}

// The licenses behind an installation that come from the first few entitlements.
spec fn behind_from(grants: [Grant], at: Int, first: Int) -> Int {
  grants.sum(grant => {
    if grant.entitlement < first and grant.installations.has(at) { grant.licenses } else { 0 }
  })
}

proof fn behind_is_bought(estate: Estate, grants: [Grant], at: Int, first: Int) {
  require obeys_rules(estate, grants)
  require 0 <= at < estate.installations.size, 0 <= first <= estate.entitlements.size
  claim behind_from(grants, at, first) <= bought_for(estate, at, first)

  if first > 0 { behind_is_bought(estate, grants, at, first - 1) }
}
