// The rules for licenses that were already held. `standing` says how many each holding has left
// after any cut.

part of rules

// Whether the estate's date is less than the entitlement's lock days after the holding began.
pub spec fn is_locked_holding(estate: Estate, entitlement: Entitlement, holding: Holding) -> Bool {
  holding.entitlement == entitlement.id
    and estate.date is some(date)
    and date.day_number() < holding.since.day_number() + entitlement.lock_days
}

pub spec fn is_locked(estate: Estate, grant: Grant) -> Bool {
  grant.holding is some(at)
    and estate.holdings.get(at) is some(holding)
    and estate.entitlements.get(grant.entitlement) is some(entitlement)
    and is_locked_holding(estate, entitlement, holding)
}

// Only a locked license may stand behind nothing.
pub spec fn is_idle(estate: Estate, grant: Grant) -> Bool {
  grant.installations.is_empty() and grant.licenses >= 1 and is_locked(estate, grant)
}

pub spec fn is_on_holder(entitlement: Entitlement, holding: Holding, member: Installation) -> Bool {
  member.subsidiary == holding.subsidiary
    and if entitlement.metric is :user {
      member.user == holding.holder
    } else {
      member.device == holding.holder
    }
}

// Whether licenses that are said to have stayed are idle, or cover something on their holder. So a
// second device can't have them to itself.
pub spec fn is_with_holder(estate: Estate, grant: Grant) -> Bool {
  position = grant.holding else return true
  estate.holdings.get(position) is some(holding)
    and estate.entitlements.get(grant.entitlement) is some(entitlement)
    and holding.entitlement == entitlement.id
    and (grant.installations.is_empty() or any at in grant.installations {
      estate.installations.get(at) is some(member) and is_on_holder(entitlement, holding, member)
    })
}

pub spec fn licenses_kept(grants: [Grant], holding: Int) -> Int {
  grants.sum(grant => if grant.holding is some(at) and at == holding { grant.licenses } else { 0 })
}

// Whether no more licenses have stayed than were held, and all of the locked ones have.
pub spec fn respects_holdings(estate: Estate, standing: [Int], grants: [Grant]) -> Bool {
  standing.size == estate.holdings.size
    and (every grant in grants { is_with_holder(estate, grant) })
    and every at, holding in estate.holdings {
      licenses_kept(grants, at) <= standing[at] and every entitlement in estate.entitlements {
        if is_locked_holding(estate, entitlement, holding) {
          licenses_kept(grants, at) == standing[at]
        }
      }
    }
}

pub fn check_locked(estate: Estate, grant: Grant) -> Bool {
  claim result == is_locked(estate, grant)

  holding = estate.holdings.get(grant.holding else return false) else return false
  entitlement = estate.entitlements.get(grant.entitlement) else return false
  check_lock(estate, entitlement, holding)
}

fn check_lock(estate: Estate, entitlement: Entitlement, holding: Holding) -> Bool {
  claim result == is_locked_holding(estate, entitlement, holding)

  date = estate.date else return false
  days_held = date.day_number() - holding.since.day_number()
  holding.entitlement == entitlement.id and days_held < entitlement.lock_days
}

fn check_idle(estate: Estate, grant: Grant) -> Bool {
  claim result == is_idle(estate, grant)

  grant.installations.is_empty() and grant.licenses >= 1 and check_locked(estate, grant)
}

pub fn check_holdings(estate: Estate, standing: [Int], grants: [Grant]) -> Bool {
  proved require estate.has_distinct_entitlements()
  claim result == respects_holdings(estate, standing, grants)

  if standing.size != estate.holdings.size { return false }
  if not grants.all(grant => check_holder(estate, grant)) { return false }

  kept = count_kept(estate, grants)
  positions = estate.entitlement_positions()
  for at, holding in estate.holdings {
    if kept[at] > standing[at] { return false }
    position = positions.get(holding.entitlement) else continue
    if kept[at] < standing[at] and check_lock(estate, estate.entitlements[position], holding) {
      return false
    }
  }

  true
}

// How many of each holding's licenses have stayed.
pub fn count_kept(estate: Estate, grants: [Grant]) -> List<Int> {
  claim result.size == estate.holdings.size
  claim every at, kept in result { kept == licenses_kept(grants, at) }

  var kept = List.filled(estate.holdings.size, 0)
  for grant in grants {
    if grant.holding is some(at) { kept[at] += grant.licenses }
  }

  kept
}

fn check_holder(estate: Estate, grant: Grant) -> Bool {
  claim result == is_with_holder(estate, grant)

  holding = estate.holdings.get(grant.holding else return true) else return false
  entitlement = estate.entitlements.get(grant.entitlement) else return false
  if holding.entitlement != entitlement.id { return false }

  grant.installations.is_empty() or grant.installations.any(at => {
    member = estate.installations.get(at) else return false
    is_person = entitlement.metric is :user
    member.subsidiary == holding.subsidiary
      and if is_person { member.user == holding.holder } else { member.device == holding.holder }
  })
}
