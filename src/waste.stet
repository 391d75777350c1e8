// The rules against waste. An assignment that broke one would have somebody buy a license, or pay
// for a loan, that they didn't need.

part of rules

pub spec fn licenses_spare(estate: Estate, grants: [Grant], position: Int) -> Int {
  entitlement = estate.entitlements.get(position) else return 0
  entitlement.count - licenses_used(grants, position)
}

// Whether no installation has more licenses behind it than it requires.
pub spec fn is_within_needs(estate: Estate, grants: [Grant]) -> Bool {
  every at, installation in estate.installations {
    licenses_behind(grants, at) <= (installation.cores else 1)
  }
}

// Whether no license lies spare that has rights to an uncovered installation, whoever owns it.
pub spec fn uses_spares(estate: Estate, grants: [Grant]) -> Bool {
  every at, installation in estate.installations {
    is_covered(estate, grants, at) or every position, entitlement in estate.entitlements {
      if has_rights(entitlement, installation) { licenses_spare(estate, grants, position) <= 0 }
    }
  }
}

// Whether a spare license could take the place of one in the grant, and is the subsidiary's own or
// is cheaper to borrow.
pub spec fn has_better_substitute(estate: Estate, grants: [Grant], grant: Grant) -> Bool {
  first = grant.installations.first() else return false
  installation = estate.installations.get(first) else return false
  held = estate.entitlements.get(grant.entitlement) else return false
  any position, entitlement in estate.entitlements {
    (entitlement.owner == installation.subsidiary or entitlement.price.units < held.price.units)
      and licenses_spare(estate, grants, position) > 0
      and is_within_rights(estate, Grant { ..grant, entitlement: position })
  }
}

// Whether the installation's subsidiary has that many licenses spare in an entitlement for it.
pub spec fn has_own_spares(
  estate: Estate,
  grants: [Grant],
  installation: Installation,
  licenses: Int,
) -> Bool {
  any position, entitlement in estate.entitlements {
    entitlement.owner == installation.subsidiary
      and has_rights(entitlement, installation)
      and licenses_spare(estate, grants, position) >= licenses
  }
}

// Whether a better spare would replace a borrowed license, or the borrower's would between them.
// Installations on one device can share a spare, but those on several may need one each.
pub spec fn is_needless(estate: Estate, grants: [Grant], loan: Grant) -> Bool {
  if not is_within_rights(estate, loan) { return false }

  all = estate.installations
  members = loan.installations
  first = all[members[0]]
  enough = if every at in members { all[at].device == first.device } { 1 } else { members.size }
  has_better_substitute(estate, grants, loan)
    or every at in members { has_own_spares(estate, grants, all[at], enough) }
}

pub spec fn borrows_only_at_need(estate: Estate, grants: [Grant]) -> Bool {
  every grant in grants {
    if is_free_loan(estate, grant) { not is_needless(estate, grants, grant) }
  }
}

// Some licenses that are spare in one entitlement.
data Spare { entitlement: Size, licenses: Int }

// The spare licenses, by product.
type Spares = Map<Text, List<Spare>>

spec fn are_spares_of(estate: Estate, grants: [Grant], spares: Spares) -> Bool {
  (every _, listed in spares {
    every spare in listed {
      spare.entitlement < estate.entitlements.size
        and spare.licenses == licenses_spare(estate, grants, spare.entitlement)
        and spare.licenses > 0
    }
  })
    and every at, entitlement in estate.entitlements {
      if licenses_spare(estate, grants, at) > 0 {
        spares.get(entitlement.product) is some(listed)
          and any spare in listed { spare.entitlement == at }
      }
    }
}

fn find_spares(estate: Estate, grants: [Grant]) -> Spares {
  claim are_spares_of(estate, grants, result)

  used = count_used(estate, grants)
  var spares = Spares()
  for at, entitlement in estate.entitlements {
    licenses = entitlement.count - used[at]
    if licenses > 0 {
      spares.get_or_insert(entitlement.product, []).push(Spare { entitlement: at, licenses })
    }
  }

  spares
}

fn check_spares(estate: Estate, grants: [Grant]) -> Bool {
  claim result == uses_spares(estate, grants)

  behind = count_behind(estate, grants)
  spares = find_spares(estate, grants)
  for at, installation in estate.installations {
    if behind[at] >= installation.required() { continue }
    listed = spares.get(installation.product) else continue
    if listed.any(spare => allows(estate.entitlements[spare.entitlement], installation)) {
      return false
    }
  }

  true
}

fn check_needs(estate: Estate, grants: [Grant]) -> Bool {
  claim result == is_within_needs(estate, grants)

  behind = count_behind(estate, grants)
  for at, installation in estate.installations {
    if behind[at] > installation.required() { return false }
  }

  true
}

fn check_borrowing(estate: Estate, grants: [Grant]) -> Bool {
  proved require are_within_rights(estate, grants)
  claim result == borrows_only_at_need(estate, grants)

  spares = find_spares(estate, grants)
  for grant in grants {
    if check_locked(estate, grant) { continue }
    borrower = estate.installations[grant.installations[0]].subsidiary
    if borrower == estate.entitlements[grant.entitlement].owner { continue }
    if can_replace(estate, grants, spares, grant) { return false }
  }

  true
}

fn can_replace(estate: Estate, grants: [Grant], spares: Spares, loan: Grant) -> Bool {
  proved require are_spares_of(estate, grants, spares), is_within_rights(estate, loan)
  claim result == is_needless(estate, grants, loan)

  all = estate.installations
  members = loan.installations
  is_one_device = members.all(at => all[at].device == all[members[0]].device)
  enough = if is_one_device { 1 } else { members.size }
  check_substitute(estate, grants, spares, loan)
    or members.all(at => check_own_spares(estate, grants, spares, all[at], enough))
}

fn check_substitute(estate: Estate, grants: [Grant], spares: Spares, loan: Grant) -> Bool {
  proved require are_spares_of(estate, grants, spares), is_within_rights(estate, loan)
  claim result == has_better_substitute(estate, grants, loan)

  first = estate.installations[loan.installations[0]]
  held = estate.entitlements[loan.entitlement]
  listed = spares.get(first.product) else return false
  listed.any(spare => {
    entitlement = estate.entitlements[spare.entitlement]
    (entitlement.owner == first.subsidiary or entitlement.price.units < held.price.units)
      and check_rights(estate, Grant { ..copy loan, entitlement: spare.entitlement })
  })
}

fn check_own_spares(
  estate: Estate,
  grants: [Grant],
  spares: Spares,
  installation: Installation,
  licenses: Int,
) -> Bool {
  proved require are_spares_of(estate, grants, spares), licenses >= 1
  claim result == has_own_spares(estate, grants, installation, licenses)

  listed = spares.get(installation.product) else return false
  listed.any(spare => {
    entitlement = estate.entitlements[spare.entitlement]
    entitlement.owner == installation.subsidiary
      and spare.licenses >= licenses
      and allows(entitlement, installation)
  })
}
