// The rules against waste. An assignment that broke one would have somebody buy a license, or pay
// for a loan, that they didn't need.

part of rules

pub spec fn licenses_spare(estate: Estate, grants: [Grant], position: Int) -> Int {
  entitlement = estate.entitlements.get(position) else return 0
  entitlement.count - licenses_used(grants, position)
}

// Whether no installation has more licenses behind it than it requires.
pub spec fn is_within_needs(estate: Estate, grants: [Grant]) -> Bool {
  every at, installation in estate.installations {
    licenses_behind(grants, at) <= (installation.cores else 1)
  }
}

// Whether no license lies spare that has rights to an uncovered installation, whoever owns it.
pub spec fn uses_spares(estate: Estate, grants: [Grant]) -> Bool {
  every at, installation in estate.installations {
    is_covered(estate, grants, at) or every position, entitlement in estate.entitlements {
      if has_rights(entitlement, installation) { licenses_spare(estate, grants, position) <= 0 }
    }
  }
}

// Some licenses that are spare in one entitlement.
data Spare { entitlement: Size, licenses: Int }

// The spare licenses, by product.
type Spares = Map<Text, List<Spare>>

spec fn are_spares_of(estate: Estate, grants: [Grant], spares: Spares) -> Bool {
  (every _, listed in spares {
    every spare in listed {
      spare.entitlement < estate.entitlements.size
        and spare.licenses == licenses_spare(estate, grants, spare.entitlement)
        and spare.licenses > 0
    }
  })
    and every at, entitlement in estate.entitlements {
      if licenses_spare(estate, grants, at) > 0 {
        spares.get(entitlement.product) is some(listed)
          and any spare in listed { spare.entitlement == at }
      }
    }
}

fn find_spares(estate: Estate, grants: [Grant]) -> Spares {
  claim are_spares_of(estate, grants, result)

  used = count_used(estate, grants)
  var spares = Spares()
  for at, entitlement in estate.entitlements {
    licenses = entitlement.count - used[at]
    if licenses > 0 {
      spares.get_or_insert(entitlement.product, []).push(Spare { entitlement: at, licenses })
    }
  }

  spares
}

fn check_spares(estate: Estate, grants: [Grant]) -> Bool {
  claim result == uses_spares(estate, grants)

  behind = count_behind(estate, grants)
  spares = find_spares(estate, grants)
  for at, installation in estate.installations {
    if behind[at] >= installation.required() { continue }
    listed = spares.get(installation.product) else continue
    if listed.any(spare => allows(estate.entitlements[spare.entitlement], installation)) {
      return false
    }
  }

  true
}

fn check_needs(estate: Estate, grants: [Grant]) -> Bool {
  claim result == is_within_needs(estate, grants)

  behind = count_behind(estate, grants)
  for at, installation in estate.installations {
    if behind[at] > installation.required() { return false }
  }

  true
}
