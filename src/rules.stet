// The rules that every assignment of licenses has to obey, and the audit that decides whether one
// does. Nothing here knows how an assignment is found.

part harms, locks, waste

import ./estate { Entitlement, Estate, Holding, Installation }

// Licenses from one entitlement, and the installations that they stand behind. Records are named by
// their positions in the estate's lists.
pub data Grant {
  entitlement: Size,
  licenses: Int,
  installations: List<Size>,
  holding: Size? = none,  // The holding that they've stayed in, unless they're newly assigned.
}

pub type Breach =
  | outside_rights
  | overused
  | unfair_loan
  | oversupplied
  | unused_spare
  | needless_loan

// Whether the entitlement's rights reach the installation, whoever owns it.
pub spec fn has_rights(entitlement: Entitlement, installation: Installation) -> Bool {
  entitlement.product == installation.product
    and (entitlement.version == installation.version
      or entitlement.downgrades.has(installation.version))
    and (if entitlement.territories is :only(listed) { listed.has(installation.territory) })
    and (entitlement.metric is :core) == (installation.cores is not none)
    and (if entitlement.metric is :user { installation.user is not none })
}

// Whether one license can cover both installations.
pub spec fn can_share(entitlement: Entitlement, a: Installation, b: Installation) -> Bool {
  same_person = a.user is not none and a.user == b.user
  a.subsidiary == b.subsidiary
    and if entitlement.metric is :user {
      same_person
    } else {
      a.device == b.device or (entitlement.second_device and same_person)
    }
}

// Whether a grant names real records, and stays within what its licenses allow.
pub spec fn is_within_rights(estate: Estate, grant: Grant) -> Bool {
  if grant.entitlement >= estate.entitlements.size { return false }
  if any at in grant.installations { at >= estate.installations.size } { return false }

  entitlement = estate.entitlements[grant.entitlement]
  all = estate.installations
  members = grant.installations
  grant.licenses >= 1
    and members.size >= 1
    and (every a in members { has_rights(entitlement, all[a]) })
    and (every a in members {
      every b in members { can_share(entitlement, all[a], all[b]) }
    })
    and (entitlement.metric is :user or every a in members {
      every b in members {
        every c in members {
          all[a].device == all[b].device
            or all[a].device == all[c].device
            or all[b].device == all[c].device
        }
      }
    })
}

pub spec fn licenses_used(grants: [Grant], entitlement: Int) -> Int {
  grants.sum(grant => if grant.entitlement == entitlement { grant.licenses } else { 0 })
}

pub spec fn licenses_behind(grants: [Grant], installation: Int) -> Int {
  grants.sum(grant => if grant.installations.has(installation) { grant.licenses } else { 0 })
}

// A workstation needs one license, and a server needs one for each of its cores.
pub spec fn is_covered(estate: Estate, grants: [Grant], installation: Int) -> Bool {
  0 <= installation < estate.installations.size
    and licenses_behind(grants, installation) >= (estate.installations[installation].cores else 1)
}

pub spec fn is_within_counts(estate: Estate, grants: [Grant]) -> Bool {
  every at, entitlement in estate.entitlements { licenses_used(grants, at) <= entitlement.count }
}

// Whether all of the owner's installations that the entitlement has rights to are covered.
pub spec fn is_free_to_lend(estate: Estate, grants: [Grant], position: Int) -> Bool {
  entitlement = estate.entitlements.get(position) else return false
  every at, own in estate.installations {
    if own.subsidiary == entitlement.owner and has_rights(entitlement, own) {
      is_covered(estate, grants, at)
    }
  }
}

pub spec fn lends_fairly(estate: Estate, grants: [Grant]) -> Bool {
  every grant in grants {
    if is_free_loan(estate, grant) { is_free_to_lend(estate, grants, grant.entitlement) }
  }
}

pub spec fn is_loan(estate: Estate, grant: Grant) -> Bool {
  estate.entitlements.get(grant.entitlement) is some(entitlement)
    and any at in grant.installations {
      estate.installations.get(at) is some(member) and member.subsidiary != entitlement.owner
    }
}

// A loan that its lender could recall, or its borrower give back.
pub spec fn is_free_loan(estate: Estate, grant: Grant) -> Bool {
  is_loan(estate, grant) and not is_locked(estate, grant)
}

pub spec fn are_within_rights(estate: Estate, grants: [Grant]) -> Bool {
  every grant in grants { is_within_rights(estate, grant) or is_idle(estate, grant) }
}

pub spec fn obeys_rules(estate: Estate, grants: [Grant]) -> Bool {
  are_within_rights(estate, grants)
    and is_within_counts(estate, grants)
    and lends_fairly(estate, grants)
    and is_within_needs(estate, grants)
    and uses_spares(estate, grants)
    and borrows_only_at_need(estate, grants)
}

// Whether every installation that was covered before still is.
pub spec fn keeps_covered(estate: Estate, before: [Grant], after: [Grant]) -> Bool {
  every at in 0..estate.installations.size {
    if is_covered(estate, before, at) { is_covered(estate, after, at) }
  }
}

// Whether the entitlement's licenses may be used for this installation.
pub fn allows(entitlement: Entitlement, installation: Installation) -> Bool {
  claim result == has_rights(entitlement, installation)

  fits_metric = match entitlement.metric {
    :user => installation.cores is none and installation.user is not none
    :device => installation.cores is none
    :core => installation.cores is not none
  }

  fits_territory = match entitlement.territories {
    :worldwide => true
    :only(listed) => listed.has(installation.territory)
  }

  version = installation.version
  fits_version = entitlement.version == version or entitlement.downgrades.has(version)
  entitlement.product == installation.product and fits_metric and fits_territory and fits_version
}

// Returns a rule that the grants break, or none if they obey them all.
pub fn audit(estate: Estate, grants: [Grant]) -> Breach? {
  claim (result is none) == obeys_rules(estate, grants)

  if not grants.all(grant => check_rights(estate, grant) or check_idle(estate, grant)) {
    return :outside_rights
  }

  used = count_used(estate, grants)
  for at, entitlement in estate.entitlements {
    if used[at] > entitlement.count { return :overused }
  }

  if not check_loans(estate, grants) { return :unfair_loan }
  if not check_needs(estate, grants) { return :oversupplied }
  if not check_spares(estate, grants) { return :unused_spare }
  if not check_borrowing(estate, grants) { return :needless_loan }
  none
}

pub fn check_kept(estate: Estate, before: [Grant], after: [Grant]) -> Bool {
  claim result == keeps_covered(estate, before, after)

  had = count_behind(estate, before)
  has = count_behind(estate, after)
  for at, installation in estate.installations {
    if has[at] < installation.required() <= had[at] { return false }
  }

  true
}

// How many licenses of each entitlement are in use.
pub fn count_used(estate: Estate, grants: [Grant]) -> List<Int> {
  claim result.size == estate.entitlements.size
  claim every at, used in result { used == licenses_used(grants, at) }

  var used = List.filled(estate.entitlements.size, 0)
  for grant in grants { used[grant.entitlement] += grant.licenses }

  used
}

// How many licenses stand behind each installation.
pub fn count_behind(estate: Estate, grants: [Grant]) -> List<Int> {
  claim result.size == estate.installations.size
  claim every at, behind in result { behind == licenses_behind(grants, at) }

  var behind = List.filled(estate.installations.size, 0)
  for done, grant in grants {
    invariant every at, count in behind { count == licenses_behind(grants[..done], at) }

    // A grant that names an installation twice still counts once.
    for at in Set.of(grant.installations) { behind[at] += grant.licenses }
  }

  behind
}

// Whether a grant names real records, and its licenses may cover all of its installations at once.
pub fn check_rights(estate: Estate, grant: Grant) -> Bool {
  claim result == is_within_rights(estate, grant)

  all = estate.installations
  members = grant.installations
  entitlement = estate.entitlements.get(grant.entitlement) else return false
  if grant.licenses < 1 or members.is_empty() or members.any(at => at >= all.size) { return false }
  if not members.all(at => allows(entitlement, all[at])) { return false }

  first = all[members[0]]
  if members.any(at => all[at].subsidiary != first.subsidiary) { return false }

  is_one_person = first.user is not none and members.all(at => all[at].user == first.user)
  if entitlement.metric is :user { return is_one_person }

  other = members.first_where(at => all[at].device != first.device) else return true
  entitlement.second_device
    and is_one_person
    and members.all(at => all[at].device == first.device or all[at].device == all[other].device)
}

fn check_loans(estate: Estate, grants: [Grant]) -> Bool {
  proved require are_within_rights(estate, grants)
  claim result == lends_fairly(estate, grants)

  uncovered = find_uncovered(estate, grants)
  var cleared = Set<Int>()
  for done, grant in grants {
    invariant every at in cleared { is_free_to_lend(estate, grants, at) }
    invariant every earlier in grants[..done] {
      if is_free_loan(estate, earlier) { cleared.has(earlier.entitlement) }
    }

    if check_locked(estate, grant) { continue }
    entitlement = estate.entitlements[grant.entitlement]
    borrower = estate.installations[grant.installations[0]].subsidiary
    if borrower == entitlement.owner or cleared.has(grant.entitlement) { continue }

    if uncovered.get((entitlement.owner, entitlement.product)) is some(waiting) {
      if waiting.any(at => allows(entitlement, estate.installations[at])) { return false }
    }

    cleared.add(grant.entitlement)
  }

  true
}

// The uncovered installations, by subsidiary and product.
fn find_uncovered(estate: Estate, grants: [Grant]) -> Map<(Text, Text), List<Size>> {
  spec all = estate.installations
  claim every (subsidiary, _), listed in result {
    every at in listed {
      at < all.size and all[at].subsidiary == subsidiary and not is_covered(estate, grants, at)
    }
  }

  claim every at, own in all {
    is_covered(estate, grants, at)
      or (result.get((own.subsidiary, own.product)) is some(listed) and listed.has(at))
  }

  behind = count_behind(estate, grants)
  var uncovered = Map<(Text, Text), List<Size>>()
  for at, own in estate.installations {
    if behind[at] < own.required() {
      uncovered.get_or_insert((own.subsidiary, own.product), []).push(at)
    }
  }

  uncovered
}
