// The library's entry point: `cover` assigns an estate's licenses and reports the result.

import json { Json }
import ./assignment
import ./charges { Charge }
import ./cuts
import ./estate { Entitlement, Estate, Holding, Problem }
import ./holdings { Change, Idle }
import ./rules { Grant }
import ./shortfall { Purchase }

// Licenses that stand behind an installation. Installations that share them have the same `grant`.
pub data Backing { entitlement: Text, owner: Text, licenses: Int, grant: Size }

pub data Outcome { id: Text, is_covered: Bool, missing: Int, backing: List<Backing> }

pub data Usage { id: Text, count: Int, used: Int, spare: Int }

// The installations and the entitlements are in the estate's order. The last three lists are there
// only if the estate has a date.
pub data Report {
  subsidiary: Text? = none,  // Whose statement this is. The whole company's report has none.
  installations: List<Outcome>,
  entitlements: List<Usage>,
  charges: List<Charge>,
  shortfall: List<Purchase>,
  holdings: List<Holding>? = none,
  changes: List<Change>? = none,
  idle: List<Idle>? = none,
}

pub Report is Json

// Fails with an `estate.Problem` if the estate contradicts itself, or its totals are too large.
pub fn cover(estate: Estate) -> Report {
  claim if estate.is_consistent() { succeeds or fails Problem.charge_too_large(_) } else { fails }
  claim if succeeds { is_true_to(estate, assignment.assign(estate), result) }
  claim if succeeds { stands_up_to_audit(estate, result.installations) }
  claim if succeeds { keeps_locks(estate, result) }

  grants = assignment.assign(estate)
  installations = list_outcomes(estate, grants)
  report = Report {
    entitlements: list_usage(estate, grants),
    charges: charges.list(estate, grants),
    shortfall: shortfall.list(estate, installations.map(outcome => outcome.missing)),
    installations,
  }

  date = estate.date else return report
  held = holdings.list(estate, date, grants)
  Report {
    ..report,
    changes: holdings.list_changes(estate.holdings, held),
    idle: holdings.list_idle(estate, date, grants),
    holdings: held,
  }
}

// Whether the report says what these grants cover, use and cost.
pub spec fn is_true_to(estate: Estate, grants: [Grant], report: Report) -> Bool {
  report.subsidiary is none
    and are_outcomes_of(estate, grants, report.installations)
    and is_usage_of(estate, grants, report.entitlements)
    and charges.are_exact(estate, grants, report.charges)
    and charges.are_itemized(estate, grants, report.charges)
    and shortfall.is_shortfall_of(
      estate.installations,
      report.installations.map(outcome => outcome.missing),
      report.shortfall,
    )
    and if estate.date is some(date) {
      report.holdings is some(listed) and holdings.are_holdings_of(estate, date, grants, listed)
    } else {
      report.holdings is none and report.changes is none and report.idle is none
    }
}

// Whether a vendor who has only the estate and the report would be satisfied. Unless its count was
// cut, each locked holding is there again, with its holder, its date and all of its licenses.
pub spec fn keeps_locks(estate: Estate, report: Report) -> Bool {
  every holding in estate.holdings {
    every entitlement in estate.entitlements {
      if rules.is_locked_holding(estate, entitlement, holding) and cuts.is_uncut(estate, holding) {
        report.holdings is some(listed)
          and holdings.licenses_under(listed, holdings.key_of(holding)) >= holding.licenses
      }
    }
  }
}

pub spec fn are_outcomes_of(estate: Estate, grants: [Grant], outcomes: [Outcome]) -> Bool {
  outcomes.size == estate.installations.size and every at, outcome in outcomes {
    outcome.id == estate.installations[at].id
      and outcome.is_covered == rules.is_covered(estate, grants, at)
      and outcome.missing
        == max((estate.installations[at].cores else 1) - rules.licenses_behind(grants, at), 0)
      and is_backing_of(estate, grants, at, outcome.backing)
  }
}

// Whether the list has each grant that stands behind the installation, once, and nothing else.
pub spec fn is_backing_of(estate: Estate, grants: [Grant], at: Int, listed: [Backing]) -> Bool {
  (every backing in listed {
    grants.get(backing.grant - 1) is some(grant)
      and grant.installations.has(at)
      and backing.licenses == grant.licenses
      and estate.entitlements.get(grant.entitlement) is some(entitlement)
      and backing.entitlement == entitlement.id
      and backing.owner == entitlement.owner
  })
    and (every place in 1..listed.size { listed[place - 1].grant < listed[place].grant })
    and listed.sum(backing => backing.licenses) == rules.licenses_behind(grants, at)
}

// Whether an auditor who has only the estate and the report would be satisfied. Each license that's
// listed was bought with rights to its installation, and with what's missing they're just enough.
pub spec fn stands_up_to_audit(estate: Estate, outcomes: [Outcome]) -> Bool {
  outcomes.size == estate.installations.size and every at, outcome in outcomes {
    installation = estate.installations[at]
    outcome.backing.sum(backing => backing.licenses) + outcome.missing
        == (installation.cores else 1)
      and every backing in outcome.backing {
        backing.licenses >= 1 and any entitlement in estate.entitlements {
          entitlement.id == backing.entitlement and rules.has_rights(entitlement, installation)
        }
      }
  }
}

pub spec fn is_usage_of(estate: Estate, grants: [Grant], usages: [Usage]) -> Bool {
  usages.size == estate.entitlements.size and every at, usage in usages {
    usage.id == estate.entitlements[at].id
      and usage.count == estate.entitlements[at].count
      and usage.used == rules.licenses_used(grants, at)
      and usage.used + usage.spare == usage.count
  }
}

fn list_outcomes(estate: Estate, grants: [Grant]) -> List<Outcome> {
  claim are_outcomes_of(estate, grants, result)

  behind = rules.count_behind(estate, grants)
  backings = list_backings(estate, grants)
  List.filled_by(estate.installations.size, at => {
    installation = estate.installations[at]
    missing = max(installation.required() - behind[at], 0)
    Outcome { id: installation.id, is_covered: missing == 0, missing, backing: backings[at] }
  })
}

fn list_backings(estate: Estate, grants: [Grant]) -> List<List<Backing>> {
  claim result.size == estate.installations.size
  claim every at, listed in result { is_backing_of(estate, grants, at, listed) }

  var backings = List.filled(estate.installations.size, List<Backing>())
  for number, grant in grants {
    invariant every at, listed in backings { is_backing_of(estate, grants[..number], at, listed) }

    Entitlement { id, owner, .. } = estate.entitlements[grant.entitlement]
    members = Set.of(grant.installations).keys()
    for done, at in members {
      invariant every other, listed in backings {
        is_done = members[..done].has(other)
        is_backing_of(estate, grants[..if is_done { number + 1 } else { number }], other, listed)
      }

      backings[at].push(Backing {
        entitlement: id,
        owner,
        licenses: grant.licenses,
        grant: number + 1,
      })
    }
  }

  backings
}

fn list_usage(estate: Estate, grants: [Grant]) -> List<Usage> {
  claim is_usage_of(estate, grants, result)

  used = rules.count_used(estate, grants)
  List.filled_by(estate.entitlements.size, at => {
    Entitlement { id, count, .. } = estate.entitlements[at]
    Usage { id, count, used: used[at], spare: count - used[at] }
  })
}
