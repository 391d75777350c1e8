// Narrows the company's report to what one subsidiary may see.

import ./coverage { Report }
import ./estate { Estate, Installation }
import ./rules { Grant }

pub data UnknownSubsidiary { name: Text }

pub UnknownSubsidiary is Shown {
  fn text(self) -> Text { "the estate has no subsidiary \"{@name}\"" }
}

// Returns the subsidiary's lines of a report that `coverage.cover` made of this estate.
pub fn narrow(estate: Estate, report: Report, name: Str) -> Report fails UnknownSubsidiary {
  // Only the estate says whose an installation is, so another's report could give away its lines.
  require is_whole_report_on(estate, report)
  claim succeeds == is_named_in(estate, name)
  claim if succeeds { is_statement_of(estate, report, name, result) }

  if not has_subsidiary(estate, name) { fail UnknownSubsidiary { name } }

  Report {
    subsidiary: name,
    installations: keep(report.installations, at => estate.installations[at].subsidiary == name),
    entitlements: keep(report.entitlements, at => estate.entitlements[at].owner == name),
    charges: report.charges.filter(charge => charge.borrower == name or charge.lender == name),
    shortfall: report.shortfall.filter(line => line.subsidiary == name),
    holdings: report.holdings.map(lines => lines.filter(line => line.subsidiary == name)),
    changes: report.changes.map(lines => lines.filter(line => line.subsidiary == name)),
    idle: report.idle.map(lines => lines.filter(line => line.subsidiary == name)),
  }
}

pub spec fn is_named_in(estate: Estate, name: Str) -> Bool {
  (any entitlement in estate.entitlements { entitlement.owner == name })
    or (any installation in estate.installations { installation.subsidiary == name })
    or any holding in estate.holdings { holding.subsidiary == name }
}

// Whether the statement has just the subsidiary's lines of the whole report, in the same order.
pub spec fn is_statement_of(estate: Estate, whole: Report, name: Str, statement: Report) -> Bool {
  require whole.installations.size == estate.installations.size
  require whole.entitlements.size == estate.entitlements.size

  statement.subsidiary == name
    and statement.installations
      == range_list(0, estate.installations.size)
        .filter(at => estate.installations[at].subsidiary == name)
        .map(at => whole.installations[at])
    and statement.entitlements
      == range_list(0, estate.entitlements.size)
        .filter(at => estate.entitlements[at].owner == name)
        .map(at => whole.entitlements[at])
    and statement.charges == whole.charges.filter(it => it.borrower == name or it.lender == name)
    and statement.shortfall == whole.shortfall.filter(it => it.subsidiary == name)
    and statement.holdings == whole.holdings.map(all => all.filter(it => it.subsidiary == name))
    and statement.changes == whole.changes.map(all => all.filter(it => it.subsidiary == name))
    and statement.idle == whole.idle.map(all => all.filter(it => it.subsidiary == name))
}

// No id in a statement, even in its shortfall, is that of another subsidiary's installation.
pub proof fn hides_others(
  estate: Estate,
  grants: [Grant],
  whole: Report,
  statement: Report,
  name: Text,
  other: Installation,
) {
  require estate.is_consistent(), coverage.is_true_to(estate, grants, whole)
  require is_statement_of(estate, whole, name, statement)
  require estate.installations.has(other), other.subsidiary != name
  claim every outcome in statement.installations { outcome.id != other.id }
  claim every line in statement.shortfall { not line.installations.has(other.id) }
}

// Any report that `coverage.cover` returns can be narrowed.
pub proof fn fits_its_estate(estate: Estate, grants: [Grant], whole: Report) {
  require coverage.is_true_to(estate, grants, whole)
  claim is_whole_report_on(estate, whole)
}

// Whether the report has a line for each of the estate's records, in the same order.
pub fn is_whole_report_on(estate: Estate, report: Report) -> Bool {
  report.subsidiary is none
    and report.installations.size == estate.installations.size
    and report.entitlements.size == estate.entitlements.size
    and (every at, outcome in report.installations { outcome.id == estate.installations[at].id })
    and every at, usage in report.entitlements { usage.id == estate.entitlements[at].id }
}

fn has_subsidiary(estate: Estate, name: Str) -> Bool {
  estate.entitlements.any(entitlement => entitlement.owner == name)
    or estate.installations.any(installation => installation.subsidiary == name)
    or estate.holdings.any(holding => holding.subsidiary == name)
}

fn keep<T: Copy>(lines: [T], is_kept_at: pure fn(Int) -> Bool) -> List<T> {
  claim identical(result, range_list(0, lines.size).filter(is_kept_at).map(at => lines[at]))

  var kept = List<T>()
  for done, line in lines {
    if is_kept_at(done) { kept.push(line) }
  }

  kept
}
