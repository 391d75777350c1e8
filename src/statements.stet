// Narrows the company's report to what one subsidiary may see.

import ./coverage { Report }
import ./estate { Estate }

pub data UnknownSubsidiary { name: Text }

pub UnknownSubsidiary is Shown {
  fn text(self) -> Text { "the estate has no subsidiary \"{@name}\"" }
}

// Returns the subsidiary's lines of a report that `coverage.cover` made of this estate.
pub fn narrow(estate: Estate, report: Report, name: Str) -> Report fails UnknownSubsidiary {
  // Only the estate says whose an installation is, so another's report could give away its lines.
  require is_whole_report_on(estate, report)

  if not has_subsidiary(estate, name) { fail UnknownSubsidiary { name } }

  Report {
    subsidiary: name,
    installations: keep(report.installations, at => estate.installations[at].subsidiary == name),
    entitlements: keep(report.entitlements, at => estate.entitlements[at].owner == name),
    charges: report.charges.filter(charge => charge.borrower == name or charge.lender == name),
    shortfall: report.shortfall.filter(line => line.subsidiary == name),
    holdings: report.holdings.map(lines => lines.filter(line => line.subsidiary == name)),
    changes: report.changes.map(lines => lines.filter(line => line.subsidiary == name)),
    idle: report.idle.map(lines => lines.filter(line => line.subsidiary == name)),
  }
}

// Whether the report has a line for each of the estate's records, in the same order.
pub fn is_whole_report_on(estate: Estate, report: Report) -> Bool {
  report.subsidiary is none
    and report.installations.size == estate.installations.size
    and report.entitlements.size == estate.entitlements.size
    and (every at, outcome in report.installations { outcome.id == estate.installations[at].id })
    and every at, usage in report.entitlements { usage.id == estate.entitlements[at].id }
}

fn has_subsidiary(estate: Estate, name: Str) -> Bool {
  estate.entitlements.any(entitlement => entitlement.owner == name)
    or estate.installations.any(installation => installation.subsidiary == name)
    or estate.holdings.any(holding => holding.subsidiary == name)
}

fn keep<T: Copy>(lines: [T], is_kept_at: fn(Int) -> Bool) -> List<T> {
  var kept = List<T>()
  for at, line in lines {
    if is_kept_at(at) { kept.push(line) }
  }

  kept
}
