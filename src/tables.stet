// Lays out a report for people to read.

import unicode { Align }
import ./coverage { Outcome, Report }
import ./holdings { Change, Idle }

pub fn format(report: Report) -> Text {
  covered = report.installations.count(outcome => outcome.is_covered)
  all = report.installations.size.with_noun("installation", "installations")
  summary = "{title(report)}Covered: {covered.with_commas()} of {all}\n"
  var sections: List<Text> = [
    summary,
    installations(report),
    entitlements(report),
    charges(report),
    shortfall(report),
  ]
  if report.changes is some(listed) { sections.push(changes(listed)) }
  if report.idle is some(listed) { sections.push(idle(listed)) }
  sections.join("\n")
}

// It's laid out as a table, so that a name's control characters are replaced as they are below.
fn title(report: Report) -> Text {
  name = report.subsidiary else return ""
  unicode.format_table([row(["Statement for {name}"])], [])
}

fn installations(report: Report) -> Text {
  rows = report.installations.map(outcome => row([outcome.id, status(outcome), backing(outcome)]))
  section("Installations", ["installation", "status", "licenses"], [], rows)
}

fn status(outcome: Outcome) -> Text {
  if outcome.is_covered { "covered" } else { "short by {outcome.missing}" }
}

fn backing(outcome: Outcome) -> Text {
  outcome.backing.map(from => "{from.licenses} of {from.entitlement} (#{from.grant})").join(", ")
}

fn entitlements(report: Report) -> Text {
  rows = report.entitlements.map(usage => {
    row([usage.id, "{usage.count}", "{usage.used}", "{usage.spare}"])
  })

  titles: [Str] = ["entitlement", "count", "used", "spare"]
  section("Entitlements", titles, [:left, :right, :right, :right], rows)
}

fn charges(report: Report) -> Text {
  rows = report.charges.map(charge => {
    amount = charge.amount.text().with_commas()
    row([charge.borrower, charge.lender, charge.entitlement, "{charge.licenses}", amount])
  })

  titles: [Str] = ["borrower", "lender", "entitlement", "licenses", "amount"]
  section("Charges", titles, [:left, :left, :left, :right, :right], rows)
}

fn shortfall(report: Report) -> Text {
  rows = report.shortfall.map(line => {
    licenses = "{line.licenses}"
    row([line.subsidiary, line.product, line.version, line.territory, line.metric.name, licenses])
  })

  titles: [Str] = ["subsidiary", "product", "version", "territory", "metric", "to buy"]
  section("Shortfall", titles, [:left, :left, :left, :left, :left, :right], rows)
}

fn changes(listed: [Change]) -> Text {
  rows = listed.map(change => {
    sign = if change.licenses > 0 { "+" } else { "" }
    row([change.entitlement, change.subsidiary, change.holder, "{sign}{change.licenses}"])
  })

  titles: [Str] = ["entitlement", "subsidiary", "holder", "licenses"]
  section("Changes", titles, [:left, :left, :left, :right], rows)
}

fn idle(listed: [Idle]) -> Text {
  rows = listed.map(line => {
    free_on = line.free_on.map(date => "{date}") else "after 9999"
    row([line.entitlement, line.subsidiary, line.holder, "{line.licenses}", free_on])
  })

  titles: [Str] = ["entitlement", "subsidiary", "holder", "licenses", "free on"]
  section("Idle", titles, [:left, :left, :left, :right, :left], rows)
}

fn section(heading: Str, titles: [Str], alignments: [Align], take rows: List<List<Text>>) -> Text {
  if rows.is_empty() { return "{heading}: none\n" }

  rows.insert(0, row(titles))
  "{heading}\n{unicode.format_table(rows, alignments)}"
}

fn row(cells: [Str]) -> List<Text> { cells.map(cell => copy cell) }
