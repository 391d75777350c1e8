// Short ways to read a report or an assignment in tests.

import time { Date }
import ./assignment { assign }
import ./coverage { Report, cover }
import ./estate { Entitlement, Estate, Holding, Installation }
import ./samples { on_day }

pub fn holdings_of(report: Report) -> List<Holding> { report.holdings else panic("there's a date") }

pub fn count_covered(report: Report) -> Int { report.installations.count(it => it.is_covered) }

pub fn covered_in(report: Report) -> List<Text> {
  report.installations.filter(it => it.is_covered).map(it => it.id)
}

pub fn to_buy(report: Report) -> Int { report.shortfall.sum(line => line.licenses) }

pub fn changes_in(report: Report) -> List<Text> {
  changes = report.changes else panic("there's a date")
  changes.map(it => "{it.entitlement} {it.licenses} for {it.subsidiary}'s {it.holder}")
}

pub fn charges_in(report: Report) -> List<Text> {
  report.charges.map(it => "{it.borrower} owes {it.lender} {it.amount} for {it.entitlement}")
}

pub fn payments(report: Report) -> List<Text> {
  charges_in(report) + report.shortfall.map(it => "{it.subsidiary} buys {it.licenses}")
}

// Everything in a dated report that calls for action.
pub fn outline(report: Report) -> List<Text> {
  short = report.installations.filter(outcome => not outcome.is_covered)
  idle = report.idle else panic("there's a date")
  short.map(it => "{it.id} lacks {it.missing}")
    + payments(report)
    + changes_in(report)
    + idle.map(it => "{it.holder} idles {it.licenses} until {it.free_on else panic("it's soon")}")
}

// The estate's reports for two years, each carried on from the last.
pub fn run_monthly(given: Estate) -> List<Report> {
  var estate = given, reports = List<Report>()
  for month in 0..24 {
    estate.date = Date.parse("{2027 + month / 12}-{(month % 12 + 1).zero_pad(2)}-01")
    reports.push(cover(estate))
    estate.holdings = holdings_of(reports[month])
  }

  reports
}

// Each grant as "entitlement: installations". Licenses that have stayed name their holder too.
pub fn carried(estate: Estate) -> List<Text> {
  assign(estate).map(grant => {
    number = if grant.licenses == 1 { "" } else { " x{grant.licenses}" }
    holder = grant.holding.map(at => " at {estate.holdings[at].holder}") else ""
    ids = grant.installations.map(at => estate.installations[at].id).join(" ")
    "{estate.entitlements[grant.entitlement].id}{number}{holder}: {if ids == "" { "idle" } else { ids }}"
  })
}

// The same on the day that the locks of January end.
pub fn in_april(
  entitlements: List<Entitlement>,
  installations: List<Installation>,
  holdings: List<Holding>,
) -> List<Text> {
  carried(on_day("04-01", entitlements, installations, holdings))
}
