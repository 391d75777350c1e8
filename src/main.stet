// The command, which reads an estate as JSON and prints the library's report on it.

import cli
import io
import json { Json, RawJson }
import system
import ./coverage
import ./estate { Estate, Holding, Problem }
import ./statements
import ./tables

// Assigns software licenses to installations, and reports the charges and the shortfall.
data Options {
  estate: cli.FileOrDash,  // the entitlements and installations as JSON, or - for standard input
  as_json: Bool,           // print the report as JSON
  previous: cli.File?,     // an earlier JSON report to take the holdings from
  subsidiary: Text?,       // print only this subsidiary's statement
}

Options is cli.Cli {
  estate as "ESTATE",
  as_json as "--json",
  previous as "--previous REPORT",
  subsidiary as "--subsidiary NAME"
}

// All that's read of an earlier report.
data Previous { holdings: List<Holding>? = none, subsidiary: Text? = none }

Previous is Json

// An estate and a report both list entitlements and holdings, but only a report has a shortfall.
// This goes by the names alone, so that an estate is known for one whatever its fields hold.
fn is_estate(file: [u8]) -> Bool {
  whole = json.decode<RawJson>(file) catch _ { return false }
  var members = json.Parts.of(whole.text()), names = List<Text>()
  while members.next_member() is some((name, _)) { names.push(name) }

  // No estate can repeat a field.
  names.count(name => name == "entitlements") == 1 and not names.has("shortfall")
}

type PreviousProblem = unreadable(json.Error) | estate | undated | statement | given_both_ways

PreviousProblem is Shown {
  fn text(self) -> Text {
    match self {
      :unreadable(reason) => "in the earlier report, {reason}"
      :estate => "--previous was given an estate, but a report is needed"
      :undated => "the earlier report has no holdings, since it was made without a date"
      :statement => "the earlier report is one subsidiary's statement, without the others' holdings"
      :given_both_ways => "holdings are given both in the estate and by --previous"
    }
  }
}

fn read_holdings(estate: Estate, previous: [u8]) -> List<Holding> {
  if estate.date is none { fail Problem.holdings_without_date }
  if not estate.holdings.is_empty() { fail PreviousProblem.given_both_ways }

  // An estate's holdings are those from before its run, so they lack the locks that the run began.
  if is_estate(previous) { fail PreviousProblem.estate }

  report = json.decode<Previous>(previous) catch e { fail PreviousProblem.unreadable(e) }

  // Carrying on from a statement would move the other subsidiaries' locked licenses.
  if report.subsidiary is not none { fail PreviousProblem.statement }
  take report.holdings else fail PreviousProblem.undated
}

fn report_on(input: [u8], as_json: Bool, previous: [u8]? = none, subsidiary: Str? = none) -> Text {
  // A misspelled field is refused, since skipping one such as `cores` would hide a shortfall.
  var estate = json.decode_strict<Estate>(input)
  if previous is some(earlier) { estate.holdings = read_holdings(estate, earlier) }

  var report = coverage.cover(estate)
  if subsidiary is some(name) { report = statements.narrow(estate, report, name) }

  if as_json { "{json.encode(report)}\n" } else { tables.format(report) }
}

fn stop(exit_code: u8, message: Str) -> u8 {
  io.report(exit_code, "coverage: {system.unquoted_line(message)}")
}

fn main() -> u8 {
  options = cli.read<Options>("coverage") catch e { return cli.report(e) }
  input = io.reader_or_stdin(options.estate.path()).read_all() catch e { return stop(2, "{e}") }
  var previous: List<u8>? = none
  if options.previous is some(file) {
    previous = io.read(file.path()) catch e { return stop(2, "{e}") }
  }

  output = report_on(input, options.as_json, previous, options.subsidiary) catch e {
    return stop(1, "{e}")
  }

  io.with_stdout(add => add(output)) catch e { return stop(3, "the report is incomplete: {e}") }

  0
}
