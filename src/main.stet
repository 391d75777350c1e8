// The command, which reads an estate as JSON and prints the library's report on it.

import cli
import io
import json
import system
import ./coverage
import ./estate { Estate }
import ./tables

// Assigns software licenses to installations, and reports the charges and the shortfall.
data Options {
  estate: cli.FileOrDash,  // the entitlements and installations as JSON, or - for standard input
  as_json: Bool,           // print the report as JSON
}

Options is cli.Cli { estate as "ESTATE", as_json as "--json" }

fn report_on(input: [u8], as_json: Bool) -> Text {
  // A misspelled field is refused, since skipping one such as `cores` would hide a shortfall.
  report = coverage.cover(json.decode_strict<Estate>(input))
  if as_json { "{json.encode(report)}\n" } else { tables.format(report) }
}

fn stop(exit_code: u8, message: Str) -> u8 {
  io.report(exit_code, "coverage: {system.unquoted_line(message)}")
}

fn main() -> u8 {
  options = cli.read<Options>("coverage") catch e { return cli.report(e) }
  input = io.reader_or_stdin(options.estate.path()).read_all() catch e { return stop(2, "{e}") }
  output = report_on(input, options.as_json) catch e { return stop(1, "{e}") }
  io.with_stdout(add => add(output)) catch e { return stop(3, "the report is incomplete: {e}") }

  0
}
