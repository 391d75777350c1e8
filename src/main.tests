// These tests run the real main on a simulated machine.

import time { Date }
import server/scenarios { CommandResult, run_command, write_file }
import ./estate { Entitlement, Name }
import ./samples { three_subsidiaries, with_idle_loan }
import ./worlds

const example: Str = embed "../examples/estate.json"
const example_report: Str = embed "../examples/report.txt"

fn with_tool(scene: fn()) {
  scenarios.run(main, autostart: false, files: [("estate.json", example)], scene)
}

test "the example is read from a file or from standard input" with scenarios {
  with_tool(() => {
    expect run_command("estate.json") == CommandResult { stdout: example_report }
    expect run_command("-", input: example) == CommandResult { stdout: example_report }
  })
}

test "--json prints all of the library's report" with scenarios {
  with_tool(() => {
    printed = json.decode_strict<coverage.Report>(run_command("estate.json --json").stdout)
    expect printed == coverage.cover(json.decode<Estate>(example))
  })
}

test "an empty estate has an empty report" with scenarios {
  with_tool(() => {
    expect run_command("-", input: `{"entitlements": [], "installations": []}`).stdout
      == "Covered: 0 of 0 installations\n\nInstallations: none\n\nEntitlements: none\n\n"
        + "Charges: none\n\nShortfall: none\n"
  })
}

test "a faulty estate is refused, with the reason and no report" with scenarios {
  (good, bad, reason) = each(
    (`"db-2"`, `"db-1"`, "two installations have the id db-1"),
    (`"cad-europe"`, `"cad-global"`, "two entitlements have the id cad-global"),
    (
      `"lea-laptop", "user": "lea"`,
      `"lea-desk"`,
      "installations cad-2 and cad-3 disagree on their device's territory, user or cores",
    ),
    (`"cores": 16`, `"cores": 9223372036854775807`, "the servers have too many cores to add up"),
    (`"count": 20`, `"count": -20`, `"entitlements[2].count": can't be negative`),
    (
      `"cores": 16`,
      `"core": 16`,
      `"installations[5]": line 24: core isn't allowed here. Did you mean cores?`,
    ),
    (`"orders"`, `"orders", "user": ""`, `"installations[5].user": can't be empty`),
    ("120.50", "90000000000000000", "the charge for entitlement db-berlin is too large to add up"),
  )

  with_tool(() => {
    expect run_command("-", input: example.replace(good, bad))
      == CommandResult { exit_code: 1, stderr: "coverage: {reason}\n" }
  })
}

test "a file that can't be read, or none at all, exits with 2" with scenarios {
  with_tool(() => {
    expect run_command("x")
      == CommandResult { exit_code: 2, stderr: "coverage: \"x\": no such file or folder\n" }
    expect run_command("").exit_code == 2
  })
}

// In the example every license is used, so two of its columns could be swapped unnoticed.
test "an entitlement's count, use and spares each have their own column" {
  tables = report_on(example.replace(`"count": 20`, `"count": 31`), as_json: false)
  expect tables.lines().has("db-berlin       31    24      7")
}

test "a name can't add lines to the tables, or send the terminal an escape" {
  tables = report_on(example.replace("Austin", `\u001b\nAustin`), as_json: false)
  expect not tables.has(0x1b) and tables.lines().size == example_report.lines().size
}

test "damaged input gives a report or a refusal, and never a panic" (position: u16, byte: u8) {
  var input = copy example.bytes
  input[Int(position) % input.size] = byte
  output = report_on(input, as_json: false) catch _ { return }
  expect output.starts_with("Covered: ")
}

// One license that's locked for 90 days, and one installation.
fn small_estate(date: Str?, device: Name, holdings: List<Holding> = []) -> Text {
  json.encode(Estate {
    entitlements: [samples.locking(samples.bought("e", "A", 1, :device))],
    installations: [samples.desktop(device, "A")],
    date: date.map(text => samples.day(text)),
    holdings,
  })
}

test "--previous carries on from a report, which ends with the new lists" with scenarios {
  with_tool(() => {
    january = small_estate("01-01", "old")
    expect run_command("-", input: january).stdout.ends_with(
      "Shortfall: none\n\nChanges\nentitlement  subsidiary  holder  licenses\n"
        + "e            A           old           +1\n\nIdle: none\n"
    )

    write_file("last.json", run_command("- --json", input: january).stdout)
    march = small_estate("03-31", "new")
    expect run_command("- --previous last.json", input: march).stdout.ends_with(
      "\nChanges: none\n\nIdle\nentitlement  subsidiary  holder  licenses  free on\n"
        + "e            A           old            1  2027-04-01\n"
    )

    line = `"entitlement":"e","subsidiary":"A","holder":"old","licenses":1`
    expect run_command("- --json --previous last.json", input: march).stdout.ends_with(
      `"holdings":[{`
        + line
        + `,"since":"2027-01-01"}],"changes":[],`
        + `"idle":[{`
        + line
        + `,"free_on":"2027-04-01"}]}`
        + "\n"
    )
  })
}

test "the table says so if a lock outlasts the calendar" with scenarios {
  last = Date.of(9999, 12, 31) else panic("that's a day")
  estate = Estate {
    entitlements: [Entitlement { ..samples.bought("e", "A", 1, :device), lock_days: 1 }],
    installations: [],
    date: last,
    holdings: [Holding { ..samples.held("e", "old"), since: last }],
  }

  with_tool(() => {
    result = run_on(estate, "")
    expect result.exit_code == 0
      and result.stdout.ends_with(
        "\nIdle\nentitlement  subsidiary  holder  licenses  free on\n"
          + "e            A           old            1  after 9999\n"
      )
  })
}

test "an empty list of holdings is the same as none, and needs no date" with scenarios {
  listed = small_estate(none, "pc")
  unlisted = listed.replace(`,"holdings":[]`, "")
  expect listed.contains("holdings") and not unlisted.contains("holdings")

  command = each("-", "- --json")
  with_tool(() => {
    expect run_command(command, input: listed)
      == CommandResult { stdout: run_command(command, input: unlisted).stdout }
  })
}

test "holdings that can't be carried on from are refused" with scenarios {
  january = small_estate("01-01", "pc")
  march = small_estate("03-31", "pc")
  undated = small_estate(none, "pc")
  holding = small_estate("03-31", "pc", [samples.held("e", "pc")])
  (earlier, estate, reason) = each(
    (january, undated, "an estate with holdings needs a date"),
    (march, january, "pc holds e since a day after the estate's date"),
    (january, holding, "holdings are given both in the estate and by --previous"),
    (undated, march, "the earlier report has no holdings, since it was made without a date"),
  )

  with_tool(() => {
    write_file("last.json", run_command("- --json", input: earlier).stdout)
    expect run_command("- --previous last.json", input: estate)
      == CommandResult { exit_code: 1, stderr: "coverage: {reason}\n" }
  })
}

test "an earlier report that isn't JSON is refused, and a missing one exits with 2" with scenarios {
  with_tool(() => {
    estate = small_estate("03-31", "pc")
    write_file("report.txt", example_report)
    refusal = run_command("- --previous report.txt", input: estate)
    expect refusal.exit_code == 1 and refusal.stderr.starts_with("coverage: in the earlier report")
    expect run_command("- --previous x", input: estate)
      == CommandResult { exit_code: 2, stderr: "coverage: \"x\": no such file or folder\n" }
  })
}

test "an estate's holdings need a real date, and can't begin after it" with scenarios {
  (good, bad, reason) = each(
    (`"date":"2027-02-01",`, "", "an estate with holdings needs a date"),
    ("2027-02-01", "2027-02-30", `"date": must be a date, such as 2026-01-02`),
    ("2027-01-01", "2027-02-02", "pc holds e since a day after the estate's date"),
  )

  estate = small_estate("02-01", "pc", [samples.held("e", "pc")])
  with_tool(() => {
    expect run_command("-", input: estate).exit_code == 0
    expect run_command("-", input: estate.replace(good, bad))
      == CommandResult { exit_code: 1, stderr: "coverage: {reason}\n" }
  })
}

fn run_on(estate: Estate, options: Str) -> CommandResult {
  run_command("- {options}", input: json.encode(estate))
}

test "--subsidiary prints one subsidiary's lines, with the whole report's numbers" with scenarios {
  expected = """
    Statement for B
    Covered: 2 of 2 installations

    Installations
    installation  status   licenses
    b1            covered  1 of b (#2)
    b2            covered  1 of a (#3)

    Entitlements
    entitlement  count  used  spare
    b                1     1      0

    Charges
    borrower  lender  entitlement  licenses  amount
    B         A       a                   1  100.00

    Shortfall: none

    """
  with_tool(() => {
    expect run_on(three_subsidiaries(), "--subsidiary B") == CommandResult { stdout: expected }
  })
}

test "a statement's JSON has its subsidiary, and the whole report's has none" with scenarios {
  expected = `{"subsidiary":"C","installations":[`
    + `{"id":"c1","is_covered":true,"missing":0,`
    + `"backing":[{"entitlement":"a","owner":"A","licenses":1,"grant":4}]},`
    + `{"id":"c2","is_covered":false,"missing":1,"backing":[]}],"entitlements":[],`
    + `"charges":[{"borrower":"C","lender":"A","entitlement":"a","licenses":1,"amount":100.00}],`
    + `"shortfall":[{"subsidiary":"C","product":"cad","version":"1","territory":"DE",`
    + `"metric":"device","licenses":1,"installations":["c2"]}]}`
  with_tool(() => {
    expect run_on(three_subsidiaries(), "--json --subsidiary C")
      == CommandResult { stdout: "{expected}\n" }
    expect run_on(three_subsidiaries(), "--json").stdout.starts_with(`{"installations":`)
  })
}

test "an unknown subsidiary is refused, and a missing name exits with 2" with scenarios {
  name = each("b", "D", "")
  with_tool(() => {
    expect run_on(three_subsidiaries(), "--subsidiary={name}") == CommandResult {
      exit_code: 1,
      stderr: "coverage: the estate has no subsidiary \"{name}\"\n",
    }

    expect run_on(three_subsidiaries(), "--subsidiary").exit_code == 2
  })
}

test "a subsidiary may be known only by a holding, even one from --previous" with scenarios {
  var estate = with_idle_loan()
  estate.holdings.push(samples.in_subsidiary("D", samples.held("gone", "d1")))
  expected = CommandResult {
    stdout: "Statement for D\nCovered: 0 of 0 installations\n\nInstallations: none\n\n"
      + "Entitlements: none\n\nCharges: none\n\nShortfall: none\n\n"
      + "Changes\nentitlement  subsidiary  holder  licenses\n"
      + "gone         D           d1            -1\n\nIdle: none\n",
  }

  with_tool(() => {
    expect run_on(estate, "--subsidiary D") == expected

    write_file("last.json", json.encode(Previous { holdings: estate.holdings }))
    expect run_on(Estate { ..estate, holdings: [] }, "--subsidiary D --previous last.json")
      == expected
  })
}

test "a fault in another subsidiary's records refuses a statement too" with scenarios {
  var estate = three_subsidiaries()
  estate.installations.push(estate.installations[3])
  with_tool(() => {
    expect run_on(estate, each("", "--subsidiary B", "--subsidiary D"))
      == CommandResult { exit_code: 1, stderr: "coverage: two installations have the id c1\n" }
  })
}

test "a name can't add lines to a statement's title, or send the terminal an escape" {
  input = example.replace("Austin", `\u001b\nAustin`)
  statement = report_on(input, as_json: false, subsidiary: "\u{1b}\nAustin")
  expect statement.starts_with("Statement for \u{fffd}\u{fffd}Austin\nCovered: 1 of 2 ")
}

// A's statement leaves out the loan that's locked to B's old device.
test "--previous refuses a statement, even for the same subsidiary" with scenarios {
  reason = "the earlier report is one subsidiary's statement, without the others' holdings"
  march = Estate { ..three_subsidiaries(), date: samples.day("03-01") }
  with_tool(() => {
    write_file("last.json", run_on(with_idle_loan(), "--json --subsidiary A").stdout)
    expect run_on(march, each("--previous last.json", "--previous last.json --subsidiary A"))
      == CommandResult { exit_code: 1, stderr: "coverage: {reason}\n" }
  })
}

const report_needed = "--previous was given an estate, but a report is needed"

test "--previous refuses last month's estate, which would break a lock" with scenarios {
  january = small_estate("01-01", "a", each([], [samples.held("e", "a")]))
  february = small_estate("02-01", "b")
  with_tool(() => {
    write_file("january.json", january)
    expect run_command("- --previous january.json", input: february)
      == CommandResult { exit_code: 1, stderr: "coverage: {report_needed}\n" }

    write_file("report.json", run_command("january.json --json").stdout)
    result = run_command("- --json --previous report.json", input: february)
    report = json.decode<coverage.Report>(result.stdout)
    expect result.exit_code == 0 and not report.installations[0].is_covered
    expect report.shortfall.map(line => (line.subsidiary, line.licenses)) == [("A", 1)]
    expect (report.idle else []).map(it => (it.holder, it.free_on)) == [("a", samples.day("04-01"))]
  })
}

test "--previous says that a report is needed, whatever is wrong with the estate" with scenarios {
  january = small_estate("01-01", "a", [samples.held("e", "a")])
  with_tool(() => {
    write_file(
      "january.json",
      each(small_estate(none, "a"), example, january.replace("since", "x")),
    )
    expect run_command("- --previous january.json", input: small_estate("02-01", "b"))
      == CommandResult { exit_code: 1, stderr: "coverage: {report_needed}\n" }
  })
}

// Only the whole report says where every locked license is, so any other file could break a lock.
test "of the files that a month's run reads or prints, only its JSON report is carried on from" (
  seed: u32,
) {
  dated = worlds.dated(seed, worlds.mixed(seed, 6))
  empty = Estate { ..dated, entitlements: [], installations: [] }
  for estate in [dated, worlds.with_holdings(seed, dated), empty] {
    input = json.encode(estate)
    next = Estate { ..estate, date: samples.day("04-15"), holdings: [] }
    holdings = coverage.cover(estate).holdings else panic("there's a date")
    expect report_on(json.encode(next), true, report_on(input, true).bytes)
      == report_on(json.encode(Estate { ..next, holdings }), true)

    statements = estate.installations.map(it => report_on(input, true, subsidiary: it.subsidiary))
    for other in [input, report_on(input, as_json: false)] + statements {
      expect report_on(json.encode(next), true, other.bytes) fails PreviousProblem(_)
    }
  }
}
