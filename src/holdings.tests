import ./coverage { Report, cover }
import ./estate { Entitlement }
import ./reports { changes_in }
import ./samples {
  bought, day, desktop, held, in_subsidiary, locking, on_day, server, with_second_device,
}

test "without a date, the report has none of the three lists" {
  report = cover(Estate {
    entitlements: [locking(bought("e", "A", 1, :device))],
    installations: [desktop("pc", "A")],
  })

  expect report.holdings is none and report.changes is none and report.idle is none
}

test "a new license is held by its person, or by the first of its devices by name" {
  report = cover(
    on_day(
      "02-01",
      [bought("user", "A", 1, :user), with_second_device(bought("paired", "B", 1, :device))],
      [desktop("pc", "A", "ann"), desktop("laptop", "B", "bo"), desktop("desk", "B", "bo")],
      [],
    )
  )

  expect report.holdings
    == [in_subsidiary("B", held("paired", "desk", 1, "02-01")), held("user", "ann", 1, "02-01")]
  expect changes_in(report) == ["paired 1 for B's desk", "user 1 for A's ann"]
}

test "holdings are sorted, those of one day are joined, and idle ones are among them" {
  report = cover(
    on_day(
      "02-01",
      [locking(bought("e", "A", 20, :core))],
      [server("s", "A", 10)],
      [
        held("e", "t", 2, "01-20"),
        held("e", "s", 3, "02-01"),
        held("e", "t", 1),
        held("e", "s", 4),
        held("e", "t", 2),
      ],
    )
  )

  expect report.holdings == [
    held("e", "s", 4),
    held("e", "s", 6, "02-01"),
    held("e", "t", 3),
    held("e", "t", 2, "01-20"),
  ]
  expect changes_in(report) == ["e 3 for A's s"]
  first = Idle {
    entitlement: "e",
    subsidiary: "A",
    holder: "t",
    licenses: 3,
    free_on: day("04-01"),
  }

  expect report.idle == [first, Idle { ..first, licenses: 2, free_on: day("04-20") }]
  expect report.entitlements[0].used == 15 and report.entitlements[0].spare == 5
}

test "the holdings of an entitlement that's gone are listed as changes" {
  report = cover(on_day("02-01", [], [server("s", "A", 8)], [held("e", "s", 8)]))
  expect changes_in(report) == ["e -8 for A's s"]
  expect report.holdings == [] and report.idle == []
}

test "a lock may outlast the calendar" {
  last = Date.of(9999, 12, 31) else panic("that's a day")
  report = cover(Estate {
    entitlements: [Entitlement { ..bought("e", "A", 1, :device), lock_days: 1 }],
    installations: [desktop("new", "A")],
    date: last,
    holdings: [Holding { ..held("e", "old"), since: last }],
  })

  expect report.idle
    == [Idle { entitlement: "e", subsidiary: "A", holder: "old", licenses: 1, free_on: none }]
}
