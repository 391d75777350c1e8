// A subsidiary keeps what it would cover alone, with the licenses that it holds.

import ./estate { Entitlement, Estate }
import ./reports {
  carried, changes_in, charges_in, covered_in, holdings_of, in_april, run_monthly, to_buy,
}
import ./samples {
  bought, desktop, held, installed, licenses, limited_to, located, locking, on_day, priced, server,
  with_downgrade,
}

test "a purchaser's cores go to the server that they'd complete alone, unless a loan is locked" {
  (date, expected) = each<(Str, List<Text>)>(
    ("03-31", ["own x8 at large: large", "lent x8 at large: large"]),
    ("04-01", ["lent x8 at large: large", "own x8: small"]),
  )
  expect carried(
    on_day(
      date,
      [bought("own", "A", 8, :core), limited_to(["DE"], licenses("lent", "B", 8, :core))],
      [server("large", "A", 16), located("FR", server("small", "A", 8))],
      [held("own", "large", 8), held("lent", "large", 8)],
    )
  ) == expected
}

test "a purchaser's cores go where a locked loan completes them, though more is then bought" {
  entitlements: List<Entitlement> = [
    with_downgrade(bought("own", "A", 4, :core)),
    with_downgrade(bought("free", "B", 4, :core)),
    locking(Entitlement { ..bought("locked", "B", 4, :core), version: "1" }),
  ]
  reports = run_monthly(Estate {
    entitlements: entitlements.map(it => priced(100.00, it)),
    installations: installed("x1 x2 y1", cores: 8),
  })

  [january, february, march, ..] = reports else panic("there are 24")
  expect covered_in(january) == ["x1", "x2"] and to_buy(january) == 4
  expect holdings_of(january).has(held("locked", "y", 4))
  expect changes_in(february) == ["own -4 for A's x", "own 4 for A's y"] and changes_in(march) == []
  expect reports[1..3].all(report => covered_in(report) == ["y1"] and to_buy(report) == 8)
  for report in reports[..3] {
    expect charges_in(report) == ["A owes B 400.00 for free", "A owes B 400.00 for locked"]
  }
}

test "a purchaser that borrows keeps its own license where it is, in whatever order it's listed" {
  installations = [
    desktop("a1", "A"),
    located("FR", desktop("a2", "A")),
    located("FR", desktop("a0", "A")),
  ]
  expect in_april(
    [licenses("own"), limited_to(["DE"], licenses("lent", "B"))],
    each(installations, installations.reversed()),
    [held("lent", "a1"), held("own", "a2")],
  ).sorted() == ["lent at a1: a1", "own at a2: a2"]
}
