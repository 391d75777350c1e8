// An estate that hasn't changed mustn't be told to move licenses.

import ./coverage { cover }
import ./estate { Entitlement, Estate, Installation }
import ./reports { changes_in, charges_in, count_covered, holdings_of, run_monthly, to_buy }
import ./samples {
  bought, desktop, held, installed, limited_to, older, on_day, priced, with_downgrade,
  with_second_device,
}

test "a rerun doesn't pair devices in another way, and then move a loan that this leaves alone" {
  american = samples.located("US", older(desktop("d6", "C", "cy")))
  cheap = Entitlement { ..bought("cheap", "B", 1, :device), version: "1", price: 5.00 }
  first = [desktop("d2", "C", "cy"), samples.on_device("d2", older(desktop("old", "C", "cy")))]
  estate = on_day(
    "04-01",
    [
      limited_to(["US"], cheap),
      with_second_device(with_downgrade(bought("pair", "B", 2, :device))),
    ],
    first[..] + [american, older(desktop("d8", "C", "cy"))],
    ["d2", "d6"].map(name => samples.in_subsidiary("C", held("pair", name, 1, "04-01"))),
  )

  expect changes_in(cover(estate)) == []
}

test "a rerun finds second devices that cover as much as the first run's" {
  var installations = installed("d1 d2 c3 c2 e1 e2 b2 a3 a1 f2 f1")
  for edit it in installations {
    it.user = "ann"
    if ["b", "c"].has(it.device) { it.territory = "US" }
  }

  entitlements: List<Entitlement> = [
    with_downgrade(bought("two", "A", 1, :device)),
    Entitlement { ..bought("three", "B", 1, :device), version: "3", downgrades: ["1", "2"] },
    limited_to(["US"], bought("us", "A", 1, :device)),
  ]
  estate = on_day(
    "01-01",
    entitlements.map(it => priced(100.00, with_second_device(it))),
    installations,
    [],
  )
  first = cover(estate)
  again = cover(Estate { ..estate, holdings: holdings_of(first) })
  expect changes_in(again) == []
  for report in [first, again] {
    expect report.installations.filter(it => not it.is_covered).map(it => it.id) == ["c3"]
    expect to_buy(report) == 1 and charges_in(report) == ["A owes B 100.00 for three"]
  }
}

test "a workstation's license doesn't go back and forth in an estate that never changes" {
  var installations = installed("p2 p1 q2 q1 r2 r3 r1 s4 s1 b1 x1 x2 y1 y2")
  for edit it in installations {
    if ["p", "q"].has(it.device) { (it.user, it.territory) = ("ann", "US") }
    if ["s", "b"].has(it.device) { it.territory = "FR" }
    if it.device == "b" { it.subsidiary = "B" }
  }

  french = limited_to(["FR"], with_downgrade(bought("fr", "A", 1, :device)))
  wide = with_second_device(bought("wide", "A", 3, :device))
  entitlements: List<Entitlement> = [
    Entitlement { ..french, version: "3" },
    Entitlement { ..wide, version: "4", downgrades: ["1", "2", "3"] },
    limited_to(["US"], with_downgrade(bought("us", "B", 2, :device))),
  ]

  reports = run_monthly(Estate { entitlements, installations, holdings: [held("wide", "s")] })
  expect reports.all(report => count_covered(report) == 12 and to_buy(report) == 2)
  expect reports[1..].flat_map(changes_in) == []
}

test "a server's cores don't go back and forth in an estate that never changes" {
  installations = installed("x1 x2 z2 y2 y1").map(it => {
    Installation { ..it, cores: if it.device == "z" { 4 } else { 8 } }
  })

  entitlements: List<Entitlement> = [
    Entitlement { ..bought("old", "A", 8, :core), version: "1" },
    with_downgrade(bought("new", "A", 1, :core)),
    with_downgrade(bought("lent", "B", 6, :core)),
  ]

  reports = run_monthly(Estate { entitlements, installations })
  expect reports.all(report => count_covered(report) == 2 and to_buy(report) == 18)
  expect reports[1..].flat_map(changes_in) == []
}
