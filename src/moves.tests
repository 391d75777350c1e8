// A license mustn't be taken from a holder that still needs it, for no gain.

import ./coverage { Report, cover }
import ./estate { Count, Entitlement, Estate, Holding, Installation, Name }
import ./reports {
  changes_in, charges_in, count_covered, covered_in, holdings_of, run_monthly, to_buy,
}
import ./samples {
  bought, desktop, held, installed, limited_to, locking, older, on_day, priced, with_downgrade,
  with_second_device,
}

// People whose desks hold a license for two devices, and who each get three more devices. The first
// of those has the old version.
fn with_new_devices(people: Count, names: [Name]) -> Estate {
  var desks = List<Installation>(), devices = List<Installation>()
  for n in 0..people {
    desks.push(desktop("desk{n}", "A", "ann{n}"))
    devices.push(older(desktop("{names[0]}{n}", "A", "ann{n}")))
    for name in names[1..] { devices.push(desktop("{name}{n}", "A", "ann{n}")) }
  }

  on_day(
    "02-01",
    [
      with_second_device(with_downgrade(bought("pair", "A", people, :device))),
      Entitlement { ..bought("old", "A", people, :device), version: "1" },
    ],
    desks + devices,
    desks.map(desk => held("pair", desk.device)),
  )
}

test "a desk keeps its license and changes its second device, whatever the new ones are called" {
  names = each<List<Name>>(["a", "b", "c"], ["b", "a", "z"], ["x", "y", "z"], ["z", "a", "b"])
  var estate = with_new_devices(1, names)
  others: List<Installation> = each([], [desktop("b", "B")])
  estate.installations.append(others)

  report = cover(estate)
  expect report.installations[0].is_covered and holdings_of(report).has(held("pair", "desk0"))
  expect changes_in(report) == ["old 1 for A's {names[0]}0"]
  expect count_covered(report) == 3 and to_buy(report) == 1 + others.size
}

test "a thousand desks keep their licenses" {
  estate = with_new_devices(1000, ["a", "b", "c"])
  report = cover(estate)
  expect report.installations[..1000].all(desk => desk.is_covered)
  expect Set.of(holdings_of(report)).has_all(Set.of(estate.holdings))
  expect changes_in(report).sorted() == List.filled_by(1000, n => "old 1 for A's a{n}").sorted()
  expect to_buy(report) == 1000
}

test "a rerun doesn't pair devices in another way, and then move a loan that this leaves alone" {
  american = samples.located("US", older(desktop("d6", "C", "cy")))
  cheap = Entitlement { ..bought("cheap", "B", 1, :device), version: "1", price: 5.00 }
  first = [desktop("d2", "C", "cy"), samples.on_device("d2", older(desktop("old", "C", "cy")))]
  estate = on_day(
    "04-01",
    [
      limited_to(["US"], cheap),
      with_second_device(with_downgrade(bought("pair", "B", 2, :device))),
    ],
    first[..] + [american, older(desktop("d8", "C", "cy"))],
    ["d2", "d6"].map(name => samples.in_subsidiary("C", held("pair", name, 1, "04-01"))),
  )

  expect changes_in(cover(estate)) == []
}

test "a workstation's license doesn't go back and forth in an estate that never changes" {
  var installations = installed("p2 p1 q2 q1 r2 r3 r1 s4 s1 b1 x1 x2 y1 y2")
  for edit it in installations {
    if ["p", "q"].has(it.device) { (it.user, it.territory) = ("ann", "US") }
    if ["s", "b"].has(it.device) { it.territory = "FR" }
    if it.device == "b" { it.subsidiary = "B" }
  }

  french = limited_to(["FR"], with_downgrade(bought("fr", "A", 1, :device)))
  wide = with_second_device(bought("wide", "A", 3, :device))
  entitlements: List<Entitlement> = [
    Entitlement { ..french, version: "3" },
    Entitlement { ..wide, version: "4", downgrades: ["1", "2", "3"] },
    limited_to(["US"], with_downgrade(bought("us", "B", 2, :device))),
  ]

  reports = run_monthly(Estate { entitlements, installations, holdings: [held("wide", "s")] })
  expect reports.all(report => count_covered(report) == 12 and to_buy(report) == 2)
  expect reports[1..].flat_map(changes_in) == []
}

test "a server's cores don't go back and forth in an estate that never changes" {
  installations = installed("x1 x2 z2 y2 y1").map(it => {
    Installation { ..it, cores: if it.device == "z" { 4 } else { 8 } }
  })

  entitlements: List<Entitlement> = [
    Entitlement { ..bought("old", "A", 8, :core), version: "1" },
    with_downgrade(bought("new", "A", 1, :core)),
    with_downgrade(bought("lent", "B", 6, :core)),
  ]

  reports = run_monthly(Estate { entitlements, installations })
  expect reports.all(report => count_covered(report) == 2 and to_buy(report) == 18)
  expect reports[1..].flat_map(changes_in) == []
}

test "a purchaser's cores go where a locked loan completes them, though more is then bought" {
  entitlements: List<Entitlement> = [
    with_downgrade(bought("own", "A", 4, :core)),
    with_downgrade(bought("free", "B", 4, :core)),
    locking(Entitlement { ..bought("locked", "B", 4, :core), version: "1" }),
  ]
  reports = run_monthly(Estate {
    entitlements: entitlements.map(it => priced(100.00, it)),
    installations: installed("x1 x2 y1", cores: 8),
  })

  [january, february, march, ..] = reports else panic("there are 24")
  expect covered_in(january) == ["x1", "x2"] and to_buy(january) == 4
  expect holdings_of(january).has(held("locked", "y", 4))
  expect changes_in(february) == ["own -4 for A's x", "own 4 for A's y"] and changes_in(march) == []
  expect reports[1..3].all(report => covered_in(report) == ["y1"] and to_buy(report) == 8)
  for report in reports[..3] {
    expect charges_in(report) == ["A owes B 400.00 for free", "A owes B 400.00 for locked"]
  }
}

test "a rerun finds second devices that cover as much as the first run's" {
  var installations = installed("d1 d2 c3 c2 e1 e2 b2 a3 a1 f2 f1")
  for edit it in installations {
    it.user = "ann"
    if ["b", "c"].has(it.device) { it.territory = "US" }
  }

  entitlements: List<Entitlement> = [
    with_downgrade(bought("two", "A", 1, :device)),
    Entitlement { ..bought("three", "B", 1, :device), version: "3", downgrades: ["1", "2"] },
    limited_to(["US"], bought("us", "A", 1, :device)),
  ]
  estate = on_day(
    "01-01",
    entitlements.map(it => priced(100.00, with_second_device(it))),
    installations,
    [],
  )
  first = cover(estate)
  again = cover(Estate { ..estate, holdings: holdings_of(first) })
  expect changes_in(again) == []
  for report in [first, again] {
    expect report.installations.filter(it => not it.is_covered).map(it => it.id) == ["c3"]
    expect to_buy(report) == 1 and charges_in(report) == ["A owes B 100.00 for three"]
  }
}
