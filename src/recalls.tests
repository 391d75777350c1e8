// A subsidiary mustn't be told to buy while it lends a license that would cover it.

import ./coverage { Report, cover }
import ./estate { Count, Entitlement, Estate, Installation }
import ./reports { charges_in, covered_in, payments, to_buy }
import ./samples {
  bought, desktop, limited_to, located, older, priced, with_downgrade, with_second_device,
}
import ./worlds

// The estate in many orders, with a date and without.
fn for_orders(estate: Estate, check: fn(Estate)) {
  for listed in [estate] + List.filled_by(100, seed => worlds.shuffled(seed, estate)) {
    check(listed)
    check(Estate { ..listed, date: samples.day("01-01") })
  }
}

fn licenses_behind(report: Report) -> List<Text> {
  report.installations
    .flat_map(outcome => outcome.backing.map(it => "{it.entitlement}: {outcome.id}"))
    .sorted()
}

// A's German devices could use either entitlement, its American ones only B's, and C's only A's.
fn with_scarce_loans(count: Count) -> Estate {
  var installations = List<Installation>()
  for n in 1..=count {
    installations.push(desktop("c{n}", "C"))
    installations.push(older(desktop("de{n}", "A")))
    installations.push(located("US", older(desktop("us{n}", "A"))))
  }

  Estate {
    entitlements: [
      limited_to(["DE"], with_downgrade(bought("a", "A", count, :device))),
      Entitlement { ..bought("b", "B", count, :device), version: "1", price: 100.00 },
    ],
    installations,
  }
}

test "a purchaser doesn't lend a license and use up a loan that it needs elsewhere" {
  for_orders(with_scarce_loans(2), estate => {
    report = cover(estate)
    expect licenses_behind(report) == ["a: de1", "a: de2", "b: us1", "b: us2"]
    expect payments(report) == ["A owes B 200.00 for b", "C buys 2"]
  })

  expect payments(cover(with_scarce_loans(1000))) == ["A owes B 100000.00 for b", "C buys 1000"]
}

test "a purchaser doesn't lend a license that it would need if another person had the shared one" {
  anns = [older(desktop("ann1", "A", "ann")), desktop("ann2", "A", "ann"), desktop("b", "B")]
  given = Estate {
    entitlements: [
      with_second_device(with_downgrade(bought("both", "A", 1, :device))),
      limited_to(["US"], bought("us2", "A", 1, :device)),
      Entitlement { ..bought("old", "A", 1, :device), version: "1" },
    ],
    installations: anns.map(it => located("US", it))
      + [older(desktop("bob1", "A", "bob")), desktop("bob2", "A", "bob")],
  }

  for_orders(given, estate => {
    report = cover(estate)
    expect licenses_behind(report) == ["both: bob1", "both: bob2", "old: ann1", "us2: ann2"]
    expect payments(report) == ["B buys 1"]
  })
}

test "servers that tie for scarce cores go in order, even for a version that nobody owns" {
  (ids, covered, short) =
    each<(Str, List<Text>, Int)>(("x1 x2 y1 y3", ["x1", "x2"], 16), ("y1 y3 x1 x2", ["y1"], 24))
  report = cover(Estate {
    entitlements: [priced(100.00, with_downgrade(bought("e", "A", 8, :core)))],
    installations: samples.installed(ids, cores: 8)
      .map(it => Installation { ..it, subsidiary: "B" }),
  })

  expect covered_in(report) == covered and charges_in(report) == ["B owes A 800.00 for e"]
  expect to_buy(report) == short and report.shortfall.all(line => line.subsidiary == "B")
}

test "names that differ only in case are different territories and subsidiaries" {
  report = cover(Estate {
    entitlements: [priced(100.00, limited_to(["DE"], bought("e", "A", 2, :device)))],
    installations: [located("de", desktop("p", "A")), desktop("q", "a")],
  })

  expect covered_in(report) == ["q"] and payments(report) == ["a owes A 100.00 for e", "A buys 1"]
  expect report.entitlements[0].spare == 1 and report.shortfall[0].territory == "de"
}
