// A subsidiary mustn't be told to buy while it lends a license that would cover it.

import ./assignment { assign }
import ./coverage { Report, cover }
import ./estate { Cores, Count, Entitlement, Estate, Installation, Metric }
import ./reports { carried, in_april, payments }
import ./samples {
  bought, desktop, held, in_subsidiary, licenses, limited_to, located, locking, older, on_day,
  on_device, paired, server, with_downgrade, with_second_device,
}
import ./worlds

// The estate in many orders, with a date and without.
fn for_orders(estate: Estate, check: fn(Estate)) {
  for listed in [estate] + List.filled_by(100, seed => worlds.shuffled(seed, estate)) {
    check(listed)
    check(Estate { ..listed, date: samples.day("01-01") })
  }
}

fn licenses_behind(report: Report) -> List<Text> {
  report.installations
    .flat_map(outcome => outcome.backing.map(it => "{it.entitlement}: {outcome.id}"))
    .sorted()
}

// A's German devices could use either entitlement, its American ones only B's, and C's only A's.
fn with_scarce_loans(count: Count) -> Estate {
  var installations = List<Installation>()
  for n in 1..=count {
    installations.push(desktop("c{n}", "C"))
    installations.push(older(desktop("de{n}", "A")))
    installations.push(located("US", older(desktop("us{n}", "A"))))
  }

  Estate {
    entitlements: [
      limited_to(["DE"], with_downgrade(bought("a", "A", count, :device))),
      Entitlement { ..bought("b", "B", count, :device), version: "1", price: 100.00 },
    ],
    installations,
  }
}

test "a purchaser doesn't lend a license and use up a loan that it needs elsewhere" {
  for_orders(with_scarce_loans(2), estate => {
    report = cover(estate)
    expect licenses_behind(report) == ["a: de1", "a: de2", "b: us1", "b: us2"]
    expect payments(report) == ["A owes B 200.00 for b", "C buys 2"]
  })

  expect payments(cover(with_scarce_loans(1000))) == ["A owes B 100000.00 for b", "C buys 1000"]
}

test "a purchaser doesn't lend a license that it would need if another person had the shared one" {
  anns = [older(desktop("ann1", "A", "ann")), desktop("ann2", "A", "ann"), desktop("b", "B")]
  given = Estate {
    entitlements: [
      with_second_device(with_downgrade(bought("both", "A", 1, :device))),
      limited_to(["US"], bought("us2", "A", 1, :device)),
      Entitlement { ..bought("old", "A", 1, :device), version: "1" },
    ],
    installations: anns.map(it => located("US", it))
      + [older(desktop("bob1", "A", "bob")), desktop("bob2", "A", "bob")],
  }

  for_orders(given, estate => {
    report = cover(estate)
    expect licenses_behind(report) == ["both: bob1", "both: bob2", "old: ann1", "us2: ann2"]
    expect payments(report) == ["B buys 1"]
  })
}

test "a loan that would make room for its owner is recalled, and so on down the line" {
  expect in_april(
    [
      licenses("wide"),
      limited_to(["DE", "FR"], licenses("local")),
      limited_to(["FR"], licenses("b", "B")),
    ],
    [
      desktop("de1", "A"),
      located("US", desktop("us1", "A")),
      located("FR", desktop("b1", "B")),
      located("FR", desktop("c1", "C")),
    ],
    [
      held("wide", "de1"),
      in_subsidiary("B", held("local", "b1")),
      in_subsidiary("C", held("b", "c1")),
    ],
  ) == ["local: de1", "wide: us1", "b: b1"]
}

test "a recalled license goes to its owner, though more is then bought" {
  cys = [desktop("c1", "C", "cy"), desktop("c2", "C", "cy")]
  own = [located("FR", desktop("fr", "A")), desktop("de", "A"), older(desktop("old", "A"))]
  expect in_april(
    [
      limited_to(["DE"], with_downgrade(paired("lent"))),
      licenses("wide"),
      Entitlement { ..licenses("spare", "B"), version: "1" },
    ],
    own[..] + cys,
    [held("wide", "de")],
  ) == ["wide: fr", "lent: de", "spare: old"]
}

test "a borrower whose loan is recalled is served before a new installation" {
  (metric, cores) = each<(Metric, Cores?)>((:device, none), (:core, 1))
  installations = [
    located("JP", desktop("a1", "A")),
    desktop("new", "B"),
    located("US", desktop("old", "B")),
    desktop("a2", "A"),
  ]
  expect in_april(
    [
      licenses("wide", "A", 1, metric),
      limited_to(["DE", "US"], licenses("lent", "A", 1, metric)),
      limited_to(["JP"], licenses("spare", "B", 1, metric)),
    ],
    installations.map(installation => Installation { ..installation, cores }),
    [held("wide", "a1"), in_subsidiary("B", held("lent", "old"))],
  ) == ["spare: a1", "lent at old: old", "wide: a2"]
}

test "only as many cores are recalled as their owner lacks" {
  expect in_april(
    [licenses("e", "B", 16, :core)],
    [server("s", "A", 16), server("own", "B", 4)],
    [held("e", "s", 16)],
  ) == ["e x12 at s: s", "e x4: own"]
}

test "subsidiaries that recall each other's cores soon finish, however many there are" {
  huge = 1 << 50
  expect in_april(
    [licenses("a", "A", huge, :core), licenses("b", "B", huge, :core)],
    [server("s", "A", huge + 1), server("t", "B", huge)],
    [held("b", "s", huge), in_subsidiary("B", held("a", "t", huge))],
  ) == ["a x{huge}: s", "b x{huge}: t"]
}

// A's new server could only have C's core, and each recall for it would call for another.
test "recalls that lead round in a circle are made all at once" {
  huge = 1 << 50
  expect in_april(
    [
      limited_to(["DE"], licenses("a", "A", huge, :core)),
      limited_to(["DE"], licenses("b", "B", huge, :core)),
      licenses("c", "C", 1, :core),
    ],
    [server("s", "A", huge + 1), server("t", "B", huge), located("US", server("new", "A", 1))],
    [held("b", "s", huge), held("c", "s"), in_subsidiary("B", held("a", "t", huge))],
  ) == ["a x{huge}: s", "c at s: s", "b x{huge}: t"]
}

// Here a chain passes through a server that has one core of an entitlement, and takes another.
test "a chain of recalls isn't followed one core at a time" {
  huge = 1 << 40
  american = [
    server("a", "A", 4 * huge),
    server("us1", "C", 4 * huge),
    server("us2", "C", 4 * huge),
  ]
  estate = on_day(
    "04-01",
    [
      limited_to(["US"], licenses("us", "C", 9 * huge, :core)),
      with_downgrade(Entitlement { ..licenses("c", "C", 6 * huge, :core), price: 7.00 }),
      with_downgrade(licenses("a", "A", 4 * huge, :core)),
    ],
    [
      server("de1", "C", 4 * huge + 1),
      older(server("de2", "C", 4 * huge + 1)),
      server("b", "B", huge),
    ][..]
      + american.map(it => located("US", it))
      + [located("FR", server("fr", "C", 2 * huge))],
    [in_subsidiary("C", held("a", "us1", huge))],
  )

  expect assign(estate).sum(grant => grant.licenses) == 19 * huge
}

test "a loan is recalled to free one that its owner borrows, unless either is locked" {
  (date, expected) =
    each<(Str, List<Text>)>(("03-31", ["b at de: de", "a at c: c"]), ("04-01", ["a: de", "b: us"]))
  lent = limited_to(["DE"], bought("a", "A", 1, :device))
  borrowed = bought("b", "B", 1, :device)
  expect carried(
    on_day(
      date,
      each([locking(lent), borrowed], [lent, locking(borrowed)]),
      [desktop("de", "A"), located("US", desktop("us", "A")), desktop("c", "C")],
      [held("b", "de"), in_subsidiary("C", held("a", "c"))],
    )
  ) == expected
}

test "such a loan is recalled from a borrower that doesn't share it" {
  shared = [desktop("c", "C"), on_device("c", older(desktop("c-old", "C")))]
  others = [desktop("d", "D"), older(desktop("de", "A")), located("US", older(desktop("us", "A")))]
  expect in_april(
    [
      limited_to(["DE"], with_downgrade(licenses("a", "A", 2))),
      Entitlement { ..licenses("b", "B"), version: "1" },
    ],
    each(shared[..] + others, others[..] + shared),
    [held("b", "de"), in_subsidiary("C", held("a", "c")), in_subsidiary("D", held("a", "d"))],
  ).sorted() == ["a at c: c c-old", "a: de", "b: us"]
}
