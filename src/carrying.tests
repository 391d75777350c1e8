// Examples of what becomes of held licenses. Locks that began on 01-01 end on 04-01.

import ./assignment { assign }
import ./estate { Cores, Entitlement, Estate, Holding, Installation, Metric, Name, Count }
import ./samples {
  bought, desktop, held, in_subsidiary, licenses, limited_to, located, locking, older, on_day,
  on_device, server, with_downgrade, with_second_device,
}

// Each grant as "entitlement: installations". Licenses that have stayed name their holder too.
fn carried(estate: Estate) -> List<Text> {
  assign(estate).map(grant => {
    number = if grant.licenses == 1 { "" } else { " x{grant.licenses}" }
    holder = grant.holding.map(at => " at {estate.holdings[at].holder}") else ""
    ids = grant.installations.map(at => estate.installations[at].id).join(" ")
    "{estate.entitlements[grant.entitlement].id}{number}{holder}: {if ids == "" { "idle" } else { ids }}"
  })
}

test "a locked license is idle until the day that it's free, though another device waits" {
  (date, expected) = each(("03-31", "e at old: idle"), ("04-01", "e: new"))
  expect carried(on_day(date, [licenses("e")], [desktop("new", "A")], [held("e", "old")]))
    == [expected]
}

test "a locked license is idle if its holder has moved outside its rights" {
  expect carried(
    on_day(
      "02-01",
      [limited_to(["DE"], licenses("e"))],
      [located("FR", desktop("pc", "A")), desktop("other", "A")],
      [held("e", "pc")],
    )
  ) == ["e at pc: idle"]
}

test "a locked loan stays though its owner is short, or a better spare appears" {
  estate =
    on_day("02-01", [licenses("e", "B")], [desktop("b", "B"), desktop("a", "A")], [held("e", "a")])
  expect carried(estate) == ["e at a: a"]
  own = limited_to(["DE"], licenses("own"))
  expect carried(Estate { ..estate, entitlements: [licenses("e", "B"), own] })
    == ["own: b", "e at a: a"]
}

test "a locked user license serves the person's new devices before a spare or a free license does" {
  expect carried(
    on_day(
      "02-01",
      [bought("free", "A", 2, :device), licenses("user", "B", 1, :user)],
      ["a1", "a2", "a3"].map(id => desktop(id, "A", "ann")),
      [held("free", "a1"), held("user", "ann")],
    )
  ) == ["user at ann: a1 a2 a3"]
}

test "of a server's locked cores, those that come free first are the idle ones" {
  estate = on_day(
    "02-01",
    [licenses("e", "A", 16, :core)],
    [server("s", "A", 10)],
    [held("e", "s", 8, "01-01"), held("e", "s", 8, "01-15")],
  )

  expect assign(estate).map(grant => (grant.holding, grant.licenses, grant.installations.size))
    == [(1, 8, 1), (0, 2, 1), (0, 6, 0)]
}

test "a server's versions share its locked cores, and spares make up the rest" {
  expect carried(
    on_day(
      "02-01",
      [with_downgrade(licenses("both", "A", 6, :core)), licenses("v2", "A", 9, :core)],
      [server("s", "A", 8), on_device("s", older(server("old", "A", 8)))],
      [held("both", "s", 6), held("v2", "s", 1)],
    )
  ) == ["both x6 at s: s old", "v2 at s: s", "v2: s"]
}

test "a locked license with narrow rights is idle if a wider one covers its holder" {
  expect carried(
    on_day(
      "02-01",
      [licenses("narrow"), with_downgrade(licenses("wide"))],
      [desktop("pc", "A"), on_device("pc", older(desktop("old", "A")))],
      [held("narrow", "pc"), held("wide", "pc")],
    )
  ) == ["wide at pc: pc old", "narrow at pc: idle"]
}

fn paired(id: Name, count: Count = 1) -> Entitlement {
  with_second_device(licenses(id, "A", count))
}

test "a second device is covered only while the license covers something on its holder" {
  laptop = desktop("laptop", "A", "ann")
  desk = desktop("desk", "A", "ann")
  estate = on_day("02-01", [paired("e")], [laptop, desk], [held("e", "desk")])
  expect carried(estate) == ["e at desk: laptop desk"]
  for installations in [List<Installation>(), [older(desk)]] {
    expect carried(Estate { ..estate, installations: installations + [laptop] })
      == ["e at desk: idle"]
  }
}

test "second devices are matched to the held licenses that can take them" {
  german = limited_to(["DE"], paired("german"))
  anns = ["a1", "a2", "a3", "a4"].map(id => desktop(id, "A", "ann"))
  expect carried(on_day("02-01", [paired("any"), german], anns[..3] + [located("FR", anns[3])], [
    held("any", "a1"),
    held("german", "a2"),
  ])) == ["any at a1: a1 a4", "german at a2: a2 a3"]
}

test "a wide license isn't spent on a second device that a narrow one would partly cover" {
  both = ["a3", "a4"].flat_map(id => [
    desktop(id, "A", "ann"),
    on_device(id, older(desktop("{id}-old", "A", "ann"))),
  ])
  expect carried(
    on_day(
      "02-01",
      [with_downgrade(paired("wide")), limited_to(["DE"], paired("narrow"))],
      [desktop("a1", "A", "ann"), desktop("a2", "A", "ann")]
        + both[..2]
        + both[2..].map(it => located("FR", it)),
      [held("wide", "a1"), held("narrow", "a2")],
    )
  ) == ["wide at a1: a1 a4 a4-old", "narrow at a2: a2 a3"]
}

test "of two locked licenses on a device, the one with a second device isn't the idle one" {
  expect carried(
    on_day(
      "02-01",
      [licenses("e"), paired("paired")],
      [desktop("desk", "A", "ann"), desktop("laptop", "A", "ann")],
      [held("e", "desk", 1, "01-15"), held("paired", "desk")],
    )
  ) == ["paired at desk: desk laptop", "e at desk: idle"]
}

test "a locked license changes its second device if the other can have a spare" {
  anns = ["a1", "a2", "a3"].map(id => desktop(id, "A", "ann"))
  expect carried(
    on_day(
      "02-01",
      [paired("e"), limited_to(["DE"], licenses("german"))],
      anns[..2] + [located("FR", anns[2])],
      [held("e", "a1")],
    )
  ) == ["e at a1: a1 a3", "german: a2"]
}

test "a device gives up its free license to be a second one, but only if that covers another" {
  anns = [desktop("desk", "A", "ann"), desktop("laptop", "A", "ann")]
  estate = on_day("02-01", [paired("e"), bought("free", "A", 1, :device)], anns, [
    held("e", "desk"),
    held("free", "laptop"),
  ])

  expect carried(estate) == ["e at desk: desk", "free at laptop: laptop"]
  expect carried(Estate { ..estate, installations: anns + [desktop("kiosk", "A")] })
    == ["e at desk: desk laptop", "free: kiosk"]
}

// From here on the licenses are free.

fn in_april(
  entitlements: List<Entitlement>,
  installations: List<Installation>,
  holdings: List<Holding>,
) -> List<Text> {
  carried(on_day("04-01", entitlements, installations, holdings))
}

test "a free license stays, though a new device is listed first or would have it with more copies" {
  copies = ["k1", "k2"].map(id => on_device("kiosk", desktop(id, "A")))
  expect in_april([licenses("e")], copies + [desktop("pc", "A")], [held("e", "pc")])
    == ["e at pc: pc"]
}

test "a spare goes to a device that can use it as it is, before a held license makes room" {
  expect in_april(
    [licenses("wide"), limited_to(["DE"], licenses("local"))],
    [located("US", desktop("us1", "A")), desktop("de1", "A"), desktop("de2", "A")],
    [held("wide", "de1")],
  ) == ["wide at de1: de1", "local: de2"]
}

test "a new device borrows a spare, before a held license makes room or is recalled" {
  us1 = located("US", desktop("us1", "A"))
  expect in_april(
    [licenses("wide"), limited_to(["DE"], licenses("local")), licenses("spare", "C")],
    [us1, desktop("de1", "A")],
    [held("wide", "de1")],
  ) == ["spare: us1", "wide at de1: de1"]
  expect in_april(
    [licenses("e", "B"), licenses("spare", "C")],
    [desktop("b", "B"), desktop("a", "A")],
    [held("e", "a")],
  ) == ["spare: b", "e at a: a"]
}

test "held device licenses aren't exchanged for a user license just to save one" {
  entitlements = [limited_to(["DE"], licenses("user", "A", 1, :user)), licenses("e", "A", 2)]
  anns = [desktop("a1", "A", "ann"), desktop("a2", "A", "ann")]
  holdings = [held("e", "a1"), held("e", "a2")]
  expect in_april(entitlements, anns, holdings) == ["e at a1: a1", "e at a2: a2"]
}

test "a loan goes back for the borrower's own spare, or a cheaper one, but not an equal one" {
  cheap = Entitlement { ..licenses("cheap", "C"), price: 9.99 }
  (spare, expected) =
    each((licenses("own"), "own: a"), (cheap, "cheap: a"), (licenses("equal", "C"), "e at a: a"))
  expect in_april([spare, licenses("e", "B")], [desktop("a", "A")], [held("e", "a")]) == [expected]
}

test "a loan that would make room for its owner is recalled, and so on down the line" {
  expect in_april(
    [
      licenses("wide"),
      limited_to(["DE", "FR"], licenses("local")),
      limited_to(["FR"], licenses("b", "B")),
    ],
    [
      desktop("de1", "A"),
      located("US", desktop("us1", "A")),
      located("FR", desktop("b1", "B")),
      located("FR", desktop("c1", "C")),
    ],
    [
      held("wide", "de1"),
      in_subsidiary("B", held("local", "b1")),
      in_subsidiary("C", held("b", "c1")),
    ],
  ) == ["local: de1", "wide: us1", "b: b1"]
}

test "a recalled license goes to its owner, though more is then bought" {
  cys = [desktop("c1", "C", "cy"), desktop("c2", "C", "cy")]
  own = [located("FR", desktop("fr", "A")), desktop("de", "A"), older(desktop("old", "A"))]
  expect in_april(
    [
      limited_to(["DE"], with_downgrade(paired("lent"))),
      licenses("wide"),
      Entitlement { ..licenses("spare", "B"), version: "1" },
    ],
    own[..] + cys,
    [held("wide", "de")],
  ) == ["wide: fr", "lent: de", "spare: old"]
}

test "a borrower whose loan is recalled is served before a new installation" {
  (metric, cores) = each<(Metric, Cores?)>((:device, none), (:core, 1))
  installations = [
    located("JP", desktop("a1", "A")),
    desktop("new", "B"),
    located("US", desktop("old", "B")),
    desktop("a2", "A"),
  ]
  expect in_april(
    [
      licenses("wide", "A", 1, metric),
      limited_to(["DE", "US"], licenses("lent", "A", 1, metric)),
      limited_to(["JP"], licenses("spare", "B", 1, metric)),
    ],
    installations.map(installation => Installation { ..installation, cores }),
    [held("wide", "a1"), in_subsidiary("B", held("lent", "old"))],
  ) == ["spare: a1", "lent at old: old", "wide: a2"]
}

test "only as many cores are recalled as their owner lacks" {
  expect in_april(
    [licenses("e", "B", 16, :core)],
    [server("s", "A", 16), server("own", "B", 4)],
    [held("e", "s", 16)],
  ) == ["e x12 at s: s", "e x4: own"]
}

test "subsidiaries that recall each other's cores soon finish, however many there are" {
  huge = 1 << 50
  expect in_april(
    [licenses("a", "A", huge, :core), licenses("b", "B", huge, :core)],
    [server("s", "A", huge + 1), server("t", "B", huge)],
    [held("b", "s", huge), in_subsidiary("B", held("a", "t", huge))],
  ) == ["a x{huge}: s", "b x{huge}: t"]
}

// A's new server could only have C's core, and each recall for it would call for another.
test "recalls that lead round in a circle are made all at once" {
  huge = 1 << 50
  expect in_april(
    [
      limited_to(["DE"], licenses("a", "A", huge, :core)),
      limited_to(["DE"], licenses("b", "B", huge, :core)),
      licenses("c", "C", 1, :core),
    ],
    [server("s", "A", huge + 1), server("t", "B", huge), located("US", server("new", "A", 1))],
    [held("b", "s", huge), held("c", "s"), in_subsidiary("B", held("a", "t", huge))],
  ) == ["a x{huge}: s", "c at s: s", "b x{huge}: t"]
}

// Here a chain passes through a server that has one core of an entitlement, and takes another.
test "a chain of recalls isn't followed one core at a time" {
  huge = 1 << 40
  american = [
    server("a", "A", 4 * huge),
    server("us1", "C", 4 * huge),
    server("us2", "C", 4 * huge),
  ]
  estate = on_day(
    "04-01",
    [
      limited_to(["US"], licenses("us", "C", 9 * huge, :core)),
      with_downgrade(Entitlement { ..licenses("c", "C", 6 * huge, :core), price: 7.00 }),
      with_downgrade(licenses("a", "A", 4 * huge, :core)),
    ],
    [
      server("de1", "C", 4 * huge + 1),
      older(server("de2", "C", 4 * huge + 1)),
      server("b", "B", huge),
    ][..]
      + american.map(it => located("US", it))
      + [located("FR", server("fr", "C", 2 * huge))],
    [in_subsidiary("C", held("a", "us1", huge))],
  )

  expect assign(estate).sum(grant => grant.licenses) == 19 * huge
}

test "a loan is recalled to free one that its owner borrows, unless either is locked" {
  (date, expected) =
    each<(Str, List<Text>)>(("03-31", ["b at de: de", "a at c: c"]), ("04-01", ["a: de", "b: us"]))
  lent = limited_to(["DE"], bought("a", "A", 1, :device))
  borrowed = bought("b", "B", 1, :device)
  expect carried(
    on_day(
      date,
      each([locking(lent), borrowed], [lent, locking(borrowed)]),
      [desktop("de", "A"), located("US", desktop("us", "A")), desktop("c", "C")],
      [held("b", "de"), in_subsidiary("C", held("a", "c"))],
    )
  ) == expected
}

test "such a loan is recalled from a borrower that doesn't share it" {
  shared = [desktop("c", "C"), on_device("c", older(desktop("c-old", "C")))]
  others = [desktop("d", "D"), older(desktop("de", "A")), located("US", older(desktop("us", "A")))]
  expect in_april(
    [
      limited_to(["DE"], with_downgrade(licenses("a", "A", 2))),
      Entitlement { ..licenses("b", "B"), version: "1" },
    ],
    each(shared[..] + others, others[..] + shared),
    [held("b", "de"), in_subsidiary("C", held("a", "c")), in_subsidiary("D", held("a", "d"))],
  ).sorted() == ["a at c: c c-old", "a: de", "b: us"]
}

test "cores that cover nothing move to complete a server, and otherwise stay" {
  (cores, expected) = each<(Int, List<Text>)>(
    (9, ["e x8 at large: large"]),
    (6, ["e x6: new", "e x2 at large: large"]),
  )
  expect in_april(
    [licenses("e", "A", 8, :core)],
    [server("new", "A", cores), server("large", "A", 32)],
    [held("e", "large", 8)],
  ) == expected
}

test "a license is traded away if that leaves less to buy" {
  bos = ["b1", "b2"].map(id => desktop(id, "A", "bo"))
  expect in_april([licenses("e", "A", 1, :user)], [desktop("a", "A", "ann")] + bos, [
    held("e", "ann"),
  ]) == ["e: b1 b2"]
}

test "a purchaser's cores go to the server that they'd complete alone, unless a loan is locked" {
  (date, expected) = each<(Str, List<Text>)>(
    ("03-31", ["own x8 at large: large", "lent x8 at large: large"]),
    ("04-01", ["lent x8 at large: large", "own x8: small"]),
  )
  expect carried(
    on_day(
      date,
      [bought("own", "A", 8, :core), limited_to(["DE"], licenses("lent", "B", 8, :core))],
      [server("large", "A", 16), located("FR", server("small", "A", 8))],
      [held("own", "large", 8), held("lent", "large", 8)],
    )
  ) == expected
}

test "a purchaser that borrows keeps its own license where it is, in whatever order it's listed" {
  installations = [
    desktop("a1", "A"),
    located("FR", desktop("a2", "A")),
    located("FR", desktop("a0", "A")),
  ]
  expect in_april(
    [licenses("own"), limited_to(["DE"], licenses("lent", "B"))],
    each(installations, installations.reversed()),
    [held("lent", "a1"), held("own", "a2")],
  ).sorted() == ["lent at a1: a1", "own at a2: a2"]
}

// The next run would lock the user license, which would then have to cover the desk.
test "a free license goes to its second device when a new locked one takes over its holder" {
  laptop = located("US", desktop("laptop", "A", "ann"))
  expect in_april(
    [paired("e"), limited_to(["DE"], licenses("user", "A", 1, :user))],
    [desktop("desk", "A", "ann"), laptop, desktop("tablet", "A", "ann")],
    [held("e", "desk")],
  ) == ["user: desk tablet", "e: laptop"]
}
