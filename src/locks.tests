// What becomes of locked licenses. Locks that began on 01-01 end on 04-01.

import ./assignment { assign }
import ./coverage { cover }
import ./estate { Entitlement, Estate, Holding, Installation }
import ./reports { carried, holdings_of, outline }
import ./samples {
  bought, desktop, devices, held, in_subsidiary, licenses, limited_to, located, older, on_day,
  on_device, priced, server, with_downgrade,
}

test "a locked license is idle until the day that it's free" {
  march = cover(on_day("03-31", [licenses("e")], devices(["new"]), [held("e", "old")]))
  expect outline(march) == ["new lacks 1", "A buys 1", "old idles 1 until 2027-04-01"]
  expect march.entitlements[0].used == 1 and march.entitlements[0].spare == 0

  april = cover(on_day("04-01", [licenses("e")], devices(["new"]), [held("e", "old")]))
  expect outline(april) == ["e 1 for A's new", "e -1 for A's old"]
  expect holdings_of(april) == [held("e", "new", 1, "04-01")]
}

test "a locked license is idle until the day that it's free, though another device waits" {
  (date, expected) = each(("03-31", "e at old: idle"), ("04-01", "e: new"))
  expect carried(on_day(date, [licenses("e")], [desktop("new", "A")], [held("e", "old")]))
    == [expected]
}

test "a locked license is idle if its holder has moved outside its rights" {
  expect carried(
    on_day(
      "02-01",
      [limited_to(["DE"], licenses("e"))],
      [located("FR", desktop("pc", "A")), desktop("other", "A")],
      [held("e", "pc")],
    )
  ) == ["e at pc: idle"]
}

test "a locked loan stays though its owner is short, or a better spare appears" {
  estate =
    on_day("02-01", [licenses("e", "B")], [desktop("b", "B"), desktop("a", "A")], [held("e", "a")])
  expect carried(estate) == ["e at a: a"]
  own = limited_to(["DE"], licenses("own"))
  expect carried(Estate { ..estate, entitlements: [licenses("e", "B"), own] })
    == ["own: b", "e at a: a"]
}

test "a loan is charged while it's locked, and is then recalled" {
  lent: List<Entitlement> = [priced(100.00, licenses("e"))]
  loan: List<Holding> = [in_subsidiary("B", held("e", "b1"))]
  both = devices(["a1"]) + [desktop("b1", "B")]
  locked: List<Text> = ["a1 lacks 1", "B owes A 100.00 for e", "A buys 1"]
  expect outline(cover(on_day("02-01", lent, both, loan))) == locked
  expect outline(cover(on_day("02-01", lent, devices(["a1"]), loan)))
    == locked + ["b1 idles 1 until 2027-04-01"]
  expect outline(cover(on_day("04-01", lent, both, loan)))
    == ["b1 lacks 1", "B buys 1", "e 1 for A's a1", "e -1 for B's b1"]
}

test "a locked user license serves the person's new devices before a spare or a free license does" {
  expect carried(
    on_day(
      "02-01",
      [bought("free", "A", 2, :device), licenses("user", "B", 1, :user)],
      ["a1", "a2", "a3"].map(id => desktop(id, "A", "ann")),
      [held("free", "a1"), held("user", "ann")],
    )
  ) == ["user at ann: a1 a2 a3"]
}

test "of a server's locked cores, those that come free first are the idle ones" {
  estate = on_day(
    "02-01",
    [licenses("e", "A", 16, :core)],
    [server("s", "A", 10)],
    [held("e", "s", 8, "01-01"), held("e", "s", 8, "01-15")],
  )

  expect assign(estate).map(grant => (grant.holding, grant.licenses, grant.installations.size))
    == [(1, 8, 1), (0, 2, 1), (0, 6, 0)]
}

test "a server's surplus cores are idle, and then complete another" {
  cores: List<Entitlement> = [licenses("e", "A", 24, :core)]
  servers: List<Installation> = [server("s1", "A", 8), server("s2", "A", 16)]
  february = cover(on_day("02-01", cores, servers, [held("e", "s1", 16)]))
  expect outline(february)
    == ["s2 lacks 8", "A buys 8", "e 8 for A's s2", "s1 idles 8 until 2027-04-01"]

  april = cover(on_day("04-01", cores, servers, holdings_of(february)))
  expect outline(april) == ["e -8 for A's s1", "e 8 for A's s2"]
  expect holdings_of(april)
    == [held("e", "s1", 8), held("e", "s2", 8, "02-01"), held("e", "s2", 8, "04-01")]
}

test "a server's versions share its locked cores, and spares make up the rest" {
  expect carried(
    on_day(
      "02-01",
      [with_downgrade(licenses("both", "A", 6, :core)), licenses("v2", "A", 9, :core)],
      [server("s", "A", 8), on_device("s", older(server("old", "A", 8)))],
      [held("both", "s", 6), held("v2", "s", 1)],
    )
  ) == ["both x6 at s: s old", "v2 at s: s", "v2: s"]
}

test "a locked license with narrow rights is idle if a wider one covers its holder" {
  expect carried(
    on_day(
      "02-01",
      [licenses("narrow"), with_downgrade(licenses("wide"))],
      [desktop("pc", "A"), on_device("pc", older(desktop("old", "A")))],
      [held("narrow", "pc"), held("wide", "pc")],
    )
  ) == ["wide at pc: pc old", "narrow at pc: idle"]
}
