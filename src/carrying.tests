// When a free license stays with its holder, and when it moves. Locks that began on 01-01 end on
// 04-01.

import ./coverage { cover }
import ./estate { Cores, Entitlement, Name }
import ./reports { holdings_of, in_april, outline }
import ./samples {
  bought, desktop, devices, held, licenses, limited_to, located, on_day, on_device, server,
}
import ./worlds

test "a license with no lock stays, though a new device is listed first" {
  unlocked: List<Entitlement> = [Entitlement { ..licenses("e"), lock_days: 0 }]
  january = cover(on_day("01-01", unlocked, devices(["pc1"]), []))
  expect holdings_of(january) == [held("e", "pc1")] and outline(january) == ["e 1 for A's pc1"]

  february = cover(on_day("02-01", unlocked, devices(["pc0", "pc1"]), holdings_of(january)))
  expect holdings_of(february) == [held("e", "pc1")]
  expect outline(february) == ["pc0 lacks 1", "A buys 1"]
}

test "a flexible license moves once it's free, and only if that covers more" {
  entitlements: List<Entitlement> = [licenses("wide"), limited_to(["DE"], licenses("local"))]
  both = devices(["de1"]) + [located("US", desktop("us1", "A"))]
  february = cover(on_day("02-01", entitlements, both, [held("wide", "de1")]))
  expect outline(february) == ["us1 lacks 1", "A buys 1"] and february.entitlements[1].spare == 1
  expect outline(cover(on_day("04-01", entitlements, both, [held("wide", "de1")])))
    == ["local 1 for A's de1", "wide -1 for A's de1", "wide 1 for A's us1"]
  expect outline(cover(on_day("04-01", entitlements, devices(["de1"]), [held("wide", "de1")])))
    == []
}

test "a covered server keeps its cores, though they'd cover two smaller ones" {
  expect outline(
    cover(
      on_day(
        "02-01",
        [Entitlement { ..licenses("e", "A", 16, :core), lock_days: 0 }],
        [server("new1", "A", 8), server("new2", "A", 8), server("s", "A", 16)],
        [held("e", "s", 16)],
      )
    )
  ) == ["new1 lacks 8", "new2 lacks 8", "A buys 16"]
}

test "a server that shrinks gives up its loan first, then the dearest cores, then the newest" {
  entitlements: List<Entitlement> = [
    Entitlement { ..bought("lent", "B", 4, :core), price: 10.00 },
    Entitlement { ..bought("dear", "A", 4, :core), price: 200.00 },
    Entitlement { ..bought("new", "A", 4, :core), price: 100.00 },
    Entitlement { ..bought("old", "A", 4, :core), price: 100.00 },
  ]
  holdings =
    entitlements.map(it => held(it.id, "s", 4, if it.id == "new" { "01-15" } else { "01-01" }))
  (cores, given_up) =
    each<(Cores, List<Name>)>((12, ["lent"]), (8, ["dear", "lent"]), (4, ["dear", "lent", "new"]))

  var orders = Set<List<Name>>()
  for seed in 0..200 {
    estate =
      worlds.shuffled(seed, on_day("02-01", entitlements, [server("s", "A", cores)], holdings))
    orders.add(estate.entitlements.map(it => it.id))
    report = cover(estate)
    expect outline(report) == given_up.map(id => "{id} -4 for A's s")
    expect holdings_of(report) == holdings.filter(it => not given_up.has(it.entitlement))
  }

  expect orders.size == 24
}

test "a free license stays, though a new device is listed first or would have it with more copies" {
  copies = ["k1", "k2"].map(id => on_device("kiosk", desktop(id, "A")))
  expect in_april([licenses("e")], copies + [desktop("pc", "A")], [held("e", "pc")])
    == ["e at pc: pc"]
}

test "a spare goes to a device that can use it as it is, before a held license makes room" {
  expect in_april(
    [licenses("wide"), limited_to(["DE"], licenses("local"))],
    [located("US", desktop("us1", "A")), desktop("de1", "A"), desktop("de2", "A")],
    [held("wide", "de1")],
  ) == ["wide at de1: de1", "local: de2"]
}

test "a new device borrows a spare, before a held license makes room or is recalled" {
  us1 = located("US", desktop("us1", "A"))
  expect in_april(
    [licenses("wide"), limited_to(["DE"], licenses("local")), licenses("spare", "C")],
    [us1, desktop("de1", "A")],
    [held("wide", "de1")],
  ) == ["spare: us1", "wide at de1: de1"]
  expect in_april(
    [licenses("e", "B"), licenses("spare", "C")],
    [desktop("b", "B"), desktop("a", "A")],
    [held("e", "a")],
  ) == ["spare: b", "e at a: a"]
}

test "held device licenses aren't exchanged for a user license just to save one" {
  entitlements = [limited_to(["DE"], licenses("user", "A", 1, :user)), licenses("e", "A", 2)]
  anns = [desktop("a1", "A", "ann"), desktop("a2", "A", "ann")]
  holdings = [held("e", "a1"), held("e", "a2")]
  expect in_april(entitlements, anns, holdings) == ["e at a1: a1", "e at a2: a2"]
}

test "a loan goes back for the borrower's own spare, or a cheaper one, but not an equal one" {
  cheap = Entitlement { ..licenses("cheap", "C"), price: 9.99 }
  (spare, expected) =
    each((licenses("own"), "own: a"), (cheap, "cheap: a"), (licenses("equal", "C"), "e at a: a"))
  expect in_april([spare, licenses("e", "B")], [desktop("a", "A")], [held("e", "a")]) == [expected]
}

test "cores that cover nothing move to complete a server, and otherwise stay" {
  (cores, expected) = each<(Int, List<Text>)>(
    (9, ["e x8 at large: large"]),
    (6, ["e x6: new", "e x2 at large: large"]),
  )
  expect in_april(
    [licenses("e", "A", 8, :core)],
    [server("new", "A", cores), server("large", "A", 32)],
    [held("e", "large", 8)],
  ) == expected
}

test "a license is traded away if that leaves less to buy" {
  bos = ["b1", "b2"].map(id => desktop(id, "A", "bo"))
  expect in_april([licenses("e", "A", 1, :user)], [desktop("a", "A", "ann")] + bos, [
    held("e", "ann"),
  ]) == ["e: b1 b2"]
}
