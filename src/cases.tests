// The cases that came with holdings and locks. main.tests has their refusals, and --previous.

import ./coverage { Report, cover }
import ./estate { Cores, Count, Entitlement, Estate, Holding, Installation, Metric, Name }
import ./reports { holdings_of, outline }
import ./samples {
  bought, desktop, held, in_subsidiary, licenses, priced, limited_to, located, locking, older,
  on_day, server, with_downgrade, with_second_device,
}
import ./worlds

fn devices(names: [Name]) -> List<Installation> { names.map(name => desktop(name, "A")) }

test "a license with no lock stays, though a new device is listed first" {
  unlocked: List<Entitlement> = [Entitlement { ..licenses("e"), lock_days: 0 }]
  january = cover(on_day("01-01", unlocked, devices(["pc1"]), []))
  expect holdings_of(january) == [held("e", "pc1")] and outline(january) == ["e 1 for A's pc1"]

  february = cover(on_day("02-01", unlocked, devices(["pc0", "pc1"]), holdings_of(january)))
  expect holdings_of(february) == [held("e", "pc1")]
  expect outline(february) == ["pc0 lacks 1", "A buys 1"]
}

test "a locked license is idle until the day that it's free" {
  march = cover(on_day("03-31", [licenses("e")], devices(["new"]), [held("e", "old")]))
  expect outline(march) == ["new lacks 1", "A buys 1", "old idles 1 until 2027-04-01"]
  expect march.entitlements[0].used == 1 and march.entitlements[0].spare == 0

  april = cover(on_day("04-01", [licenses("e")], devices(["new"]), [held("e", "old")]))
  expect outline(april) == ["e 1 for A's new", "e -1 for A's old"]
  expect holdings_of(april) == [held("e", "new", 1, "04-01")]
}

test "a flexible license moves once it's free, and only if that covers more" {
  entitlements: List<Entitlement> = [licenses("wide"), limited_to(["DE"], licenses("local"))]
  both = devices(["de1"]) + [located("US", desktop("us1", "A"))]
  february = cover(on_day("02-01", entitlements, both, [held("wide", "de1")]))
  expect outline(february) == ["us1 lacks 1", "A buys 1"] and february.entitlements[1].spare == 1
  expect outline(cover(on_day("04-01", entitlements, both, [held("wide", "de1")])))
    == ["local 1 for A's de1", "wide -1 for A's de1", "wide 1 for A's us1"]
  expect outline(cover(on_day("04-01", entitlements, devices(["de1"]), [held("wide", "de1")])))
    == []
}

test "a server's surplus cores are idle, and then complete another" {
  cores: List<Entitlement> = [licenses("e", "A", 24, :core)]
  servers: List<Installation> = [server("s1", "A", 8), server("s2", "A", 16)]
  february = cover(on_day("02-01", cores, servers, [held("e", "s1", 16)]))
  expect outline(february)
    == ["s2 lacks 8", "A buys 8", "e 8 for A's s2", "s1 idles 8 until 2027-04-01"]

  april = cover(on_day("04-01", cores, servers, holdings_of(february)))
  expect outline(april) == ["e -8 for A's s1", "e 8 for A's s2"]
  expect holdings_of(april)
    == [held("e", "s1", 8), held("e", "s2", 8, "02-01"), held("e", "s2", 8, "04-01")]
}

test "a covered server keeps its cores, though they'd cover two smaller ones" {
  expect outline(
    cover(
      on_day(
        "02-01",
        [Entitlement { ..licenses("e", "A", 16, :core), lock_days: 0 }],
        [server("new1", "A", 8), server("new2", "A", 8), server("s", "A", 16)],
        [held("e", "s", 16)],
      )
    )
  ) == ["new1 lacks 8", "new2 lacks 8", "A buys 16"]
}

test "a second device is covered only along with its holder" {
  paired: List<Entitlement> = [with_second_device(with_downgrade(licenses("e")))]
  laptop = older(desktop("laptop", "A", "Ann"))
  both: List<Installation> = [desktop("desk", "A", "Ann"), laptop]
  expect outline(cover(on_day("02-01", paired, both, [held("e", "desk")]))) == []
  expect outline(cover(on_day("02-01", paired, [laptop], [held("e", "desk")])))
    == ["laptop lacks 1", "A buys 1", "desk idles 1 until 2027-04-01"]
}

test "a cut drops the holder that's gone, and then the last listed" {
  holdings = ["old", "pc1", "pc2", "pc3"].map(name => held("e", name))
  expect outline(
    cover(on_day("02-01", [licenses("e", "A", 2)], devices(["pc1", "pc2", "pc3"]), holdings))
  ) == ["pc3 lacks 1", "A buys 1", "e -1 for A's old", "e -1 for A's pc3"]
}

test "a server that shrinks gives up its loan first, then the dearest cores, then the newest" {
  entitlements: List<Entitlement> = [
    Entitlement { ..bought("lent", "B", 4, :core), price: 10.00 },
    Entitlement { ..bought("dear", "A", 4, :core), price: 200.00 },
    Entitlement { ..bought("new", "A", 4, :core), price: 100.00 },
    Entitlement { ..bought("old", "A", 4, :core), price: 100.00 },
  ]
  holdings =
    entitlements.map(it => held(it.id, "s", 4, if it.id == "new" { "01-15" } else { "01-01" }))
  (cores, given_up) =
    each<(Cores, List<Name>)>((12, ["lent"]), (8, ["dear", "lent"]), (4, ["dear", "lent", "new"]))

  var orders = Set<List<Name>>()
  for seed in 0..200 {
    estate =
      worlds.shuffled(seed, on_day("02-01", entitlements, [server("s", "A", cores)], holdings))
    orders.add(estate.entitlements.map(it => it.id))
    report = cover(estate)
    expect outline(report) == given_up.map(id => "{id} -4 for A's s")
    expect holdings_of(report) == holdings.filter(it => not given_up.has(it.entitlement))
  }

  expect orders.size == 24
}

test "a loan is charged while it's locked, and is then recalled" {
  lent: List<Entitlement> = [priced(100.00, licenses("e"))]
  loan: List<Holding> = [in_subsidiary("B", held("e", "b1"))]
  both = devices(["a1"]) + [desktop("b1", "B")]
  locked: List<Text> = ["a1 lacks 1", "B owes A 100.00 for e", "A buys 1"]
  expect outline(cover(on_day("02-01", lent, both, loan))) == locked
  expect outline(cover(on_day("02-01", lent, devices(["a1"]), loan)))
    == locked + ["b1 idles 1 until 2027-04-01"]
  expect outline(cover(on_day("04-01", lent, both, loan)))
    == ["b1 lacks 1", "B buys 1", "e 1 for A's a1", "e -1 for B's b1"]
}
