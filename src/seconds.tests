// Which second devices held licenses have. Changing one comes before moving any license.

import ./coverage { cover }
import ./estate { Count, Entitlement, Estate, Installation, Name }
import ./reports { carried, changes_in, count_covered, holdings_of, in_april, outline, to_buy }
import ./samples {
  bought, desktop, held, licenses, limited_to, located, older, on_day, on_device, paired,
  with_downgrade, with_second_device,
}

test "a second device is covered only while the license covers something on its holder" {
  laptop = desktop("laptop", "A", "ann")
  desk = desktop("desk", "A", "ann")
  estate = on_day("02-01", [paired("e")], [laptop, desk], [held("e", "desk")])
  expect carried(estate) == ["e at desk: laptop desk"]
  for installations in [List<Installation>(), [older(desk)]] {
    expect carried(Estate { ..estate, installations: installations + [laptop] })
      == ["e at desk: idle"]
  }
}

test "a second device is covered only along with its holder" {
  paired: List<Entitlement> = [with_second_device(with_downgrade(licenses("e")))]
  laptop = older(desktop("laptop", "A", "Ann"))
  both: List<Installation> = [desktop("desk", "A", "Ann"), laptop]
  expect outline(cover(on_day("02-01", paired, both, [held("e", "desk")]))) == []
  expect outline(cover(on_day("02-01", paired, [laptop], [held("e", "desk")])))
    == ["laptop lacks 1", "A buys 1", "desk idles 1 until 2027-04-01"]
}

test "second devices are matched to the held licenses that can take them" {
  german = limited_to(["DE"], paired("german"))
  anns = ["a1", "a2", "a3", "a4"].map(id => desktop(id, "A", "ann"))
  expect carried(on_day("02-01", [paired("any"), german], anns[..3] + [located("FR", anns[3])], [
    held("any", "a1"),
    held("german", "a2"),
  ])) == ["any at a1: a1 a4", "german at a2: a2 a3"]
}

test "a wide license isn't spent on a second device that a narrow one would partly cover" {
  both = ["a3", "a4"].flat_map(id => [
    desktop(id, "A", "ann"),
    on_device(id, older(desktop("{id}-old", "A", "ann"))),
  ])
  expect carried(
    on_day(
      "02-01",
      [with_downgrade(paired("wide")), limited_to(["DE"], paired("narrow"))],
      [desktop("a1", "A", "ann"), desktop("a2", "A", "ann")]
        + both[..2]
        + both[2..].map(it => located("FR", it)),
      [held("wide", "a1"), held("narrow", "a2")],
    )
  ) == ["wide at a1: a1 a4 a4-old", "narrow at a2: a2 a3"]
}

test "of two locked licenses on a device, the one with a second device isn't the idle one" {
  expect carried(
    on_day(
      "02-01",
      [licenses("e"), paired("paired")],
      [desktop("desk", "A", "ann"), desktop("laptop", "A", "ann")],
      [held("e", "desk", 1, "01-15"), held("paired", "desk")],
    )
  ) == ["paired at desk: desk laptop", "e at desk: idle"]
}

test "a locked license changes its second device if the other can have a spare" {
  anns = ["a1", "a2", "a3"].map(id => desktop(id, "A", "ann"))
  expect carried(
    on_day(
      "02-01",
      [paired("e"), limited_to(["DE"], licenses("german"))],
      anns[..2] + [located("FR", anns[2])],
      [held("e", "a1")],
    )
  ) == ["e at a1: a1 a3", "german: a2"]
}

test "a device gives up its free license to be a second one, but only if that covers another" {
  anns = [desktop("desk", "A", "ann"), desktop("laptop", "A", "ann")]
  estate = on_day("02-01", [paired("e"), bought("free", "A", 1, :device)], anns, [
    held("e", "desk"),
    held("free", "laptop"),
  ])

  expect carried(estate) == ["e at desk: desk", "free at laptop: laptop"]
  expect carried(Estate { ..estate, installations: anns + [desktop("kiosk", "A")] })
    == ["e at desk: desk laptop", "free: kiosk"]
}

// The next run would lock the user license, which would then have to cover the desk.
test "a free license goes to its second device when a new locked one takes over its holder" {
  laptop = located("US", desktop("laptop", "A", "ann"))
  expect in_april(
    [paired("e"), limited_to(["DE"], licenses("user", "A", 1, :user))],
    [desktop("desk", "A", "ann"), laptop, desktop("tablet", "A", "ann")],
    [held("e", "desk")],
  ) == ["user: desk tablet", "e: laptop"]
}

// People whose desks hold a license for two devices, and who each get three more devices. The first
// of those has the old version.
fn with_new_devices(people: Count, names: [Name]) -> Estate {
  var desks = List<Installation>(), devices = List<Installation>()
  for n in 0..people {
    desks.push(desktop("desk{n}", "A", "ann{n}"))
    devices.push(older(desktop("{names[0]}{n}", "A", "ann{n}")))
    for name in names[1..] { devices.push(desktop("{name}{n}", "A", "ann{n}")) }
  }

  on_day(
    "02-01",
    [
      with_second_device(with_downgrade(bought("pair", "A", people, :device))),
      Entitlement { ..bought("old", "A", people, :device), version: "1" },
    ],
    desks + devices,
    desks.map(desk => held("pair", desk.device)),
  )
}

test "a desk keeps its license and changes its second device, whatever the new ones are called" {
  names = each<List<Name>>(["a", "b", "c"], ["b", "a", "z"], ["x", "y", "z"], ["z", "a", "b"])
  var estate = with_new_devices(1, names)
  others: List<Installation> = each([], [desktop("b", "B")])
  estate.installations.append(others)

  report = cover(estate)
  expect report.installations[0].is_covered and holdings_of(report).has(held("pair", "desk0"))
  expect changes_in(report) == ["old 1 for A's {names[0]}0"]
  expect count_covered(report) == 3 and to_buy(report) == 1 + others.size
}

test "a thousand desks keep their licenses" {
  estate = with_new_devices(1000, ["a", "b", "c"])
  report = cover(estate)
  expect report.installations[..1000].all(desk => desk.is_covered)
  expect Set.of(holdings_of(report)).has_all(Set.of(estate.holdings))
  expect changes_in(report).sorted() == List.filled_by(1000, n => "old 1 for A's a{n}").sorted()
  expect to_buy(report) == 1000
}
