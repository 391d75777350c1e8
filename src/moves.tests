// A license mustn't be taken from a holder that still needs it, for no gain.

import ./coverage { Report, cover }
import ./estate { Count, Entitlement, Estate, Holding, Installation, Name }
import ./samples { bought, desktop, held, older, on_day, with_downgrade, with_second_device }

fn holdings_of(report: Report) -> List<Holding> { report.holdings else panic("there's a date") }

fn changes_in(report: Report) -> List<Text> {
  (report.changes else []).map(it => "{it.entitlement} {it.licenses} for {it.holder}")
}

fn count_covered(report: Report) -> Int { report.installations.count(it => it.is_covered) }

fn to_buy(report: Report) -> Int { report.shortfall.sum(line => line.licenses) }

// People whose desks hold a license for two devices, and who each get three more devices. The first
// of those has the old version.
fn with_new_devices(people: Count, names: [Name]) -> Estate {
  var desks = List<Installation>(), devices = List<Installation>()
  for n in 0..people {
    desks.push(desktop("desk{n}", "A", "ann{n}"))
    devices.push(older(desktop("{names[0]}{n}", "A", "ann{n}")))
    for name in names[1..] { devices.push(desktop("{name}{n}", "A", "ann{n}")) }
  }

  on_day(
    "02-01",
    [
      with_second_device(with_downgrade(bought("pair", "A", people, :device))),
      Entitlement { ..bought("old", "A", people, :device), version: "1" },
    ],
    desks + devices,
    desks.map(desk => held("pair", desk.device)),
  )
}

test "a desk keeps its license and changes its second device, whatever the new ones are called" {
  names = each<List<Name>>(["a", "b", "c"], ["b", "a", "z"], ["x", "y", "z"], ["z", "a", "b"])
  var estate = with_new_devices(1, names)
  others: List<Installation> = each([], [desktop("b", "B")])
  estate.installations.append(others)

  report = cover(estate)
  expect report.installations[0].is_covered and holdings_of(report).has(held("pair", "desk0"))
  expect changes_in(report) == ["old 1 for {names[0]}0"]
  expect count_covered(report) == 3 and to_buy(report) == 1 + others.size
}

test "a thousand desks keep their licenses" {
  estate = with_new_devices(1000, ["a", "b", "c"])
  report = cover(estate)
  expect report.installations[..1000].all(desk => desk.is_covered)
  expect Set.of(holdings_of(report)).has_all(Set.of(estate.holdings))
  expect changes_in(report).sorted() == List.filled_by(1000, n => "old 1 for a{n}").sorted()
  expect to_buy(report) == 1000
}
