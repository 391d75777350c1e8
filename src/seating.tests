import ./estate { Installation }
import ./samples { bought, desktop, older, server, with_downgrade, with_second_device }

fn seating_of(entitlements: List<Entitlement>, installations: List<Installation>) -> Seating {
  estate = Estate { entitlements, installations }
  Seating.new(samples.whole_market(estate, Roster.new(estate, [])))
}

test "a seat may draw on several entitlements" {
  var seating =
    seating_of([bought("e", "A", 4, :core), bought("f", "A", 2, :core)], [server("s", "A", 8)])
  expect seating.add([0], 8) == 6 and not seating.is_covered(0)
  expect seating.into_grants().map(grant => (grant.entitlement, grant.licenses)) == [(1, 2), (0, 4)]
}

test "a seat on several devices needs a license that spans them" {
  anns = [desktop("a", "A", "ann"), desktop("b", "A", "ann"), desktop("c", "A", "ann")]
  var plain = seating_of([bought("e", "A", 9, :device)], anns)
  expect plain.add([0, 1], 1) == 0 and plain.add([0], 1) == 1

  var paired = seating_of([with_second_device(bought("e", "A", 9, :device))], anns)
  expect paired.add([0, 1, 2], 1) == 0 and paired.add([0, 1], 1) == 1
}

test "lots that reach the same installations are listed once" {
  license = bought("e", "A", 1, :device)
  seating = seating_of(
    [license, license, with_downgrade(license), bought("u", "A", 1, :user)],
    [desktop("a", "A", "ann"), older(desktop("b", "A", "ann"))],
  )

  expect seating.reaches([0, 1]) == [
    Reach { span: :one_device, members: [0] },
    Reach { span: :one_device, members: [0, 1] },
    Reach { span: :any_devices, members: [0] },
  ]
}

test "an attempt that's given up leaves no trace" {
  var seating = seating_of([bought("e", "A", 1, :device)], [desktop("a", "A"), desktop("b", "A")])
  expect seating.add([0], 1) == 1
  before = seating.cost()

  is_kept = seating.attempt((edit trial) => {
    trial.remove(0)
    expect trial.add([1], 1) == 1
    false
  })

  expect not is_kept and seating.cost() == before
  expect seating.into_grants() == [Grant { entitlement: 0, licenses: 1, installations: [0] }]
}
