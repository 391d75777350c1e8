import ./assignment { assign }
import ./estate { Entitlement, Holding, Installation }
import ./samples { bought, desktop, held, on_day, server }

fn charged(entitlements: List<Entitlement>, installations: List<Installation>) -> List<Charge> {
  estate = Estate { entitlements, installations }
  list(estate, assign(estate))
}

test "borrowers pay for each license, and the purchaser pays nothing" {
  expect charged(
    [Entitlement { ..bought("e", "A", 9, :device), price: 0.35 }],
    [desktop("c", "C"), desktop("b1", "B"), desktop("a", "A"), desktop("b2", "B")],
  )
    == [
      Charge { borrower: "B", lender: "A", entitlement: "e", licenses: 2, amount: 0.70 },
      Charge { borrower: "C", lender: "A", entitlement: "e", licenses: 1, amount: 0.35 },
    ]
}

test "each of a lender's entitlements has its own line, even at the same price" {
  expect charged([bought("f", "A", 5, :core), bought("e", "A", 9, :core)], [server("s", "B", 8)])
    == [
      Charge { borrower: "B", lender: "A", entitlement: "e", licenses: 3, amount: 30.00 },
      Charge { borrower: "B", lender: "A", entitlement: "f", licenses: 5, amount: 50.00 },
    ]
}

test "a license that covers two installations is charged once" {
  expect charged([bought("e", "A", 9, :user)], [desktop("b1", "B", "bo"), desktop("b2", "B", "bo")])
    == [Charge { borrower: "B", lender: "A", entitlement: "e", licenses: 1, amount: 10.00 }]
}

test "borrowed cores are charged even if the server needs more" {
  expect charged([bought("e", "A", 6, :core)], [server("s", "B", 8)])
    == [Charge { borrower: "B", lender: "A", entitlement: "e", licenses: 6, amount: 60.00 }]
}

test "a charge that's too large to hold is refused" {
  expect charged(
    [bought("e", "A", 1 << 60, :core)],
    [server("s", "B", 1 << 60)],
  ) fails :charge_too_large("e")
}

test "a borrowed license is charged even while it's idle" {
  holdings = [Holding { ..held("e", "gone", 2), subsidiary: "B" }, held("e", "old")]
  idle = Grant { entitlement: 0, licenses: 2, installations: [], holding: 0 }
  expect list(on_day("02-01", [bought("e", "A", 3, :device)], [], holdings), [
    idle,
    Grant { ..idle, licenses: 1, holding: 1 },
  ]) == [Charge { borrower: "B", lender: "A", entitlement: "e", licenses: 2, amount: 20.00 }]
}
