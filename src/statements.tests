import json
import ./charges { Charge }
import ./coverage { Backing, Outcome, Usage, cover }
import ./estate { Holding, Name }
import ./holdings { Change, Idle }
import ./samples { day, held, in_subsidiary, three_subsidiaries, with_idle_loan }
import ./worlds

fn statement_for(name: Str, estate: Estate) -> Report { narrow(estate, cover(estate), name) }

fn owed_to_a(borrower: Str) -> Charge {
  Charge { borrower, lender: "A", entitlement: "a", licenses: 1, amount: 100.00 }
}

test "a lender sees all the use of its licenses and who owes it, but not their devices" {
  backing = Backing { entitlement: "a", owner: "A", licenses: 1, grant: 1 }
  expect statement_for("A", three_subsidiaries()) == Report {
    subsidiary: "A",
    installations: [Outcome { id: "a1", is_covered: true, missing: 0, backing: [backing] }],
    entitlements: [Usage { id: "a", count: 3, used: 3, spare: 0 }],
    charges: [owed_to_a("B"), owed_to_a("C")],
    shortfall: [],
  }
}

test "an idle loan is in its borrower's statement, and its lender sees only the charge" {
  borrower = statement_for("B", with_idle_loan())
  expect borrower.charges == [Charge { ..owed_to_a("B"), licenses: 2, amount: 200.00 }]
  holdings = [held("a", "b2", 1, "02-01"), held("a", "old"), held("b", "b1", 1, "02-01")]
  expect borrower.holdings == holdings.map(holding => in_subsidiary("B", holding))
  expect borrower.changes == [
    Change { entitlement: "a", subsidiary: "B", holder: "b2", licenses: 1 },
    Change { entitlement: "b", subsidiary: "B", holder: "b1", licenses: 1 },
  ]
  expect borrower.idle == [
    Idle { entitlement: "a", subsidiary: "B", holder: "old", licenses: 1, free_on: day("04-01") },
  ]

  lender = statement_for("A", with_idle_loan())
  expect lender.charges == borrower.charges
  expect lender.holdings == [held("a", "a1", 1, "02-01")]
  expect lender.changes == [Change { entitlement: "a", subsidiary: "A", holder: "a1", licenses: 1 }]
  expect lender.idle == [] and not json.encode(lender).contains(`"old"`)
}

test "a subsidiary that has only a dropped holding is told of the change" {
  var estate = with_idle_loan()
  expect statement_for("D", estate) fails UnknownSubsidiary { name: "D" }

  estate.holdings.push(in_subsidiary("D", held("gone", "d1")))
  expect statement_for("D", estate) == Report {
    subsidiary: "D",
    installations: [],
    entitlements: [],
    charges: [],
    shortfall: [],
    holdings: [],
    changes: [Change { entitlement: "gone", subsidiary: "D", holder: "d1", licenses: -1 }],
    idle: [],
  }
}

test "a subsidiary that has only an empty entitlement has a statement" {
  estate = Estate { entitlements: [samples.bought("e", "A", 0, :user)], installations: [] }
  expect statement_for("A", estate).entitlements == [Usage { id: "e", count: 0, used: 0, spare: 0 }]
}

test "another estate's report can't be narrowed, and nor can a statement" {
  estate = three_subsidiaries()
  expect is_whole_report_on(estate, cover(estate))

  wrong = each(
    cover(Estate { ..estate, installations: estate.installations.reversed() }),
    cover(Estate { ..estate, entitlements: estate.entitlements.reversed() }),
    cover(Estate { ..estate, installations: estate.installations[..4] }),
    Report { ..cover(estate), subsidiary: "A" },
  )
  expect not is_whole_report_on(estate, wrong)
}

// Begins each installation's, device's and person's name with its subsidiary's, as in "A/d1".
fn labeled(take estate: Estate) -> Estate {
  for edit it in estate.installations {
    it.id = "{it.subsidiary}/{it.id}"
    it.device = "{it.subsidiary}/{it.device}"
    if it.user is some(user) { it.user = Name("{it.subsidiary}/{user}") }
  }

  for edit it in estate.holdings { it.holder = "{it.subsidiary}/{it.holder}" }

  estate
}

test "a statement has the lines with its own people and devices, and names no others" (seed: u32) {
  undated = worlds.shuffled(seed, worlds.mixed(seed, 14))
  for estate in [
    labeled(undated),
    labeled(worlds.with_holdings(seed, worlds.dated(seed, undated))),
  ] {
    whole = cover(estate)
    for name in worlds.subsidiaries {
      own = "{name}/"
      owned = estate.entitlements.filter(it => it.owner == name).map(it => it.id)
      if owned.is_empty() and not json.encode(estate).contains(own) {
        expect narrow(estate, whole, name) fails UnknownSubsidiary { .. }
        continue
      }

      statement = narrow(estate, whole, name)
      expect statement == Report {
        subsidiary: name,
        installations: whole.installations.filter(it => it.id.starts_with(own)),
        entitlements: whole.entitlements.filter(it => owned.any(id => id == it.id)),
        charges: whole.charges.filter(it => [it.borrower, it.lender].has(name)),
        shortfall: whole.shortfall.filter(it => it.installations[0].starts_with(own)),
        holdings: whole.holdings.map(all => all.filter(it => it.holder.starts_with(own))),
        changes: whole.changes.map(all => all.filter(it => it.holder.starts_with(own))),
        idle: whole.idle.map(all => all.filter(it => it.holder.starts_with(own))),
      }

      printed = json.encode(statement)
      expect printed.count("/") == printed.count(own)
    }
  }
}
