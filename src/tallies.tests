import ./estate { Estate }
import ./roster { Roster }
import ./samples { bought, on_device, server }

test "copies of a version are each uncovered, and are bought for once" {
  estate = Estate {
    entitlements: [bought("e", "A", 7, :core)],
    installations: [
      server("s", "A", 8),
      on_device("s", server("copy", "A", 8)),
      server("t", "A", 4),
    ],
  }

  grants = [
    Grant { entitlement: 0, licenses: 3, installations: [0, 1] },
    Grant { entitlement: 0, licenses: 4, installations: [2] },
  ]
  roster = Roster.new(estate, [])
  market = samples.whole_market(estate, roster)
  expect list_covered(market, grants) == Set.of([2])
  expect find_lack(market, grants) == Lack { uncovered: [0, 1], to_buy: 5 }
}

test "a gain is less to buy, or more covered with nothing uncovered" {
  before = Lack { uncovered: [0, 1], to_buy: 5 }
  expect Lack { uncovered: [2, 3, 4], to_buy: 4 }.is_gain_on(before)
  expect Lack { uncovered: [1], to_buy: 6 }.is_gain_on(before)
  expect not Lack { uncovered: [2], to_buy: 5 }.is_gain_on(before)
  expect not before.is_gain_on(before)
}
