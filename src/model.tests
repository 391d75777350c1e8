// Compares the search with slow models that are written from the spec, and share no code with it.
// `assign` also audits each of its answers, so every test here tries the audited rules too.

import graph
import ./assignment { assign }
import ./estate { Entitlement, Estate, Holding, Installation }
import ./rules { Grant }
import ./worlds

// Runs a check on a spread of small estates, and on a few larger ones.
fn for_estates(seed: u32, make: fn(Int, Size) -> Estate, check: fn(Estate)) {
  for size in [3, 6, 9, 14, 40] { check(make(seed, size)) }
}

pub fn could_use(installed: Installation, bought: Entitlement) -> Bool {
  if bought.product != installed.product { return false }
  if not ([bought.version] + bought.downgrades).has(installed.version) { return false }
  if bought.territories is :only(names) and not names.has(installed.territory) { return false }
  if installed.cores is not none { return bought.metric == :core }
  bought.metric == :device or (bought.metric == :user and installed.user is not none)
}

pub fn lacking(estate: Estate, grants: [Grant], at: Int) -> Int {
  held = grants.filter(grant => grant.installations.has(at)).sum(grant => grant.licenses)
  (estate.installations[at].cores else 1) - held
}

pub fn spare(estate: Estate, grants: [Grant], at: Int) -> Int {
  used = grants.filter(grant => grant.entitlement == at).sum(grant => grant.licenses)
  estate.entitlements[at].count - used
}

fn holder(estate: Estate, grant: Grant) -> Text {
  estate.installations[grant.installations[0]].subsidiary
}

pub fn is_loan(estate: Estate, grant: Grant) -> Bool {
  estate.entitlements[grant.entitlement].owner != holder(estate, grant)
}

pub fn bought_for(estate: Estate, holding: Holding) -> Entitlement? {
  estate.entitlements.first_where(bought => bought.id == holding.entitlement)
}

pub fn is_locked(estate: Estate, holding: Holding) -> Bool {
  bought = bought_for(estate, holding) else return false
  free_on = holding.since.plus_days(bought.lock_days) else panic("it's soon")
  estate.date is some(date) and date < free_on
}

pub fn is_free(estate: Estate, grant: Grant) -> Bool {
  not (grant.holding is some(at) and is_locked(estate, estate.holdings[at]))
}

pub fn alone(estate: Estate, subsidiary: Str) -> Estate {
  Estate {
    entitlements: estate.entitlements.filter(bought => bought.owner == subsidiary),
    installations: estate.installations.filter(installed => installed.subsidiary == subsidiary),
  }
}

fn covered_ids(estate: Estate) -> Set<Text> {
  grants = assign(estate)
  var ids = Set<Text>()
  for at, installed in estate.installations {
    if lacking(estate, grants, at) <= 0 { ids.add(installed.id) }
  }

  ids
}

// The most licenses that can be put to use if none is shared, given what each installation wants.
pub fn most_usable(estate: Estate, wants: [Int]) -> Int {
  first_installation = 2 + estate.entitlements.size
  var edges = List<(Int, Int)>(), capacities = List<u32>()
  for e, bought in estate.entitlements {
    edges.push((0, 2 + e))
    capacities.push(u32(bought.count))
    for i, installed in estate.installations {
      if not could_use(installed, bought) { continue }
      edges.push((2 + e, first_installation + i))
      capacities.push(u32(bought.count))
    }
  }

  for i, want in wants {
    edges.push((first_installation + i, 1))
    capacities.push(u32(want))
  }

  network = graph.Network.from_edges(first_installation + wants.size, edges) else panic("bad edge")
  network.max_flow(0, 1, capacities).total
}

test "if no license can be shared, there's as little left to buy as there could be" (seed: u32) {
  for_estates(seed, worlds.unshared, estate => {
    wants = estate.installations.map(installed => Int(installed.cores else 1))
    expect assign(estate).sum(grant => grant.licenses) == most_usable(estate, wants)
  })
}

test "if no license can be shared, no subsidiary would gain by recalling its loans" (seed: u32) {
  for_estates(seed, worlds.unshared, estate => {
    grants = assign(estate)
    for subsidiary in worlds.subsidiaries {
      own = grants.filter(grant => estate.entitlements[grant.entitlement].owner == subsidiary)
      var wants = List<Int>(), used = 0
      for at, installed in estate.installations {
        if installed.subsidiary != subsidiary { continue }
        held = (installed.cores else 1) - lacking(estate, own, at)
        wants.push(held + lacking(estate, grants, at))
        used += held
      }

      expect used == most_usable(alone(estate, subsidiary), wants)
    }
  })
}

fn expect_nobody_loses_by_sharing(seed: u32, make: fn(Int, Size) -> Estate) {
  for_estates(seed, make, estate => {
    covered = covered_ids(estate)
    for subsidiary in worlds.subsidiaries {
      expect covered.has_all(covered_ids(alone(estate, subsidiary)))
    }
  })
}

test "what a subsidiary would cover alone is still covered when it shares" (seed: u32) {
  expect_nobody_loses_by_sharing(seed, worlds.mixed)
  expect_nobody_loses_by_sharing(seed, worlds.tangled)
}

test "other subsidiaries' licenses don't break a purchaser's ties" {
  expect_nobody_loses_by_sharing(each(19, 3746218095), worlds.mixed)
}

test "savings that go round in a circle end soon, however many cores there are" {
  (seed, size) = each((4481, 12), (10034990, 6), (20021492, 5), (30094543, 5))
  expect assign(worlds.tangled(seed, Size(size))) succeeds
}

test "rearranging that gains one core at a time ends soon, however many there are" {
  (seed, size) = each((37048, 12), (10021070, 8), (30090336, 8))
  expect assign(worlds.tangled(seed, Size(size))) succeeds
}

test "no license lies spare that an uncovered installation could use" (seed: u32) {
  for_estates(seed, worlds.mixed, estate => {
    grants = assign(estate)
    for i, installed in estate.installations {
      expect lacking(estate, grants, i) >= 0
      if lacking(estate, grants, i) == 0 { continue }
      for e, bought in estate.entitlements {
        expect not could_use(installed, bought) or spare(estate, grants, e) == 0
      }
    }
  })
}

test "nobody borrows for an installation while their own license for it lies spare" (seed: u32) {
  for_estates(seed, worlds.mixed, estate => {
    grants = assign(estate)
    for grant in grants {
      [only] = grant.installations else continue
      installed = estate.installations[only]
      if estate.entitlements[grant.entitlement].owner == installed.subsidiary { continue }
      for e, bought in estate.entitlements {
        if bought.owner != installed.subsidiary { continue }
        expect not could_use(installed, bought) or spare(estate, grants, e) == 0
      }
    }
  })
}

// Whether every installation in the grant could use the entitlement, if it shared with none.
fn could_move(estate: Estate, grant: Grant, to: Size) -> Bool {
  grant.installations.all(at => could_use(estate.installations[at], estate.entitlements[to]))
}

fn expect_no_needless_swap(seed: u32) {
  for_estates(seed, worlds.unshared, estate => {
    grants = assign(estate)
    loans = grants.filter(grant => is_loan(estate, grant))
    for borrowed in loans {
      for lent in loans {
        if estate.entitlements[lent.entitlement].owner != holder(estate, borrowed) { continue }
        if not could_move(estate, borrowed, lent.entitlement) { continue }
        for other in 0..estate.entitlements.size {
          is_to_be_had = other == borrowed.entitlement or spare(estate, grants, other) > 0
          expect not (is_to_be_had and could_move(estate, lent, other))
        }
      }
    }
  })
}

test "if no license can be shared, a purchaser only borrows to lend what nothing else replaces" (
  seed: u32,
) {
  expect_no_needless_swap(seed)
}

test "a recall leaves no loan that a swap would end" { expect_no_needless_swap(1826375010) }

test "a person never takes two user licenses from one entitlement" (seed: u32) {
  for_estates(seed, worlds.offices, estate => {
    var seen = Set<(Size, Text?)>()
    for grant in assign(estate) {
      if estate.entitlements[grant.entitlement].metric is not :user { continue }
      expect seen.add((grant.entitlement, estate.installations[grant.installations[0]].user))
    }
  })
}
