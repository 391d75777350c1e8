// Measures the search against one that tries every assignment of workstations.

import ./assignment { assign }
import ./estate { Entitlement, Estate, Installation }
import ./rules { Grant }
import ./worlds

// Whether one license covers all of these installations, from the spec's words.
fn covers(bought: Entitlement, sharers: [Installation]) -> Bool {
  for installed in sharers {
    if not ([bought.version] + bought.downgrades).has(installed.version) { return false }
    if bought.territories is :only(names) and not names.has(installed.territory) { return false }
    if installed.subsidiary != sharers[0].subsidiary { return false }
  }

  is_one_person = sharers.all(installed => installed.user is some(user) and sharers[0].user == user)
  if bought.metric == :user { return is_one_person }
  devices = Set.of(sharers.map(installed => installed.device)).size
  devices == 1 or (devices == 2 and bought.second_device and is_one_person)
}

// Visits every way to extend the grants to the installations from `next` on.
fn each_assignment(estate: Estate, edit grants: List<Grant>, next: Size, visit: fn([Grant])) {
  if next == estate.installations.size { return visit(grants) }
  each_assignment(estate, edit grants, next + 1, visit)

  for at in 0..grants.size {
    grants[at].installations.push(next)
    sharers = grants[at].installations.map(member => estate.installations[member])
    if covers(estate.entitlements[grants[at].entitlement], sharers) {
      each_assignment(estate, edit grants, next + 1, visit)
    }

    _ = grants[at].installations.pop()
  }

  for entitlement, bought in estate.entitlements {
    if grants.count(grant => grant.entitlement == entitlement) == bought.count { continue }
    if not covers(bought, [estate.installations[next]]) { continue }
    grants.push(Grant { entitlement, licenses: 1, installations: [next] })
    each_assignment(estate, edit grants, next + 1, visit)
    _ = grants.pop()
  }
}

fn covered(grants: [Grant]) -> Int { grants.sum(grant => grant.installations.size) }

fn covered_in(estate: Estate, grants: [Grant], subsidiary: Str) -> Int {
  covered(
    grants.filter(grant => estate.installations[grant.installations[0]].subsidiary == subsidiary)
  )
}

// The most that can be covered with fair loans, if no subsidiary does worse than its best alone.
fn most_covered(estate: Estate) -> Int {
  var grants = List<Grant>(), alone = List.filled(worlds.subsidiaries.size, 0), most = 0
  each_assignment(estate, edit grants, 0, tried => {
    for at, subsidiary in worlds.subsidiaries {
      own = tried.filter(grant => estate.entitlements[grant.entitlement].owner == subsidiary)
      alone[at] = max(alone[at], covered_in(estate, own, subsidiary))
    }
  })

  each_assignment(estate, edit grants, 0, tried => {
    if covered(tried) <= most or rules.audit(estate, tried) is not none { return }
    for at, subsidiary in worlds.subsidiaries {
      if covered_in(estate, tried, subsidiary) < alone[at] { return }
    }

    most = covered(tried)
  })

  most
}

// The search isn't exact where licenses can be shared, so it may miss in one estate of fifty.
test "the search nearly always covers as much as the best assignment" {
  set_time_limit(120s)
  var misses = 0
  for seed in 0..500 {
    estate = worlds.offices(seed, 7)
    gap = most_covered(estate) - covered(assign(estate))
    expect gap <= 2
    if gap > 0 { misses += 1 }
  }

  expect misses <= 10
}
