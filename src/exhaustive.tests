// Measures the search against one that tries every assignment.

import ./assignment { assign }
import ./coverage
import ./estate { Entitlement, Estate, Installation, Name }
import ./model { could_use, is_loan, lacking, spare }
import ./roster { Roster }
import ./rules { Grant }
import ./samples
import ./savings
import ./worlds

// Whether one license covers all of these installations, from the spec's words.
fn covers(bought: Entitlement, sharers: [Installation]) -> Bool {
  for installed in sharers {
    if not ([bought.version] + bought.downgrades).has(installed.version) { return false }
    if bought.territories is :only(names) and not names.has(installed.territory) { return false }
    if installed.subsidiary != sharers[0].subsidiary { return false }
  }

  is_one_person = sharers.all(installed => installed.user is some(user) and sharers[0].user == user)
  if bought.metric == :user { return is_one_person }
  devices = Set.of(sharers.map(installed => installed.device)).size
  devices == 1 or (devices == 2 and bought.second_device and is_one_person)
}

// Visits every way to extend the grants to the workstations from `next` on.
fn each_seating(estate: Estate, edit grants: List<Grant>, next: Size, visit: fn([Grant])) {
  if next == estate.installations.size { return visit(grants) }
  each_seating(estate, edit grants, next + 1, visit)

  for at in 0..grants.size {
    grants[at].installations.push(next)
    sharers = grants[at].installations.map(member => estate.installations[member])
    if covers(estate.entitlements[grants[at].entitlement], sharers) {
      each_seating(estate, edit grants, next + 1, visit)
    }

    _ = grants[at].installations.pop()
  }

  for entitlement, bought in estate.entitlements {
    if grants.count(grant => grant.entitlement == entitlement) == bought.count { continue }
    if not covers(bought, [estate.installations[next]]) { continue }
    grants.push(Grant { entitlement, licenses: 1, installations: [next] })
    each_seating(estate, edit grants, next + 1, visit)
    _ = grants.pop()
  }
}

// Every set of one server's installations that a core license could cover, as a grant of none.
fn list_core_choices(estate: Estate) -> List<Grant> {
  var choices = List<Grant>()
  for entitlement, bought in estate.entitlements {
    for at, installed in estate.installations {
      if not could_use(installed, bought) { continue }
      joined = choices.filter(choice => {
        choice.entitlement == entitlement
          and estate.installations[choice.installations[0]].device == installed.device
      })

      choices.push(Grant { entitlement, licenses: 0, installations: [at] })
      for choice in joined {
        choices.push(Grant { ..choice, installations: choice.installations + [at] })
      }
    }
  }

  choices
}

// Visits every way to extend the grants with some number of cores for each of the choices.
fn each_supply(estate: Estate, edit grants: List<Grant>, choices: [Grant], visit: fn([Grant])) {
  choice = choices.first() else return visit(grants)
  each_supply(estate, edit grants, choices[1..], visit)

  var most = spare(estate, grants, choice.entitlement)
  for at in choice.installations { most = min(most, lacking(estate, grants, at)) }

  for licenses in 1..=most {
    grants.push(Grant { ..choice, licenses })
    each_supply(estate, edit grants, choices[1..], visit)
    _ = grants.pop()
  }
}

// The estate has either workstations or servers.
fn each_assignment(estate: Estate, visit: fn([Grant])) {
  var grants = List<Grant>()
  if estate.installations[0].cores is none {
    each_seating(estate, edit grants, 0, visit)
  } else {
    each_supply(estate, edit grants, list_core_choices(estate), visit)
  }
}

fn is_fair(estate: Estate, grants: [Grant]) -> Bool {
  for grant in grants {
    if not is_loan(estate, grant) { continue }
    bought = estate.entitlements[grant.entitlement]
    for at, own in estate.installations {
      if own.subsidiary != bought.owner or not could_use(own, bought) { continue }
      if lacking(estate, grants, at) > 0 { return false }
    }
  }

  true
}

// What's to be kept low: the installations left uncovered, or the licenses left to buy.
type Aim = uncovered | to_buy

// How each subsidiary fares, where less is better.
fn scores(estate: Estate, grants: [Grant], aim: Aim) -> List<Int> {
  var short = Map<(Str, Str, Str), Int>()
  for at, installed in estate.installations {
    lack = lacking(estate, grants, at)
    match aim {
      :uncovered => short[(installed.subsidiary, installed.id, "")] = min(lack, 1)
      :to_buy => {
        // What's bought for a version on a device does for every copy of it there.
        key = (installed.subsidiary[..], installed.device[..], installed.version[..])
        edit most = short.get_or_insert(key, 0)
        most = max(most, lack)
      }
    }
  }

  worlds.subsidiaries.map(name => short.map((key, n) => if key.0 == name { n } else { 0 }).sum())
}

// The best total with fair loans, if no subsidiary does worse than its best alone.
fn best_score(estate: Estate, aim: Aim) -> Int {
  var alone = scores(estate, [], aim), fair = Set<List<Int>>()
  each_assignment(estate, tried => {
    if not is_fair(estate, tried) { return }
    found = scores(estate, tried, aim)
    if not tried.any(grant => is_loan(estate, grant)) {
      for at, score in found { alone[at] = min(alone[at], score) }
    }

    fair.add(found)
  })

  allowed = fair.filter(found => [0, 1, 2].all(at => found[at] <= alone[at]))
  allowed.map(found => found.sum()).min() else panic("each subsidiary can have its best alone")
}

// How many of the first few estates the search answers worse than it could, and its widest gap.
fn misses(seeds: Int, make: fn(Int) -> Estate, aim: Aim) -> (Int, Int) {
  gaps = List.filled_by(seeds, seed => {
    estate = make(seed)
    scores(estate, assign(estate), aim).sum() - best_score(estate, aim)
  })

  (gaps.count(gap => gap > 0), gaps.max() else 0)
}

// The search isn't exact where licenses can be shared, so it may miss in one estate of fifty.
test "the search nearly always covers as much as the best assignment" {
  set_time_limit(120s)
  (count, widest) = misses(500, seed => worlds.offices(seed, 7), :uncovered)
  expect count <= 10 and widest <= 2
}

test "the search nearly always leaves as little to buy as the best assignment" {
  set_time_limit(120s)
  (count, widest) = misses(500, seed => worlds.offices(seed, 7), :to_buy)
  expect count <= 10 and widest <= 1
}

test "further copies of a version don't make the search leave more to buy" {
  set_time_limit(120s)
  (count, widest) =
    misses(500, seed => worlds.with_copies(seed, worlds.offices(seed, 6), 2), :to_buy)
  expect count <= 4 and widest <= 1
}

// The server that lacks the fewest cores goes first, though a license might save more elsewhere.
test "servers that run several versions usually have as few cores to buy as they could" {
  set_time_limit(120s)
  (count, widest) = misses(500, worlds.racks, :to_buy)
  expect count <= 15 and widest <= 2
}

test "servers that run several versions are usually completed as often as they could be" {
  set_time_limit(120s)
  (count, widest) = misses(500, worlds.racks, :uncovered)
  expect count <= 10 and widest <= 1
}

// Whether the installations could share another grant's licenses, and so need none of their own.
fn could_join(estate: Estate, grants: [Grant], members: [Size]) -> Bool {
  grants.any(host => {
    sharers = (host.installations + members).map(at => estate.installations[at])
    not members.any(at => host.installations.has(at))
      and covers(estate.entitlements[host.entitlement], sharers)
  })
}

// The subsidiary's entitlements in which one more license would give the installation one, if need
// be by moving the subsidiary's other grants along.
fn would_make_room(estate: Estate, grants: [Grant], waiting: Installation) -> Set<Int> {
  var found = Set<Int>(), movers: List<List<Installation>> = [[waiting]]
  while movers.pop() is some(sharers) {
    for at, bought in estate.entitlements {
      if bought.owner != waiting.subsidiary or not could_use(sharers[0], bought) { continue }
      if not covers(bought, sharers) or not found.add(at) { continue }
      for grant in grants.filter(grant => grant.entitlement == at and not is_loan(estate, grant)) {
        movers.push(grant.installations.map(member => estate.installations[member]))
      }
    }
  }

  found
}

// Whether a subsidiary has to buy while it lends a free license that would make room.
pub fn lends_room(estate: Estate, grants: [Grant]) -> Bool {
  free = grants.filter(grant => model.is_free(estate, grant))
  loans = free.filter(grant => is_loan(estate, grant))
  for at, waiting in estate.installations {
    if lacking(estate, grants, at) == 0 { continue }
    needed = would_make_room(estate, free, waiting)
    if loans.any(loan => needed.has(loan.entitlement)) { return true }
  }

  false
}

test "nobody has to buy while they lend a license that would make room" {
  set_time_limit(120s)
  for seed in 0..600 {
    for estate in [worlds.mixed(seed, 40), worlds.tangled(seed, 40)] {
      expect not lends_room(estate, assign(estate))
    }
  }
}

// Whether A, which owns all the licenses, lends one that would let it cover all that it does and
// more.
fn lends_needlessly(estate: Estate) -> Bool {
  grants = assign(estate)
  own = model.alone(estate, "A")
  var covered = Set<Name>(), could_cover_more = false
  for at, installed in estate.installations {
    if installed.subsidiary == "A" and lacking(estate, grants, at) == 0 {
      covered.add(installed.id)
    }
  }

  lent = grants.filter(grant => is_loan(estate, grant)).map(grant => grant.entitlement)
  each_assignment(own, tried => {
    if not tried.any(grant => lent.has(grant.entitlement)) { return }
    ids = tried.flat_map(grant => grant.installations.map(at => copy own.installations[at].id))
    if ids.size > covered.size and Set.of(ids).has_all(covered) { could_cover_more = true }
  })

  could_cover_more
}

test "a purchaser with two people and one license to share lends nothing that would cover more" {
  set_time_limit(120s)
  misses =
    List.filled_by(20_000, seed => seed).filter(seed => lends_needlessly(worlds.couples(seed)))
  expect misses.size == 0
}

// A subsidiary may take cores off a server to complete another, but never for nothing.
test "a subsidiary has no more to buy than it would alone, unless more of it is covered" {
  set_time_limit(120s)
  for seed in 0..3000 {
    for estate in [worlds.racks(seed), worlds.starved_racks(seed), worlds.tangled(seed, 12)] {
      grants = assign(estate)
      for at, subsidiary in worlds.subsidiaries {
        own = model.alone(estate, subsidiary)
        own_grants = assign(own)
        expect scores(estate, grants, :to_buy)[at] <= scores(own, own_grants, :to_buy)[at]
          or scores(estate, grants, :uncovered)[at] < scores(own, own_grants, :uncovered)[at]
      }
    }
  }
}

// The cores that the installation could use, and that cover nothing on the other servers.
fn idle_for(estate: Estate, grants: [Grant], waiting: Installation) -> Int {
  idle = grants.filter(grant => {
    could_use(waiting, estate.entitlements[grant.entitlement])
      and estate.installations[grant.installations[0]].device != waiting.device
      and grant.installations.all(at => lacking(estate, grants, at) > 0)
  })

  idle.sum(grant => grant.licenses)
}

test "on its own, a subsidiary doesn't leave a server short of cores that cover nothing elsewhere" {
  set_time_limit(120s)
  for seed in 0..3000 {
    estate = model.alone(worlds.tangled(seed, 30), "A")
    grants = assign(estate)
    for at, waiting in estate.installations {
      lack = lacking(estate, grants, at)
      expect lack == 0 or idle_for(estate, grants, waiting) < lack
    }
  }
}

test "a person's loan goes back exactly when there's some way for spares to replace it" {
  set_time_limit(120s)
  for seed in 0..500 {
    var estate = worlds.one_person(seed), is_needless = false
    each_assignment(estate, tried => {
      if tried.sum(grant => grant.installations.size) == estate.installations.size {
        is_needless = true
      }
    })

    estate.entitlements.insert(0, samples.with_downgrade(samples.bought("lent", "B", 1, :user)))
    roster = Roster.new(estate, [])
    market = samples.whole_market(estate, roster)
    loan = Grant { entitlement: 0, licenses: 1, installations: market.installations }
    after = savings.make(market, [loan])
    expect rules.audit(estate, after) is none
    expect after.any(grant => is_loan(estate, grant)) != is_needless
  }
}

// The audit panics on waste, so this has to hold wherever the search might stop.
test "the savings leave no waste in any fair assignment, and nobody worse off" {
  set_time_limit(120s)
  for seed in 0..60 {
    estate = if seed % 2 == 0 { worlds.offices(seed, 7) } else { worlds.racks(seed) }
    roster = Roster.new(estate, [])
    market = samples.whole_market(estate, roster)
    each_assignment(estate, before => {
      if not is_fair(estate, before) { return }
      after = savings.make(market, copy before)
      expect rules.audit(estate, after) is none
      for at in market.installations {
        expect lacking(estate, after, at) <= lacking(estate, before, at)
        expect lacking(estate, after, at) == 0 or not could_join(estate, after, [at])
      }

      for grant in after {
        expect not is_loan(estate, grant) or not could_join(estate, after, grant.installations)
      }
    })
  }
}

// Whether each holding has a license behind something on its holder.
fn keeps_holders(estate: Estate, grants: [Grant]) -> Bool {
  estate.holdings.all(holding => {
    grants.any(grant => {
      estate.entitlements[grant.entitlement].id == holding.entitlement
        and grant.installations.any(at => estate.installations[at].device == holding.holder)
    })
  })
}

// Whether a holder is left uncovered without its license, though an assignment in which every
// holder keeps its own would leave as little to buy.
fn moves_needlessly(estate: Estate) -> Bool {
  grants = assign(estate)
  var has_lost = false, could_have_stayed = false
  for at, installed in estate.installations {
    for number, holding in estate.holdings {
      bought = estate.entitlements.first_where(it => it.id == holding.entitlement) else continue
      is_needed = installed.device == holding.holder and could_use(installed, bought)
      has_left = not grants.any(grant => grant.holding == number)
      if is_needed and has_left and lacking(estate, grants, at) > 0 { has_lost = true }
    }
  }

  if not has_lost { return false }
  to_buy = scores(estate, grants, :to_buy).sum()
  each_assignment(estate, tried => {
    if keeps_holders(estate, tried) and scores(estate, tried, :to_buy).sum() <= to_buy {
      could_have_stayed = true
    }
  })

  could_have_stayed
}

test "a person's device doesn't lose its license if as little could be bought without that" {
  set_time_limit(120s)
  misses = List.filled_by(20_000, seed => seed).filter(seed => {
    var estate = worlds.one_person(seed)
    estate.entitlements.truncate(3)
    earlier = Estate {
      ..estate,
      installations: estate.installations[..2],
      date: samples.day("01-01"),
    }

    holdings = coverage.cover(earlier).holdings else panic("there's a date")
    moves_needlessly(Estate { ..estate, holdings, date: samples.day("02-01") })
  })

  expect misses == []
}
