// Carries random estates on from holdings, and checks the reports against the rules' own words.

import ./assignment { assign }
import ./coverage { Report, cover }
import ./estate { Entitlement, Estate, Holding, Installation, Licenses, Name }
import ./exhaustive { lends_room }
import ./model { bought_for, could_use, is_locked }
import ./rules { Grant }
import ./reports { count_covered, holdings_of, to_buy }
import ./samples
import ./worlds

// The estate in a first run, after a run on most of it, and with arbitrary holdings.
fn histories(seed: Int, undated: Estate) -> List<Estate> {
  estate = worlds.dated(seed, undated)
  earlier = Estate { ..worlds.thinned(seed, estate), date: samples.day("02-01") }
  later = Estate { ..worlds.thinned(seed + 1, estate), holdings: holdings_of(cover(earlier)) }
  [estate, later, worlds.with_holdings(seed, estate)]
}

fn all_kinds(seed: Int) -> List<Estate> {
  size = Size(6 + seed % 30)
  kinds = [
    worlds.unshared(seed, size),
    worlds.mixed(seed, size),
    worlds.tangled(seed, size),
    worlds.racks(seed),
    worlds.one_person(seed),
  ]
  kinds.flat_map(estate => histories(seed, estate))
}

fn is_steady(seed: Int, estate: Estate) -> Bool {
  first = cover(estate)
  again = cover(worlds.shuffled(seed, Estate { ..estate, holdings: holdings_of(first) }))
  holdings_of(again) == holdings_of(first)
    or count_covered(again) > count_covered(first)
    or to_buy(again) < to_buy(first)
}

test "running again on a report's holdings changes none, unless that gains something" {
  set_time_limit(120s)
  for seed in 0..400 {
    for estate in all_kinds(seed) { expect is_steady(seed, estate) }
  }
}

fn is_holder(bought: Entitlement, holding: Holding, installed: Installation) -> Bool {
  name = if bought.metric is :user { installed.user } else { installed.device }
  installed.subsidiary == holding.subsidiary and name == holding.holder
}

fn count_of(holdings: [Holding], like: Holding) -> Int {
  holdings.sum(other => if Holding { ..other, licenses: like.licenses } == like {
    other.licenses
  } else {
    0
  })
}

fn is_cut(estate: Estate, bought: Entitlement) -> Bool {
  estate.holdings.sum(it => if it.entitlement == bought.id { it.licenses } else { 0 })
    > bought.count
}

// The estate without the entitlements' holdings that are cut, so that all the rest stand.
fn uncut(estate: Estate) -> Estate {
  holdings = estate.holdings.filter(
    it => bought_for(estate, it) is some(bought) and not is_cut(estate, bought)
  )
  Estate { ..estate, holdings }
}

fn for_histories(seeds: Int, check: fn(Estate)) {
  for seed in 0..seeds {
    for estate in all_kinds(seed) { check(uncut(estate)) }
  }
}

test "a locked license keeps its holder and date, and serves its holder before any other does" {
  set_time_limit(120s)
  for_histories(200, estate => {
    report = cover(estate)
    grants = assign(estate)
    locked = estate.holdings.filter(holding => is_locked(estate, holding))
    for holding in locked {
      expect count_of(holdings_of(report), holding) >= count_of(locked, holding)
    }

    for at, installed in estate.installations {
      own = locked.filter(
        it => bought_for(estate, it) is some(bought)
          and is_holder(bought, it, installed)
          and could_use(installed, bought)
      )
      serving = grants.filter(
        grant => grant.installations.has(at)
          and grant.holding is some(number)
          and own.has(estate.holdings[number])
      )
      expect serving.sum(grant => grant.licenses)
        == min(own.sum(it => it.licenses), installed.required())
    }
  })
}

test "the holdings are the licenses in use or idle, and are the given ones with the changes made" {
  set_time_limit(120s)
  for seed in 0..200 {
    for estate in all_kinds(seed) {
      report = cover(estate)
      var balance = Map<(Text, Text, Text), Int>(), used = Map<Text, Int>()
      for it in estate.holdings {
        balance.get_or_insert((it.entitlement, it.subsidiary, it.holder), 0) += it.licenses
      }

      for it in report.changes else [] {
        balance.get_or_insert((it.entitlement, it.subsidiary, it.holder), 0) += it.licenses
      }

      for it in holdings_of(report) {
        balance.get_or_insert((it.entitlement, it.subsidiary, it.holder), 0) -= it.licenses
        used.get_or_insert(it.entitlement, 0) += it.licenses
        expect it.since == estate.date or it.licenses <= count_of(estate.holdings, it)
      }

      expect balance.all((_, licenses) => licenses == 0)
      for usage in report.entitlements {
        backing = report.installations.flat_map(
          outcome => outcome.backing.filter(it => it.entitlement == usage.id)
        )
        idle =
          (report.idle else []).sum(it => if it.entitlement == usage.id { it.licenses } else { 0 })
        expect usage.used == (used.get(usage.id) else 0)
        expect usage.used == Map.of(backing, it => (it.grant, it.licenses)).values().sum() + idle
      }
    }
  }
}

test "if no license can be shared, a date alone changes nothing about the workstations" (
  seed: u32,
) {
  var estate = worlds.unshared(seed, 40)
  estate.installations.retain(installed => installed.cores is none)
  expect cover(worlds.dated(seed, estate)).installations == cover(estate).installations
}

test "if no license can be shared, there's as little left to buy as the locks allow" (seed: u32) {
  for size in [3, 6, 9, 14, 40] {
    for given in histories(seed, worlds.unshared(seed, Size(size))) {
      var estate = uncut(given)
      found = to_buy(cover(estate))
      var wants = estate.installations.map(installed => Int(installed.required()))
      for holding in estate.holdings.filter(it => is_locked(estate, it)) {
        edit bought =
          estate.entitlements.first_where(it => it.id == holding.entitlement) else continue
        bought.count -= holding.licenses
        for at, installed in estate.installations {
          if is_holder(bought, holding, installed) and could_use(installed, bought) {
            wants[at] = max(wants[at] - holding.licenses, 0)
          }
        }
      }

      expect found == wants.sum() - model.most_usable(estate, wants)
    }
  }
}

test "nobody has to buy while they lend a free license that would make room" {
  set_time_limit(120s)
  for_histories(200, estate => { expect not lends_room(estate, assign(estate)) })
}

// How many fewer licenses the subsidiary would buy if it took back its free loans, and put them and
// all the free licenses that it uses wherever it liked. None of them can be shared.
fn lost_by_lending(estate: Estate, grants: [Grant], subsidiary: Name) -> Int {
  var within_reach = estate, wants = List.filled(estate.installations.size, 0), used = 0
  for edit bought in within_reach.entitlements { bought.count = 0 }
  for at, installed in estate.installations {
    if installed.subsidiary == subsidiary { wants[at] = model.lacking(estate, grants, at) }
  }

  for Grant { entitlement, licenses, installations, holding } in grants {
    if holding is some(at) and is_locked(estate, estate.holdings[at]) { continue }
    is_user = estate.installations[installations[0]].subsidiary == subsidiary
    edit bought = within_reach.entitlements[entitlement]
    if is_user or bought.owner == subsidiary { bought.count += licenses }
    if is_user {
      wants[installations[0]] += licenses
      used += licenses
    }
  }

  model.most_usable(within_reach, wants) - used
}

test "if no license can be shared, nobody would buy less by taking back their free loans" {
  set_time_limit(120s)
  for seed in 0..1500 {
    undated = worlds.unshared(seed, Size(10 + seed % 50))
    for estate in [undated] + histories(seed, undated) {
      grants = assign(estate)
      for name in worlds.subsidiaries { expect lost_by_lending(estate, grants, name) == 0 }
    }
  }
}

// A subsidiary with its own licenses, and of the others' just those that are locked to it.
fn alone(estate: Estate, subsidiary: Name) -> Estate {
  var own = model.alone(estate, subsidiary)
  own.date = estate.date
  own.holdings =
    estate.holdings.filter(it => own.entitlements.any(bought => bought.id == it.entitlement))
  for bought in estate.entitlements {
    loans = estate.holdings.filter(
      it => it.entitlement == bought.id and it.subsidiary == subsidiary and is_locked(estate, it)
    )
    if bought.owner == subsidiary or loans.is_empty() { continue }
    own.entitlements.push(Entitlement {
      ..bought,
      owner: subsidiary,
      count: loans.sum(it => it.licenses),
    })

    own.holdings.append(loans)
  }

  own
}

fn report_for(estate: Estate, report: Report, subsidiary: Str) -> Report {
  ids = Set.of(model.alone(estate, subsidiary).installations.map(installed => copy installed.id))
  Report {
    ..report,
    installations: report.installations.filter(outcome => ids.has(outcome.id)),
    shortfall: report.shortfall.filter(line => line.subsidiary == subsidiary),
  }
}

// In a tie, sharing prefers what's covered already, so it may cover another installation instead.
test "a subsidiary fares no worse by sharing than it would alone with the same holdings" {
  set_time_limit(120s)
  var ties = 0
  for_histories(200, estate => {
    report = cover(estate)
    for subsidiary in worlds.subsidiaries {
      own = cover(alone(estate, subsidiary))
      shared = report_for(estate, report, subsidiary)
      expect count_covered(shared) > count_covered(own)
        or (count_covered(shared) == count_covered(own) and to_buy(shared) <= to_buy(own))
      for at, outcome in own.installations {
        if outcome.is_covered and not shared.installations[at].is_covered { ties += 1 }
      }
    }
  })

  expect ties <= 6
}

fn with_all_locked(estate: Estate) -> Estate {
  Estate {
    ..estate,
    entitlements: estate.entitlements.map(bought => Entitlement { ..bought, lock_days: 3650 }),
  }
}

// The estate without the held licenses that their holders have no use for.
fn with_needed_holdings(estate: Estate) -> Estate {
  grants = assign(with_all_locked(estate)).filter(grant => not grant.installations.is_empty())
  holdings = grants.filter_map(grant => Holding {
    ..estate.holdings[try grant.holding],
    licenses: Licenses(grant.licenses),
  })

  Estate { ..estate, holdings }
}

fn is_better(report: Report, than: Report) -> Bool {
  to_buy(report) < to_buy(than) or count_covered(report) > count_covered(than)
}

// Whether the grants leave uncovered something that its subsidiary would cover alone.
fn breaks_a_promise(estate: Estate, grants: [Grant]) -> Bool {
  worlds.subsidiaries.any(subsidiary => {
    cover(alone(estate, subsidiary)).installations.any(outcome => {
      at = estate.installations.find_where(it => it.id == outcome.id)
        else panic("it's the estate's")
      outcome.is_covered and model.lacking(estate, grants, at) > 0
    })
  })
}

test "if no license can be shared, none moves unless that keeps a rule or gains something" {
  set_time_limit(120s)
  for seed in 0..1000 {
    for given in histories(seed, worlds.unshared(seed, Size(4 + seed % 12))) {
      estate = with_needed_holdings(uncut(given))
      report = cover(estate)
      unmoved = assign(with_all_locked(estate))
      expect (report.changes else []).all(change => change.licenses > 0)
        or is_better(report, than: cover(with_all_locked(estate)))
        or rules.audit(estate, unmoved) is not none
        or lends_room(estate, unmoved)
        or worlds.subsidiaries.any(name => lost_by_lending(estate, unmoved, name) > 0)
        or breaks_a_promise(estate, unmoved)
    }
  }
}

type Course = comes_to_rest | goes_back | moves_on

// What an estate's holdings do within a year, if it has no locks and stays as it is.
fn course_of(seed: Int, undated: Estate) -> Course {
  date = samples.day("01-01")
  var holdings = holdings_of(cover(Estate { ..worlds.thinned(seed, undated), date }))
  var net_changes = Map<(Text, Text, Text), Int>(), seen = List<Map<(Text, Text, Text), Int>>()
  for month in 2..=12 {
    report = cover(Estate { ..undated, date: samples.day("{month.zero_pad(2)}-01"), holdings })
    if holdings_of(report) == holdings { return :comes_to_rest }
    holdings = holdings_of(report)

    seen.push(net_changes)
    for it in report.changes else [] {
      net_changes.get_or_insert((it.entitlement, it.subsidiary, it.holder), 0) += it.licenses
    }

    net_changes.retain((_, licenses) => licenses != 0)
    if seen.has(net_changes) { return :goes_back }
  }

  :moves_on
}

// A run gives back a server's needless cores for only so many rounds, and the next one goes on.
test "an estate that never changes never goes back to earlier holdings, and soon comes to rest" {
  set_time_limit(120s)
  for seed in 0..1000 {
    for estate in [worlds.mixed(seed, 40), worlds.tangled(seed, 40), worlds.unshared(seed, 40)] {
      course = course_of(seed, estate)
      is_vast = estate.installations.any(it => it.required() >= 1 << 40)
      expect course == :comes_to_rest or (course == :moves_on and is_vast)
    }
  }
}
