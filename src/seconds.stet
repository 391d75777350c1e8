// Finds second devices for a person's held licenses. A holding doesn't say which those were.

part of stakes

// This tries every first choice for a handful of devices, and stays quick for thousands.
const max_first_tries = 8

// A license that could take a second device, and the installation that it would cover on its
// holder.
type Opening { part: Size, anchor: Size }

// Some installations on one device, and the lot of openings that they're matched to.
type Second { members: List<Size>, lot: Size }

// The entitlements that have spares, and each owner's that have free loans. The last run left no
// device uncovered that could use those, so in a tie such a device was the second one.
type Obtainable { spare: List<Size>, lent: Map<Size, List<Size>> }

fn Obtainable.new(market: Market, stakes: [Stake]) -> Obtainable {
  roster = market.roster
  var left = Map.of(market.entitlements, at => (at, market.stock(at))), lent = Set<Size>()
  for stake in stakes {
    if not roster.is_locked(stake.holding) { left[stake.entitlement] -= stake.licenses }
    if is_free_loan(market, roster.grant_of(stake)) { lent.add(stake.entitlement) }
  }

  Obtainable {
    spare: market.entitlements.filter(at => left[at] > 0),
    lent: lent.keys().group_by(at => roster.owners[at]),
  }
}

fn Obtainable.has_license_for(self, roster: Roster, installation: Size) -> Bool {
  lent = @lent.get(roster.sites[installation].subsidiary) else []
  (@spare + lent).any(at => roster.allows(at, installation))
}

// Gives as many licenses as it can a second device that has none of its own.
fn pair_up(market: Market, obtainable: Obtainable, household: [Size], edit parts: List<Part>) {
  Market { estate, roster, .. } = market
  if not parts.any(part => estate.entitlements[part.stake.entitlement].second_device) { return }

  // The parts are in order of their tiers.
  var first_tier = Map<Size, Tier>()
  for part in parts {
    for at in part.reach { _ = first_tier.get_or_insert(at, part.tier) }
  }

  var waiting = household.filter(at => not first_tier.has(at))
  if waiting.is_empty() { return }
  waiting.sort_by(at => (estate.installations[at].device[..], estate.installations[at].id[..]))
  pressing = waiting.filter(at => obtainable.has_license_for(roster, at))
  waiting = Set.of(pressing + waiting).keys()

  // Each entitlement's openings are a lot, and the pool matches the waiting devices to them.
  openings = list_openings(market, parts, waiting, first_tier)
  lots = openings.keys().sorted_by(at => estate.entitlements[at].id[..])
  var left = lots.map(at => openings[at])
  for Second { members, lot } in match_seconds(
    roster,
    lots,
    left.map(alike => alike.size),
    waiting,
  ) {
    opening = left[lot].pop_front() else panic("a lot is its openings")
    parts[opening.part].pairs.push(members + [opening.anchor])
  }
}

// The openings that a waiting installation could use, by entitlement. No two have the same anchor,
// and none has one that a license of an earlier tier has to serve.
fn list_openings(
  market: Market,
  parts: [Part],
  waiting: [Size],
  first_tier: Map<Size, Tier>,
) -> Map<Size, Deque<Opening>> {
  Market { estate, roster, .. } = market
  var openings = Map<Size, Deque<Opening>>(), is_wanted = Map<Size, Bool>(), anchors = Set<Size>()
  numbers = List.filled_by(parts.size, at => Size(at))
  for number in numbers.sorted_by(at => parts[at].reach.size) {
    Part { stake, tier, reach, .. } = parts[number]
    bought = estate.entitlements[stake.entitlement]
    is_useful = bought.second_device and is_wanted.get_or_insert_by(stake.entitlement, () => {
      waiting.any(at => roster.allows(stake.entitlement, at))
    })

    if not is_useful { continue }
    var free = reach.filter(at => first_tier[at] == tier and not anchors.has(at))
    free.sort_by(at => (estate.installations[at].version[..], estate.installations[at].id[..]))
    for anchor in free.first_items(min(stake.licenses, free.size)) {
      anchors.add(anchor)
      openings.get_or_insert(stake.entitlement, Deque()).push_back(Opening { part: number, anchor })
    }
  }

  openings
}

// The devices that would save the most purchases go first. That can take a license that another
// device needed more, so each of the first few also gets a try at going before the rest.
fn match_seconds(roster: Roster, lots: [Size], counts: [Size], waiting: [Size]) -> List<Second> {
  var bundles = Set<List<Size>>()
  for _, device in waiting.group_by(at => roster.sites[at].device) {
    for lot in lots { bundles.add(device.filter(at => roster.allows(lot, at))) }
  }

  largest_first = bundles.keys().sorted_by(bundle => worth(roster, bundle))
  var best = List<Second>(), best_worth = (0, 0)
  for first in largest_first.first_items(max_first_tries) {
    seconds = draw_seconds(roster, lots, counts, [first] + copy largest_first)
    covered = seconds.flat_map(second => copy second.members)
    if worth(roster, covered) < best_worth {
      (best, best_worth) = (seconds, worth(roster, covered))
    }

    if covered.size == waiting.size { break }
  }

  best
}

// Lower is better: more purchases saved, and then more installations covered.
fn worth(roster: Roster, members: [Size]) -> (Int, Int) {
  purchases = members.map(at => (roster.sites[at].device, roster.sites[at].kind))
  (-Set.of(purchases).size, -members.size)
}

// Gives each bundle in turn a license, if the earlier ones can move along to make room.
fn draw_seconds(
  roster: Roster,
  lots: [Size],
  counts: [Size],
  bundles: [List<Size>],
) -> List<Second> {
  var pool = Pool.new(counts.map(count => Lot { owner: 0, count }))
  var drawn = List<(List<Size>, Size)>(), covered = Set<Size>()
  for bundle in bundles {
    members = bundle.filter(at => not covered.has(at))
    if members.is_empty() { continue }

    var usable = BitSet.new()
    for number, lot in lots {
      if members.all(at => roster.allows(lot, at)) { usable.add(number) }
    }

    group = pool.group(0, usable)
    if pool.draw(group, 1) == 0 { continue }
    covered.extend(members)
    drawn.push((members, group))
  }

  drawn.map(((members, group)) => Second { members, lot: pool.release(group, 1)[0].lot })
}

// A license that will be locked takes over its holder's installations in the next run. A free one
// that then has only its second device left goes to that device.
pub fn move_to_seconds(market: Market, grants: [Grant]) -> List<Grant> {
  Market { estate, roster, .. } = market
  var taken = Set<Size>()
  for grant in grants {
    stake = roster.stake_in(grant)
    if tier_of(market, stake) is :locking { taken.extend(part_for(market, stake).reach) }
  }

  grants.map(grant => {
    if not estate.entitlements[grant.entitlement].second_device { return copy grant }

    Part { tier, reach, .. } = part_for(market, roster.stake_in(grant))
    second = grant.installations.filter(at => not taken.has(at))
    has_moved = tier is :free and not second.is_empty() and reach.all(at => taken.has(at))
    if has_moved { Grant { ..grant, installations: second, holding: none } } else { copy grant }
  })
}
