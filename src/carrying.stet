// Carries on from the last assignment. Held licenses are put to use where they are, and the spares
// and second devices then go to what's still uncovered. Only after that may free licenses move.
//
// The locked licenses are withheld from each market, so their grants don't draw on its stock.

part of assignment

// Who holds what in one market. `free` is the held stakes that aren't locked, by entitlement.
type Past { roster: read Roster, free: Map<Size, List<Stake>> }

fn Past.new(estate: Estate, roster: Roster, held: [Stake]) -> Past {
  free = held.filter(stake => stake.holding is not none and not stake.is_locked(estate))
  Past { roster, free: free.group_by(stake => stake.entitlement) }
}

// A proposal, and the grants as they were before any held license moved.
type Pass { alone: List<Grant>, shared: List<Grant>, unmoved: List<Grant> }

fn carry_on(estate: Estate, market: Market, roster: Roster, held: [Stake]) -> Proposal {
  if held.is_empty() {
    Proposal { alone, shared } = take begin(estate, market, roster)
    return Proposal { shared: bring_to_rest(estate, market, roster, held, shared, alone), alone }
  }

  Pass { alone, shared, unmoved } = take pass_over(estate, market, roster, held, promised: Set())
  found = Proposal { shared: bring_to_rest(estate, market, roster, held, shared, alone), alone }
  redo_for_rules(estate, market, roster, held, unmoved, found) else found
}

// Makes a first assignment, and then the gains that a run which carried on from it would find.
fn begin(estate: Estate, market: Market, roster: Roster) -> Proposal {
  Proposal { alone: own, shared } = take serve_fairly(estate, market)
  alone = if has_one_subsidiary(estate, market) { List<Grant>() } else { own }
  if not market.has_servers and not can_share(estate, market, roster) {
    return Proposal { alone, shared }
  }

  held = roster.stakes_in(estate, shared)
  promised = list_covered(estate, alone)
  next = pass_over(estate, market, roster, held, promised).shared
  if not has_gained(estate, market, shared, next) { return Proposal { alone, shared } }

  past = Past.new(estate, roster, [])
  Proposal { shared: keep_promises(estate, market, past, next, alone, promised), alone }
}

// Carries on once from these stakes. What's `promised` is protected along with the new promises.
fn pass_over(
  estate: Estate,
  market: Market,
  roster: Roster,
  held: [Stake],
  promised: Set<Size>,
) -> Pass {
  past = Past.new(estate, roster, held)
  kept = stakes.settle(estate, roster, market, held)
  alone = if has_one_subsidiary(estate, market) {
    List<Grant>()
  } else {
    stand_alone(estate, market, past, kept)
  }

  all_promised = promised.union(list_covered(estate, alone))
  unmoved = stay_put(estate, market, kept, all_promised)
  found = rework(estate, market, past, unmoved, :for_gain(all_promised))
  Pass { shared: keep_promises(estate, market, past, found, alone, all_promised), alone, unmoved }
}

// Whether one license might cover two of the market's installations.
fn can_share(estate: Estate, market: Market, roster: Roster) -> Bool {
  spans_devices = market.entitlements.any(at => {
    estate.entitlements[at].metric is :user or estate.entitlements[at].second_device
  })

  market.installations.any(at => {
    holder = if spans_devices { roster.household_of(at) } else { roster.devices[at] }
    roster.holders[holder].installations.size > 1
  })
}

// Such a market is what its subsidiary would have alone, so it needs no promises.
fn has_one_subsidiary(estate: Estate, market: Market) -> Bool {
  first = estate.installations[market.installations.first() else return true].subsidiary
  market.installations.all(at => estate.installations[at].subsidiary == first)
    and market.entitlements.all(at => estate.entitlements[at].owner == first)
}

// Covers what it can while the kept licenses stay with their holders. That's with the spares, and
// by changing second devices, which would otherwise pass for a gain from moving a license.
fn stay_put(estate: Estate, market: Market, kept: [Grant], promised: Set<Size>) -> List<Grant> {
  added = serve(estate, market.left_by(estate, kept)).shared
  has_free_pair = kept.any(grant => {
    estate.entitlements[grant.entitlement].second_device and not rules.check_locked(estate, grant)
  })

  if not has_free_pair { return kept + added }

  var seating = Seating.around(estate, market, copy kept, added)
  before = seating.cost()
  workstations.lend(estate, edit seating, promised)

  // The seating may pair the same devices in another way, which the last run didn't allow for.
  if seating.cost() == before { kept + added } else { seating.into_grants_at_origins() }
}

// Why free licenses may move. No trade for a gain uncovers the installations that are promised, and
// servers that are promised are completed first.
type Moves = for_rules | for_gain(promised: Set<Size>)

// Moves free licenses where a rule calls for it, and perhaps for a gain.
fn rework(
  estate: Estate,
  market: Market,
  past: Past,
  grants: [Grant],
  moves: Moves,
) -> List<Grant> {
  var seating = Seating.carry_on(estate, market, grants)
  if market.has_servers {
    servers.recall_loans(edit seating)
    if moves is :for_gain(promised) { servers.lend(edit seating, promised) }
  } else {
    workstations.recall_loans(estate, edit seating)
    if moves is :for_gain(promised) { workstations.lend(estate, edit seating, promised) }
  }

  seating.open_lending()
  free = market.entitlements.flat_map(at => copy (past.free.get(at) else []))
  var found = savings.make(estate, market, seating.into_carried_grants(past.roster, free))
  reclaim(past.roster, free, edit found)
  found
}

// A license that's back with the holder that had it has stayed, and keeps its date.
fn reclaim(roster: Roster, free: [Stake], edit grants: List<Grant>) {
  var lost = list_lost(free, grants), places = Map<(Size, Size), List<Size>>()
  for place, stake in lost {
    for at in roster.holders[stake.holder].installations {
      places.get_or_insert((stake.entitlement, at), []).push(place)
    }
  }

  for number in 0..grants.size {
    if grants[number].holding is not none { continue }
    grant = copy grants[number]
    key = grant.entitlement
    for place in grant.installations.flat_map(at => copy (places.get((key, at)) else [])) {
      licenses = min(grants[number].licenses, lost[place].licenses)
      grants[number].licenses -= licenses
      lost[place].licenses -= licenses
      grants.push(Grant { ..grant, licenses, holding: lost[place].holding })
    }
  }

  grants.retain(grant => grant.licenses > 0)
}

// Each locked holding's licenses, as if they were all idle.
fn list_locked(estate: Estate, standing: [Int]) -> List<Grant> {
  positions = estate.entitlement_positions()
  var locked = List<Grant>()
  for at, holding in estate.holdings {
    if standing[at] == 0 { continue }
    entitlement = positions[holding.entitlement]
    grant = Grant { entitlement, licenses: standing[at], installations: [], holding: at }
    if rules.check_locked(estate, grant) { locked.push(grant) }
  }

  locked
}

// The locked licenses that the grants have no use for.
fn list_idle(estate: Estate, locked: [Grant], grants: [Grant]) -> List<Grant> {
  kept = rules.count_kept(estate, grants)
  locked.filter_map(grant => {
    licenses = grant.licenses - kept[try grant.holding]
    if licenses > 0 { Grant { ..grant, licenses } } else { none }
  })
}
