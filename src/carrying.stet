// A run with a date, one market at a time. These are its steps in order, each with the rule in
// NOTES.md that it keeps. `Run.carry_on` takes them, and `Run.make_pass` is the first five.
//
// 1. `stakes.settle` puts the held licenses to use where they are (locks).
// 2. `find_promises` works out what each subsidiary would cover alone (promises).
// 3. `stay_put` covers what it can with spares and second devices (staying put).
// 4. `rework_for_gain` recalls loans (fair loans), moves free licenses where that gains something
//    (staying put), and ends needless loans (no waste).
// 5. `keep_promises` gives back whatever is promised and still uncovered (promises).
// 6. `bring_to_rest` recalls the last loans (fair loans), and makes now any change that the next
//    run would have to (reruns).
// 7. `redo_for_rules` goes back to step 3's grants if licenses moved and nothing was gained. It
//    then makes only the moves that a rule calls for (staying put, and reruns).
//
// If nothing is held, `begin` takes the place of the first five, and there's no seventh.
//
// The locked licenses are withheld from each market, so their grants don't draw on its stock.

part of assignment

// What every step works from. `held` is the stakes in the market's entitlements. A step that asks
// what the next run or a lone subsidiary would do makes a Run with other stakes or another market.
type Run { market: read Market, held: [Stake] }

// The grants after step 3, when no held license has moved, and after step 5.
type Pass { promises: Promises, unmoved: List<Grant>, moved: List<Grant> }

fn Run.carry_on(self) -> Proposal {
  if @held.is_empty() {
    (promises, first) = @begin()
    return Proposal { shared: @bring_to_rest(first, promises), alone: promises.alone }
  }

  pass = @make_pass(also_protected: Set())
  found = Proposal { shared: @bring_to_rest(pass.moved, pass.promises), alone: pass.promises.alone }
  @redo_for_rules(pass, found.shared) else found
}

// Makes an undated run's assignment, and then the gains that the next run would find in it.
fn Run.begin(self) -> (Promises, List<Grant>) {
  Proposal { alone, shared } = take serve_fairly(@market)
  promises = Promises.new(@market, if @has_one_subsidiary() { [] } else { alone })
  if not @market.has_servers and not @can_share() { return (promises, shared) }

  held = @market.roster.stakes_in(shared)
  next = Run { ..self, held }.make_pass(also_protected: promises.owed).moved
  grants = if @has_gained(shared, next) { @keep_promises(next, promises) } else { shared }
  (promises, grants)
}

fn Run.make_pass(self, also_protected: Set<Size>) -> Pass {
  kept = stakes.settle(@market, @held)
  var promises = @find_promises(kept)
  promises.protected.add_all(also_protected)

  unmoved = @stay_put(kept, promises.protected)
  moved = @keep_promises(@rework_for_gain(unmoved, promises.protected), promises)
  Pass { promises, unmoved, moved }
}

// Whether one license might cover two of the market's installations.
fn Run.can_share(self) -> Bool {
  spans_devices = @market.entitlements.any(at => {
    @market.estate.entitlements[at].metric is :user or @market.estate.entitlements[at].second_device
  })

  @market.installations.any(at => {
    site = @market.roster.sites[at]
    holder = if spans_devices { site.household } else { site.device }
    @market.roster.holders[holder].installations.size > 1
  })
}

fn Run.has_gained(self, before: [Grant], after: [Grant]) -> Bool {
  find_lack(@market, after).is_gain_on(find_lack(@market, before))
}

// Covers what it can while the kept licenses stay with their holders. That's with the spares, and
// by changing second devices, which would otherwise pass for a gain from moving a license.
fn Run.stay_put(self, kept: [Grant], protected: Set<Size>) -> List<Grant> {
  added = serve(@market.left_by(kept)).shared
  has_free_pair = kept.any(grant => {
    @market.estate.entitlements[grant.entitlement].second_device
      and not @market.roster.is_locked(grant.holding)
  })

  if not has_free_pair { return kept + added }

  var seating = Seating.around(@market, copy kept, added)
  before = seating.cost()
  workstations.lend(edit seating, protected)

  // The seating may pair the same devices in another way, which the last run didn't allow for.
  if seating.cost() == before { kept + added } else { seating.into_grants_at_origins() }
}

// Moves free licenses only where a rule calls for it.
fn Run.rework_for_rules(self, grants: [Grant]) -> List<Grant> {
  @finish_rework(@start_rework(grants))
}

// Also moves them for a gain. No trade uncovers a protected installation, and protected servers are
// completed first.
fn Run.rework_for_gain(self, grants: [Grant], protected: Set<Size>) -> List<Grant> {
  var seating = @start_rework(grants)
  if @market.has_servers {
    servers.lend(edit seating, protected)
  } else {
    workstations.lend(edit seating, protected)
  }

  @finish_rework(seating)
}

// Seats the grants, and takes back the loans that their owners need.
fn Run.start_rework(self, grants: [Grant]) -> Seating {
  var seating = Seating.carry_on(@market, grants)
  if @market.has_servers {
    servers.recall_outright(edit seating)
  } else {
    workstations.recall_outright(edit seating)
  }

  seating
}

// Leaves as many licenses with their holders as it can, and no waste.
fn Run.finish_rework(self, take seating: Seating) -> List<Grant> {
  seating.open_lending()
  free = @list_free()
  var found = savings.make(@market, seating.into_carried_grants(@market.roster, free))
  reclaim(@market.roster, free, edit found)
  found
}

// The stakes that come from holdings and aren't locked, in the order of the market's entitlements.
fn Run.list_free(self) -> List<Stake> {
  free = @held
    .filter(stake => stake.holding is not none and not @market.roster.is_locked(stake.holding))
    .group_by(stake => stake.entitlement)
  @market.entitlements.flat_map(at => copy (free.get(at) else []))
}

// A license that's back with the holder that had it has stayed, and keeps its date.
fn reclaim(roster: Roster, free: [Stake], edit grants: List<Grant>) {
  var lost = list_lost(free, grants), places = Map<(Size, Size), List<Size>>()
  for place, stake in lost {
    for at in roster.holders[stake.holder].installations {
      places.get_or_insert((stake.entitlement, at), []).push(place)
    }
  }

  for number in 0..grants.size {
    if grants[number].holding is not none { continue }
    grant = copy grants[number]
    key = grant.entitlement
    for place in grant.installations.flat_map(at => copy (places.get((key, at)) else [])) {
      licenses = min(grants[number].licenses, lost[place].licenses)
      grants[number].licenses -= licenses
      lost[place].licenses -= licenses
      grants.push(Grant { ..grant, licenses, holding: lost[place].holding })
    }
  }

  grants.retain(grant => grant.licenses > 0)
}

// Each locked holding's licenses, as if they were all idle.
fn list_locked(estate: Estate, standing: [Int]) -> List<Grant> {
  positions = estate.entitlement_positions()
  var locked = List<Grant>()
  for at, holding in estate.holdings {
    if standing[at] == 0 { continue }
    entitlement = positions[holding.entitlement]
    grant = Grant { entitlement, licenses: standing[at], installations: [], holding: at }
    if rules.check_locked(estate, grant) { locked.push(grant) }
  }

  locked
}

// The locked licenses that the grants have no use for.
fn list_idle(estate: Estate, locked: [Grant], grants: [Grant]) -> List<Grant> {
  kept = rules.count_kept(estate, grants)
  locked.filter_map(grant => {
    licenses = grant.licenses - kept[try grant.holding]
    if licenses > 0 { Grant { ..grant, licenses } } else { none }
  })
}
