// What a subsidiary would cover alone is promised to it. Here that's judged with the licenses that
// it holds, apart from the loans that could be recalled.

part of assignment

type Promises {
  alone: List<Grant>,  // What the subsidiaries would have alone.
  owed: Set<Size>,     // The installations that those grants cover, which have to end up covered.
  // Those that a search for gains mustn't uncover. That's all that are owed, and when a first run
  // looks ahead to the next, also those that the first run owes.
  protected: Set<Size>,
}

fn Promises.new(market: Market, take alone: List<Grant>) -> Promises {
  owed = list_covered(market, alone)
  Promises { alone, protected: owed, owed }
}

// Such a market is what its subsidiary would have alone, so it needs no promises.
fn Run.has_one_subsidiary(self) -> Bool {
  roster = @market.roster
  first = roster.sites[@market.installations.first() else return true].subsidiary
  @market.installations.all(at => roster.sites[at].subsidiary == first)
    and @market.entitlements.all(at => roster.owners[at] == first)
}

// Has each subsidiary carry on alone from these grants, with no free loans.
fn Run.find_promises(self, grants: [Grant]) -> Promises {
  if @has_one_subsidiary() { return Promises.new(@market, []) }

  Market { estate, roster, .. } = @market
  covered = list_covered(@market, grants)
  kept = grants
    .filter(grant => not is_free_loan(@market, grant))
    .group_by(grant => roster.sites[grant.installations[0]].subsidiary)
  owned = @held.group_by(stake => roster.owners[stake.entitlement])

  var alone = List<Grant>(), subsidiaries = split_by_subsidiary(@market)
  for edit own in subsidiaries {
    subsidiary = roster.sites[own.installations.first() else continue].subsidiary
    held = owned.get(subsidiary) else []
    start = Run { market: own, held }.stay_put(kept.get(subsidiary) else [], Set())

    // Ties go to what's covered now, and then by id, or a reordered list could break a promise.
    own.entitlements.sort_by(at => estate.entitlements[at].id[..])
    own.installations.sort_by(at => {
      if covered.has(at) { (false, estate.installations[at].id[..]) } else { (true, "") }
    })

    alone.append(Run { market: own, held }.rework_alone(start, covered))
  }

  Promises.new(@market, alone)
}

// Cores may complete either of two servers, and a promise to each in turn would move them back and
// forth. So if the servers that are `covered` now would do as well, the promise goes to them.
fn Run.rework_alone(self, start: [Grant], covered: Set<Size>) -> List<Grant> {
  found = @rework_for_gain(start, Set())
  if not @market.has_servers { return found }
  completed = list_covered(@market, found).difference(list_covered(@market, start))
  if covered.has_all(completed) { return found }

  tied = @rework_for_gain(start, Set.of(@market.installations.filter(at => covered.has(at))))
  is_as_good = list_covered(@market, tied).size >= list_covered(@market, found).size
    and find_lack(@market, tied).to_buy <= find_lack(@market, found).to_buy
  if is_as_good { tied } else { found }
}

// Changes the grants so that they cover all that's owed. A household whose promise is broken gets
// the licenses that it would have alone. Those can't be recalled, so this ends.
fn Run.keep_promises(self, take grants: List<Grant>, promises: Promises) -> List<Grant> {
  var found = grants, restored = Set<Size>()
  while @add_broken(found, promises, edit restored) {
    loop {
      found = @restore(found, promises, restored)
      if not @add_broken(found, promises, edit restored) { break }
    }

    found = @rework_for_gain(found, promises.protected)
  }

  found
}

// Adds the households whose promise is broken, and returns whether any of them is new.
fn Run.add_broken(self, grants: [Grant], promises: Promises, edit households: Set<Size>) -> Bool {
  before = households.size
  for at in promises.owed.difference(list_covered(@market, grants)) {
    households.add(@market.roster.household_of(at))
  }

  households.size > before
}

fn Run.is_for_any(self, households: Set<Size>, grant: Grant) -> Bool {
  households.has(@market.roster.household_of(grant.installations[0]))
}

// Gives the households what they'd have alone, at the cost of other grants if need be.
fn Run.restore(self, grants: [Grant], promises: Promises, households: Set<Size>) -> List<Grant> {
  var restored = promises.alone.filter(grant => @is_for_any(households, grant))
  served = Set.of(restored.flat_map(grant => copy grant.installations))
  var others = grants.filter(grant => {
    not @is_for_any(households, grant)
      or (is_free_loan(@market, grant) and not grant.installations.any(at => served.has(at)))
  })

  // The first to lose out are the borrowers, then those that aren't protected, then new grants.
  others.sort_by(grant => {
    is_protected = grant.installations.any(at => promises.protected.has(at))
    (is_free_loan(@market, grant), not is_protected, grant.holding is none)
  })

  left = @market.left_by(restored)
  var spare = Map.of(@market.entitlements, at => (at, left.stock(at)))
  for edit grant in others {
    if not @market.roster.is_locked(grant.holding) {
      grant.licenses = min(grant.licenses, spare[grant.entitlement])
      spare[grant.entitlement] -= grant.licenses
    }

    if grant.licenses > 0 { restored.push(grant) }
  }

  restored
}
