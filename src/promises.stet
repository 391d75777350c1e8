// What a subsidiary would cover alone is promised to it. Here that's judged with the licenses that
// it holds, apart from the loans that could be recalled.

part of assignment

// What the subsidiaries would have if each carried on from these grants with no free loans.
fn stand_alone(estate: Estate, market: Market, past: Past, grants: [Grant]) -> List<Grant> {
  covered = list_covered(estate, grants)
  kept = grants
    .filter(grant => not is_free_loan(estate, grant))
    .group_by(grant => copy estate.installations[grant.installations[0]].subsidiary)
  var alone = List<Grant>(), subsidiaries = split_by_subsidiary(estate, market)
  for edit own in subsidiaries {
    subsidiary = estate.installations[own.installations.first() else continue].subsidiary
    start = stay_put(estate, own, kept.get(subsidiary) else [], Set())

    // Ties go to what's covered now, and then by id, or a reordered list could break a promise.
    own.entitlements.sort_by(at => estate.entitlements[at].id[..])
    own.installations.sort_by(at => {
      if covered.has(at) { (false, estate.installations[at].id[..]) } else { (true, "") }
    })

    alone.append(rework_alone(estate, own, past, start, covered))
  }

  alone
}

// Cores may complete either of two servers, and a promise to each in turn would move them back and
// forth. So if the servers that are `covered` now would do as well, the promise goes to them.
fn rework_alone(
  estate: Estate,
  own: Market,
  past: Past,
  start: [Grant],
  covered: Set<Size>,
) -> List<Grant> {
  found = rework(estate, own, past, start, :for_gain(Set()))
  if not own.has_servers { return found }
  completed = list_covered(estate, found).difference(list_covered(estate, start))
  if covered.has_all(completed) { return found }

  favored = Set.of(own.installations.filter(at => covered.has(at)))
  tied = rework(estate, own, past, start, :for_gain(favored))
  is_as_good = list_covered(estate, tied).size >= list_covered(estate, found).size
    and find_lack(estate, own, tied).to_buy <= find_lack(estate, own, found).to_buy
  if is_as_good { tied } else { found }
}

// Changes the grants so that they cover all that `alone` does, and spares the rest of `promised` if
// it can. A household whose promise is broken gets the licenses that it would have alone. Those
// can't be recalled, so this ends.
fn keep_promises(
  estate: Estate,
  market: Market,
  past: Past,
  take grants: List<Grant>,
  alone: [Grant],
  promised: Set<Size>,
) -> List<Grant> {
  owed = list_covered(estate, alone)
  var found = grants, restored = Set<Size>()
  while add_broken(estate, past.roster, found, owed, edit restored) {
    loop {
      found = restore(estate, market, past.roster, found, alone, restored, promised)
      if not add_broken(estate, past.roster, found, owed, edit restored) { break }
    }

    found = rework(estate, market, past, found, :for_gain(copy promised))
  }

  found
}

// Adds the households whose promise is broken, and returns whether any of them is new.
fn add_broken(
  estate: Estate,
  roster: Roster,
  grants: [Grant],
  promised: Set<Size>,
  edit households: Set<Size>,
) -> Bool {
  before = households.size
  for at in promised.difference(list_covered(estate, grants)) {
    households.add(roster.household_of(at))
  }

  households.size > before
}

// Gives the households what they have in `alone`, at the cost of other grants if need be.
fn restore(
  estate: Estate,
  market: Market,
  roster: Roster,
  grants: [Grant],
  alone: [Grant],
  households: Set<Size>,
  promised: Set<Size>,
) -> List<Grant> {
  var restored = alone.filter(grant => households.has(roster.household_of(grant.installations[0])))
  served = Set.of(restored.flat_map(grant => copy grant.installations))
  var others = grants.filter(grant => {
    not households.has(roster.household_of(grant.installations[0]))
      or (is_free_loan(estate, grant) and not grant.installations.any(at => served.has(at)))
  })

  // The first to lose out are the borrowers, then those with no promise, then new grants.
  others.sort_by(grant => {
    has_promise = grant.installations.any(at => promised.has(at))
    (is_free_loan(estate, grant), not has_promise, grant.holding is none)
  })

  left = market.left_by(estate, restored)
  var spare = Map.of(market.entitlements, at => (at, left.stock(estate, at)))
  for edit grant in others {
    if not rules.check_locked(estate, grant) {
      grant.licenses = min(grant.licenses, spare[grant.entitlement])
      spare[grant.entitlement] -= grant.licenses
    }

    if grant.licenses > 0 { restored.push(grant) }
  }

  restored
}

fn is_free_loan(estate: Estate, grant: Grant) -> Bool {
  borrower = estate.installations[grant.installations[0]].subsidiary
  borrower != estate.entitlements[grant.entitlement].owner and not rules.check_locked(estate, grant)
}
