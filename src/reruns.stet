// Running an estate again on its report's holdings has to change nothing, unless that gains
// something. But holdings don't say which installations their licenses stood behind.

part of assignment

// Holdings nearly always come to rest in a round or two, but a server with several versions can
// give back one core in each. This lets a real one finish, and keeps an absurd one from stalling.
const max_resting_rounds = 200

// Puts the new holdings to use as the next run will, and makes any change that it would have to.
fn bring_to_rest(
  estate: Estate,
  market: Market,
  roster: Roster,
  held: [Stake],
  take grants: List<Grant>,
  alone: [Grant],
) -> List<Grant> {
  locked = held.filter(stake => stake.is_locked(estate))
  free = held.filter(stake => not stake.is_locked(estate))
  var found = take_back_loans(estate, market, grants, alone)
  reclaim(roster, free, edit found)
  if not can_share(estate, market, roster) { return found }

  promised = list_covered(estate, alone)
  var before = Set.of(free), now = list_unlocked(estate, roster, found)
  for _ in 0..max_resting_rounds {
    if now == before { break }

    moved = stakes.move_to_seconds(estate, roster, found)
    all = copy locked + list_unlocked(estate, roster, moved).keys()
    past = Past.new(estate, roster, all)
    settled = settle_again(estate, market, roster, all, found, promised)
    var next = rework(estate, market, past, settled, :for_rules)
    if list_unlocked(estate, roster, next) == now { break }

    next = keep_promises(estate, market, past, next, alone, promised)
    next = take_back_loans(estate, market, next, alone)
    reclaim(roster, free, edit next)
    before = replace(edit now, list_unlocked(estate, roster, next))
    found = next
  }

  found
}

// Puts the stakes of these grants to use as the next run will. That may choose other second
// devices, so a household stays as it is if it would lose a promise. Mending the promise would move
// licenses in every round, and the next would break it again.
fn settle_again(
  estate: Estate,
  market: Market,
  roster: Roster,
  held: [Stake],
  grants: [Grant],
  promised: Set<Size>,
) -> List<Grant> {
  settled = stakes.settle(estate, roster, market, held)
  var broken = Set<Size>()
  _ = add_broken(estate, roster, settled, promised, edit broken)
  settled.filter(grant => not broken.has(roster.household_of(grant.installations[0])))
    + grants.filter(grant => broken.has(roster.household_of(grant.installations[0])))
}

// A later step can take back an earlier one's gain, and leave its moves behind. So if what was
// `found` gains nothing, this tries for a proposal with only the moves that the rules call for.
fn redo_for_rules(
  estate: Estate,
  market: Market,
  roster: Roster,
  held: [Stake],
  unmoved: [Grant],
  found: Proposal,
) -> Proposal? {
  has_moved = list_unlocked(estate, roster, found.shared) != list_unlocked(estate, roster, unmoved)
  if not has_moved or has_gained(estate, market, unmoved, found.shared) { return none }

  ruled = rework(estate, market, Past.new(estate, roster, held), unmoved, :for_rules)
  if keep_as_rerun(estate, market, roster, held, ruled, found.alone) is some(kept) {
    return Proposal { shared: kept }
  }

  shared = bring_to_rest(estate, market, roster, held, ruled, found.alone)
  is_as_good = not has_gained(estate, market, shared, found.shared)
    and list_covered(estate, shared).has_all(list_covered(estate, found.alone))
  if is_as_good { Proposal { alone: found.alone, shared } } else { none }
}

// A run keeps the promises that go with the holdings that it's given, and its own holdings may make
// new ones. So if some began on the estate's date, those promises don't move licenses for no gain.
// This returns the grants of such a run, unless another rule changes a holding.
fn keep_as_rerun(
  estate: Estate,
  market: Market,
  roster: Roster,
  held: [Stake],
  ruled: [Grant],
  alone: [Grant],
) -> List<Grant>? {
  if not held.any(stake => stake.holding.map(at => estate.holdings[at].since) == estate.date) {
    return none
  }

  // Shared licenses may be put to another use than in the last run, and so open a chain of loans.
  plain = if has_shared_grant(ruled) {
    copy ruled
  } else {
    take_back_loans(estate, market, copy ruled, alone)
  }

  free = Set.of(held.filter(stake => not stake.is_locked(estate)))
  if list_unlocked(estate, roster, plain) == free { plain } else { none }
}

fn has_gained(estate: Estate, market: Market, before: [Grant], after: [Grant]) -> Bool {
  find_lack(estate, market, after).is_gain_on(find_lack(estate, market, before))
}

fn list_unlocked(estate: Estate, roster: Roster, grants: [Grant]) -> Set<Stake> {
  Set.of(roster.stakes_in(estate, grants).filter(stake => not stake.is_locked(estate)))
}
