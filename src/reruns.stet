// Running an estate again on its report's holdings has to change nothing, unless that gains
// something. But holdings don't say which installations their licenses stood behind.

part of assignment

// Holdings nearly always come to rest in a round or two, but a server with several versions can
// give back one core in each. This lets a real one finish, and keeps an absurd one from stalling.
const max_resting_rounds = 200

// Puts the new holdings to use as the next run will, and makes any change that it would have to.
fn bring_to_rest(
  estate: Estate,
  market: Market,
  roster: Roster,
  held: [Stake],
  take grants: List<Grant>,
  alone: [Grant],
) -> List<Grant> {
  locked = held.filter(stake => stake.is_locked(estate))
  free = held.filter(stake => not stake.is_locked(estate))
  var found = take_back_loans(estate, market, grants, alone)
  reclaim(roster, free, edit found)
  if not can_share(estate, market, roster) { return found }

  var before = Set.of(free), now = list_unlocked(estate, roster, found)
  for _ in 0..max_resting_rounds {
    if now == before { break }

    moved = stakes.move_to_seconds(estate, roster, found)
    all = copy locked + list_unlocked(estate, roster, moved).keys()
    past = Past.new(estate, roster, all)
    var next = rework(estate, market, past, stakes.settle(estate, roster, market, all), :for_rules)
    if list_unlocked(estate, roster, next) == now { break }

    next = keep_promises(estate, market, past, next, alone, list_covered(estate, alone))
    next = take_back_loans(estate, market, next, alone)
    reclaim(roster, free, edit next)
    before = replace(edit now, list_unlocked(estate, roster, next))
    found = next
  }

  found
}

// A run keeps the promises that go with the holdings that it's given, and its own holdings may make
// new ones. So if some began on the estate's date, those promises don't move licenses for no gain.
// This returns the grants without such moves, or none if there weren't any.
fn redo_as_rerun(
  estate: Estate,
  market: Market,
  roster: Roster,
  held: [Stake],
  found: [Grant],
  alone: [Grant],
) -> List<Grant>? {
  if not held.any(stake => stake.holding.map(at => estate.holdings[at].since) == estate.date) {
    return none
  }

  free = Set.of(held.filter(stake => not stake.is_locked(estate)))
  if list_unlocked(estate, roster, found) == free { return none }

  kept = stakes.settle(estate, roster, market, held)
  if has_gained(estate, market, kept, found) { return none }
  ruled = rework(estate, market, Past.new(estate, roster, held), kept, :for_rules)

  // Shared licenses may be put to another use than in the last run, and open a chain that it
  // lacked.
  is_shared = ruled.any(grant => grant.installations.size > 1)
  plain = if is_shared { ruled } else { take_back_loans(estate, market, ruled, alone) }
  if list_unlocked(estate, roster, plain) == free { plain } else { none }
}

// Whether more is covered, or less is left to buy.
fn has_gained(estate: Estate, market: Market, before: [Grant], after: [Grant]) -> Bool {
  was = Seating.new(estate, market.left_by(estate, before))
  now = Seating.new(estate, market.left_by(estate, after))
  now.needs.size < was.needs.size or now.to_buy < was.to_buy
}

fn count_to_buy(estate: Estate, market: Market, grants: [Grant]) -> Int {
  Seating.new(estate, market.left_by(estate, grants)).to_buy
}

fn list_unlocked(estate: Estate, roster: Roster, grants: [Grant]) -> Set<Stake> {
  Set.of(roster.stakes_in(estate, grants).filter(stake => not stake.is_locked(estate)))
}
