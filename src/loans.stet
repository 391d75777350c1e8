// The last word on fair loans. The search keeps from lending what an owner could use, but can't
// foresee which licenses the owner will borrow. So it ends by recalling loans along chains, which
// recalls.stet explains. In each function here, the `owed` installations stay covered.
//
// Where no license is shared, this is exact. Where one is, it holds back in four ways, each of
// which is explained where it's made: the rounds are limited, borrowers don't swap, a rerun recalls
// nothing, and some seats are spared.

import ./rules { Grant }
import ./savings
import ./seating { Market, Seating }
import ./tallies { is_free_loan }

// Recalls end by themselves, since each ends a loan. But the savings on shared licenses, and swaps
// between borrowers, can make room to recall one more core in every round.
const max_rounds = 8

// Recalls each loan that would cover more of its owner's installations.
pub fn make_fair(market: Market, take grants: List<Grant>, owed: Set<Size>) -> List<Grant> {
  var found = grants, rounds = 0
  while found.any(grant => is_free_loan(market, grant)) {
    if rounds >= max_rounds and has_shared_grant(found) { break }
    rounds += 1

    var seating = Seating.carry_on(market, found)
    if not seating.recall_along_chains(list_losers(seating, owed)) { break }
    seating.open_lending()
    found = savings.make(market, seating.into_grants_at_origins())
  }

  found
}

// The same where nothing is held, so that any license may move. A recall can leave a subsidiary
// borrowing what the borrower of its own license could use, and the two then swap. That's
// promised only where no license is shared.
pub fn make_first_fair(market: Market, take grants: List<Grant>, owed: Set<Size>) -> List<Grant> {
  var found = grants, swaps = 0
  loop {
    fair = make_fair(market, copy found, owed)
    if fair == found or swaps == max_rounds or has_shared_grant(fair) { return fair }
    swaps += 1

    var seating = Seating.carry_on(market, fair)
    seating.open_lending()
    found = savings.make(market, seating.into_grants())
  }
}

// The same for a rerun, which has to leave the holdings as they are if it can. Shared licenses may
// be put to another use than in the last run, and so open a chain that it never saw.
pub fn make_rerun_fair(market: Market, take grants: List<Grant>, owed: Set<Size>) -> List<Grant> {
  if has_shared_grant(grants) { grants } else { make_fair(market, grants, owed) }
}

fn has_shared_grant(grants: [Grant]) -> Bool { grants.any(grant => grant.installations.size > 1) }

// The seats that a chain may leave without their licenses. If none is shared, sparing what's owed
// never stops a recall, since a subsidiary's own licenses are enough for that.
fn list_losers(seating: Seating, owed: Set<Size>) -> List<Size> {
  var sharers = Set<Size>(), losers = List<Size>()
  for seat in seating.seats {
    if seat.members.size > 1 { sharers.add(seating.needs[seat.members[0]].subsidiary) }
  }

  for number, seat in seating.seats {
    // If a shared seat lost its license, more would be bought.
    [member] = seat.members else continue
    need = seating.needs[member]

    // Where licenses are shared, the last run may have spared this seat for a promise that has
    // since gone to another. An estate that hadn't changed would then have a move to make.
    if seat.is_held() and sharers.has(need.subsidiary) { continue }
    if not owed.has(need.position) { losers.push(number) }
  }

  losers
}
