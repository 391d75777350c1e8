// Running an estate again on its report's holdings has to change nothing, unless that gains
// something. But holdings don't say which installations their licenses stood behind.

part of assignment

// Holdings nearly always come to rest in a round or two, but a server with several versions can
// give back one core in each. This lets a real one finish, and keeps an absurd one from stalling.
const max_resting_rounds = 200

// Puts the new holdings to use as the next run will, and makes any change that it would have to.
fn Run.bring_to_rest(self, take grants: List<Grant>, promises: Promises) -> List<Grant> {
  var found = @make_fair(grants, promises)
  if not @can_share() { return found }

  locked = @held.filter(stake => @market.roster.is_locked(stake.holding))
  var before = Set.of(@list_free()), now = @list_unlocked(found)
  for _ in 0..max_resting_rounds {
    if now == before { break }

    held = copy locked + @list_unlocked(stakes.move_to_seconds(@market, found)).keys()
    next_run = Run { ..self, held }
    ruled = next_run.rework_for_rules(next_run.settle_again(found, promises))
    if @list_unlocked(ruled) == now { break }

    found = @make_fair(next_run.keep_promises(ruled, promises), promises)
    before = replace(edit now, @list_unlocked(found))
  }

  found
}

// Recalls the last loans. Whatever is then back with this run's holders keeps its date.
fn Run.make_fair(self, take grants: List<Grant>, promises: Promises) -> List<Grant> {
  var fair = loans.make_fair(@market, grants, promises.owed)
  reclaim(@market.roster, @list_free(), edit fair)
  fair
}

// Puts the stakes to use, in place of the grants that they came from. That may choose other second
// devices, so a household stays as it is if it would lose a promise. Mending the promise would move
// licenses in every round, and the next would break it again.
fn Run.settle_again(self, grants: [Grant], promises: Promises) -> List<Grant> {
  settled = stakes.settle(@market, @held)
  var broken = Set<Size>()
  _ = @add_broken(settled, promises, edit broken)
  settled.filter(grant => not @is_for_any(broken, grant))
    + grants.filter(grant => @is_for_any(broken, grant))
}

// A later step can take back an earlier one's gain, and leave its moves behind. So if what was
// `found` gains nothing, this tries for a proposal with only the moves that the rules call for.
fn Run.redo_for_rules(self, pass: Pass, found: [Grant]) -> Proposal? {
  Pass { promises, unmoved, moved } = pass
  has_moved = @list_unlocked(found) != @list_unlocked(unmoved)
  if not has_moved or @has_gained(unmoved, found) { return none }

  ruled = @rework_for_rules(unmoved)
  if @keep_as_rerun(ruled, promises) is some(kept) { return Proposal { shared: kept } }

  // If the search for gains moved nothing more, these grants would come to rest as `found` did.
  if ruled == moved { return none }

  shared = @bring_to_rest(ruled, promises)
  is_as_good =
    not @has_gained(shared, found) and list_covered(@market, shared).has_all(promises.owed)
  if is_as_good { Proposal { alone: promises.alone, shared } } else { none }
}

// A run keeps the promises that go with the holdings that it's given, and its own holdings may make
// new ones. So if some began on the estate's date, those promises don't move licenses for no gain.
// This returns the grants of such a run, unless another rule changes a holding.
fn Run.keep_as_rerun(self, ruled: [Grant], promises: Promises) -> List<Grant>? {
  estate = @market.estate
  is_rerun = @held.any(stake => stake.holding.map(at => estate.holdings[at].since) == estate.date)
  if not is_rerun { return none }

  plain = loans.make_rerun_fair(@market, copy ruled, promises.owed)
  if @list_unlocked(plain) == Set.of(@list_free()) { plain } else { none }
}

// The stakes that these grants would leave, apart from the locked ones.
fn Run.list_unlocked(self, grants: [Grant]) -> Set<Stake> {
  roster = @market.roster
  Set.of(roster.stakes_in(grants).filter(stake => not roster.is_locked(stake.holding)))
}
