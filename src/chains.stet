// Chains of groups in which each takes a license from the next. They only pass through licenses
// that the taker's subsidiary uses or has lent, so none of them makes a new loan.

part of pool

pub data Handover { taker: Size, lot: Size, giver: Size }

// Whether the group could have a license that its subsidiary has lent, if need be by having the
// subsidiary's other groups change licenses. `cleared` gathers the groups that couldn't.
pub fn Pool.has_recall_chain(self, group: Size, edit cleared: Set<Size>) -> Bool {
  @find_chain(group, edit cleared, step => @is_recall(step)) is not none
}

// A chain that recalls a loan for the waiting group. The borrower recalls one of its own in turn if
// it can, and so on, until the loss falls on a group that may go without. If the recalls lead round
// in a circle, the chain is just that circle, in which nobody gains or loses.
pub fn Pool.plan_recall_chain(
  self,
  waiting: Size,
  edit cleared: Set<Size>,
  may_go_without: fn(Size) -> Bool,
) -> List<Handover>? {
  var chain = List<Handover>(), last = waiting
  while @find_chain(last, edit cleared, step => @is_recall(step)) is some(nearest) {
    // A borrower that may go without is the surest to let the chain end.
    var tried = Set<Size>()
    surest = @find_chain(last, edit tried, step => @is_recall(step) and may_go_without(step.giver))
    for step in surest else nearest {
      chain.push(step)
      last = step.giver
      if chain.find_where(it => it.taker == step.giver) is some(at) { return copy chain[at..] }
    }
  }

  if chain.is_empty() { return none }
  if may_go_without(last) { return chain }
  var seen = Set<Size>()
  chain + try @find_chain(last, edit seen, step => may_go_without(step.giver))
}

// Sends as many of the wanted licenses along a chain as it can carry, and returns how many.
pub fn Pool.hand_over(edit self, chain: [Handover], wanted: Int) -> Int {
  var licenses = wanted
  for at, step in chain {
    // A group that takes from the lot that it gives is no limit, or its one core could be for ever.
    next = chain[(at + 1) % chain.size]
    if next.taker == step.giver and next.lot == step.lot { continue }
    licenses = min(licenses, @count_drawn(step.giver, step.lot))
  }

  for Handover { taker, lot, giver } in chain {
    @move(Move { group: giver, lot, licenses: -licenses })
    @move(Move { group: taker, lot, licenses })
  }

  @stuck.fill(0)
  licenses
}

fn Pool.is_recall(self, step: Handover) -> Bool {
  @groups[step.taker].subsidiary != @groups[step.giver].subsidiary
}

// Searches breadth first among one subsidiary's groups for a chain that ends as asked. If there's
// none, the groups that it looked at join the dead ends, which it skips.
fn Pool.find_chain(
  self,
  start: Size,
  edit dead_ends: Set<Size>,
  is_end: fn(Handover) -> Bool,
) -> List<Handover>? {
  if dead_ends.has(start) { return none }

  var takers: List<Size> = [start], reached = Map<Size, Handover>(), seen = BitSet.new(), next = 0
  while takers.get(next) is some(found) {
    taker = copy found
    next += 1
    choices = @groups[taker].choices
    for lot in choices.own.list() + choices.others.list() {
      if not seen.add(lot) { continue }
      for giver, _ in @drawn[lot] {
        step = Handover { taker, lot, giver }
        if giver == start or (@is_recall(step) and not choices.own.has(lot)) { continue }
        if is_end(step) { return trace_chain(step, reached) }
        if @is_recall(step) or dead_ends.has(giver) or reached.has(giver) { continue }
        reached[giver] = step
        takers.push(giver)
      }
    }
  }

  dead_ends.extend(takers)
  none
}

fn trace_chain(last: Handover, reached: Map<Size, Handover>) -> List<Handover> {
  var chain: List<Handover> = [last]
  while reached.get(chain[chain.size - 1].taker) is some(step) { chain.push(step) }

  chain.reversed()
}
