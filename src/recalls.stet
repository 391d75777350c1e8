// Takes back the free loans that their owners have come to need, in two ways.
//
// `recall_outright` takes a loan away from its borrower, even one that's shared or covers something
// promised, since a fair loan outranks both. It looks only among the owner's own entitlements, and
// leaves its caller to seat the owner, so that the license may be shared again. It's needed when a
// seating begins from held loans, which the pool can't take back by itself.
//
// `recall_along_chains` also finds the loans that would help only by freeing a license that the
// owner has borrowed. But it hands licenses from seat to seat itself, so it can't share one, and it
// takes them only from the seats that it's offered. It's needed last, once the owner's loans are
// known.

part of seating

// Two subsidiaries that lend to each other can recall one core at a time, in turn, for as many
// rounds as they have cores. So a loan that has been trimmed this often is recalled whole.
const max_trims = 100

// A borrower's seat, and how often some of its licenses have been recalled.
type Loan { seat: Size, trims: Int = 0 }

// Recalls loans until none would make room for an uncovered installation of its owner's, taking
// those in the order given. Lending mustn't be open yet. `serve` seats one that there's room for.
pub fn Seating.recall_outright(edit self, order: [Size], serve: fn(edit Seating, Size)) {
  var loans = @list_loans(), has_changed = true
  while has_changed {
    has_changed = false
    var waiting = order.filter(need => not @is_covered(need)), cleared = Set<Size>(), next = 0
    while waiting.get(next) is some(need) {
      group = @needs[need].group
      if @is_covered(need) or cleared.has(group) {
        next += 1
      } else if @pool.find_own_lent_lot(group) is some(lot) {
        has_changed = true
        if not @has_room(group) {
          waiting.append(@recall(lot, @needs[need].missing, edit loans[lot]))
        }

        if @has_room(group) { serve(edit self, need) }
      } else {
        cleared.add(group)
      }
    }
  }
}

// Each lot's loans. Those to recall first come last.
fn Seating.list_loans(self) -> Map<Size, List<Loan>> {
  var loans = Map<Size, List<Loan>>()
  for number, seat in @seats {
    if seat.origin is some(origin) and @pool.is_loan(seat.group, origin.lot) {
      loans.get_or_insert(origin.lot, []).push(Loan { seat: number })
    }
  }

  for _, edit listed in loans { listed.sort_by(loan => @rank_for_recall(loan.seat)) }

  loans
}

// Higher is recalled first: the new seats, and those that cover least.
fn Seating.rank_for_recall(self, seat: Size) -> (Bool, Int) {
  (not @seats[seat].is_held(), -@seats[seat].members.count(member => @is_covered(member)))
}

// Takes back some of one loan of the lot, and returns the installations that it stood behind.
fn Seating.recall(edit self, lot: Size, wanted: Int, edit loans: List<Loan>) -> List<Size> {
  loop {
    Loan { seat, trims } =
      loans.pop() else panic("a lot is lent only to the seats that began on it")
    lent = min(@seats[seat].licenses, @pool.count_drawn(@seats[seat].group, lot))
    if lent == 0 or not @is_sitting(seat) { continue }

    licenses = if trims < max_trims { min(lent, wanted) } else { lent }
    _ = @pool.release(@seats[seat].group, licenses, first: lot)
    @trim(seat, licenses)
    for member in @seats[seat].members { @needs[member].has_lost_loan = true }

    loans.push(Loan { seat, trims: trims + 1 })
    return @seats[seat].members
  }
}

fn Seating.trim(edit self, seat: Size, licenses: Int) {
  @stand(seat)
  @seats[seat].licenses -= licenses
  if @seats[seat].licenses > 0 { @sit(seat) }
}

// The seats that may go without their licenses, by group and then by the lot that they began on.
// Those to lose them first come last.
type Losers = Map<Size, Map<Size, List<Size>>>

// Recalls every loan that would cover more of its owner's installations, at the cost of only the
// `offered` seats, and returns whether there was one.
pub fn Seating.recall_along_chains(edit self, offered: [Size]) -> Bool {
  var cleared = Set<Size>(), waiting = List<Size>()
  for at, need in @needs {
    if need.missing > 0 and @pool.has_recall_chain(need.group, edit cleared) { waiting.push(at) }
  }

  if waiting.is_empty() { return false }

  // A device's other installations wait for the next call, since they may share what's recalled.
  var losers = @sort_losers(offered), served = Set<Size>(), refused = Set<Size>()
  for need in waiting.sorted_by(at => @needs[at].missing) {
    Need { device, group, .. } = @needs[need]
    if served.has(device) or refused.has(group) { continue }
    while not @is_covered(need) {
      chain = @pool.plan_recall_chain(group, edit cleared, it => losers.has(it)) else {
        refused.add(group)
        break
      }

      served.add(device)
      if chain[0].taker == chain[chain.size - 1].giver {
        _ = @pool.hand_over(chain, Int.max_value())
      } else {
        @seat_by_chain(need, chain, edit losers)
      }
    }
  }

  not served.is_empty()
}

fn Seating.sort_losers(self, seats: [Size]) -> Losers {
  var losers = Losers()
  for number in seats.sorted_by(at => @rank_for_recall(at)) {
    Seat { group, origin, .. } = @seats[number]
    lot = origin?.lot else continue
    losers.get_or_insert(group, Map()).get_or_insert(lot, []).push(number)
  }

  losers
}

// Gives an installation what a chain can carry, at the cost of a seat in the chain's last group.
fn Seating.seat_by_chain(edit self, need: Size, chain: [Handover], edit losers: Losers) {
  Handover { lot, giver, taker: _ } = chain[chain.size - 1]
  edit by_lot = losers[giver]
  from = if by_lot.has(lot) { lot } else { by_lot.keys()[0] }
  loser = by_lot[from].pop() else panic("empty lists are removed")

  licenses = @pool.hand_over(chain, min(@needs[need].missing, @seats[loser].licenses))
  @trim(loser, licenses)
  @push(Seat { members: [need], group: @needs[need].group, licenses })

  if @seats[loser].licenses > 0 { by_lot[from].push(loser) }
  if by_lot[from].is_empty() { _ = by_lot.swap_remove(from) }
  if by_lot.is_empty() { _ = losers.swap_remove(giver) }
}
