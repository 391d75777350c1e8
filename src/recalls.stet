// Takes back the free loans that their owners have come to need.

part of seating

// Two subsidiaries that lend to each other can recall one core at a time, in turn, for as many
// rounds as they have cores. So a loan that has been trimmed this often is recalled whole.
const max_trims = 100

// A borrower's seat, and how often some of its licenses have been recalled.
type Loan { seat: Size, trims: Int = 0 }

// Recalls loans until none would make room for an uncovered installation of its owner's, taking
// those in the order given. Lending mustn't be open yet. `serve` seats one that there's room for.
pub fn Seating.recall_loans(edit self, order: [Size], serve: fn(edit Seating, Size)) {
  var loans = @list_loans(), has_changed = true
  while has_changed {
    has_changed = false
    var waiting = order.filter(need => not @is_covered(need)), cleared = Set<Size>(), next = 0
    while waiting.get(next) is some(need) {
      group = @needs[need].group
      if @is_covered(need) or cleared.has(group) {
        next += 1
      } else if @pool.find_lent_room(group) is some(lot) {
        has_changed = true
        if @has_room(group) {
          serve(edit self, need)
        } else {
          waiting.append(@recall(lot, @needs[need].missing, edit loans[lot]))
        }
      } else {
        cleared.add(group)
      }
    }
  }
}

// Each lot's loans. Those to recall first come last: the new ones, and those that cover least.
fn Seating.list_loans(self) -> Map<Size, List<Loan>> {
  var loans = Map<Size, List<Loan>>()
  for number, seat in @seats {
    if seat.origin is some(origin) and @pool.is_loan(seat.group, origin.lot) {
      loans.get_or_insert(origin.lot, []).push(Loan { seat: number })
    }
  }

  for _, edit listed in loans {
    listed.sort_by(loan => {
      seat = @seats[loan.seat]
      (not seat.is_held(), -seat.members.count(member => @is_covered(member)))
    })
  }

  loans
}

// Takes back some of one loan of the lot, and returns the installations that it stood behind.
fn Seating.recall(edit self, lot: Size, wanted: Int, edit loans: List<Loan>) -> List<Size> {
  loop {
    Loan { seat, trims } =
      loans.pop() else panic("a lot is lent only to the seats that began on it")
    lent = min(@seats[seat].licenses, @pool.count_held(@seats[seat].group, lot))
    if lent == 0 or not @is_sitting(seat) { continue }

    licenses = if trims < max_trims { min(lent, wanted) } else { lent }
    _ = @pool.release(@seats[seat].group, licenses, first: lot)
    @stand(seat)
    @seats[seat].licenses -= licenses
    if @seats[seat].licenses > 0 { @sit(seat) }
    for member in @seats[seat].members { @needs[member].has_lost_loan = true }

    loans.push(Loan { seat, trims: trims + 1 })
    return @seats[seat].members
  }
}
