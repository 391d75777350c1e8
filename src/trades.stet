// Mends what greedy seating gets wrong. A holder gives up a seat, a waiting bundle takes the room
// that this makes, and the holder is covered again from what's left. The trade stands if it helps.

part of workstations

// What a seat would bring: its gain, the installations that lost a held license and would be
// covered again, and the seats that it would replace.
type Prospect { gain: Int, regained: Size, freed: Size }

// Bundles that need a license of the same group, and have the same prospect.
type Waitlist { group: Size, prospect: Prospect, bundles: Deque<List<Size>> = Deque() }

// Tries trading each seat, and returns whether any trade stood. What's in `promised` stays covered.
fn trade(edit seating: Seating, holders: [Holder], promised: BitSet) -> Bool {
  var waitlists = list_waiting(edit seating, holders)
  if waitlists.is_empty() { return false }

  var refused = Set<List<Int>>(), has_traded = false
  for holder in holders {
    shape = shape_of(seating, holder, promised)
    if refused.has(shape) { continue }

    var tried = Set<(Size, Size, Size?)>(), has_changed = false
    for need in holder {
      seat = seat_of(seating, need) else continue
      Seat { group, members, slot, .. } = seating.seats[seat]
      sort = (group, members.size, slot)
      if tried.has(sort) { continue }
      if trade_seat(edit seating, holder, seat, edit waitlists, promised) {
        has_changed = true
      } else {
        tried.add(sort)
      }
    }

    if has_changed { has_traded = true } else { refused.add(shape) }
  }

  has_traded
}

// The bundles that are waiting for a seat, with the largest first. In a tie, one that lost a held
// license goes first. Next is one that replaces its holder's other seats, since whoever gives up a
// seat for it may need those.
fn list_waiting(edit seating: Seating, holders: [Holder]) -> List<Waitlist> {
  var waitlists = Map<(Size, Prospect), Waitlist>()
  for holder in holders {
    if holder.all(need => seating.is_covered(need)) { continue }
    for bundle in list_bundles(seating, holder) {
      Offer { members, gain, replaces } = make_offer(seating, bundle)
      if gain == 0 { continue }
      group = seating.group_of(members)
      regained = members.count(at => seating.needs[at].was_served and not seating.is_covered(at))
      prospect = Prospect { gain, regained, freed: replaces.size }
      edit waitlist = waitlists.get_or_insert((group, prospect), Waitlist { group, prospect })
      waitlist.bundles.push_back(members)
    }
  }

  waitlists.values().sorted_by(waitlist => {
    Prospect { gain, regained, freed } = waitlist.prospect
    (-gain, -regained, -freed)
  })
}

// Holders with the same shape can make the same trades.
fn shape_of(seating: Seating, holder: Holder, promised: BitSet) -> List<Int> {
  var shape = List<Int>(), devices = Map<Size, Int>(), seats = Map<Size?, Int>()
  for need in holder {
    seat = seat_of(seating, need)
    shape.push(seating.needs[need].group)
    shape.push(devices.get_or_insert(seating.needs[need].device, devices.size))
    shape.push(if seat is none { -1 } else { seats.get_or_insert(seat, seats.size) })
    shape.push(seating.worth(need))
    shape.push(Int(promised.has(need)))
    shape.push(Int(seating.needs[need].was_served))
    for slot in seating.needs[need].slots { shape.push(-1 - slot) }
  }

  shape
}

fn trade_seat(
  edit seating: Seating,
  holder: Holder,
  seat: Size,
  edit waitlists: List<Waitlist>,
  promised: BitSet,
) -> Bool {
  // If the seat could simply move, then it's not what anyone is waiting for.
  is_rider = seating.seats[seat].slot is not none
  if not is_rider and seating.has_room(seating.seats[seat].group) { return false }

  before = seating.cost()
  served = seating.still_served
  members = copy seating.seats[seat].members
  is_kept = seating.attempt((edit trial) => {
    trial.remove(seat)
    has_taker = if is_rider {
      replace_second(edit trial, holder, members)
    } else {
      seat_waiting(edit trial, edit waitlists)
    }

    if not has_taker { return false }
    _ = fill(edit trial, [holder])
    if is_rider and trial.to_buy >= before.0 { return false }
    is_better(trial, before, served, members) and members.all(need => {
      trial.is_covered(need) or not (promised.has(need) or trial.has_lent_license_for(need))
    })
  })

  if is_kept { seating.reserve_for(members) }
  is_kept
}

// Offers the slot that these members have left to their holder's other installations.
fn replace_second(edit seating: Seating, holder: Holder, members: [Size]) -> Bool {
  device = seating.needs[members[0]].device
  others = holder.filter(need => seating.needs[need].device != device)
  not others.is_empty() and fill(edit seating, [others])
}

// Held licenses move only to leave less to buy, or to cover more while uncovering nothing. One that
// an earlier trade took is given back if no more is then bought.
fn is_better(trial: Seating, before: (Int, Int, Int, Int), served: Int, traded: [Size]) -> Bool {
  if not trial.is_carrying_on { return trial.cost() < before }
  (trial.to_buy, -trial.still_served) < (before.0, -served)
    or traded.all(need => trial.is_covered(need))
}

// Seats the first waiting bundle that there's room for, and returns whether there was one.
fn seat_waiting(edit seating: Seating, edit waitlists: List<Waitlist>) -> Bool {
  for edit waitlist in waitlists {
    if waitlist.bundles.is_empty() or not seating.has_room(waitlist.group) { continue }
    while waitlist.bundles.first() is some(bundle) {
      offer = make_offer(seating, bundle)
      if offer.gain >= waitlist.prospect.gain and take_offer(edit seating, offer) { return true }
      _ = waitlist.bundles.pop_front()
    }
  }

  false
}
