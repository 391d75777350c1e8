// Mends what greedy seating gets wrong. A household gives up a seat, a waiting bundle takes the
// room that this makes, and the household is covered again from what's left. The trade stands if it
// helps.

part of workstations

// What a seat would bring: its gain, the installations that lost a held license and would be
// covered again, and the seats that it would replace.
type Prospect { gain: Int, regained: Size, freed: Size }

// Bundles that need a license of the same group, and have the same prospect.
type Waitlist { group: Size, prospect: Prospect, bundles: Deque<List<Size>> = Deque() }

// All that a trade depends on about one of a household's installations. Devices and seats are
// numbered within the household, so households whose installations have the same shapes can make
// the same trades.
type Shape {
  group: Size,
  device: Size,
  seat: Size?,
  slots: List<Size>,
  worth: Int,
  is_promised: Bool,
  was_served: Bool,
}

// Tries trading each seat, and returns whether any trade stood. What's in `promised` stays covered.
fn trade(edit seating: Seating, households: [Household], promised: BitSet) -> Bool {
  var waitlists = list_waiting(edit seating, households)
  if waitlists.is_empty() { return false }

  var refused = Set<List<Shape>>(), has_traded = false
  for household in households {
    shapes = list_shapes(seating, household, promised)
    if refused.has(shapes) { continue }

    var tried = Set<(Size, Size, Size?)>(), has_changed = false
    for need in household {
      seat = seat_of(seating, need) else continue
      Seat { group, members, slot, .. } = seating.seats[seat]
      sort = (group, members.size, slot)
      if tried.has(sort) { continue }
      is_kept = if slot is none {
        trade_license(edit seating, household, seat, edit waitlists, promised)
      } else {
        trade_second_device(edit seating, household, seat, promised)
      }

      if is_kept { has_changed = true } else { tried.add(sort) }
    }

    if has_changed { has_traded = true } else { refused.add(shapes) }
  }

  has_traded
}

// The bundles that are waiting for a seat, with the largest first. In a tie, one that lost a held
// license goes first. Next is one that replaces its household's other seats, since whoever gives up
// a seat for it may need those.
fn list_waiting(edit seating: Seating, households: [Household]) -> List<Waitlist> {
  var waitlists = Map<(Size, Prospect), Waitlist>()
  for household in households {
    if household.all(need => seating.is_covered(need)) { continue }
    for bundle in list_bundles(seating, household) {
      Offer { members, gain, replaces } = make_offer(seating, bundle)
      if gain == 0 { continue }
      group = seating.group_of(members)
      regained = members.count(at => seating.needs[at].was_served and not seating.is_covered(at))
      prospect = Prospect { gain, regained, freed: replaces.size }
      edit waitlist = waitlists.get_or_insert((group, prospect), Waitlist { group, prospect })
      waitlist.bundles.push_back(members)
    }
  }

  waitlists.values().sorted_by(waitlist => {
    Prospect { gain, regained, freed } = waitlist.prospect
    (-gain, -regained, -freed)
  })
}

fn list_shapes(seating: Seating, household: Household, promised: BitSet) -> List<Shape> {
  var devices = Map<Size, Size>(), seats = Map<Size, Size>()
  household.map(at => {
    need = seating.needs[at]
    Shape {
      group: need.group,
      device: devices.get_or_insert(need.device, devices.size),
      seat: seat_of(seating, at).map(seat => seats.get_or_insert(seat, seats.size)),
      slots: need.slots,
      worth: seating.worth(at),
      is_promised: promised.has(at),
      was_served: need.was_served,
    }
  })
}

// Gives a seat's license to a waiting bundle, and covers its household again from what's left.
fn trade_license(
  edit seating: Seating,
  household: Household,
  seat: Size,
  edit waitlists: List<Waitlist>,
  promised: BitSet,
) -> Bool {
  // If the seat could simply move, then it's not what anyone is waiting for.
  if seating.has_room(seating.seats[seat].group) { return false }

  before = seating.cost()
  served = seating.still_served
  attempt_without(edit seating, seat, promised, (edit trial, members) => {
    if not seat_waiting(edit trial, edit waitlists) { return false }
    _ = fill(edit trial, [household])
    is_better(trial, before, served, members)
  })
}

// Offers a rider's slot to its household's other devices. That stands only if less is then bought.
fn trade_second_device(
  edit seating: Seating,
  household: Household,
  seat: Size,
  promised: BitSet,
) -> Bool {
  to_buy = seating.to_buy
  attempt_without(edit seating, seat, promised, (edit trial, members) => {
    others = household.filter(need => trial.needs[need].device != trial.needs[members[0]].device)
    if others.is_empty() or not fill(edit trial, [others]) { return false }
    _ = fill(edit trial, [household])
    trial.to_buy < to_buy
  })
}

// Removes a seat, and passes its members to `change`. That's undone unless `change` returns true,
// or if it uncovers a member that's promised, or that one of its subsidiary's loans would cover.
fn attempt_without(
  edit seating: Seating,
  seat: Size,
  promised: BitSet,
  change: fn(edit Seating, [Size]) -> Bool,
) -> Bool {
  members = copy seating.seats[seat].members
  is_kept = seating.attempt((edit trial) => {
    trial.remove(seat)
    change(edit trial, members) and members.all(need => {
      trial.is_covered(need) or not (promised.has(need) or trial.has_lent_license_for(need))
    })
  })

  if is_kept { seating.reserve_for(members) }
  is_kept
}

// Held licenses move only to leave less to buy, or to cover more while uncovering nothing. One that
// an earlier trade took is given back if no more is then bought.
fn is_better(trial: Seating, before: Cost, served: Int, traded: [Size]) -> Bool {
  if not trial.is_carrying_on { return trial.cost() < before }
  trial.to_buy < before.to_buy
    or (trial.to_buy == before.to_buy and trial.still_served > served)
    or traded.all(need => trial.is_covered(need))
}

// Seats the first waiting bundle that there's room for, and returns whether there was one.
fn seat_waiting(edit seating: Seating, edit waitlists: List<Waitlist>) -> Bool {
  for edit waitlist in waitlists {
    if waitlist.bundles.is_empty() or not seating.has_room(waitlist.group) { continue }
    while waitlist.bundles.first() is some(bundle) {
      offer = make_offer(seating, bundle)
      if offer.gain >= waitlist.prospect.gain and take_offer(edit seating, offer) { return true }
      _ = waitlist.bundles.pop_front()
    }
  }

  false
}
