// A seating that carries on from grants that were made already. Its seats begin on the lots that
// they had, and end there too unless a change needed them to move.

part of seating

// Where a seat's licenses came from.
pub data Origin { lot: Size, holding: Size? }

// Only the locked grants are fixed.
pub fn Seating.carry_on(market: Market, grants: [Grant]) -> Seating {
  locked = grants.filter(grant => market.roster.is_locked(grant.holding))
  Seating.around(market, locked, grants.filter(grant => not market.roster.is_locked(grant.holding)))
}

// The `fixed` grants stay out of the pool, so the search can only change their second devices.
pub fn Seating.around(market: Market, take fixed: List<Grant>, grants: [Grant]) -> Seating {
  seconds = split_off_seconds(market, edit fixed)
  var seating = Seating.new(market.left_by(fixed))
  seating.is_carrying_on = true
  seating.fixed = fixed
  seating.seats.reserve(grants.size)
  seating.need_at.reserve(seating.needs.size)
  for at in 0..seating.needs.size { seating.need_at[seating.needs[at].position] = at }
  for lot, entitlement in copy seating.entitlements { seating.lot_of[entitlement] = lot }

  seating.add_slots(market.roster, seconds)
  for grant in grants {
    members = grant.installations.map(position => seating.need_at[position])
    origin = Origin { lot: seating.lot_of[grant.entitlement], holding: grant.holding }
    if grant.holding is not none {
      for member in members { seating.needs[member].was_served = true }
    }

    group = seating.group_of(members)
    seating.place(Seat { members, group, licenses: grant.licenses, origin }, origin.lot)
  }

  seating
}

fn Seating.place(edit self, take seat: Seat, lot: Size) {
  @pool.place(seat.group, lot, seat.licenses)
  @push(seat)
}

// Seats a removed seat's members on as many of its licenses as they can have again.
pub fn Seating.add_again(edit self, removed: Size) {
  seat = copy @seats[removed]
  origin = seat.origin else {
    _ = @add(seat.members, seat.licenses)
    return
  }

  licenses = @pool.make_room(@needs[seat.members[0]].subsidiary, origin.lot, seat.licenses)
  if licenses > 0 { @place(Seat { ..seat, licenses }, origin.lot) }
}

pub fn Seat.is_held(self) -> Bool { @origin?.holding is not none }

// Settles which entitlements stand behind each seat, and leaves each on its origin if it can.
pub fn Seating.into_grants_at_origins(take self) -> List<Grant> {
  @into_pinned_grants((edit _, edit _) => {})
}

// The same, where `free` is what was held and isn't locked. Its holders get it back wherever that
// uncovers nothing and moves no license that has stayed.
pub fn Seating.into_carried_grants(take self, roster: Roster, free: [Stake]) -> List<Grant> {
  @into_pinned_grants((edit seating, edit grants) => {
    for stake in list_lost(free, grants) { seating.give_back(roster, stake, edit grants) }
  })
}

// The held seats are pinned first, and then `between` has its turn before the new ones.
fn Seating.into_pinned_grants(
  take self,
  between: fn(edit Seating, edit List<Grant>),
) -> List<Grant> {
  var seating = self
  var grants = seating.take_fixed()
  grants.append(seating.pin_at_origins(seat => seat.is_held()))
  between(edit seating, edit grants)
  grants.append(seating.pin_at_origins(seat => not seat.is_held()))
  grants + seating.into_grants()
}

// Puts as many of a stake's licenses as it can behind its holder's seats.
fn Seating.give_back(edit self, roster: Roster, stake: Stake, edit grants: List<Grant>) {
  origin = Origin { lot: @lot_of[stake.entitlement], holding: stake.holding }
  needs = roster.holders[stake.holder].installations.filter_map(at => copy @need_at.get(at))
  var left = stake.licenses
  for seat in Set.of(needs.flat_map(need => @needs[need].seats)) {
    left -= @pin(seat, origin, left, edit grants)
    @move_onto(seat, origin.lot, left)
    left -= @pin(seat, origin, left, edit grants)
  }
}

fn Seating.pin_at_origins(edit self, is_chosen: fn(Seat) -> Bool) -> List<Grant> {
  var grants = List<Grant>()
  for seat in 0..@seats.size {
    origin = @seats[seat].origin else continue
    if @is_sitting(seat) and is_chosen(@seats[seat]) {
      _ = @pin(seat, origin, @seats[seat].licenses, edit grants)
    }
  }

  grants
}

// Grants a seat some of the licenses that its group has from a lot, and returns how many. They
// leave the pool and the seat, so nothing can move them afterward.
fn Seating.pin(
  edit self,
  seat: Size,
  origin: Origin,
  wanted: Int,
  edit grants: List<Grant>,
) -> Int {
  licenses = @pool.take_out(@seats[seat].group, origin.lot, min(wanted, @seats[seat].licenses))
  if licenses == 0 { return 0 }

  @seats[seat].licenses -= licenses
  grants.push(Grant {
    entitlement: @entitlements[origin.lot],
    licenses,
    installations: @positions_of(seat),
    holding: origin.holding,
  })

  licenses
}

fn Seating.move_onto(edit self, seat: Size, lot: Size, wanted: Int) {
  subsidiary = @needs[@seats[seat].members[0]].subsidiary
  @pool.move_onto(@seats[seat].group, subsidiary, lot, min(wanted, @seats[seat].licenses))
}
