// An assignment in the making, for one product's workstations or its servers.
//
// A seat is some installations that share licenses. It doesn't say which entitlement those come
// from, so the pool is free to rearrange them until `into_grants`.

part origins, recalls, slots

import bitset { BitSet }
import ./estate { Entitlement, Estate }
import ./pool { Handover, Lot, Pool, Share }
import ./roster { Roster, Site, Stake, list_lost }
import ./rules { Grant }

// Licenses and the installations that compete for them, as positions in the estate. Ties go by the
// order of these lists.
pub data Market {
  estate: read Estate,
  roster: read Roster,
  has_servers: Bool = false,
  entitlements: List<Size> = [],
  installations: List<Size> = [],
  withheld: Map<Size, Int> = Map(),  // Each entitlement's licenses that aren't on offer.
  supplied: Map<Size, Int> = Map(),  // The licenses that each installation has already.
}

pub fn Market.stock(self, entitlement: Size) -> Int {
  @estate.entitlements[entitlement].count - (@withheld.get(entitlement) else 0)
}

pub fn Market.wanted(self, installation: Size) -> Int {
  @roster.sites[installation].required - (@supplied.get(installation) else 0)
}

// What's left to decide if these grants stay as they are. Locked licenses are withheld already.
pub fn Market.left_by(self, grants: [Grant]) -> Market {
  var left = copy self
  for grant in grants {
    for at in grant.installations { left.supplied.get_or_insert(at, 0) += grant.licenses }

    if @roster.is_locked(grant.holding) { continue }
    left.withheld.get_or_insert(grant.entitlement, 0) += grant.licenses
  }

  left.installations = @installations.filter(at => left.wanted(at) > 0)
  left
}

// How many devices one license can be on.
pub type Span = one_device | two_devices | any_devices

// An installation. The rest of the search knows it by its place in `needs`.
pub data Need {
  position: Size,  // In the estate's list.
  subsidiary: Size,
  household: Size,
  device: Size,
  kind: Size,   // Installations of one kind are allowed by the same lots.
  group: Size,  // The group that it would be in if it sat alone.
  // Whether its device has an earlier copy of this version. One purchase does for both.
  is_copy: Bool,
  missing: Int,
  seats: List<Size> = [],
  slots: List<Size> = [],       // Those that it could ride on.
  was_served: Bool = false,     // Whether it began with a free license that was held.
  has_lost_loan: Bool = false,  // If so, it goes before the others that wait.
}

pub data Seat {
  members: List<Size>,
  group: Size,
  licenses: Int,
  origin: Origin? = none,
  slot: Size? = none,  // If it rides on a fixed license, and so has nothing from the pool.
}

// All of some installations that a lot has rights to.
pub data Reach { span: Span, members: List<Size> }

// Lower is better, and each field outranks those after it. Unlike `to_buy`, `missing` counts every
// copy of a version.
pub data Cost { to_buy: Int, missing: Int, loans: Int, seats: Int }

Cost is Ordered

type Change = added | removed(seat: Size)

pub type Seating {
  pool: Pool,
  entitlements: List<Size>,  // Each lot's position in the estate's list.
  lots_by_span: List<BitSet>,
  lots_by_kind: List<BitSet> = [],
  pub readonly needs: List<Need> = [],
  pub readonly seats: List<Seat> = [],  // This includes removed seats, which no need lists.
  changes: List<Change> = [],
  missing: Int = 0,              // Over all needs.
  pub readonly to_buy: Int = 0,  // The same, without the copies.
  seat_count: Int = 0,
  has_several_subsidiaries: Bool = false,
  // The rest is only for a seating that carries on from earlier grants.
  pub readonly is_carrying_on: Bool = false,
  pub readonly still_served: Int = 0,  // The licenses behind the needs that were served.
  fixed: List<Grant> = [],  // Those that stay with their holders, and so are kept out of the pool.
  slots: List<Slot> = [],
  need_at: Map<Size, Size> = Map(),  // By position in the estate, and likewise each lot.
  lot_of: Map<Size, Size> = Map(),
}

// Starts with nothing covered.
pub fn Seating.new(market: Market) -> Seating {
  Market { estate, roster, .. } = market
  cheapest_first = market.entitlements.sorted_by(at => estate.entitlements[at].price.units)
  offered = cheapest_first.map(at => estate.entitlements[at])

  lots = cheapest_first.map(at => Lot { owner: roster.owners[at], count: market.stock(at) })
  var subsidiaries = Set.of(lots.map(lot => lot.owner))
  var seating = Seating {
    pool: Pool.new(lots),
    entitlements: cheapest_first,
    lots_by_span: Span.all.map(span => lots_where(offered, lot => span_of(lot) == span)),
  }

  var kinds = Map<Size, Size>(), groups = Map<(Size, Size), Size>(), installed = Set<(Size, Size)>()
  seating.needs.reserve(market.installations.size)
  for position in market.installations {
    Site { subsidiary, household, device, .. } = roster.sites[position]
    kind = kinds.get_or_insert(roster.sites[position].kind, kinds.size)
    if kind == seating.lots_by_kind.size {
      installation = estate.installations[position]
      seating.lots_by_kind.push(lots_where(offered, lot => rules.allows(lot, installation)))
    }

    group = groups.get_or_insert_by((subsidiary, kind), () => {
      subsidiaries.add(subsidiary)
      seating.pool.group(subsidiary, seating.lots_by_kind[kind])
    })

    is_copy = not installed.add((device, kind))
    missing = market.wanted(position)
    seating.needs.push(Need {
      position,
      subsidiary,
      household,
      device,
      kind,
      group,
      is_copy,
      missing,
    })

    seating.missing += missing
    if not is_copy { seating.to_buy += missing }
  }

  seating.has_several_subsidiaries = subsidiaries.size > 1
  seating
}

// Starts from what the subsidiaries have covered with their own licenses. The market's
// installations have to be in ascending order.
pub fn Seating.resume(market: Market, grants: [Grant]) -> Seating {
  var seating = Seating.new(market)
  for grant in grants {
    members: List<Size> = grant.installations.map(position => {
      market.installations.partition_point(other => other < position)
    })

    if seating.add(members, grant.licenses) < grant.licenses { panic("the grants fitted before") }
  }

  seating
}

fn span_of(entitlement: Entitlement) -> Span {
  if entitlement.metric is :user { return :any_devices }
  if entitlement.second_device { :two_devices } else { :one_device }
}

fn lots_where(offered: [Entitlement], passes: fn(Entitlement) -> Bool) -> BitSet {
  var lots = BitSet.new()
  for lot, entitlement in offered {
    if passes(entitlement) { lots.add(lot) }
  }

  lots
}

pub fn Seating.is_covered(self, need: Size) -> Bool { @needs[need].missing == 0 }

pub fn Seating.cost(self) -> Cost {
  Cost { to_buy: @to_buy, missing: @missing, loans: @pool.loan_count, seats: @seat_count }
}

// What it's worth to cover an installation. One purchase saved outweighs any number of copies.
pub fn Seating.worth(self, need: Size) -> Int {
  if @needs[need].is_copy { 1 } else { @needs.size }
}

// The different ways in which the lots reach one person's or one device's installations.
pub fn Seating.reaches(self, needs: [Size]) -> List<Reach> {
  var reaches = List<Reach>(), lots = BitSet.new()
  for need in needs { lots.add_all(@lots_by_kind[@needs[need].kind]) }

  for span in Span.all {
    var left = copy lots
    left.retain_all(@lots_by_span[Int(span)])
    while left.first_from(0) is some(lot) {
      var alike = copy left, members = List<Size>()
      for need in needs {
        usable = @lots_by_kind[@needs[need].kind]
        if usable.has(lot) {
          members.push(need)
          alike.retain_all(usable)
        } else {
          alike.remove_all(usable)
        }
      }

      left.remove_all(alike)
      reaches.push(Reach { span, members })
    }
  }

  reaches
}

// The group for a seat whose members all belong to one person or one device.
pub fn Seating.group_of(edit self, members: [Size]) -> Size {
  first = @needs[members[0]]
  if members.size == 1 { return first.group }

  var usable = copy @lots_by_kind[first.kind], devices = Set<Size>()
  for member in members {
    usable.retain_all(@lots_by_kind[@needs[member].kind])
    devices.add(@needs[member].device)
  }

  if devices.size > 1 { usable.remove_all(@lots_by_span[Int(Span.one_device)]) }
  if devices.size > 2 { usable.remove_all(@lots_by_span[Int(Span.two_devices)]) }
  @pool.group(first.subsidiary, usable)
}

// Whether the group could have one more license.
pub fn Seating.has_room(edit self, group: Size) -> Bool { @pool.has_room(group) }

// Seats the members on up to `wanted` licenses, and returns how many were found.
pub fn Seating.add(edit self, members: [Size], wanted: Int) -> Int {
  if @find_open_slot(members) is some(slot) {
    @ride(members, slot)
    return 1
  }

  group = @group_of(members)
  licenses = @pool.draw(group, wanted)
  if licenses == 0 { return Int(@replace_rider(members)) }

  @push(Seat { members: copy members, group, licenses })
  licenses
}

fn Seating.push(edit self, take seat: Seat) {
  @seats.push(seat)
  @sit(@seats.size - 1)
  @changes.push(:added)
}

pub fn Seating.remove(edit self, seat: Size) {
  Seat { group, licenses, origin, slot, members: _ } = @seats[seat]
  if slot is none { _ = @pool.release(group, licenses, first: origin?.lot) }
  @stand(seat)
  @changes.push(:removed(seat))
}

// Runs `change`, and undoes its additions and removals unless it returns true.
pub fn Seating.attempt(edit self, change: fn(edit Seating) -> Bool) -> Bool {
  mark = @pool.mark()
  change_count = @changes.size
  if change(edit self) { return true }

  @pool.undo(mark)
  for undone in reverse @changes.split_off(change_count) {
    match undone {
      :added => {
        @stand(@seats.size - 1)
        @seats.truncate(@seats.size - 1)
      }
      :removed(seat) => @sit(seat)
    }
  }

  false
}

// Allows loans of every lot that its owner's uncovered installations have no use for.
pub fn Seating.open_lending(edit self) {
  if not @has_several_subsidiaries { return }

  @pool.open_lending()
  for need in @needs {
    if need.missing > 0 { @pool.reserve_for(need.group) }
  }
}

// Stops loans of what would make room for these installations, if they're uncovered.
pub fn Seating.reserve_for(edit self, needs: [Size]) {
  for need in needs {
    if not @is_covered(need) { @pool.reserve_for(@needs[need].group) }
  }
}

// Whether the installation's subsidiary is lending a license that would make room for it.
pub fn Seating.has_lent_license_for(self, need: Size) -> Bool {
  var cleared = Set<Size>()
  @pool.has_recall_chain(@needs[need].group, edit cleared)
}

// Settles which entitlements stand behind each seat.
pub fn Seating.into_grants(take self) -> List<Grant> {
  var seating = self, grants = List<Grant>()
  seating.pool.return_loans()

  // A group releases its loans first, so its latest seats are the ones that borrow.
  for number, seat in reverse seating.seats {
    if not seating.is_sitting(number) { continue }
    for Share { lot, licenses } in seating.pool.release(seat.group, seat.licenses) {
      installations = seating.positions_of(number)
      grants.push(Grant { entitlement: seating.entitlements[lot], licenses, installations })
    }
  }

  grants
}

fn Seating.is_sitting(self, seat: Size) -> Bool { @needs[@seats[seat].members[0]].seats.has(seat) }

fn Seating.positions_of(self, seat: Size) -> List<Size> {
  @seats[seat].members.map(member => @needs[member].position).sorted()
}

fn Seating.sit(edit self, seat: Size) {
  @seat_count += 1
  if @seats[seat].slot is some(slot) { @slots[slot].riders.push(seat) }
  for member in @seats[seat].members { @needs[member].seats.push(seat) }

  @add_missing(seat, -@seats[seat].licenses)
}

fn Seating.stand(edit self, seat: Size) {
  @seat_count -= 1
  if @seats[seat].slot is some(slot) { @slots[slot].riders.retain(other => other != seat) }
  for member in @seats[seat].members { @needs[member].seats.retain(other => other != seat) }

  @add_missing(seat, @seats[seat].licenses)
}

fn Seating.add_missing(edit self, seat: Size, licenses: Int) {
  for member in @seats[seat].members {
    @needs[member].missing += licenses
    @missing += licenses
    if not @needs[member].is_copy { @to_buy += licenses }
    if @needs[member].was_served { @still_served -= licenses }
  }
}
