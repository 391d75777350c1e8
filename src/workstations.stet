// Covers one product's workstations with user and device licenses.
//
// The pool finds the most seats that can be filled. What's decided here is which installations
// share a seat, and no fast method does that perfectly. So the seats that save most go first, and
// trades then improve on that.

part trades

import bitset { BitSet }
import ./rules { Grant }
import ./seating { Cost, Market, Reach, Seat, Seating }

// Each recalled license makes its household look at all of its installations again. So an account
// with thousands does that for this many at a time.
const max_recall_batch = 32

// The installations of one person, or of one device that has no user, as in roster.stet. No license
// is shared between two households.
type Household = List<Size>

// A seat that could be added, in place of any seats that it makes needless.
type Offer { members: List<Size>, replaces: List<Size>, gain: Int }

// All that decides whether an offer can be taken: its gain, the group that it would draw on, those
// that its replaced seats would release to, and its members' slots.
type OfferShape { gain: Int, group: Size, released: List<Size>, slots: List<Size> }

// A possible seat that's waiting for its turn, with its gain when that was last worked out.
type Queued { gain: Int, order: Size, bundle: List<Size> }

// Covers one subsidiary's workstations with its own licenses.
pub fn cover_alone(market: Market) -> List<Grant> {
  var seating = Seating.new(market)
  households = find_households(seating)
  while fill(edit seating, households) or trade(edit seating, households, promised: BitSet.new()) {}

  seating.into_grants()
}

// Covers more by lending. Whatever the subsidiaries' own grants cover stays covered.
pub fn cover_with_loans(market: Market, own_grants: [Grant]) -> List<Grant> {
  var seating = Seating.resume(market, own_grants)
  covered = seating.needs.filter(need => need.missing == 0).map(need => need.position)
  lend(edit seating, Set.of(covered))
  seating.into_grants()
}

// Covers more by lending and moving licenses. No trade uncovers the installations at `positions`.
pub fn lend(edit seating: Seating, positions: Set<Size>) {
  var promised = BitSet.new()
  for at, need in seating.needs {
    if positions.has(need.position) { promised.add(at) }
  }

  // Covering an installation may free its subsidiary's other licenses to be lent.
  households = find_households(seating)
  loop {
    seating.open_lending()
    if not fill(edit seating, households) and not trade(edit seating, households, promised) {
      break
    }
  }
}

// Takes back the loans that their owners need, and covers the owners' workstations with them.
pub fn recall_outright(edit seating: Seating) {
  households = group_households(seating)
  order = List.filled_by(seating.needs.size, need => Size(need))
  seating.recall_outright(order, (edit now, need) => {
    household = households[now.needs[need].household]
    first = household.partition_point(other => other < need) / max_recall_batch * max_recall_batch
    _ = fill(edit now, [copy household[first..].first_items(max_recall_batch)])
  })
}

fn group_households(seating: Seating) -> Map<Size, Household> {
  var households = Map<Size, Household>()
  for at, need in seating.needs { households.get_or_insert(need.household, []).push(at) }

  households
}

// Those that lost a loan come first.
fn find_households(seating: Seating) -> List<Household> {
  var first = List<Household>(), others = List<Household>()
  for (_, household) in take group_households(seating).into_list() {
    has_lost_loan = household.any(need => seating.needs[need].has_lost_loan)
    if has_lost_loan { first.push(household) } else { others.push(household) }
  }

  first.append(others)
  first
}

// Adds every seat that helps and that there's room for, and returns whether there was one.
fn fill(edit seating: Seating, households: [Household]) -> Bool {
  var queue = Heap<Queued>()
  for household in households {
    if is_settled(seating, household) { continue }
    for bundle in take list_bundles(seating, household) {
      offer = make_offer(seating, bundle)
      if not helps(seating, offer) { continue }
      queue.push(Queued { gain: offer.gain, order: queue.size, bundle }, goes_first)
    }
  }

  var refused = Set<OfferShape>(), has_improved = false
  while queue.pop(goes_first) is some(next) {
    offer = make_offer(seating, next.bundle)
    if not helps(seating, offer) { continue }
    if offer.gain < next.gain {
      queue.push(Queued { ..next, gain: offer.gain }, goes_first)
      continue
    }

    // Many households are alike, and a search that failed for one would fail for the next.
    shape = OfferShape {
      gain: offer.gain,
      group: seating.group_of(offer.members),
      released: offer.replaces.map(seat => seating.seats[seat].group),
      slots: offer.members.flat_map(need => copy seating.needs[need].slots),
    }

    if refused.has(shape) { continue }
    if take_offer(edit seating, offer) { has_improved = true } else { refused.add(shape) }
  }

  has_improved
}

fn goes_first(a: Queued, b: Queued) -> Bool { (-a.gain, a.order) < (-b.gain, b.order) }

// Whether no new seat could help. That's so if one seat covers the whole household. When carrying
// on, it's enough that all of it is covered.
fn is_settled(seating: Seating, household: Household) -> Bool {
  if seating.is_carrying_on { return household.all(need => seating.is_covered(need)) }
  seat = seat_of(seating, household[0]) else return false
  seating.seats[seat].members.size == household.size
}

fn seat_of(seating: Seating, need: Size) -> Size? { seating.needs[need].seats.first() }

// The sets of a household's installations that one license could cover.
fn list_bundles(seating: Seating, household: Household) -> List<List<Size>> {
  if household.size == 1 { return [household] }

  var bundles = Set<List<Size>>()
  for Reach { span, members } in seating.reaches(household) {
    if span is :any_devices {
      bundles.add(members)
      continue
    }

    devices = members.group_by(member => seating.needs[member].device).values()
    bundles.extend(devices)
    if span is :two_devices { bundles.extend(list_pairs(seating, devices)) }
  }

  bundles.keys()
}

// Pairs each device with the next one round a ring. For up to three devices that gives every pair,
// and it stays quick for an account that's the user of thousands.
fn list_pairs(seating: Seating, devices: [List<Size>]) -> List<List<Size>> {
  var ring = devices.filter(device => make_offer(seating, device).members.size > 0)
  if ring.size < 2 { return [] }

  ring.sort_by(device => device.all(need => seating.is_covered(need)))
  List.filled_by(ring.size, at => (ring[at] + ring[(at + 1) % ring.size]).sorted())
}

// Whether the seat would cover more or save a license. Saving one is no reason to move held ones.
fn helps(seating: Seating, offer: Offer) -> Bool {
  offer.gain > 0 or (offer.replaces.size > 1 and not seating.is_carrying_on)
}

// A seat that's wholly inside the bundle is replaced. One that's partly inside keeps its members.
fn make_offer(seating: Seating, bundle: [Size]) -> Offer {
  var offer = Offer { members: [], replaces: [], gain: 0 }, inside = Map<Size, List<Size>>()
  for need in bundle {
    if seat_of(seating, need) is some(seat) {
      inside.get_or_insert(seat, []).push(need)
    } else {
      offer.members.push(need)
      offer.gain += seating.worth(need)
    }
  }

  for seat, members in inside {
    if members.size < seating.seats[seat].members.size { continue }
    offer.members.extend(members)
    offer.replaces.push(seat)
  }

  offer
}

fn take_offer(edit seating: Seating, offer: Offer) -> Bool {
  before = seating.cost()
  seating.attempt((edit trial) => {
    for seat in offer.replaces { trial.remove(seat) }
    trial.add(offer.members, 1) == 1 and trial.cost() < before
  })
}
