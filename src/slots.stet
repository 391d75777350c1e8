// A fixed license stays on its holder, but its second device may change. So a seat on one device
// can ride on such a license, in place of drawing one from the pool.

part of seating

// One person's fixed licenses of an entitlement with second-device rights, by their places in
// `fixed`, and the seats that ride on them.
type Slot { hosts: List<Size> = [], riders: List<Size> = [] }

// Takes the second devices off the fixed grants, and returns them with their grants' places.
fn split_off_seconds(market: Market, edit fixed: List<Grant>) -> Map<Size, List<Size>> {
  Market { estate, roster, .. } = market
  var seconds = Map<Size, List<Size>>()
  for place, edit grant in fixed {
    if not estate.entitlements[grant.entitlement].second_device { continue }
    holder = roster.holder_of(grant)
    seconds[place] = grant.installations.filter(at => roster.sites[at].device != holder)
    grant.installations.retain(at => roster.sites[at].device == holder)
  }

  seconds
}

// Makes the slots, and seats the second devices on them again.
fn Seating.add_slots(edit self, roster: Roster, seconds: Map<Size, List<Size>>) {
  var people = Map<Size, Map<Size, Size>>()
  for place, second in seconds {
    // A device with no user is a household by itself, and can't have a second.
    Site { household, device, .. } = roster.sites[@fixed[place].installations[0]]
    if household == device { continue }

    edit numbers = people.get_or_insert(household, Map())
    slot = numbers.get_or_insert(@fixed[place].entitlement, @slots.size)
    if slot == @slots.size { @slots.push(Slot {}) }
    @slots[slot].hosts.push(place)
    if not second.is_empty() { @ride(second.map(position => @need_at[position]), slot) }
  }

  for edit need in @needs {
    numbers = people.get(need.household) else continue
    for entitlement, slot in numbers {
      if roster.allows(entitlement, need.position) { need.slots.push(slot) }
    }
  }
}

fn Seating.ride(edit self, members: [Size], slot: Size) {
  group = @group_of(members)
  @push(Seat { members: copy members, group, licenses: 1, slot })
}

fn Seating.slots_for(self, members: [Size]) -> List<Size> {
  first = @needs[members[0]]
  first.slots.filter(slot => {
    members.all(member => @needs[member].device == first.device and @needs[member].slots.has(slot))
  })
}

fn Seating.find_open_slot(self, members: [Size]) -> Size? {
  @slots_for(members).first_where(slot => @slots[slot].riders.size < @slots[slot].hosts.size)
}

// Seats the members in place of a rider that can have another license, and returns whether it did.
fn Seating.replace_rider(edit self, members: [Size]) -> Bool {
  for slot in @slots_for(members) {
    for rider in copy @slots[slot].riders {
      moving = copy @seats[rider].members
      if @find_open_slot(moving) is none and not @has_room(@seats[rider].group) { continue }

      @remove(rider)
      @ride(members, slot)
      if @add(moving, 1) == 0 { panic("there was room for the rider") }
      return true
    }
  }

  false
}

// Returns the fixed grants with their second devices, which then want nothing from the pool.
fn Seating.take_fixed(edit self) -> List<Grant> {
  var fixed = replace(edit @fixed, [])
  for slot in @slots {
    for number, rider in slot.riders {
      edit host = fixed[slot.hosts[number]]
      host.installations = (host.installations + @positions_of(rider)).sorted()
      @seats[rider].licenses = 0
    }
  }

  fixed
}
