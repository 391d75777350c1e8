// Numbers the holders, which are each product's devices and people, and finds what they hold.

import ./estate { Estate }
import ./rules { Grant }

// A household is a person with their workstations, or else one device. It has the number of that
// person or device. No license is shared between two households.
pub data Holder { household: Size, installations: List<Size> = [] }

// Licenses that a holder has. They're part of one of the estate's holdings, or else are new.
pub data Stake { entitlement: Size, holder: Size, licenses: Int, holding: Size? }

pub type Roster {
  pub readonly holders: List<Holder> = [],
  devices: List<Size> = [],  // For each installation.
  // What's left of the holdings after cuts. It leaves out the holders that have no installation.
  pub readonly stakes: List<Stake> = [],
}

pub fn Roster.new(estate: Estate, standing: [Int]) -> Roster {
  var roster = Roster {}, numbers = Map<(Str, Str, Bool, Str), Size>()
  for at, installation in estate.installations {
    subsidiary = installation.subsidiary[..]
    product = installation.product[..]
    var person: Size? = none
    if installation.user is some(user) and installation.cores is none {
      number = numbers.get_or_insert((subsidiary, product, true, user), numbers.size)
      roster.enter(number, household: number, installation: at)
      person = number
    }

    device = numbers.get_or_insert((subsidiary, product, false, installation.device), numbers.size)
    roster.enter(device, household: person else device, installation: at)
    roster.devices.push(device)
  }

  positions = estate.entitlement_positions()
  for at, holding in estate.holdings {
    if standing[at] == 0 { continue }
    entitlement = positions[holding.entitlement]
    bought = estate.entitlements[entitlement]
    is_person = bought.metric is :user
    holder =
      numbers.get((holding.subsidiary, bought.product, is_person, holding.holder)) else continue
    roster.stakes.push(Stake { entitlement, holder, licenses: standing[at], holding: at })
  }

  roster
}

pub fn Roster.household_of(self, installation: Size) -> Size {
  @holders[@devices[installation]].household
}

fn Roster.enter(edit self, holder: Size, household: Size, installation: Size) {
  if holder == @holders.size { @holders.push(Holder { household }) }
  @holders[holder].installations.push(installation)
}

// What's left of the stakes, without the licenses that have stayed in the grants.
pub fn list_lost(stakes: [Stake], grants: [Grant]) -> List<Stake> {
  var kept = Map<Size?, Int>()
  for grant in grants { kept.get_or_insert(grant.holding, 0) += grant.licenses }

  stakes.filter_map(stake => {
    licenses = stake.licenses - (kept.get(stake.holding) else 0)
    if licenses > 0 { Stake { ..stake, licenses } } else { none }
  })
}

pub fn Stake.is_locked(self, estate: Estate) -> Bool {
  Stake { entitlement, licenses, holding, holder: _ } = self
  rules.check_locked(estate, Grant { entitlement, licenses, installations: [], holding })
}
