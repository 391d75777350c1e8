// Numbers the holders, which are each product's devices and people, and finds what they hold.

import ./estate { Estate }
import ./holdings
import ./rules { Grant }

// A household is a person with their workstations, or else one device. It has the number of that
// person or device. No license is shared between two households.
pub data Holder { household: Size, installations: List<Size> = [] }

// Licenses that a holder has. They're part of one of the estate's holdings, or else are new.
pub data Stake { entitlement: Size, holder: Size, licenses: Int, holding: Size? }

pub type Roster {
  pub readonly holders: List<Holder> = [],
  pub readonly devices: List<Size> = [],  // For each installation.
  of_holdings: Map<Size, Size> = Map(),
  // What's left of the holdings after cuts. It leaves out the holders that have no installation.
  pub readonly stakes: List<Stake> = [],
}

pub fn Roster.new(estate: Estate, standing: [Int]) -> Roster {
  var roster = Roster {}, numbers = Map<(Str, Str, Bool, Str), Size>()
  for at, installation in estate.installations {
    subsidiary = installation.subsidiary[..]
    product = installation.product[..]
    var person: Size? = none
    if installation.user is some(user) and installation.cores is none {
      number = numbers.get_or_insert((subsidiary, product, true, user), numbers.size)
      roster.enter(number, household: number, installation: at)
      person = number
    }

    device = numbers.get_or_insert((subsidiary, product, false, installation.device), numbers.size)
    roster.enter(device, household: person else device, installation: at)
    roster.devices.push(device)
  }

  positions = estate.entitlement_positions()
  for at, holding in estate.holdings {
    if standing[at] == 0 { continue }
    entitlement = positions[holding.entitlement]
    bought = estate.entitlements[entitlement]
    is_person = bought.metric is :user
    holder =
      numbers.get((holding.subsidiary, bought.product, is_person, holding.holder)) else continue
    roster.of_holdings[at] = holder
    roster.stakes.push(Stake { entitlement, holder, licenses: standing[at], holding: at })
  }

  roster
}

pub fn Roster.household_of(self, installation: Size) -> Size {
  @holders[@devices[installation]].household
}

pub fn Roster.stake_in(self, estate: Estate, grant: Grant) -> Stake {
  Grant { entitlement, licenses, holding, installations: _ } = grant
  Stake { entitlement, holder: @holder_of(estate, grant), licenses, holding }
}

// The stake's licenses, as if they stood behind its holder's first installation.
pub fn Roster.grant_of(self, stake: Stake) -> Grant {
  Stake { entitlement, holder, licenses, holding } = stake
  Grant { entitlement, licenses, installations: [@holders[holder].installations[0]], holding }
}

// What the holders would have after these grants, none of which is idle.
pub fn Roster.stakes_in(self, estate: Estate, grants: [Grant]) -> List<Stake> {
  var totals = Map<Stake, Int>()
  for grant in grants {
    totals.get_or_insert(Stake { ..@stake_in(estate, grant), licenses: 0 }, 0) += grant.licenses
  }

  totals.map((stake, licenses) => Stake { ..stake, licenses })
}

fn Roster.holder_of(self, estate: Estate, grant: Grant) -> Size {
  if grant.holding is some(at) { return @of_holdings[at] }
  first = holdings.first_by_device(estate, grant.installations)
  is_person = estate.entitlements[grant.entitlement].metric is :user
  if is_person { @household_of(first) } else { @devices[first] }
}

fn Roster.enter(edit self, holder: Size, household: Size, installation: Size) {
  if holder == @holders.size { @holders.push(Holder { household }) }
  @holders[holder].installations.push(installation)
}

// What's left of the stakes, without the licenses that have stayed in the grants.
pub fn list_lost(stakes: [Stake], grants: [Grant]) -> List<Stake> {
  var kept = Map<Size?, Int>()
  for grant in grants { kept.get_or_insert(grant.holding, 0) += grant.licenses }

  stakes.filter_map(stake => {
    licenses = stake.licenses - (kept.get(stake.holding) else 0)
    if licenses > 0 { Stake { ..stake, licenses } } else { none }
  })
}

pub fn Stake.is_locked(self, estate: Estate) -> Bool {
  Stake { entitlement, licenses, holding, holder: _ } = self
  rules.check_locked(estate, Grant { entitlement, licenses, installations: [], holding })
}
