// Numbers the holders, which are each product's devices and people, and finds what they hold.
//
// The search goes by these numbers wherever it can. A large estate's records and names are spread
// over so much memory that reading them again in each step would take most of its time.

import bitset { BitSet }
import ./estate { Estate, Installation }
import ./holdings
import ./rules { Grant }

// A household is a person with their workstations, or else one device. It has the number of that
// person or device. No license is shared between two households.
pub data Holder { household: Size, installations: List<Size> = [] }

// Licenses that a holder has. They're part of one of the estate's holdings, or else are new.
pub data Stake { entitlement: Size, holder: Size, licenses: Int, holding: Size? }

// An installation. Those of one kind have the same product, version and territory, and agree on
// having a user or cores, so the same entitlements have rights to them.
pub data Site { subsidiary: Size, household: Size, device: Size, kind: Size, required: Int }

pub type Roster {
  estate: read Estate,
  pub readonly holders: List<Holder> = [],
  pub readonly sites: List<Site> = [],   // For each installation.
  pub readonly owners: List<Size> = [],  // For each entitlement, its subsidiary.
  examples: List<Size> = [],             // For each kind, its first installation.
  // What's left of the holdings after cuts. It leaves out the holders that have no installation.
  pub readonly stakes: List<Stake> = [],
  of_holdings: List<Size?> = [],  // The holder of each holding that has a stake.
  locked: BitSet = BitSet.new(),  // Those of them that are locked.
}

// Each holder's number, by its subsidiary, its product, whether it's a person, and its name.
type Numbers = Map<(Str, Str, Bool, Str), Size>

// `standing` says how many licenses each holding has left after any cut.
pub fn Roster.new(estate: Estate, standing: [Int]) -> Roster {
  from estate

  var roster = Roster { estate }, numbers = Numbers(), subsidiaries = Map<Str, Size>()
  var kinds = Map<(Str, Str, Str, Bool, Bool), Size>()
  for entitlement in estate.entitlements {
    roster.owners.push(subsidiaries.get_or_insert(entitlement.owner, subsidiaries.size))
  }

  for at, installation in estate.installations {
    Installation { subsidiary, product, version, territory, user, cores, .. } = installation
    var person: Size? = none
    if user is some(name) and cores is none {
      number = numbers.get_or_insert((subsidiary, product, true, name), numbers.size)
      roster.enter(number, household: number, installation: at)
      person = number
    }

    device = numbers.get_or_insert((subsidiary, product, false, installation.device), numbers.size)
    roster.enter(device, household: person else device, installation: at)

    kind =
      kinds.get_or_insert((product, version, territory, user is none, cores is none), kinds.size)
    if kind == roster.examples.size { roster.examples.push(at) }
    roster.sites.push(Site {
      subsidiary: subsidiaries.get_or_insert(subsidiary, subsidiaries.size),
      household: person else device,
      device,
      kind,
      required: installation.required(),
    })
  }

  roster.add_stakes(standing, numbers)
  roster
}

fn Roster.enter(edit self, holder: Size, household: Size, installation: Size) {
  if holder == @holders.size { @holders.push(Holder { household }) }
  @holders[holder].installations.push(installation)
}

fn Roster.add_stakes(edit self, standing: [Int], numbers: Numbers) {
  positions = @estate.entitlement_positions()
  @of_holdings = List.filled(standing.size, none)
  for at, licenses in standing {
    if licenses == 0 { continue }
    holding = @estate.holdings[at]
    entitlement = positions[holding.entitlement]
    bought = @estate.entitlements[entitlement]
    is_person = bought.metric is :user
    holder =
      numbers.get((holding.subsidiary, bought.product, is_person, holding.holder)) else continue
    @of_holdings[at] = holder
    @stakes.push(Stake { entitlement, holder, licenses, holding: at })

    idle = Grant { entitlement, licenses, installations: [], holding: at }
    if rules.check_locked(@estate, idle) { @locked.add(at) }
  }
}

// Whether the licenses that have stayed in a stake's holding are locked. New ones never are.
pub fn Roster.is_locked(self, holding: Size?) -> Bool { holding is some(at) and @locked.has(at) }

pub fn Roster.allows(self, entitlement: Size, installation: Size) -> Bool {
  example = @examples[@sites[installation].kind]
  rules.allows(@estate.entitlements[entitlement], @estate.installations[example])
}

pub fn Roster.household_of(self, installation: Size) -> Size { @sites[installation].household }

pub fn Roster.holder_of(self, grant: Grant) -> Size {
  if grant.holding is some(at) {
    return @of_holdings[at] else panic("only a stake is granted")
  }

  if @estate.entitlements[grant.entitlement].metric is :user {
    return @household_of(grant.installations[0])
  }

  @sites[holdings.first_by_device(@estate, grant.installations)].device
}

pub fn Roster.stake_in(self, grant: Grant) -> Stake {
  Grant { entitlement, licenses, holding, installations: _ } = grant
  Stake { entitlement, holder: @holder_of(grant), licenses, holding }
}

// The stake's licenses, as if they stood behind its holder's first installation.
pub fn Roster.grant_of(self, stake: Stake) -> Grant {
  Stake { entitlement, holder, licenses, holding } = stake
  Grant { entitlement, licenses, installations: [@holders[holder].installations[0]], holding }
}

// What the holders would have after these grants, none of which is idle.
pub fn Roster.stakes_in(self, grants: [Grant]) -> List<Stake> {
  var totals = Map<Stake, Int>()
  for grant in grants {
    totals.get_or_insert(Stake { ..@stake_in(grant), licenses: 0 }, 0) += grant.licenses
  }

  totals.map((stake, licenses) => Stake { ..stake, licenses })
}

// What's left of the stakes, without the licenses that have stayed in the grants.
pub fn list_lost(stakes: [Stake], grants: [Grant]) -> List<Stake> {
  var kept = Map<Size?, Int>()
  for grant in grants { kept.get_or_insert(grant.holding, 0) += grant.licenses }

  stakes.filter_map(stake => {
    licenses = stake.licenses - (kept.get(stake.holding) else 0)
    if licenses > 0 { Stake { ..stake, licenses } } else { none }
  })
}
