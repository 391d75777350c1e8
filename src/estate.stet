// What a company has bought and what it has installed.

import json { Json }
import time { Date }

pub type Name = Text where not it.is_empty(), "can't be empty"
pub type Count = Int where it >= 0, "can't be negative"
pub type Cores = Int where it >= 1, "must be at least 1"
pub type Licenses = Int where it >= 1, "must be at least 1"
pub type LockDays = Int where 0 <= it <= 3650, "must be from 0 to 3,650"
pub type Money = Decimal(2)
pub type Price = Money where it >= 0, "can't be negative"

// What one license covers: a person, a device or one core of a server.
pub type Metric = user | device | core

pub type Territories = worldwide | only(List<Name>)

// Licenses that were bought together, and so have the same rights.
pub data Entitlement {
  id: Name,
  owner: Name,  // The subsidiary that bought them.
  product: Name,
  version: Name,
  downgrades: List<Name> = [],  // The older versions that they also cover.
  territories: Territories,
  metric: Metric,
  second_device: Bool = false,  // Whether each also covers another device of the same person.
  count: Count,
  price: Price,             // What another subsidiary is charged for borrowing one.
  lock_days: LockDays = 0,  // How long one has to stay with a holder.
} where not second_device or metric is :device, "only a device license has second-device rights"

pub data Installation {
  id: Name,
  subsidiary: Name,
  product: Name,
  version: Name,
  territory: Name,
  device: Name,
  user: Name? = none,    // The device's primary user. A shared device has none.
  cores: Cores? = none,  // The core licenses that a server requires. A workstation has none.
}

// Licenses that were assigned in an earlier run.
pub data Holding {
  entitlement: Name,
  subsidiary: Name,
  holder: Name,  // The person for a user license, and otherwise the device.
  licenses: Licenses,
  since: Date,
}

pub data Estate {
  entitlements: List<Entitlement>,
  installations: List<Installation>,
  date: Date? = none,
  holdings: List<Holding> = [],
}

pub Estate is Json

// Why an estate is refused.
pub type Problem =
  | repeated_entitlement(id: Text)
  | repeated_installation(id: Text)
  | conflicting_device(first: Text, second: Text)
  | too_many_cores
  | holdings_without_date
  | held_after_date(entitlement: Text, holder: Text)
  | too_many_held(entitlement: Text)
  | charge_too_large(entitlement: Text)

pub Problem is Shown {
  fn text(self) -> Text {
    match self {
      :repeated_entitlement(id) => "two entitlements have the id {id}"
      :repeated_installation(id) => "two installations have the id {id}"
      :conflicting_device(first, second) =>
        "installations {first} and {second} disagree on their device's territory, user or cores"
      :too_many_cores => "the servers have too many cores to add up"
      :holdings_without_date => "an estate with holdings needs a date"
      :held_after_date(id, holder) => "{holder} holds {id} since a day after the estate's date"
      :too_many_held(id) => "the holdings of entitlement {id} have too many licenses to add up"
      :charge_too_large(id) => "the charge for entitlement {id} is too large to add up"
    }
  }
}

// How many licenses have to stand behind this installation for it to be covered.
pub fn Installation.required(self) -> Cores { @cores else 1 }

// Where each entitlement is in the list, by its id.
pub fn Estate.entitlement_positions(self) -> Map<Text, Size> {
  claim every id, at in result { at < @entitlements.size and @entitlements[at].id == id }
  claim every entitlement in @entitlements { result.has(entitlement.id) }

  var positions = Map<Text, Size>()
  for at, entitlement in @entitlements { positions[entitlement.id] = at }

  positions
}

pub spec fn Estate.has_distinct_entitlements(self) -> Bool {
  every at, entitlement in @entitlements {
    every earlier in 0..at { @entitlements[earlier].id != entitlement.id }
  }
}

// Whether no id is repeated, one product's records agree about each device, the cores add up, and
// the holdings make sense.
pub spec fn Estate.is_consistent(self) -> Bool {
  @has_distinct_entitlements()
    and (every at in 0..@installations.size {
      every earlier in 0..at { are_compatible(@installations[earlier], @installations[at]) }
    })
    and @installations.sum(installation => installation.cores else 1) <= Int.max_value()
    and @has_sound_holdings()
}

// Whether each holding began by the estate's date, and each entitlement's holdings add up.
pub spec fn Estate.has_sound_holdings(self) -> Bool {
  every holding in @holdings {
    @date is some(date)
      and holding.since.day_number() <= date.day_number()
      and licenses_held(@holdings, holding.entitlement) <= Int.max_value()
  }
}

pub spec fn licenses_held(holdings: [Holding], id: Str) -> Int {
  holdings.sum(holding => if holding.entitlement == id { holding.licenses } else { 0 })
}

pub spec fn are_compatible(a: Installation, b: Installation) -> Bool {
  a.id != b.id
    and if a.product == b.product and a.subsidiary == b.subsidiary and a.device == b.device {
      a.territory == b.territory and a.user == b.user and a.cores == b.cores
    }
}

// Refuses an estate whose records contradict each other.
pub fn Estate.validate(self) fails Problem {
  claim succeeds == @is_consistent()

  var entitlement_ids = Set<Str>()
  for entitlement in @entitlements {
    if not entitlement_ids.add(entitlement.id) { fail Problem.repeated_entitlement(entitlement.id) }
  }

  var installation_ids = Set<Str>(), first_on_device = Map<(Str, Str, Str), Int>(), total = 0
  for at, installation in @installations {
    invariant every seen in @installations[..at] {
      installation_ids.has(seen.id)
        and first_on_device.get((seen.product, seen.subsidiary, seen.device)) is some(place)
        and @installations.get(place) is some(first)
        and agree_on_device(first, seen)
    }

    invariant every (product, subsidiary, device), place in first_on_device {
      0 <= place < at
        and @installations[place].product == product
        and @installations[place].subsidiary == subsidiary
        and @installations[place].device == device
    }

    invariant every taken in installation_ids {
      any seen in @installations[..at] { seen.id == taken }
    }

    id = installation.id
    if not installation_ids.add(id) { fail Problem.repeated_installation(id) }

    // Vendors count cores in different ways, so only one product's records have to agree.
    device = (installation.product[..], installation.subsidiary[..], installation.device[..])
    first = @installations[first_on_device.get_or_insert(device, at)]
    if not agree_on_device(first, installation) { fail Problem.conflicting_device(first.id, id) }

    // Every later sum of licenses is at most this one.
    total = total.checked_add(installation.required()) else fail Problem.too_many_cores
  }

  @validate_holdings()
}

fn Estate.validate_holdings(self) fails Problem {
  claim succeeds == @has_sound_holdings()

  var totals = Map<Str, Int>()
  for at, holding in @holdings {
    invariant every id: Text {
      (totals.get(id) else 0) == licenses_held(@holdings[..at], id)
    }

    Holding { entitlement, holder, licenses, since, .. } = holding
    date = @date else fail Problem.holdings_without_date
    if since.day_number() > date.day_number() { fail Problem.held_after_date(entitlement, holder) }

    edit total = totals.get_or_insert(entitlement, 0)
    total = total.checked_add(licenses) else fail Problem.too_many_held(entitlement)
  }
}

fn agree_on_device(a: Installation, b: Installation) -> Bool {
  a.territory == b.territory and a.user == b.user and a.cores == b.cores
}
