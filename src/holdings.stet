// Who holds which licenses after a run, what has changed, and what's idle.

import time { Date }
import ./estate { Estate, Holding, Licenses, Name }
import ./rules { Grant }

// How many more licenses of an entitlement a holder has than it had, or fewer if negative.
pub data Change { entitlement: Text, subsidiary: Text, holder: Text, licenses: Int }

// Locked licenses that stand behind no installation.
pub data Idle {
  entitlement: Text,
  subsidiary: Text,
  holder: Text,
  licenses: Int,
  free_on: Date?,  // This is none only if it would be after the year 9999.
}

// What tells one holding from another: its entitlement, subsidiary, holder and date.
type Key = (Text, Text, Text, Date)

pub spec fn key_of(holding: Holding) -> Key {
  (holding.entitlement, holding.subsidiary, holding.holder, holding.since)
}

pub spec fn licenses_under(holdings: [Holding], key: Key) -> Int {
  holdings.sum(holding => if key_of(holding) == key { holding.licenses } else { 0 })
}

// The licenses that have stayed in the estate's holdings with this key.
pub spec fn licenses_stayed(estate: Estate, grants: [Grant], key: Key) -> Int {
  grants.sum(grant => {
    has_key = grant.holding is some(at)
      and estate.holdings.get(at) is some(holding)
      and key_of(holding) == key
    if has_key { grant.licenses } else { 0 }
  })
}

// Whether the list has the licenses that stayed, under their own dates, and any others under
// `date`.
pub spec fn are_holdings_of(
  estate: Estate,
  date: Date,
  grants: [Grant],
  listed: [Holding],
) -> Bool {
  every key: Key {
    licenses_under(listed, key) >= licenses_stayed(estate, grants, key)
      and if key.3 != date {
        licenses_under(listed, key) == licenses_stayed(estate, grants, key)
      }
  }
}

// The next run's holdings, by entitlement, subsidiary, holder and date.
pub fn list(estate: Estate, date: Date, grants: [Grant]) -> List<Holding> {
  claim are_holdings_of(estate, date, grants, result)

  var lines = List<Holding>()
  for done, grant in grants {
    invariant are_holdings_of(estate, date, grants[..done], lines)

    lines.push(holding_of(estate, date, grant))
  }

  add_up(lines)
}

fn holding_of(estate: Estate, date: Date, grant: Grant) -> Holding {
  licenses = Licenses(grant.licenses)
  if grant.holding is some(at) { return Holding { ..estate.holdings[at], licenses } }

  entitlement = estate.entitlements[grant.entitlement]
  first = estate.installations[first_by_device(estate, grant.installations)]
  holder: Name = if entitlement.metric is :user {
    first.user else panic("a user license covers a person")
  } else {
    first.device
  }

  Holding {
    entitlement: entitlement.id,
    subsidiary: first.subsidiary,
    holder,
    licenses,
    since: date,
  }
}

// A license that's newly put on two devices is held by the first by name.
pub fn first_by_device(estate: Estate, members: [Size]) -> Size {
  members.min_by(at => estate.installations[at].device[..]) else panic("a new grant isn't idle")
}

// Sorts the holdings, and joins those that differ only in their number of licenses.
fn add_up(holdings: [Holding]) -> List<Holding> {
  claim every key: Key { licenses_under(result, key) == licenses_under(holdings, key) }

  var totals = Map<Key, Holding>()
  for done, holding in holdings {
    invariant every key, total in totals { key == key_of(total) }
    invariant every key: Key {
      licenses_under(totals.values(), key) == licenses_under(holdings[..done], key)
    }

    key = (holding.entitlement, holding.subsidiary, holding.holder, holding.since)
    if edit totals.get(key) is some(total) {
      total.licenses += holding.licenses
    } else {
      totals[key] = holding
    }
  }

  totals.values().sorted_by(total => {
    (total.entitlement[..], total.subsidiary[..], total.holder[..], total.since.day_number())
  })
}

pub fn list_changes(before: [Holding], after: [Holding]) -> List<Change> {
  var differences = Map<(Str, Str, Str), Int>()
  for Holding { entitlement, subsidiary, holder, licenses, since: _ } in before {
    differences.get_or_insert((entitlement, subsidiary, holder), 0) -= licenses
  }

  for Holding { entitlement, subsidiary, holder, licenses, since: _ } in after {
    differences.get_or_insert((entitlement, subsidiary, holder), 0) += licenses
  }

  var changes = List<Change>()
  for (entitlement, subsidiary, holder), licenses in differences {
    if licenses != 0 {
      changes.push(Change { entitlement, subsidiary, holder, licenses })
    }
  }

  changes.sorted_by(change => (change.entitlement[..], change.subsidiary[..], change.holder[..]))
}

pub fn list_idle(estate: Estate, date: Date, grants: [Grant]) -> List<Idle> {
  positions = estate.entitlement_positions()
  list(estate, date, grants.filter(grant => grant.installations.is_empty())).map(holding => {
    Holding { entitlement, subsidiary, holder, licenses, since } = holding
    free_on = since.plus_days(estate.entitlements[positions[entitlement]].lock_days)
    Idle { entitlement, subsidiary, holder, licenses, free_on }
  })
}
