// Puts the licenses that holders have behind their installations, without moving any. The result
// doesn't depend on the order of the estate's lists, so a later run finds it again.

part seconds

import bitset { BitSet }
import ./pool { Lot, Pool }
import ./roster { Roster, Stake }
import ./rules { Grant }
import ./seating { Market }
import ./tallies { is_free_loan }

// Licenses of an earlier tier serve their holder before any of a later one. New ones that will be
// locked come in between, since the next run has to use them before the free ones.
type Tier = locked | locking | free

// What a stake is to do.
type Part {
  stake: Stake,
  tier: Tier,
  reach: List<Size>,  // The holder's installations that it has rights to.
  licenses: Int = 0,  // How many are needed.
  // For each of those that has a second device, the installations there and one on the holder.
  pairs: List<List<Size>> = [],
}

// Returns grants for just the licenses that their holders need.
pub fn settle(market: Market, stakes: [Stake]) -> List<Grant> {
  roster = market.roster
  obtainable = Obtainable.new(market, stakes)
  var grants = List<Grant>()
  for household, own in stakes.group_by(stake => roster.holders[stake.holder].household) {
    var parts = own.map(stake => part_for(market, stake))
    parts.sort_by(part => rank(market, part))
    pair_up(market, obtainable, roster.holders[household].installations, edit parts)
    choose_needed(roster, edit parts)
    grants.append(hand_out(roster, parts))
  }

  grants
}

fn part_for(market: Market, stake: Stake) -> Part {
  installed = market.roster.holders[stake.holder].installations
  reach = installed.filter(at => market.roster.allows(stake.entitlement, at))
  Part { stake, tier: tier_of(market, stake), reach }
}

fn tier_of(market: Market, stake: Stake) -> Tier {
  if market.roster.is_locked(stake.holding) { return :locked }
  has_lock = market.estate.entitlements[stake.entitlement].lock_days > 0
  if stake.holding is none and has_lock { :locking } else { :free }
}

// Lower is used first. That leaves idle the locked licenses that come free soonest, and gives up
// free loans before a subsidiary's own licenses.
fn rank(market: Market, part: Part) -> (Int, Int, Bool, Int, Int, Str, Str) {
  Market { estate, roster, .. } = market
  entitlement = estate.entitlements[part.stake.entitlement]
  installed = estate.installations[roster.holders[part.stake.holder].installations[0]]
  date = part.stake.holding.map(at => estate.holdings[at].since) else estate.date
  since = Int((date else panic("only an estate with a date has stakes")).day_number())
  free_on = if part.tier is :free { 0 } else { since + entitlement.lock_days }
  is_loan = entitlement.owner != installed.subsidiary
  (
    Int(part.tier),
    -free_on,
    is_loan,
    entitlement.price.units,
    since,
    entitlement.id,
    installed.device,
  )
}

// Sets each part's licenses, so that they cover all that they can, and none could be left out.
fn choose_needed(roster: Roster, edit parts: List<Part>) {
  var lacking = Map<Size, Int>()  // This is below zero where there's a surplus.
  for part in parts {
    for at in part.reach { lacking[at] = roster.sites[at].required }
  }

  for tier in Tier.all {
    for edit part in parts {
      if part.tier != tier { continue }
      most = part.reach.map(at => lacking[at]).max() else continue
      part.licenses = most.clamp(part.pairs.size, part.stake.licenses)
      for at in part.reach { lacking[at] -= part.licenses }
    }

    // A later part with wider rights may have made an earlier one needless.
    for number in reverse 0..parts.size {
      edit part = parts[number]
      if part.tier != tier { continue }
      most = part.reach.map(at => lacking[at]).max() else continue
      surplus = (-most).clamp(0, part.licenses - part.pairs.size)
      part.licenses -= surplus
      for at in part.reach { lacking[at] += surplus }
    }
  }
}

// Each part in turn serves what the installations in its reach still lack.
fn hand_out(roster: Roster, parts: [Part]) -> List<Grant> {
  var grants = List<Grant>(), lacking = Map<Size, Int>()
  for part in parts {
    for at in part.reach { lacking[at] = roster.sites[at].required }
  }

  for part in parts {
    for pair in part.pairs {
      for at in pair { lacking[at] = 0 }
    }
  }

  for part in parts {
    Stake { entitlement, holding, .. } = part.stake
    var left = part.licenses, pairs = copy part.pairs
    while left > 0 {
      short = part.reach.filter(at => lacking[at] > 0)
      licenses = min(left, short.map(at => lacking[at]).min() else 1)
      for at in short { lacking[at] -= licenses }

      left -= licenses
      installations = (short + (pairs.pop() else [])).sorted()
      grants.push(Grant { entitlement, licenses, installations, holding })
    }
  }

  grants
}
