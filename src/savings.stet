// Makes the savings that the search overlooks. It works with groups and seats, so it can end with a
// loan that spare licenses would replace between them, or miss a license that could be shared.
//
// Each step here leaves less to buy, or as much with fewer or cheaper loans. None uncovers
// anything. Locked licenses stay where they are, but more installations may join them.

part repeats

import ./roster { Site }
import ./rules { Grant }
import ./seating { Market }
import ./tallies { is_free_loan }

// There's no fast way to find which of a person's devices should share which licenses. This lets a
// plan try them all for a handful of devices, and keeps an account with thousands from stalling it.
const max_placements = 10_000

// A grant that could be made of spare licenses, or of a host's with more installations on them.
// Its `licenses` are as many as there are to be had.
type Draft { grant: Grant, host: Size? = none }

type Ledger {
  market: read Market,
  grants: List<Grant> = [],              // One that's been replaced stays here, with no licenses.
  loans: List<Size> = [],                // Those that are free loans.
  hosts: Map<Size, List<Size>> = Map(),  // The grants that each device or person might join.
  spare: Map<Size, Int>,
  missing: Map<Size, Int>,
}

// Improves one market's grants, whose loans have to be fair, until no saving is left.
pub fn make(market: Market, take grants: List<Grant>) -> List<Grant> {
  Market { estate, roster, .. } = market
  var ledger = Ledger.new(market, grants)
  waiting = ledger.list_waiting()
  cheapest_first = market.entitlements.sorted_by(at => estate.entitlements[at].price.units)
  owned = cheapest_first.group_by(at => roster.owners[at])
  var watch = Watch.new(ledger)
  loop {
    // Owners go first, so what's then spare is free to lend.
    for at in waiting {
      ledger.cover(at, owned.get(roster.sites[at].subsidiary) else [])
    }

    spares = cheapest_first.filter(at => ledger.spare[at] > 0)
    for at in waiting { ledger.cover(at, spares) }

    // What a returned loan frees is offered to the uncovered before it's used to lower a charge.
    if not ledger.return_loans(owned) and not ledger.lower_charges(cheapest_first) { break }

    watch.skip_ahead(edit ledger)
  }

  ledger.grants.retain(grant => grant.licenses > 0)
  take ledger.grants
}

fn Ledger.new(market: Market, take grants: List<Grant>) -> Ledger {
  from market

  var ledger = Ledger {
    market,
    spare: Map.of(market.entitlements, at => (at, market.stock(at))),
    missing: Map.of(market.installations, at => (at, market.wanted(at))),
  }

  // Savings are made only in households that borrow, lack something or have a server's cores in
  // several grants. Most do none of that, so their grants needn't be filed.
  var unsettled = Set<Size>()
  for grant in grants {
    ledger.count(grant, grant.licenses)
    site = market.roster.sites[grant.installations[0]]
    if grant.licenses < site.required or is_free_loan(market, grant) {
      unsettled.add(site.household)
    }
  }

  for at in ledger.list_waiting() { unsettled.add(market.roster.household_of(at)) }

  ledger.grants.reserve(grants.size)
  for grant in take grants {
    household = market.roster.household_of(grant.installations[0])
    if unsettled.has(household) { ledger.file(grant) } else { ledger.grants.push(grant) }
  }

  ledger
}

fn Ledger.list_waiting(self) -> List<Size> {
  @missing.filter_map((at, licenses) => if licenses > 0 { at } else { none })
}

// Gives an installation what it lacks, as far as it can share licenses or the sources have some.
fn Ledger.cover(edit self, at: Size, sources: [Size]) {
  while @missing[at] > 0 {
    drafts = @plan([at], sources) else return
    _ = @carry_out(drafts, @missing[at])
  }
}

// Gives back some of each loan that its borrower can do without, and returns whether there was one.
fn Ledger.return_loans(edit self, owned: Map<Size, List<Size>>) -> Bool {
  var has_returned = false
  for loan in copy @loans {
    if @grants[loan].licenses == 0 { continue }

    // The installation with the least choice goes first, or another might take its only license.
    borrower = @market.roster.sites[@grants[loan].installations[0]].subsidiary
    own = owned.get(borrower) else []
    members = @grants[loan].installations.sorted_by(member => {
      own.count(at => { @spare[at] > 0 and @market.roster.allows(at, member) })
    })

    drafts = @plan(members, own) else continue
    @take_back(loan, @carry_out(drafts, @grants[loan].licenses))
    has_returned = true
  }

  has_returned
}

// Moves each loan onto the cheapest spares that would do, and returns whether any moved.
fn Ledger.lower_charges(edit self, cheapest_first: [Size]) -> Bool {
  var loans = Map<Size, List<Size>>()
  for at in @loans {
    if @grants[at].licenses > 0 { loans.get_or_insert(@grants[at].entitlement, []).push(at) }
  }

  // The cheapest loans move first, so that what they leave is there for the dearer ones.
  var spares = List<Size>(), has_moved = false
  for lent in cheapest_first {
    for loan in loans.get(lent) else [] {
      for spare in spares {
        if @market.estate.entitlements[spare].price == @market.estate.entitlements[lent].price {
          break
        }

        if @move(loan, spare) { has_moved = true }
      }
    }

    if @spare[lent] > 0 { spares.push(lent) }
  }

  has_moved
}

// Moves as much of a grant as it can onto an entitlement's spares, and returns whether any moved.
fn Ledger.move(edit self, grant: Size, entitlement: Size) -> Bool {
  licenses = min(@grants[grant].licenses, @spare[entitlement])
  if licenses == 0 { return false }

  moved = Grant { ..@grants[grant], entitlement, licenses, holding: none }
  if not rules.check_rights(@market.estate, moved) { return false }

  @take_back(grant, licenses)
  @add(moved)
  true
}

// Finds one more license for each of the members, or returns none. When a member has no choice
// left, the one before it makes its next choice, and the plan begins again.
fn Ledger.plan(self, members: [Size], sources: [Size]) -> List<Draft>? {
  var choices = List.filled(members.size, 0)
  for _ in 0..max_placements.ceil_div(members.size) {
    var drafts = List<Draft>(), placed = 0
    while @place(members[placed], sources, choices[placed], edit drafts) {
      placed += 1
      if placed == members.size { return drafts }
    }

    if placed == 0 { return none }
    choices[placed] = 0
    choices[placed - 1] += 1
  }

  none
}

// Drafts a license for the member, after passing over its first few choices. Those that it can
// share come before spares. Returns whether there was one.
fn Ledger.place(
  self,
  member: Size,
  sources: [Size],
  passed_over: Int,
  edit drafts: List<Draft>,
) -> Bool {
  var to_pass = passed_over
  for edit draft in drafts {
    if can_join(@market, draft.grant, member) and has_counted_down(edit to_pass) {
      draft.grant.installations.push(member)
      return true
    }
  }

  var draft = @draft_on_host(member, drafts, edit to_pass)
    else @draft_on_spare(member, drafts, sources, edit to_pass)
    else return false
  draft.grant.installations.push(member)
  drafts.push(draft)
  true
}

fn has_counted_down(edit to_pass: Int) -> Bool {
  to_pass -= 1
  to_pass < 0
}

fn Ledger.draft_on_host(self, member: Size, drafts: [Draft], edit to_pass: Int) -> Draft? {
  for sharer in sharers_of(@market, member) {
    for host in @hosts.get(sharer) else [] {
      // A grant's installations are in order, and a server may have thousands of copies among them.
      members = @grants[host].installations
      if members.get(members.partition_point(at => at < member)) == member { continue }
      if @grants[host].licenses == 0 or not can_join(@market, @grants[host], member) { continue }

      if drafts.any(draft => draft.host == host) { continue }
      if has_counted_down(edit to_pass) { return Draft { grant: @grants[host], host } }
    }
  }

  none
}

fn Ledger.draft_on_spare(
  self,
  member: Size,
  drafts: [Draft],
  sources: [Size],
  edit to_pass: Int,
) -> Draft? {
  for entitlement in sources {
    if not @market.roster.allows(entitlement, member) { continue }

    // Only a plan for several devices needs an entitlement twice, and takes one license each time.
    drafted = drafts.count(draft => draft.host is none and draft.grant.entitlement == entitlement)
    licenses = @spare[entitlement] - drafted
    if licenses > 0 and has_counted_down(edit to_pass) {
      return Draft { grant: Grant { entitlement, licenses, installations: [] } }
    }
  }

  none
}

fn can_join(market: Market, grant: Grant, at: Size) -> Bool {
  market.roster.allows(grant.entitlement, at)
    and not grant.installations.has(at)
    and rules.check_rights(market.estate, Grant {
      ..grant,
      installations: grant.installations + [at],
    })
}

// The installation's device, and its person if it has one.
fn sharers_of(market: Market, at: Size) -> List<Size> {
  Site { device, household, .. } = market.roster.sites[at]
  if household == device { [device] } else { [device, household] }
}

// Grants as many of the wanted licenses as every draft has, and returns how many that is.
fn Ledger.carry_out(edit self, take drafts: List<Draft>, wanted: Int) -> Int {
  var licenses = wanted
  for draft in drafts { licenses = min(licenses, draft.grant.licenses) }

  for Draft { grant, host } in take drafts {
    if host is some(at) { @take_back(at, licenses) }
    @add(Grant { ..grant, licenses, installations: grant.installations.sorted() })
  }

  licenses
}

fn Ledger.add(edit self, take grant: Grant) {
  @count(grant, grant.licenses)
  @file(grant)
}

// Lists a grant with the loans and hosts, or joins it to one that differs only in its licenses.
fn Ledger.file(edit self, take grant: Grant) {
  first = @market.roster.sites[grant.installations[0]]
  for host in @hosts.get(first.device) else [] {
    edit known = @grants[host]
    is_alike = known.entitlement == grant.entitlement and known.holding == grant.holding
    if is_alike and known.installations == grant.installations {
      known.licenses += grant.licenses
      return
    }
  }

  devices = Set.of(grant.installations.map(at => @market.roster.sites[at].device))
  for device in devices { @hosts.get_or_insert(device, []).push(@grants.size) }

  // A person with thousands of devices would be slow to search if all of their grants were listed.
  entitlement = @market.estate.entitlements[grant.entitlement]
  takes_another_device =
    entitlement.metric is :user or (entitlement.second_device and devices.size == 1)
  if takes_another_device and first.household != first.device {
    @hosts.get_or_insert(first.household, []).push(@grants.size)
  }

  if is_free_loan(@market, grant) { @loans.push(@grants.size) }
  @grants.push(grant)
}

fn Ledger.take_back(edit self, grant: Size, licenses: Int) {
  @grants[grant].licenses -= licenses
  @count(@grants[grant], -licenses)
}

// Counts more of a grant's licenses as used. Locked ones were never among the spares.
fn Ledger.count(edit self, grant: Grant, licenses: Int) {
  if not @market.roster.is_locked(grant.holding) { @spare[grant.entitlement] -= licenses }
  for at in grant.installations { @missing[at] -= licenses }
}
