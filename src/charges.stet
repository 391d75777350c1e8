// What subsidiaries owe each other for borrowed licenses.

import ./estate { Estate, Money, Problem }
import ./rules { Grant }

// What one subsidiary owes for its loans from one entitlement.
pub data Charge { borrower: Text, lender: Text, entitlement: Text, licenses: Int, amount: Money }

// The subsidiary whose installations a grant stands behind, or that holds it idle.
pub spec fn borrower_of(estate: Estate, grant: Grant) -> Text? {
  if grant.installations.first() is some(first) {
    return (try estate.installations.get(first)).subsidiary
  }

  (try estate.holdings.get(try grant.holding)).subsidiary
}

// The cents that a grant makes one subsidiary owe another.
pub spec fn cents_owed(estate: Estate, grant: Grant, borrower: Str, lender: Str) -> Int {
  entitlement = estate.entitlements.get(grant.entitlement) else return 0
  is_between = borrower_of(estate, grant) == borrower and entitlement.owner == lender
  if is_between and borrower != lender { grant.licenses * entitlement.price.units } else { 0 }
}

pub spec fn cents_charged(charge: Charge, borrower: Str, lender: Str) -> Int {
  if charge.borrower == borrower and charge.lender == lender { charge.amount.units } else { 0 }
}

// Whether each subsidiary is charged by each other for just what it has borrowed.
pub spec fn are_exact(estate: Estate, grants: [Grant], charges: [Charge]) -> Bool {
  every borrower: Text, lender: Text {
    charges.sum(charge => cents_charged(charge, borrower, lender))
      == grants.sum(grant => cents_owed(estate, grant, borrower, lender))
  }
}

// The licenses that a grant lends to a subsidiary from the entitlement with this id.
pub spec fn licenses_lent(estate: Estate, grant: Grant, borrower: Str, id: Str) -> Int {
  entitlement = estate.entitlements.get(grant.entitlement) else return 0
  is_loan = borrower_of(estate, grant) == borrower and entitlement.owner != borrower
  if is_loan and entitlement.id == id { grant.licenses } else { 0 }
}

pub spec fn licenses_charged(charge: Charge, borrower: Str, id: Str) -> Int {
  if charge.borrower == borrower and charge.entitlement == id { charge.licenses } else { 0 }
}

// Whether the line is for another subsidiary's entitlement, at that entitlement's price.
pub spec fn is_priced_right(estate: Estate, charge: Charge) -> Bool {
  charge.borrower != charge.lender and any entitlement in estate.entitlements {
    entitlement.id == charge.entitlement
      and entitlement.owner == charge.lender
      and charge.amount.units == charge.licenses * entitlement.price.units
  }
}

// Whether every loan is charged for, and each line has all that its borrower has of its
// entitlement.
pub spec fn are_itemized(estate: Estate, grants: [Grant], charges: [Charge]) -> Bool {
  (every borrower: Text, id: Text {
    charges.sum(charge => licenses_charged(charge, borrower, id))
      == grants.sum(grant => licenses_lent(estate, grant, borrower, id))
  })
    and every charge in charges {
      is_priced_right(estate, charge)
        and charge.licenses >= 1
        and charge.licenses
          == grants.sum(grant => licenses_lent(estate, grant, charge.borrower, charge.entitlement))
    }
}

// Whatever the prices, a subsidiary that has only its own licenses never pays another.
pub proof fn own_licenses_are_free(
  estate: Estate,
  grants: [Grant],
  charges: [Charge],
  subsidiary: Text,
  lender: Text,
) {
  require are_exact(estate, grants, charges)
  require every grant in grants {
    grant.entitlement < estate.entitlements.size
      and if borrower_of(estate, grant) == subsidiary {
        estate.entitlements[grant.entitlement].owner == subsidiary
      }
  }

  claim charges.sum(charge => cents_charged(charge, subsidiary, lender)) == 0
}

// Lists the charges by borrower, lender and entitlement.
pub fn list(estate: Estate, grants: [Grant]) -> List<Charge> {
  proved require estate.has_distinct_entitlements(), every grant in grants { grant.licenses >= 1 }
  claim succeeds or fails Problem.charge_too_large(_)
  claim if succeeds { are_exact(estate, grants, result) }
  claim if succeeds { are_itemized(estate, grants, result) }

  var charges = Map<(Text, Text, Text), Charge>()
  for done, grant in grants {
    invariant are_exact(estate, grants[..done], charges.values())
    invariant every key, charge in charges {
      charge.borrower == key.0
        and charge.lender == key.1
        and key.0 != key.1
        and charge.entitlement == key.2
        and is_priced_right(estate, charge)
        and charge.licenses >= 1
        and charge.licenses
          == grants[..done].sum(earlier => licenses_lent(estate, earlier, key.0, key.2))
    }

    invariant every borrower: Text, id: Text {
      charges.values().sum(charge => licenses_charged(charge, borrower, id))
        == grants[..done].sum(earlier => licenses_lent(estate, earlier, borrower, id))
    }

    entitlement = estate.entitlements[grant.entitlement]
    borrower = find_borrower(estate, grant)
    lender = entitlement.owner
    if borrower == lender { continue }

    blank = Charge { borrower, lender, entitlement: entitlement.id, licenses: 0, amount: 0 }
    edit charge = charges.get_or_insert((borrower, lender, entitlement.id), blank)
    charge.licenses += grant.licenses
    charge.amount = add_loan(charge.amount, entitlement.price, grant.licenses)
      else fail Problem.charge_too_large(entitlement.id)
  }

  charges.values()
    .sorted_by(charge => (charge.borrower[..], charge.lender[..], charge.entitlement[..]))
}

fn find_borrower(estate: Estate, grant: Grant) -> Str {
  if grant.installations.first() is some(first) { return estate.installations[first].subsidiary }
  estate.holdings[grant.holding else panic("an idle license is held")].subsidiary
}

// Returns none if the sum is too large to hold.
fn add_loan(amount: Money, price: Money, licenses: Int) -> Money? {
  cents = try price.units.checked_mul(licenses)
  Money.units(try amount.units.checked_add(cents))
}
