// What subsidiaries owe each other for borrowed licenses.

import ./estate { Estate, Money, Problem }
import ./rules { Grant }

// What one subsidiary owes for its loans from one entitlement.
pub data Charge { borrower: Text, lender: Text, entitlement: Text, licenses: Int, amount: Money }

// The cents that a grant makes one subsidiary owe another.
pub spec fn cents_owed(estate: Estate, grant: Grant, borrower: Str, lender: Str) -> Int {
  entitlement = estate.entitlements.get(grant.entitlement) else return 0
  first = grant.installations.first() else return 0
  installation = estate.installations.get(first) else return 0
  is_between = installation.subsidiary == borrower and entitlement.owner == lender
  if is_between and borrower != lender { grant.licenses * entitlement.price.units } else { 0 }
}

pub spec fn cents_charged(charge: Charge, borrower: Str, lender: Str) -> Int {
  if charge.borrower == borrower and charge.lender == lender { charge.amount.units } else { 0 }
}

// Whether each subsidiary is charged by each other for just what it has borrowed.
pub spec fn are_exact(estate: Estate, grants: [Grant], charges: [Charge]) -> Bool {
  every borrower: Text, lender: Text {
    charges.sum(charge => cents_charged(charge, borrower, lender))
      == grants.sum(grant => cents_owed(estate, grant, borrower, lender))
  }
}

// Whatever the prices, a subsidiary that uses only its own licenses never pays another.
pub proof fn own_licenses_are_free(
  estate: Estate,
  grants: [Grant],
  charges: [Charge],
  subsidiary: Text,
  lender: Text,
) {
  require are_exact(estate, grants, charges)
  require every grant in grants {
    grant.entitlement < estate.entitlements.size and every at in grant.installations {
      if estate.installations.get(at) is some(member) and member.subsidiary == subsidiary {
        estate.entitlements[grant.entitlement].owner == subsidiary
      }
    }
  }

  claim charges.sum(charge => cents_charged(charge, subsidiary, lender)) == 0
}

// Lists the charges by borrower, lender and entitlement.
pub fn list(estate: Estate, grants: [Grant]) -> List<Charge> {
  claim if succeeds { are_exact(estate, grants, result) }
  claim if succeeds {
    every charge in result { charge.borrower != charge.lender }
  }

  var charges = Map<(Text, Text, Text), Charge>()
  for done, grant in grants {
    invariant are_exact(estate, grants[..done], charges.values())
    invariant every key, charge in charges {
      charge.borrower == key.0 and charge.lender == key.1 and key.0 != key.1
    }

    entitlement = estate.entitlements[grant.entitlement]
    borrower = estate.installations[grant.installations[0]].subsidiary
    lender = entitlement.owner
    if borrower == lender { continue }

    blank = Charge { borrower, lender, entitlement: entitlement.id, licenses: 0, amount: 0 }
    edit charge = charges.get_or_insert((borrower, lender, entitlement.id), blank)
    charge.licenses += grant.licenses
    charge.amount = add_loan(charge.amount, entitlement.price, grant.licenses)
      else fail Problem.charge_too_large(entitlement.id)
  }

  charges.values()
    .sorted_by(charge => (charge.borrower[..], charge.lender[..], charge.entitlement[..]))
}

// Returns none if the sum is too large to hold.
fn add_loan(amount: Money, price: Money, licenses: Int) -> Money? {
  cents = try price.units.checked_mul(licenses)
  Money.units(try amount.units.checked_add(cents))
}
