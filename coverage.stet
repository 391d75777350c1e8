// The library, as other programs import it.

pub module

import ./src/charges
import ./src/coverage
import ./src/estate
import ./src/holdings
import ./src/shortfall
import ./src/statements

pub type Estate = estate.Estate
pub type Entitlement = estate.Entitlement
pub type Installation = estate.Installation
pub type Holding = estate.Holding
pub type Metric = estate.Metric
pub type Territories = estate.Territories
pub type Name = estate.Name
pub type Count = estate.Count
pub type Cores = estate.Cores
pub type Licenses = estate.Licenses
pub type LockDays = estate.LockDays
pub type Money = estate.Money
pub type Price = estate.Price
pub type Problem = estate.Problem

pub type Report = coverage.Report
pub type Outcome = coverage.Outcome
pub type Backing = coverage.Backing
pub type Usage = coverage.Usage
pub type Charge = charges.Charge
pub type Purchase = shortfall.Purchase
pub type Change = holdings.Change
pub type Idle = holdings.Idle
pub type UnknownSubsidiary = statements.UnknownSubsidiary

// Assigns the estate's licenses, and reports what they cover, the charges and what's left to buy.
pub fn cover(estate: Estate) -> Report fails Problem { coverage.cover(estate) }

// Narrows a report to one subsidiary's lines, without assigning anything again. Panics unless the
// report is a whole one, with this estate's installations and entitlements in their order.
pub fn statement(estate: Estate, report: Report, name: Str) -> Report fails UnknownSubsidiary {
  statements.narrow(estate, report, name)
}
