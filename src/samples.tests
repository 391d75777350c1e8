// Short ways to write entitlements and installations in tests.

import time { Date }
import ./estate {
  Cores, Count, Entitlement, Estate, Holding, Installation, Licenses, Metric, Name, Price,
}
import ./roster { Roster }
import ./seating { Market }

// Worldwide licenses for version 2 of the product, with no further rights.
pub fn bought(id: Name, owner: Name, count: Count, metric: Metric) -> Entitlement {
  Entitlement {
    id,
    owner,
    product: "cad",
    version: "2",
    territories: :worldwide,
    metric,
    count,
    price: 10.00,
  }
}

// Version 2 in Germany, on a device that's named after the installation.
pub fn desktop(id: Name, subsidiary: Name, user: Name? = none) -> Installation {
  Installation { id, subsidiary, product: "cad", version: "2", territory: "DE", device: id, user }
}

pub fn devices(names: [Name]) -> List<Installation> { names.map(name => desktop(name, "A")) }

pub fn server(id: Name, subsidiary: Name, cores: Cores) -> Installation {
  Installation { ..desktop(id, subsidiary), cores }
}

// Installations of A's such as "x1", where the letter is the device and the digit is the version.
pub fn installed(ids: Str, cores: Cores? = none) -> List<Installation> {
  ids.words()
    .map(id => Installation { ..desktop(id, "A"), device: id[..1], version: id[1..], cores })
}

pub fn limited_to(territories: List<Name>, entitlement: Entitlement) -> Entitlement {
  Entitlement { ..entitlement, territories: :only(territories) }
}

pub fn priced(price: Price, entitlement: Entitlement) -> Entitlement {
  Entitlement { ..entitlement, price }
}

pub fn with_downgrade(entitlement: Entitlement) -> Entitlement {
  Entitlement { ..entitlement, downgrades: ["1"] }
}

pub fn with_second_device(entitlement: Entitlement) -> Entitlement {
  Entitlement { ..entitlement, second_device: true }
}

pub fn located(territory: Name, installation: Installation) -> Installation {
  Installation { ..installation, territory }
}

pub fn older(installation: Installation) -> Installation {
  Installation { ..installation, version: "1" }
}

pub fn on_device(device: Name, installation: Installation) -> Installation {
  Installation { ..installation, device }
}

// A day of 2027, such as "02-01".
pub fn day(text: Str) -> Date { Date.parse("2027-{text}") else panic("there's no such day") }

pub fn held(id: Name, holder: Name, count: Licenses = 1, since: Str = "01-01") -> Holding {
  Holding { entitlement: id, subsidiary: "A", holder, licenses: count, since: day(since) }
}

pub fn on_day(
  date: Str,
  entitlements: List<Entitlement>,
  installations: List<Installation>,
  holdings: List<Holding>,
) -> Estate {
  Estate { entitlements, installations, date: day(date), holdings }
}

pub fn locking(entitlement: Entitlement) -> Entitlement {
  Entitlement { ..entitlement, lock_days: 90 }
}

// Licenses with a lock, so that those held since 01-01 come free on 04-01.
pub fn licenses(
  id: Name,
  owner: Name = "A",
  count: Count = 1,
  metric: Metric = :device,
) -> Entitlement {
  locking(bought(id, owner, count, metric))
}

pub fn paired(id: Name, count: Count = 1) -> Entitlement {
  with_second_device(licenses(id, "A", count))
}

pub fn in_subsidiary(subsidiary: Name, holding: Holding) -> Holding {
  Holding { ..holding, subsidiary }
}

// A has a license to spare for each of B and C, and C is still one short.
pub fn three_subsidiaries() -> Estate {
  Estate {
    entitlements: [
      locking(Entitlement { ..bought("a", "A", 3, :device), version: "1", price: 100.00 }),
      locking(Entitlement { ..bought("b", "B", 1, :device), version: "1", price: 50.00 }),
    ],
    installations: [
      older(desktop("a1", "A")),
      older(desktop("b1", "B")),
      older(desktop("b2", "B")),
      older(desktop("c1", "C")),
      older(desktop("c2", "C")),
    ],
  }
}

// The same with a date, and a locked loan to a device of B's that has no installation.
pub fn with_idle_loan() -> Estate {
  Estate {
    ..three_subsidiaries(),
    date: day("02-01"),
    holdings: [in_subsidiary("B", held("a", "old"))],
  }
}

// All of an estate that has one product.
pub fn whole_market(estate: Estate, roster: Roster) -> Market {
  Market {
    estate,
    roster,
    entitlements: List.filled_by(estate.entitlements.size, at => Size(at)),
    installations: List.filled_by(estate.installations.size, at => Size(at)),
  }
}
