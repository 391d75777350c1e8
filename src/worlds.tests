// Random estates. They use few names, so that installations often compete for the same licenses.

import random { Rng }
import time { Date }
import ./estate {
  Entitlement, Estate, Holding, Installation, LockDays, Metric, Name, Price, Territories,
}
import ./rules
import ./samples

pub const subsidiaries: List<Name> = ["A", "B", "C"]
const territories: List<Name> = ["DE", "FR", "US"]
const versions: List<Name> = ["1", "2"]

// Workstations and servers that have one installation each, and share no license.
pub fn unshared(seed: Int, size: Size) -> Estate {
  var rng = random.new(seed)
  entitlements = List.filled_by(size / 2 + 2, at => entitlement(edit rng, at, pick(edit rng, [
    Metric.device,
    Metric.core,
  ])))

  installations = List.filled_by(size, at => {
    cores = if rng.chance(0.5) { rng.between(1, 6) } else { none }
    Installation { ..machine(edit rng, at), cores }
  })

  Estate { entitlements, installations }
}

// Workstations whose users often have several, under all kinds of license but cores.
pub fn offices(seed: Int, size: Size) -> Estate {
  var rng = random.new(seed)
  entitlements = List.filled_by(size / 3 + 2, at => {
    bought = entitlement(edit rng, at, pick(edit rng, [Metric.user, Metric.device, Metric.device]))
    Entitlement { ..bought, second_device: bought.metric is :device and rng.chance(0.4) }
  })

  var installations = List<Installation>()
  while installations.size < size {
    person = machine(edit rng, installations.size)
    user: Name? = if rng.chance(0.85) { person.id } else { none }
    for _ in 0..rng.between(1, 4) {
      device = machine(edit rng, installations.size)
      territory = if rng.chance(0.7) { person.territory } else { device.territory }
      installations.push(Installation { ..device, subsidiary: person.subsidiary, territory, user })
      if rng.chance(0.15) { install_again(edit rng, edit installations) }
    }
  }

  installations.truncate(size)
  Estate { entitlements, installations }
}

// Offices, servers that may run several versions, and a second product.
pub fn mixed(seed: Int, size: Size) -> Estate {
  var estate = offices(seed, size), rng = random.stream(seed, 1)
  for _ in 0..size / 2 {
    estate.entitlements.push(entitlement(edit rng, estate.entitlements.size, :core))
    server = machine(edit rng, estate.installations.size)
    estate.installations.push(Installation { ..server, cores: rng.between(1, 6) })
    while rng.chance(0.3) { install_again(edit rng, edit estate.installations) }
  }

  for edit bought in estate.entitlements {
    if rng.chance(0.1) { bought.product = "db" }
  }

  for edit installed in estate.installations {
    if rng.chance(0.1) { installed.product = "db" }
  }

  estate
}

// Devices and servers with many copies and up to three versions, in no order. Servers have users,
// and their numbers are often huge. Some subsidiaries own far more than they need.
pub fn tangled(seed: Int, size: Size) -> Estate {
  var rng = random.new(seed)
  releases: List<Name> = ["1", "2", "3"]
  has_servers = rng.chance(0.5)
  scale = if has_servers { pick(edit rng, [1, 1 << 40]) } else { 1 }
  entitlements = List.filled_by(rng.between(2, size + 2), at => {
    metric = if has_servers { Metric.core } else { pick(edit rng, [Metric.user, Metric.device]) }
    bought = entitlement(edit rng, at, metric)
    Entitlement {
      ..bought,
      version: pick(edit rng, releases),
      downgrades: rng.sample(releases, rng.below(3)),
      second_device: metric is :device and rng.chance(0.4),
      count: bought.count * scale + rng.below(2),
    }
  })

  var installations = List<Installation>()
  while installations.size < size {
    person = machine(edit rng, installations.size)
    for _ in 0..rng.between(1, 4) {
      cores = if has_servers { rng.between(1, 6) * scale + rng.below(2) } else { none }
      device = Installation {
        ..machine(edit rng, installations.size),
        subsidiary: person.subsidiary,
        user: person.id,
        cores,
      }

      for _ in 0..pick(edit rng, [1, 1, 2, 4]) {
        id = "i{installations.size}"
        installations.push(Installation { ..device, id, version: pick(edit rng, releases) })
      }
    }
  }

  rng.shuffle(edit installations)
  installations.truncate(size)
  Estate { entitlements, installations }
}

// Three small servers that often run both versions, and too few cores that have rights to both.
pub fn racks(seed: Int) -> Estate {
  var rng = random.new(seed)
  entitlements = List.filled_by(4, at => {
    Entitlement { ..entitlement(edit rng, at, :core), count: rng.between(1, 3) }
  })

  var installations = List<Installation>()
  for _ in 0..3 {
    server = Installation { ..machine(edit rng, installations.size), cores: rng.between(1, 3) }
    installations.push(server)
    if rng.chance(0.7) {
      version: Name = if server.version == "1" { "2" } else { "1" }
      installations.push(Installation { ..server, id: "i{installations.size}", version })
    }
  }

  Estate { entitlements, installations }
}

// Those servers with more cores than can be found, so that the licenses go to incomplete ones. All
// but the first belong to one subsidiary.
pub fn starved_racks(seed: Int) -> Estate {
  var estate = racks(seed)
  for edit installed in estate.installations {
    installed.subsidiary = if installed.device == "d0" { "B" } else { "A" }
    installed.cores = installed.required() + 4
  }

  for edit bought in estate.entitlements[1..] { bought.owner = "A" }

  estate
}

// One person's six installations, and just about enough of their subsidiary's device licenses.
pub fn one_person(seed: Int) -> Estate {
  var rng = random.new(seed)
  entitlements = List.filled_by(5, at => {
    Entitlement {
      ..entitlement(edit rng, at, :device),
      owner: "A",
      second_device: rng.chance(0.5),
      count: 1,
    }
  })

  var installations = List<Installation>()
  while installations.size < 6 {
    installations.push(Installation {
      ..machine(edit rng, installations.size),
      subsidiary: "A",
      user: "ann",
    })

    if rng.chance(0.2) { install_again(edit rng, edit installations) }
  }

  installations.truncate(6)
  Estate { entitlements, installations }
}

// Two people of A's with two devices each, and three licenses of A's, of which one is for two
// devices. B owns nothing, and has a device for each version.
pub fn couples(seed: Int) -> Estate {
  var rng = random.new(seed)
  entitlements = List.filled_by(3, at => {
    Entitlement {
      ..entitlement(edit rng, at, :device),
      owner: "A",
      second_device: at == 0,
      count: 1,
    }
  })

  installations = List.filled_by(6, at => {
    device = machine(edit rng, at)
    if at >= 4 {
      return Installation { ..device, subsidiary: "B", version: versions[at - 4] }
    }

    Installation { ..device, subsidiary: "A", user: "u{at / 2}" }
  })

  Estate { entitlements, installations }
}

// Installs some versions again on devices that already run them.
pub fn with_copies(seed: Int, take estate: Estate, copies: Size) -> Estate {
  var rng = random.stream(seed, 2)
  for number in 0..copies {
    original = pick(edit rng, estate.installations)
    estate.installations.push(Installation { ..original, id: "copy{number}" })
  }

  estate
}

// Gives the estate a date, and some of its entitlements locks.
pub fn dated(seed: Int, take estate: Estate) -> Estate {
  var rng = random.stream(seed, 3)
  lengths: List<LockDays> = [0, 30, 90]
  used = rng.sample(lengths, rng.between(1, 3))
  for edit bought in estate.entitlements { bought.lock_days = pick(edit rng, used) }

  Estate { ..estate, date: samples.day("04-01") }
}

// Adds holdings that no run need have made. Some are outside their rights, unfair or beyond their
// counts, and some holders are gone.
pub fn with_holdings(seed: Int, take estate: Estate) -> Estate {
  var rng = random.stream(seed, 4)
  days: List<Date> = ["01-01", "01-01", "02-15", "04-01"].map(text => samples.day(text))
  for bought in estate.entitlements {
    for _ in 0..rng.below(4) {
      tried = List.filled_by(4, _ => pick(edit rng, estate.installations))
      installed = tried.first_where(it => rules.allows(bought, it)) else tried[0]
      name: Name = if bought.metric is :user {
        installed.user else "nobody"
      } else {
        installed.device
      }

      estate.holdings.push(Holding {
        entitlement: bought.id,
        subsidiary: installed.subsidiary,
        holder: if rng.chance(0.1) { "gone" } else { name },
        licenses: max(1, bought.count / rng.between(1, 4)),
        since: pick(edit rng, days),
      })
    }
  }

  estate
}

// Leaves out about one installation in six, and one entitlement in twelve.
pub fn thinned(seed: Int, take estate: Estate) -> Estate {
  var rng = random.stream(seed, 5)
  estate.installations.retain(_ => rng.below(6) > 0)
  estate.entitlements.retain(_ => rng.below(12) > 0)
  estate
}

pub fn shuffled(seed: Int, take estate: Estate) -> Estate {
  var rng = random.stream(seed, 6)
  rng.shuffle(edit estate.entitlements)
  rng.shuffle(edit estate.installations)
  rng.shuffle(edit estate.holdings)
  estate
}

fn pick<T: Copy>(edit rng: Rng, choices: [T]) -> T { choices[rng.below(choices.size)] }

fn entitlement(edit rng: Rng, number: Int, metric: Metric) -> Entitlement {
  version = pick(edit rng, versions)
  limit = Territories.only(rng.sample(territories, rng.between(1, 2)))
  Entitlement {
    id: "e{number}",
    owner: pick(edit rng, subsidiaries),
    product: "cad",
    version,
    downgrades: if version == "2" and rng.chance(0.7) { ["1"] } else { [] },
    territories: if rng.chance(0.4) { :worldwide } else { limit },
    metric,
    count: if metric is :core { rng.below(9) } else { pick(edit rng, [0, 1, 1, 1, 1, 2, 2]) },
    price: Price.units(rng.below(5000)),
  }
}

fn machine(edit rng: Rng, number: Int) -> Installation {
  Installation {
    id: "i{number}",
    subsidiary: pick(edit rng, subsidiaries),
    product: "cad",
    version: pick(edit rng, versions),
    territory: pick(edit rng, territories),
    device: "d{number}",
  }
}

// Adds another installation on the latest device.
fn install_again(edit rng: Rng, edit installations: List<Installation>) {
  latest = installations[installations.size - 1]
  id = "i{installations.size}"
  installations.push(Installation { ..latest, id, version: pick(edit rng, versions) })
}
