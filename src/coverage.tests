import ./estate { Installation }
import ./samples { bought, desktop, located, older, on_device, server }
import ./worlds

test "the report gives each installation's licenses, and each entitlement's use" {
  report = cover(Estate {
    entitlements: [bought("users", "A", 3, :user), bought("cores", "B", 6, :core)],
    installations: [desktop("a1", "A", "ann"), server("s", "B", 8), desktop("a2", "A", "ann")],
  })

  anns = Backing { entitlement: "users", owner: "A", licenses: 1, grant: 1 }
  cores = Backing { entitlement: "cores", owner: "B", licenses: 6, grant: 2 }
  expect report.installations == [
    Outcome { id: "a1", is_covered: true, missing: 0, backing: [anns] },
    Outcome { id: "s", is_covered: false, missing: 2, backing: [cores] },
    Outcome { id: "a2", is_covered: true, missing: 0, backing: [anns] },
  ]
  expect report.entitlements == [
    Usage { id: "users", count: 3, used: 1, spare: 2 },
    Usage { id: "cores", count: 6, used: 6, spare: 0 },
  ]
}

fn shortfall_of(installations: List<Installation>) -> List<Text> {
  report = cover(Estate { entitlements: [bought("e", "A", 3, :core)], installations })
  report.shortfall.map(line => {
    ids = line.installations.join(" ")
    "{line.subsidiary} v{line.version} {line.territory} {line.licenses} {line.metric.name}: {ids}"
  })
}

test "the shortfall is what each subsidiary lacks, by version and territory" {
  expect shortfall_of([
    desktop("b", "B"),
    server("s", "A", 8),
    server("t", "A", 8),
    located("FR", desktop("paris", "A")),
    older(desktop("old", "A")),
    desktop("a", "A"),
  ])
    == [
      "A v1 DE 1 device: old",
      "A v2 DE 1 device: a",
      "A v2 DE 13 core: s t",
      "A v2 FR 1 device: paris",
      "B v2 DE 1 device: b",
    ]
}

test "two copies of a version on one device are bought for once" {
  expect shortfall_of([server("s", "A", 8), on_device("s", server("t", "A", 8))])
    == ["A v2 DE 5 core: s t"]
}

test "each installation's listed licenses add up, and each uncovered one is in the shortfall" (
  seed: u32,
) {
  estate = worlds.mixed(seed, 14)
  report = cover(estate)
  for at, outcome in report.installations {
    listed = outcome.backing.sum(backing => backing.licenses)
    expect listed + outcome.missing == (estate.installations[at].cores else 1)
    expect report.shortfall.count(line => line.installations.has(outcome.id))
      == Int(not outcome.is_covered)
  }
}

test "copies that lack different numbers of cores are bought for by the one that lacks most" {
  installations = ["s", "t", "u"].map(id => on_device("s", server(id, "A", 8)))
  missing: List<Int> = each([2, 5, 5], [5, 0, 2], [0, 2, 5])
  lines = shortfall.list(Estate { entitlements: [], installations }, missing)
  expect lines.map(line => line.licenses) == [5]
}

// Hands a line's licenses out a device at a time, without looking at how the line was added up.
test "a line's licenses complete the installations that it names, with none left over" (seed: u32) {
  for estate in [worlds.mixed(seed, 14), worlds.tangled(seed, 14)] {
    report = cover(estate)
    for line in report.shortfall {
      var left = line.licenses, given = Map<Str, Int>()
      for at, installed in estate.installations {
        if not line.installations.has(installed.id) { continue }
        edit on_its_device = given.get_or_insert(installed.device, 0)
        more = max(report.installations[at].missing - on_its_device, 0)
        on_its_device += more
        left -= more
      }

      expect left == 0
    }
  }
}

fn after_buying_shortfall(estate: Estate) -> Estate {
  var entitlements = copy estate.entitlements
  for at, line in cover(estate).shortfall {
    entitlements.push(Entitlement {
      ..bought("new{at}", line.subsidiary, line.licenses, line.metric),
      product: line.product,
      version: line.version,
      territories: :only([line.territory]),
    })
  }

  Estate { ..estate, entitlements }
}

test "if no license can be shared, buying the shortfall covers everything" (seed: u32) {
  expect cover(after_buying_shortfall(worlds.unshared(seed, 14))).shortfall.is_empty()
}

// The purchases always complete the reported assignment, but a new search may not find it again.
test "if licenses can be shared, buying the shortfall nearly always covers everything" {
  set_time_limit(120s)
  var misses = 0
  for seed in 0..1000 {
    if not cover(after_buying_shortfall(worlds.mixed(seed, 14))).shortfall.is_empty() {
      misses += 1
    }
  }

  expect misses <= 20
}
