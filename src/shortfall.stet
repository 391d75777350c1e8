// What's left to buy.

import ./estate { Estate, Installation, Metric }

// Licenses that would cover some of a subsidiary's installations, even with no further rights.
pub data Purchase {
  subsidiary: Text,
  product: Text,
  version: Text,
  territory: Text,
  metric: Metric,  // Device licenses for workstations, and core licenses for servers.
  licenses: Int = 0,
  installations: List<Text> = [],
}

// What a line is for: a subsidiary, product, version and territory, and whether it's for servers.
type Key = (Text, Text, Text, Text, Bool)

pub spec fn key_of(line: Purchase) -> Key {
  (line.subsidiary, line.product, line.version, line.territory, line.metric is :core)
}

pub spec fn is_for(key: Key, installation: Installation) -> Bool {
  (subsidiary, product, version, territory, is_server) = key
  subsidiary == installation.subsidiary
    and product == installation.product
    and version == installation.version
    and territory == installation.territory
    and is_server == (installation.cores is not none)
}

// Copies of one version on one device share what's bought for it.
pub spec fn are_copies(a: Installation, b: Installation) -> Bool {
  a.subsidiary == b.subsidiary
    and a.product == b.product
    and a.version == b.version
    and a.device == b.device
    and a.territory == b.territory
    and (a.cores is none) == (b.cores is none)
}

// Whether the installation lacks the most among its copies, and is the first that does.
pub spec fn is_neediest(all: [Installation], missing: [Int], at: Int) -> Bool {
  require missing.size == all.size, 0 <= at < all.size

  every other in 0..all.size {
    if are_copies(all[at], all[other]) {
      missing[other] < missing[at] or (missing[other] == missing[at] and at <= other)
    }
  }
}

// Whether each uncovered installation has one line, which names it, and each line has for each of
// its devices what the neediest copy there lacks.
pub spec fn is_shortfall_of(all: [Installation], missing: [Int], lines: [Purchase]) -> Bool {
  missing.size == all.size
    and (every at, installation in all {
      if missing[at] > 0 {
        any line in lines { is_for(key_of(line), installation) }
      }
    })
    and (every at, line in lines {
      every earlier in 0..at { key_of(lines[earlier]) != key_of(line) }
    })
    and every line in lines { is_line_of(all, missing, all.size, line) }
}

// Whether the line is right for the first few installations.
pub spec fn is_line_of(all: [Installation], missing: [Int], first: Int, line: Purchase) -> Bool {
  require missing.size == all.size, 0 <= first <= all.size

  line.metric is not :user
    and line.installations.size > 0
    and line.installations == ids_waiting(all, missing, first, key_of(line))
    and line.licenses == licenses_wanted(all, missing, first, key_of(line))
}

pub spec fn ids_waiting(all: [Installation], missing: [Int], first: Int, key: Key) -> [Text] {
  require missing.size == all.size, 0 <= first <= all.size

  if first == 0 { return [] }
  last = first - 1
  earlier = ids_waiting(all, missing, last, key)
  if missing[last] > 0 and is_for(key, all[last]) { earlier + [all[last].id] } else { earlier }
}

pub spec fn licenses_wanted(all: [Installation], missing: [Int], first: Int, key: Key) -> Int {
  require missing.size == all.size, 0 <= first <= all.size

  range_list(0, first).sum(at => {
    is_counted = missing[at] > 0 and is_for(key, all[at]) and is_neediest(all, missing, at)
    if is_counted { missing[at] } else { 0 }
  })
}

proof fn nothing_waits(all: [Installation], missing: [Int], first: Int, key: Key) {
  require missing.size == all.size, 0 <= first <= all.size
  require every at in 0..first { not (missing[at] > 0 and is_for(key, all[at])) }
  claim ids_waiting(all, missing, first, key).size == 0
  claim licenses_wanted(all, missing, first, key) == 0
}

fn key_for(installation: Installation) -> Key {
  Installation { subsidiary, product, version, territory, cores, .. } = installation
  (subsidiary, product, version, territory, cores is not none)
}

// Lists the purchases in order, given how many licenses each installation lacks.
pub fn list(estate: Estate, missing: [Int]) -> List<Purchase> {
  require missing.size == estate.installations.size
  claim is_shortfall_of(estate.installations, missing, result)

  all = estate.installations
  neediest = find_neediest(all, missing)
  var purchases = Map<Key, Purchase>()
  for at, installation in all {
    invariant every key, line in purchases {
      key == key_of(line) and is_line_of(all, missing, at, line)
    }

    invariant every earlier in 0..at {
      if missing[earlier] > 0 { purchases.has(key_for(all[earlier])) }
    }

    if missing[at] <= 0 { continue }

    Installation { id, subsidiary, product, version, territory, device, cores, .. } = installation
    metric: Metric = if cores is none { :device } else { :core }
    key = key_for(installation)
    proof if not purchases.has(key) { nothing_waits(all, missing, at, key) }
    edit purchase =
      purchases.get_or_insert(key, Purchase { subsidiary, product, version, territory, metric })
    if neediest.get((key, device)) == at { purchase.licenses += missing[at] }
    purchase.installations.push(id)
  }

  keys = purchases.keys().sorted()
  proof permutation_distinct(keys, purchases.keys(), key => key)
  keys.map(key => purchases[key])
}

// For each device and kind of purchase, the uncovered copy that lacks the most.
fn find_neediest(all: [Installation], missing: [Int]) -> Map<(Key, Text), Size> {
  require missing.size == all.size
  claim every at, installation in all {
    if missing[at] > 0 {
      (result.get((key_for(installation), installation.device)) == at)
        == is_neediest(all, missing, at)
    }
  }

  var neediest = Map<(Key, Text), Size>()
  for at, installation in all {
    invariant every key, best in neediest {
      best < at and key == (key_for(all[best]), all[best].device)
    }

    invariant every other in 0..at {
      if missing[other] > 0 {
        neediest.get((key_for(all[other]), all[other].device)) is some(best)
          and (missing[other] < missing[best]
            or (missing[other] == missing[best] and best <= other))
      }
    }

    if missing[at] <= 0 { continue }
    edit best = neediest.get_or_insert((key_for(installation), installation.device), at)
    if missing[at] > missing[best] { best = at }
  }

  neediest
}
