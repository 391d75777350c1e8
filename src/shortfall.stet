// What's left to buy.

import ./estate { Estate, Installation, Metric }

// Licenses that would cover some of a subsidiary's installations, even with no further rights.
pub data Purchase {
  subsidiary: Text,
  product: Text,
  version: Text,
  territory: Text,
  metric: Metric,  // Device licenses for workstations, and core licenses for servers.
  licenses: Int = 0,
  installations: List<Text> = [],
}

// Lists the purchases in order, given how many licenses each installation lacks.
pub fn list(estate: Estate, missing: [Int]) -> List<Purchase> {
  require missing.size == estate.installations.size

  var purchases = Map<(Text, Text, Text, Text, Bool), Purchase>()
  var planned = Map<(Str, Str, Str, Str), Int>()
  for at, installation in estate.installations {
    if missing[at] == 0 { continue }

    Installation { id, subsidiary, product, version, territory, device, cores, .. } = installation
    is_server = cores is not none
    metric: Metric = if is_server { :core } else { :device }
    edit purchase = purchases.get_or_insert(
      (subsidiary, product, version, territory, is_server),
      Purchase { subsidiary, product, version, territory, metric },
    )

    // Copies of one version on one device share what's bought for it.
    edit for_device = planned.get_or_insert((subsidiary, product, version, device), 0)
    more = max(missing[at] - for_device, 0)
    for_device += more
    purchase.licenses += more
    purchase.installations.push(id)
  }

  purchases.keys().sorted().map(key => purchases[key])
}
