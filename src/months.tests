// Carries random estates on from holdings, and checks the reports against the rules' own words.

import ./coverage { Report, cover }
import ./estate { Estate, Holding }
import ./samples
import ./worlds

fn holdings_of(report: Report) -> List<Holding> { report.holdings else panic("there's a date") }

fn to_buy(report: Report) -> Int { report.shortfall.sum(line => line.licenses) }

fn count_covered(report: Report) -> Int {
  report.installations.count(outcome => outcome.is_covered)
}

// The estate in a first run, after a run on most of it, and with arbitrary holdings.
fn histories(seed: Int, undated: Estate) -> List<Estate> {
  estate = worlds.dated(seed, undated)
  earlier = Estate { ..worlds.thinned(seed, estate), date: samples.day("02-01") }
  later = Estate { ..worlds.thinned(seed + 1, estate), holdings: holdings_of(cover(earlier)) }
  [estate, later, worlds.with_holdings(seed, estate)]
}

fn all_kinds(seed: Int) -> List<Estate> {
  size = Size(6 + seed % 30)
  kinds = [
    worlds.unshared(seed, size),
    worlds.mixed(seed, size),
    worlds.tangled(seed, size),
    worlds.racks(seed),
    worlds.one_person(seed),
  ]
  kinds.flat_map(estate => histories(seed, estate))
}

fn is_steady(seed: Int, estate: Estate) -> Bool {
  first = cover(estate)
  again = cover(worlds.shuffled(seed, Estate { ..estate, holdings: holdings_of(first) }))
  holdings_of(again) == holdings_of(first)
    or count_covered(again) > count_covered(first)
    or to_buy(again) < to_buy(first)
}

test "running again on a report's holdings changes none, unless that gains something" {
  set_time_limit(120s)
  for seed in 0..400 {
    for estate in all_kinds(seed) { expect is_steady(seed, estate) }
  }
}
