# Software License Coverage

A library that assigns a company's software licenses to its installations, and a small command that
drives it. Each subsidiary is served from its own licenses first. Then spares are lent, and flexible
licenses are rearranged to cover more. The report gives the licenses behind each installation, the
charges between subsidiaries, and what's left to buy.

## The command

    stet build
    tmp/main examples/estate.json           # prints examples/report.txt
    tmp/main --json - < examples/estate.json

It exits with 0 after a report, even one with a shortfall, with 1 if the estate is refused, with 2
for a wrong argument or a file that can't be read, and with 3 if output was lost.

An estate has a list of `entitlements` and a list of `installations`. Unknown fields are refused.

| Entitlement | |
|-|-|
| `id`, `product`, `version` | Names, as text |
| `owner` | The subsidiary that bought it |
| `downgrades` | Optional: each older version that it also covers |
| `territories` | `"worldwide"`, or `{"only": ["DE", "FR"]}` |
| `metric` | What one license covers: a `"user"` on all their devices, a `"device"`, or a server's `"core"` |
| `second_device` | Optional: `true` if a device license also covers one more device of the same user |
| `count` | How many licenses it has |
| `price` | What another subsidiary is charged for one, with up to two decimal places |

| Installation | |
|-|-|
| `id`, `subsidiary`, `product`, `version`, `territory`, `device` | Names, as text |
| `user` | Optional: the device's primary user |
| `cores` | Only for a server that's licensed by the core: how many it requires |

In the report, `8 of db-berlin (#4)` means eight licenses of that entitlement. Installations that
show the same `#` number share them.

## The library

`coverage.cover` takes an `Estate` and returns a `Report`, or fails with an `estate.Problem`. It
uses no files, clock or network. From a file in src/:

```stet
import ./coverage
import ./estate { Entitlement, Estate, Installation }

fn main() {
  report = coverage.cover(Estate {
    entitlements: [Entitlement {
      id: "cad-1", owner: "Berlin", product: "CAD", version: "2026", downgrades: ["2024"],
      territories: :worldwide, metric: :device, count: 5, price: 900.00,
    }],
    installations: [Installation {
      id: "pc-7", subsidiary: "Austin", product: "CAD", version: "2024", territory: "US",
      device: "shop-floor",
    }],
  })

  for charge in report.charges {
    Console.print("{charge.borrower} owes {charge.lender} {charge.amount}")
  }
}
```

`assignment.assign` returns just which licenses stand behind which installations.

## How good the answer is

If no license can be shared, as with plain device or core licenses and one installation on each
machine, there are as few licenses left to buy as there could be. They're counted, not priced.

Choosing who shares a user or second-device license has no fast exact method, and nor does
completing the most servers. There the answer obeys every rule, but may not be the best. On small,
crowded random estates it covers as many workstations as an exhaustive search in about 97 of 100.
For the same reason, a new run after buying the shortfall may still show a small one.

100,000 installations of 3 products in 50 subsidiaries take about 4 s. A million, of 50 products in
200 subsidiaries, take about 50 s and 800 MB. One crowded product is slower than several: 100,000
installations of it in 200 subsidiaries take about 35 s.

## What's proved, checked and tested

**Checked on every call.** The search isn't proved. Each of its answers goes through an audit, and
the program panics rather than report one that fails. The audit is proved to accept exactly the
assignments that obey these rules (src/rules.stet):
- No entitlement is used beyond its count, or outside its product, versions and territories.
- A license covers one person, one device, two of one person's devices if it has that right, or one
  core of one server.
- A subsidiary never lends a license that its own uncovered installation has the right to use.

**Proved** of the library's report, for the assignment that was found:
- An installation counts as covered exactly when it has a license, or for a server, one for each
  required core. So it's never covered unless that many were bought with rights to it.
- The licenses that each installation lacks, and those used and spare in each entitlement, are right.
- What one subsidiary is charged by another adds up to the price of what it borrowed from it. One
  that uses only its own licenses pays nothing.

**Only tested:**
- What a subsidiary would cover alone is still covered when it shares.
- No license lies spare that an uncovered installation could use.
- How good the answer is, against a maximum flow and an exhaustive search.
- The shortfall's lines, the licenses listed beside each installation, and how a charge is divided
  among entitlements.
- Reading and validating an estate, printing a report, and that the search ends and passes its audit.

## Where things are

| In src/ | |
|-|-|
| estate, rules, harms | The input, the rules with their audit, and what follows from them |
| assignment | Splits the estate by product, and serves purchasers before borrowers |
| workstations, trades, servers | Choose which installations share a license, and which go first |
| savings, repeats | Gives back needless loans, and shares licenses that the search overlooked |
| seating, pool | Keep the assignment in the making, and move licenses to make room |
| coverage, charges, shortfall | The report |
| main, tables | The command |

test/large.py checks the built program's report on a large estate, and slow/million.sh on a larger.
