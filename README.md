# Software License Coverage

A library that assigns a company's software licenses to its installations, and a small command that
drives it. Each subsidiary is served from its own licenses first. Then spares are lent, and flexible
licenses are rearranged to cover more. The report gives the licenses behind each installation, the
charges between subsidiaries, and what's left to buy.

## The command

    stet build
    tmp/main examples/estate.json           # prints examples/report.txt
    tmp/main --json - < examples/estate.json

It exits with 0 after a report, even one with a shortfall, with 1 if the estate is refused, with 2
for a wrong argument or a file that can't be read, and with 3 if output was lost. A closed pipe ends
it quietly with 141.

An estate has a list of `entitlements` and a list of `installations`. Unknown fields are refused.

| Entitlement | |
|-|-|
| `id`, `product`, `version` | Names, as text |
| `owner` | The subsidiary that bought it |
| `downgrades` | Optional: each older version that it also covers |
| `territories` | `"worldwide"`, or `{"only": ["DE", "FR"]}` |
| `metric` | What one license covers: a `"user"` on all their devices, a `"device"`, or a server's `"core"` |
| `second_device` | Optional: `true` if a device license also covers one more device of the same user |
| `count` | How many licenses it has |
| `price` | What another subsidiary is charged for one, with up to two decimal places |

| Installation | |
|-|-|
| `id`, `subsidiary`, `product`, `version`, `territory`, `device` | Names, as text |
| `user` | Optional: the device's primary user |
| `cores` | Only for a server that's licensed by the core: how many it requires |

In the report, `8 of db-berlin (#4)` means eight licenses of that entitlement. Installations that
show the same `#` number share them.

## The library

`coverage.cover` takes an `Estate` and returns a `Report`, or fails with a `Problem`. It uses no
files, clock or network. Add it to a Stet program with `stet add THIS_FOLDER acme/coverage`:

```stet
import acme/coverage { Entitlement, Estate, Installation }

fn main() {
  report = coverage.cover(Estate {
    entitlements: [Entitlement {
      id: "cad-1", owner: "Berlin", product: "CAD", version: "2026", downgrades: ["2024"],
      territories: :worldwide, metric: :device, count: 5, price: 900.00,
    }],
    installations: [Installation {
      id: "pc-7", subsidiary: "Austin", product: "CAD", version: "2024", territory: "US",
      device: "shop-floor",
    }],
  })

  for charge in report.charges {
    Console.print("{charge.borrower} owes {charge.lender} {charge.amount}")
  }
}
```

## How good the answer is

If no license can be shared, as with plain device or core licenses and one installation on each
machine, there are as few licenses left to buy as there could be. They're counted, not priced.

Choosing who shares a user or second-device license has no fast exact method, and nor does
completing the most servers. There the answer obeys every rule, but may not be the best. On 500
small, crowded random estates of each kind, it leaves as few licenses to buy as an exhaustive search
in 494 with workstations, and in 487 with servers that run two versions. It's never more than two
licenses worse there, but the gap on large estates isn't known. For the same reason, a new run after
buying the shortfall may still show a small one.

100,000 installations of 3 products in 50 subsidiaries take about 4 s. A million, of 50 products in
200 subsidiaries, take about 50 s and 800 MB. One crowded product is slower than several: 100,000
installations of it in 200 subsidiaries take about 25 s. A product's time can also grow with its
entitlements times its installations (12 s for 32,000 of each), and with the square of one person's
devices (5 s for 32,000).

## What's proved, checked and tested

**Checked on every call.** The search isn't proved. Each of its answers goes through an audit, and
the program panics rather than report one that fails. The audit is proved to accept exactly the
assignments that obey these rules (src/rules.stet and src/waste.stet):
- No entitlement is used beyond its count, or outside its product, versions and territories.
- A license covers one person, one device, two of one person's devices if it has that right, or one
  core of one server.
- A subsidiary never lends a license that its own uncovered installation has the right to use.
- No installation has more licenses behind it than it requires.
- No license lies spare that has rights to an uncovered installation, whoever owns it.
- Nobody borrows a license that one of their own spares would replace, or a cheaper spare of
  anyone's. Nor do they borrow one for a device if they have a spare for each installation that it
  covers there. For a license on several devices, that's checked only where each installation has an
  entitlement with a spare for them all.

Each call also checks that what the search covered before any lending is still covered after it.

**Proved** of the library's report, for the assignment that was found:
- An installation counts as covered exactly when it has a license, or for a server, one for each
  required core. So it's never covered unless that many were bought with rights to it.
- If an installation is uncovered, each of its subsidiary's licenses with rights to it is in use in
  that subsidiary.
- The licenses listed beside an installation are just those behind it, with the right entitlement,
  owner, number and `#`. With those that it lacks, they add up to what it requires.
- The licenses used and spare in each entitlement are right.
- Each entitlement that a subsidiary borrows from has one charge, with its owner, the number
  borrowed and their price. There are no others, so one that uses only its own licenses pays nothing.
- Each uncovered installation is named in one line of the shortfall, which has its subsidiary,
  product, version, territory and metric. A line has what its devices lack, where a device with
  several copies counts the one that lacks most. There are no other lines.
- An estate is refused if it repeats an id, disagrees about a device or has too many cores to add
  up. The only other refusal is for a charge that's too large.

**Only tested:**
- That the search ends and passes its checks.
- That what it covers before any lending is what each subsidiary would cover if it stood alone.
- That sharing leaves a subsidiary no more to buy than it has alone, unless it covers more.
- That nobody has to buy while they lend a license that would make room, if their other
  installations changed licenses.
- That nobody is moved onto a loan to lend their own license to someone who could have had another.
  Where licenses are shared, this is missed in about 1 in 4,000 small estates of servers.
- That no server is left short of cores that cover nothing elsewhere. That's tested for a subsidiary
  on its own, and with several it's missed in about 1 in 2,000 small estates.
- That nobody buys or borrows a license where they could share one that's already in use.
- That a loan for several devices goes back when spares from different entitlements would replace
  it. The ways to do so are tried in turn, and not all of them for a person with many devices.
- How good the answer is, against a maximum flow and an exhaustive search.
- The order of the charges and the shortfall, and that a refused charge really is too large.
- Reading an estate, printing a report, and the exit codes.

## Where things are

| In src/ | |
|-|-|
| estate, rules, waste, harms | The input, the rules with their audit, and what follows from them |
| assignment | Splits the estate by product, and serves purchasers before borrowers |
| workstations, trades, servers | Choose which installations share a license, and which go first |
| savings, repeats | Gives back needless loans, finds cheaper ones, and shares what the search overlooked |
| seating, pool | Keep the assignment in the making, and move licenses to make room |
| coverage, charges, shortfall | The report |
| main, tables | The command |

coverage.stet, at the top, lists what other programs can import, and test/library.sh tries it.
test/large.py checks the built program's report on a large estate, and slow/million.sh on a larger.
test/growth.py checks how its time grows.
