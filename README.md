# Software License Coverage

A library that assigns a company's software licenses to its installations, and a small command that
drives it. Each subsidiary is served from its own licenses first. Then spares are lent, and flexible
licenses are rearranged to cover more. The report gives the licenses behind each installation, the
charges between subsidiaries, and what's left to buy. A run can carry on from the last one's
holdings, so that licenses stay where they are and reassignment locks are respected.

## The command

    stet build
    tmp/main examples/estate.json           # prints examples/report.txt
    tmp/main --json - < examples/estate.json
    tmp/main february.json --previous january-report.json
    tmp/main examples/estate.json --subsidiary Austin

It exits with 0 after a report, even one with a shortfall, with 1 if the estate, the earlier report
or the subsidiary's name is refused, with 2 for a wrong argument or a file that can't be read, and
with 3 if output was lost. A closed pipe ends it quietly with 141.

An estate has a list of `entitlements` and a list of `installations`, and may have a `date`
(YYYY-MM-DD) and a list of `holdings`. Unknown fields are refused.

| Entitlement | |
|-|-|
| `id`, `product`, `version` | Names, as text |
| `owner` | The subsidiary that bought it |
| `downgrades` | Optional: each older version that it also covers |
| `territories` | `"worldwide"`, or `{"only": ["DE", "FR"]}` |
| `metric` | What one license covers: a `"user"` on all their devices, a `"device"`, or a server's `"core"` |
| `second_device` | Optional: `true` if a device license also covers one more device of the same user |
| `count` | How many licenses it has |
| `price` | What another subsidiary is charged for one, with up to two decimal places |
| `lock_days` | Optional: how long one has to stay with a holder, from 0 to 3,650 |

| Installation | |
|-|-|
| `id`, `subsidiary`, `product`, `version`, `territory`, `device` | Names, as text |
| `user` | Optional: the device's primary user |
| `cores` | Only for a server that's licensed by the core: how many it requires |

| Holding | |
|-|-|
| `entitlement`, `subsidiary` | Names, as text |
| `holder` | The person for a user license, and otherwise the device |
| `licenses` | How many, at least 1 |
| `since` | The day that they were assigned, which can't be after the estate's date |

In the report, `8 of db-berlin (#4)` means eight licenses of that entitlement. Installations that
show the same `#` number share them.

## Carrying on

Holdings need a date. `--previous` takes them from an earlier `--json` report that was made with a
date, and the estate then can't have its own. It has to be the whole report, so one subsidiary's
statement is refused, and so is an estate. Either could break a lock.

- A held license is locked until `lock_days` after `since`. Until then it stays with its holder, even
  if it's a loan whose owner is short. One that covers nothing is idle, but is used and charged for.
- A free license stays too, unless it's no longer needed there, or moving it leaves less to buy,
  covers more while uncovering nothing, or keeps a rule, as recalling a loan does.
- A second device isn't a holder, and may change at any time. That's tried before any license moves.
  A license that's newly put on two devices is held by the first by name.
- If an entitlement is gone or its count is cut, the excess is dropped, locked or not: from holders
  with no installation of the product, then borrowers, then the rest, and last listed first.

**Charges can drift upward** from run to run, since held licenses don't move just to save a loan.
After twelve monthly runs, one company's were up to a fifth higher than an undated run's.

**An unchanged estate can have more to buy in its second month.** A subsidiary keeps what it would
cover alone, and its locked loans count toward that. So its own cores may leave a covered server for
one that they complete with such a loan, though nobody gains by it.

With a date, the report has three more lists, sorted by entitlement, subsidiary, holder and date. The
tables show the last two.

| | |
|-|-|
| `holdings` | The next run's input. Licenses that stayed keep their `since` |
| `changes` | Each holder's difference from the holdings given, as signed `licenses` |
| `idle` | The idle licenses, each with the day that it's `free_on` |

## One subsidiary's statement

With `--subsidiary NAME`, the whole estate is checked and assigned as usual. The report then keeps
only these lines, in the same order:

- That subsidiary's installations, with the same `#` numbers. `Covered` counts only these.
- The entitlements that it owns, with their whole count, used and spare.
- The charges in which it's the borrower or the lender.
- Its lines of the shortfall, and with a date, its holdings, changes and idle licenses.

The text begins `Statement for NAME`, and the JSON has a field `subsidiary`. The name is compared
exactly, and is refused if no entitlement, installation or holding has it. The message for a refused
estate may name any subsidiary's records.

## The library

`coverage.cover` takes an `Estate` and returns a `Report`, or fails with a `Problem`. It uses no
files, clock or network. `coverage.statement` narrows that report to one subsidiary's, or fails with
an `UnknownSubsidiary`. It assigns nothing, so call it for as many as you like. Give it the estate
that the report was made from: it panics if their ids differ, or if the report is a statement.

Add the library to a Stet program with `stet add THIS_FOLDER acme/coverage`:

```stet
import acme/coverage { Entitlement, Estate, Installation }

fn main() {
  estate = Estate {
    entitlements: [Entitlement {
      id: "cad-1", owner: "Berlin", product: "CAD", version: "2026", downgrades: ["2024"],
      territories: :worldwide, metric: :device, count: 5, price: 900.00,
    }],
    installations: [Installation {
      id: "pc-7", subsidiary: "Austin", product: "CAD", version: "2024", territory: "US",
      device: "shop-floor",
    }],
  }

  report = coverage.cover(estate)
  for charge in report.charges {
    Console.print("{charge.borrower} owes {charge.lender} {charge.amount}")
  }

  for name in ["Austin", "Berlin"] {
    statement = coverage.statement(estate, report, name)
    Console.print("{name} has {statement.installations.size} installed")
  }
}
```

## How good the answer is

If no license can be shared, as with plain device or core licenses and one installation on each
machine, there are as few licenses left to buy as the locks allow. They're counted, not priced.

Choosing who shares a user or second-device license has no fast exact method, and nor does
completing the most servers. There the answer obeys every rule, but may not be the best. On 500
small, crowded random estates of each kind, it leaves as few licenses to buy as an exhaustive search
in 494 with workstations, and in 487 with servers that run two versions. It's never more than two
licenses worse there, but **the gap may grow with the estate**, since each person can be such a
miss. For the same reason, a new run after buying the shortfall may still show a small one, and a
run that carries on may find a small gain that the last one missed. Where licenses are shared, just
adding a date can change the answer a little, since the gains and changes that the next run would
make are made at once.

**Scarce cores go to the servers that lack the fewest,** and in a tie to the one with more to buy.
That's so even where a server also runs a version that nobody owns. On 1,000 such servers it left
10,000 cores to buy where 8,000 would have done.

A product's servers are rearranged for at most 2,000 rounds in each subsidiary, and as many again
with loans. Servers with thousands of cores might have gained from more.

With holdings, adding or removing one workstation among 10,000 usually moves up to five licenses,
and rarely 30.

100,000 installations of 3 products in 50 subsidiaries take about 4 s. A million, of 50 products in
200 subsidiaries, take about 50 s and 800 MB. One crowded product is slower than several: 100,000
installations of it in 200 subsidiaries take about 25 s. A product's time can also grow with its
entitlements times its installations (12 s for 32,000 of each), and with the square of one person's
devices (5 s for 32,000).

Carrying on from holdings takes about 3 s for the 100,000, and 40 s and 1.4 GB for the million.
Estates that are quick anyway take two to four times as long as without. The first run with a date
is usually the slowest, at 7 s and 70 s, and about three times as long for the quick ones. So 9,075
installations under 200 entitlements with second-device rights take 1 s undated, 3 s with a date and
under 1 s to carry on.

Two kinds of estate are much slower, and are still open in REVIEWS.md:
- **Servers that run two versions,** in many subsidiaries, even without a date. 15,000 installations
  in 200 subsidiaries take 10 to 20 s, and 100,000 take one to three minutes (bug 7).
- **Crowded estates with a date and few subsidiaries.** With two subsidiaries and 20 entitlements, a
  first run on 100,000 workstation installations took from 20 s to two minutes, against 3 s undated.
  Carrying on with as many on servers took up to half a minute, against under 1 s (bug 2).

A statement takes the command about as long as the whole report. In the library, each one is a pass
over that report, which takes about 3 ms for the 100,000.

## What's proved, checked and tested

**Checked on every call.** The search isn't proved. Each of its answers goes through an audit, and
the program panics rather than report one that fails. The audit is proved to accept exactly the
assignments that obey these rules (src/rules.stet, src/waste.stet and src/locks.stet):
- No entitlement is used beyond its count, or outside its product, versions and territories.
- A license covers one person, one device, two of one person's devices if it has that right, or one
  core of one server.
- A subsidiary never lends a license that its own uncovered installation has the right to use,
  unless the loan is locked.
- No installation has more licenses behind it than it requires.
- No license lies spare that has rights to an uncovered installation, whoever owns it.
- Unless it's locked, no loan could be replaced by one of the borrower's own spares, or by a cheaper
  spare of anyone's.
- Nor could several of the borrower's spares replace it between them. That's checked for a loan on
  one device. For a loan on several, it's partly checked, and otherwise only tested.
- A locked license stays with its holder unless a cut drops it, and only a locked one is idle.
- A holder keeps no more licenses than it had. Each one that it keeps is idle or covers something on
  that holder.

A call also checks that lending uncovers nothing that the search had covered before it. That check
may be skipped for a product with holdings that began on the estate's own date, as on a rerun.

**Proved** of the library's report, for the assignment that was found:
- An installation counts as covered exactly when it has a license, or for a server, one for each
  required core. So it's never covered unless that many were bought with rights to it.
- If an installation is uncovered, each of its subsidiary's licenses with rights to it is in use in
  that subsidiary, or is locked.
- The licenses listed beside an installation are just those behind it, with the right entitlement,
  owner, number and `#`. With those that it lacks, they add up to what it requires.
- The licenses used and spare in each entitlement are right.
- Each entitlement that a subsidiary borrows from has one charge, with its owner, the number
  borrowed and their price. There are no others, so one that has only its own licenses pays nothing.
  Idle licenses count, both here and as used.
- Each uncovered installation is named in one line of the shortfall, which has its subsidiary,
  product, version, territory and metric. A line has what its devices lack, where a device with
  several copies counts the one that lacks most. There are no other lines.
- Unless its entitlement is gone or has fewer licenses than are held, each locked holding is in the
  report's holdings, with its holder, its date and at least as many licenses.
- Licenses that the search kept with their holders are listed with their old dates. Any other
  holding has the estate's date. That newly assigned licenses are listed at all is only tested.
- Without a date, the report has no holdings, changes or idle list.
- An estate is refused if it repeats an id, disagrees about a device, has too many cores or held
  licenses to add up, or has holdings with no date or from after it. The only other refusal is for a
  charge that's too large.

**Proved** of the library's statements (src/statements.stet), if you give it the estate that the
report was made from:
- A statement has all of its subsidiary's lines of the whole report and no others, unchanged and in
  the same order.
- It has no other subsidiary's installation, even in its shortfall, and no other's holding, change
  or idle license.
- A name is refused exactly when no entitlement, installation or holding has it.

**Only tested.** The bugs that are named here are in REVIEWS.md.
- That the search ends and passes its checks.
- That each subsidiary keeps what it would cover if it stood alone, and has no more to buy unless it
  covers more. With holdings, a tie goes to what's covered already, so about 1 in 1,000 small estates
  has a different installation covered than it would alone. About 1 in 10,000 has fewer. A first run
  with a date can miss this too (bug 4).
- That nobody has to buy while they lend a free license that would make room, if their other
  installations changed licenses, even borrowed ones. Where no license can be shared, the search is
  exact, and is tested against a maximum flow. Where one can, it can still miss room that takes a
  different choice of who shares. It may also leave a loan that would only free a license which its
  owner borrows, and does so if the borrower shares that loan, or holds it and shares any other.
- That nobody is moved onto a loan to lend their own license to someone who could have had another.
  Where licenses are shared, this is missed in about 1 in 4,000 small estates of servers. A held
  license doesn't move just for this.
- That no server is left short of cores that cover nothing elsewhere. That's tested for a subsidiary
  on its own, and with several it's missed in about 1 in 2,000 small estates.
- That nobody buys or borrows a license where they could share one that's already in use.
- That a loan for several devices goes back when spares from different entitlements would replace
  it. The ways to do so are tried in turn, and not all of them for a person with many devices.
- That running again on a report's holdings changes none, unless that gains something. This is
  missed in about 1 in 50,000 small estates, often on servers with trillions of cores, and in up to
  1 in 500 crowded ones of a few hundred installations. A rerun can also choose worse second
  devices, and so leave more to buy. That was seen in 1 of 150,000 (bug 9).
- That a free license moves only for a gain or a rule. The moves aren't always the fewest that would
  do. Where licenses are shared, a move can bring a gain that was also to be had without it, as in
  about 1 in 8,000 small estates of people with several devices.
- That an estate which never changes comes to rest. Without locks, all of 240,000 small estates did.
  With locks, 1 of 160,000 was still moving cores after two years. A server with trillions of cores
  can go on giving back a few needless ones in each run.
- That a locked license serves its holder first.
- How many licenses a cut drops, and which.
- That a free license which stays with its holder keeps its date, and so isn't locked afresh.
- The holdings of newly assigned licenses, which the next run's locks depend on. So it's only tested
  that the holders in a statement are that subsidiary's own people and devices.
- The changes and the idle list.
- How good the answer is, against a maximum flow and an exhaustive search.
- The order of the report's lists, and that a refused charge really is too large.
- Reading an estate or an earlier report, printing a report or a statement, and the exit codes.

## Where things are

| In src/ | |
|-|-|
| estate, rules, waste, locks, harms | The input, the rules with their audit, and what follows from them |
| assignment | Splits the estate by product, and serves purchasers before borrowers |
| workstations, trades, servers | Choose which installations share a license, and which go first |
| savings, repeats | Gives back needless loans, finds cheaper ones, and shares what the search overlooked |
| seating, pool, chains | Keep the assignment in the making, and move licenses to make room |
| cuts, roster, stakes, seconds | Find who still holds what, and put those licenses to use where they are |
| carrying, promises, reruns | Carry on from there, keep what's covered alone, and leave the next run nothing to change |
| origins, recalls, slots | A seating's held licenses, its recalled loans, and the second devices of locked ones |
| coverage, charges, shortfall, holdings | The report |
| statements | One subsidiary's part of it |
| main, tables | The command |

coverage.stet, at the top, lists what other programs can import, and test/library.sh tries it.
test/large.py checks the built program's report on a large estate, and slow/million.sh on a larger.
test/growth.py checks how its time grows, and test/dates.py what a date adds to it.
