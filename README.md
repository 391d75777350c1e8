# Software License Coverage

This program works out which of a company's software licenses cover which of its installations. It's
for a company whose subsidiaries buy their own licenses and lend each other the spares. Each
subsidiary is served from its own licenses first. Then spares are lent, and flexible licenses are
rearranged to cover more. The report gives the licenses behind each installation, the charges
between subsidiaries, and what's left to buy.

It's a library, with a small command that drives it.

## An example

Run `stet build` in this folder to make the command, tmp/main. Its input is an *estate*, which lists
what was bought and what's installed. Here Berlin has bought three licenses, and Austin has none.

```console
$ cat examples/january.json
{
  "date": "2027-01-01",
  "entitlements": [
    {"id": "cad", "owner": "Berlin", "product": "CAD", "version": "2026",
     "downgrades": ["2024"], "territories": "worldwide", "metric": "device",
     "count": 3, "price": 900, "lock_days": 90}
  ],
  "installations": [
    {"id": "cad-1", "subsidiary": "Berlin", "product": "CAD", "version": "2026",
     "territory": "DE", "device": "studio"},
    {"id": "cad-2", "subsidiary": "Austin", "product": "CAD", "version": "2024",
     "territory": "US", "device": "lathe"}
  ]
}
```

Austin borrows one of Berlin's licenses, and is charged for it.

```console
$ tmp/main examples/january.json
Covered: 2 of 2 installations

Installations
installation  status   licenses
cad-1         covered  1 of cad (#1)
cad-2         covered  1 of cad (#2)

Entitlements
entitlement  count  used  spare
cad              3     2      1

Charges
borrower  lender  entitlement  licenses  amount
Austin    Berlin  cad                 1  900.00

Shortfall: none

Changes
entitlement  subsidiary  holder  licenses
cad          Austin      lathe         +1
cad          Berlin      studio        +1

Idle: none
```

In February, Austin has replaced its lathe with a mill and a press. To carry on from January, save
that month's report as JSON and pass it with `--previous`. The mill gets the spare. The lathe's
license is locked for 90 days, so it lies idle, and Austin has to buy one for the press.

```console
$ tmp/main examples/january.json --json > tmp/january-report.json
$ tmp/main examples/february.json --previous tmp/january-report.json
Covered: 2 of 3 installations

Installations
installation  status      licenses
cad-1         covered     1 of cad (#1)
cad-3         covered     1 of cad (#2)
cad-4         short by 1

Entitlements
entitlement  count  used  spare
cad              3     3      0

Charges
borrower  lender  entitlement  licenses    amount
Austin    Berlin  cad                 2  1,800.00

Shortfall
subsidiary  product  version  territory  metric  to buy
Austin      CAD      2026     US         device       1

Changes
entitlement  subsidiary  holder  licenses
cad          Austin      mill          +1

Idle
entitlement  subsidiary  holder  licenses  free on
cad          Austin      lathe          1  2027-04-01
```

A *statement* is one subsidiary's part of the report. Berlin's shows what Austin owes it, but none
of Austin's devices.

```console
$ tmp/main examples/february.json --previous tmp/january-report.json --subsidiary Berlin
Statement for Berlin
Covered: 1 of 1 installation

Installations
installation  status   licenses
cad-1         covered  1 of cad (#1)

Entitlements
entitlement  count  used  spare
cad              3     3      0

Charges
borrower  lender  entitlement  licenses    amount
Austin    Berlin  cad                 2  1,800.00

Shortfall: none

Changes: none

Idle: none
```

`1 of cad (#2)` means one license of the entitlement `cad`. Installations that show the same `#`
number share their licenses, as two do in examples/estate.json, which also has servers.

## The command

The command reads the estate from a file, or from standard input if you name the file `-`. It exits
with 0 after a report, even one with a shortfall, with 1 if the estate, the earlier report or the
subsidiary's name is refused, with 2 for a wrong argument or a file that can't be read, and with 3
if output was lost. A closed pipe ends it quietly with 141.

An estate has a list of `entitlements` and a list of `installations`, and may have a `date`
(YYYY-MM-DD) and a list of `holdings`. Unknown fields are refused.

| Entitlement | |
|-|-|
| `id`, `product`, `version` | Names, as text |
| `owner` | The subsidiary that bought it |
| `downgrades` | Optional: each older version that it also covers |
| `territories` | `"worldwide"`, or `{"only": ["DE", "FR"]}` |
| `metric` | What one license covers: a `"user"` on all their devices, a `"device"`, or a server's `"core"` |
| `second_device` | Optional: `true` if a device license also covers one more device of the same user |
| `count` | How many licenses it has |
| `price` | What another subsidiary is charged for one, with up to two decimal places |
| `lock_days` | Optional: how long one has to stay with a holder, from 0 to 3,650 |

| Installation | |
|-|-|
| `id`, `subsidiary`, `product`, `version`, `territory`, `device` | Names, as text |
| `user` | Optional: the device's primary user |
| `cores` | Only for a server that's licensed by the core: how many it requires |

| Holding | |
|-|-|
| `entitlement`, `subsidiary` | Names, as text |
| `holder` | The person for a user license, and otherwise the device |
| `licenses` | How many, at least 1 |
| `since` | The day that they were assigned, which can't be after the estate's date |

### Carrying on

A report with a date has three more lists, sorted by entitlement, subsidiary, holder and date.
`holdings` says who holds each license and since when, and is only in the JSON. `changes` gives each
holder's difference from the holdings given. `idle` has the locked licenses that cover nothing, each
with the day that it's `free_on`.

`--previous` takes the holdings from such a report. The estate then needs a date, and can't have
holdings of its own. A statement or an estate is refused in place of the report, since either could
break a lock.

- A held license is locked until `lock_days` after `since`. Until then it stays with its holder,
  even if it's a loan whose owner is short. An idle one counts as used, and is charged for.
- A free license stays too, unless it's no longer needed there, or moving it leaves less to buy,
  covers more while uncovering nothing, or keeps a rule, as recalling a loan does. A license that
  stays keeps its `since`.
- A second device isn't a holder, and may change at any time. That's tried before any license moves.
  A license that's newly put on two devices is held by the first by name.
- If an entitlement is gone or its count is cut, the excess is dropped, locked or not. It's taken
  from holders with no installation of the product, then from borrowers, then from the rest, and
  from the last listed first.

### Statements

With `--subsidiary NAME`, the whole estate is checked and assigned as usual. The report then keeps
that subsidiary's installations, the entitlements that it owns, the charges that it owes or is owed,
and its lines of the other lists. They have the same order and numbers as in the whole report,
except that `Covered` counts only its own installations. The JSON has a further field, `subsidiary`.

The name is refused if no entitlement, installation or holding has it. The message for a refused
estate may name any subsidiary's records.

## The library

`coverage.cover` takes an `Estate` and returns a `Report`, or fails with a `Problem`. It uses no
files, clock or network. `coverage.statement` narrows that report to one subsidiary's, or fails with
an `UnknownSubsidiary`. It assigns nothing, so call it for as many as you like. Give it the estate
that the report was made from: it panics if their ids differ, or if the report is a statement.

Add the library to a Stet program with `stet add THIS_FOLDER acme/coverage`:

```stet
import acme/coverage { Entitlement, Estate, Installation }

fn main() {
  estate = Estate {
    entitlements: [Entitlement {
      id: "cad-1", owner: "Berlin", product: "CAD", version: "2026", downgrades: ["2024"],
      territories: :worldwide, metric: :device, count: 5, price: 900.00,
    }],
    installations: [Installation {
      id: "pc-7", subsidiary: "Austin", product: "CAD", version: "2024", territory: "US",
      device: "shop-floor",
    }],
  }

  report = coverage.cover(estate)
  for charge in report.charges {
    Console.print("{charge.borrower} owes {charge.lender} {charge.amount}")
  }

  for name in ["Austin", "Berlin"] {
    statement = coverage.statement(estate, report, name)
    Console.print("{name} has {statement.installations.size} installed")
  }
}
```

## What's proved, checked and tested

**Checked on every call.** The search isn't proved. Each of its answers goes through an audit, and
the program panics rather than report one that fails. The audit is proved to accept exactly the
assignments that obey these rules (src/rules.stet, src/waste.stet and src/locks.stet):
- No entitlement is used beyond its count, or outside its product, versions and territories.
- A license covers one person, one device, two of one person's devices if it has that right, or one
  core of one server.
- A subsidiary never lends a license that its own uncovered installation has the right to use,
  unless the loan is locked.
- No installation has more licenses behind it than it requires.
- No license lies spare that has rights to an uncovered installation, whoever owns it.
- No free loan could be replaced by one of the borrower's own spares, or by a cheaper spare of
  anyone's. Nor could several of the borrower's spares replace it, though for a loan on several
  devices that's only partly checked.
- A locked license stays with its holder unless a cut drops it, and only a locked one is idle.
- A holder keeps no more licenses than it had. Each one that it keeps is idle or covers something on
  that holder.

A call also checks that lending uncovers nothing that the search had covered before it. That check
may be skipped for a product with holdings that began on the estate's own date, as on a rerun.

**Proved** of the library's report, for the assignment that was found:
- An installation counts as covered exactly when it has a license, or for a server, one for each
  required core. So it's never covered unless that many were bought with rights to it.
- If an installation is uncovered, each of its subsidiary's licenses with rights to it is in use in
  that subsidiary, or is locked.
- The licenses listed beside an installation are just those behind it, with the right entitlement,
  owner, number and `#`. With those that it lacks, they add up to what it requires.
- The licenses used and spare in each entitlement are right.
- Each entitlement that a subsidiary borrows from has one charge, with its owner, the number
  borrowed and their price. There are no others, so one that has only its own licenses pays nothing.
  Idle licenses count, both here and as used.
- Each uncovered installation is named in one line of the shortfall, which has its subsidiary,
  product, version, territory and metric. A line has what its devices lack, where a device with
  several copies counts the one that lacks most. There are no other lines.
- Unless its entitlement is gone or has fewer licenses than are held, each locked holding is in the
  report's holdings, with its holder, its date and at least as many licenses.
- Licenses that the search kept with their holders are listed with their old dates. Any other
  holding has the estate's date. That newly assigned licenses are listed at all is only tested.
- Without a date, the report has no holdings, changes or idle list.
- An estate is refused if it repeats an id, disagrees about a device, has too many cores or held
  licenses to add up, or has holdings with no date or from after it. The only other refusal is for a
  charge that's too large.

**Proved** of the library's statements (src/statements.stet), if you give it the estate that the
report was made from:
- A statement has all of its subsidiary's lines of the whole report and no others, unchanged and in
  the same order.
- It has no other subsidiary's installation, even in its shortfall, and no other's holding, change
  or idle license.
- A name is refused exactly when no entitlement, installation or holding has it.

**Only tested.** The next section says where some of these are missed.
- The search ends and passes its checks.
- If no license can be shared, as with plain device or core licenses and one installation on each
  machine, there are as few licenses left to buy as the locks allow. That's tested against a maximum
  flow, and other answers against an exhaustive search.
- Each subsidiary keeps what it would cover alone, and has no more to buy unless it covers more.
- Nobody has to buy while they lend a free license that would make room if their other installations
  changed licenses, even borrowed ones.
- Nobody is moved onto a loan to lend their own license to someone who could have had another.
- No server is left short of cores that cover nothing elsewhere.
- Nobody buys or borrows a license where they could share one that's already in use, and a loan for
  several devices goes back when spares from different entitlements would replace it.
- A locked license serves its holder first. A free one moves only for a gain or a rule, and keeps
  its date if it stays.
- Running again on a report's holdings changes none unless that gains something, and an estate that
  never changes comes to rest.
- A cut drops the right licenses, and the changes and the idle list are right.
- Newly assigned licenses are listed with the right holders. The next run's locks depend on that,
  and so does a statement's naming only its own people and devices.
- The report's lists are in order, and a refused charge really is too large.
- The command reads its files, prints its reports and exits as this page says.

## Limits

### What may surprise you
- Licenses to buy are counted, and not priced.
- With holdings, adding or removing one workstation among 10,000 usually moves up to five licenses,
  and rarely 30.
- Charges can drift upward, since held licenses don't move just to save a loan. After twelve months,
  one company's were up to a fifth higher than an undated run's.
- An unchanged estate can have more to buy in its second month. Locked loans count toward what a
  subsidiary would cover alone, so its own cores may leave a covered server for one that they
  complete with such a loan.
- Scarce cores go to the servers that lack the fewest, and in a tie to the one with more to buy,
  even for a version that nobody owns. That once left 10,000 cores to buy where 8,000 would have
  done.

### Where the search can miss
Choosing who shares a license has no fast exact method, and nor does completing the most servers. So
more is bought than need be in up to 3 of 100 small, crowded estates. That's by two licenses at
most, but **the gap may grow with the estate**. Buying the shortfall may leave a small one, a later
run may find a small gain, and just adding a date can change the answer a little.

These are rarer, at about 1 in 1,000 small estates or fewer where they've been counted:
- With several subsidiaries, a server can be short of cores that cover nothing elsewhere.
- Servers are rearranged for at most 2,000 rounds in each subsidiary, and as many again with loans,
  which may be too few for thousands of cores.
- Where licenses are shared, a loan can stay if recalling it takes a different choice of who shares.
  One that would only free a license which its owner borrows may stay too, and does if the borrower
  shares it, or holds it and shares any other of that product.
- Where licenses are shared, a purchaser can be moved onto a loan needlessly. No held license moves
  just to end such a loan.
- For a person with many devices, not every way to replace a loan is tried.
- With holdings, a subsidiary can have other installations covered than it would alone, or fewer.
- The moves aren't always the fewest, and a shared license can move for a gain that was to be had
  without it.
- A rerun can change holdings for no gain. In crowded estates of a few hundred installations, up to
  1 in 500 do.
- With locks, an unchanged estate can go on moving cores for years. A server with trillions of cores
  can give back a few in every run.

### Known bugs
- On a first run with a date, a subsidiary with second-device rights can have more to buy than it
  would alone, just because another subsidiary runs the product.
- Very rarely, a rerun chooses worse second devices, and so covers less and buys more with the same
  holdings.
- Servers that run two versions are slow in many subsidiaries, even without a date. In 200
  subsidiaries, 100,000 installations have taken up to three minutes.
- A crowded estate with few subsidiaries can be slow with a date. With two subsidiaries and 100,000
  installations, a first run on workstations has taken two minutes, and carrying on with servers
  half a minute, against 1 to 3 s undated.

### Speed
These times are rough, and the program uses one core.

| Installations | Undated | First with a date | Carrying on |
|-|-|-|-|
| 110,000 in 40 subsidiaries, nearly all covered | 0.6 s | 1.8 s | 1.4 s |
| 9,075 under 200 entitlements with second-device rights | 1 s | 3 s | 1 s |
| 100,000 of 3 products in 50 subsidiaries | 4 s | 6 s | 2.5 s |
| A million of 50 products in 200 subsidiaries | 50 s, 800 MB | 70 s, 1.1 GB | 30 s, 1.4 GB |

So where an undated run is quick, carrying on takes two to two and a half times as long, and a first
run with a date about three times. A statement takes the command as long as the whole report, and
the library about 3 ms for the 100,000.

One crowded product is slower than several: 100,000 installations of it in 200 subsidiaries take
about 25 s. A product's time can also grow with its entitlements times its installations (12 s for
32,000 of each), and with the square of one person's devices (5 s for 32,000).

## Where things are

NOTES.md has the rules that must always hold, and the finer ones that this page leaves out.

| In src/ | |
|-|-|
| estate, rules, waste, locks, harms | The input, the rules with their audit, and what follows from them |
| assignment | Splits the estate by product, and serves purchasers before borrowers |
| roster, tallies | Number the installations and holders, and count what grants cover |
| workstations, trades, servers | Choose which installations share a license, and which go first |
| seating, pool | Keep the assignment in the making, and move licenses to make room |
| savings, repeats | Give back needless loans, find cheaper ones, and share what was overlooked |
| loans, recalls, chains | Take back the loans that their owners need |
| carrying, promises, reruns | The steps of a run with a date, which carrying lists in order |
| cuts, stakes, seconds | Find what's still held, and put those licenses to use where they are |
| origins, slots | A seating's held licenses, and the second devices of those that can't move |
| coverage, charges, shortfall, holdings | The report |
| statements | One subsidiary's part of it |
| main, tables | The command |

coverage.stet, at the top, lists what other programs can import. Each .tests file is named for its
subject. Most of the random tests are in model, exhaustive and months, and the helpers are in
samples, worlds and reports.

`stet test --scripts` also runs the scripts in test/, which try this page's examples and check the
built program on large estates. The two in slow/ are run by hand, with `PROGRAM` set to the built
program's full path.
