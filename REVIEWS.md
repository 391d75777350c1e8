# Reviews

Bugs 1, 3, 5, 6 and 8 are fixed, and the owner has decided each question below. Bugs 4 and 7 are
open. So are 2 and 9: the script for one and the estate for the other now come out right, but other
estates still show them. README.md says what can be missed today.

## 2027-01-09, of commit 293a3d7

Four bugs were found. None overuses a license, gets a charge's arithmetic wrong or leaks into a
statement.

**What was tried,** all through the built command:
- 46,000 small random estates, undated and over four months, against NOTES.md's rules, each
  subsidiary alone, and reruns. 260,000 more with arbitrary holdings. Nothing panicked.
- Rule 5 against an exhaustive search, on 56,000 estates of workstations.
- Statements, changes and holdings' dates against the whole report, on 20,000 histories. All agreed.
- 60,000 unchanged estates run again and again, and estates built from a known answer.
- 300 shapes of large estate, timed undated, dated and carrying on.
- Odd numbers, dates and names, repeated fields, files cut short or doubled, and the wrong file.

Below, there is one product, and no date unless one is given. Unless it says otherwise, a license is
a worldwide device license at 100.00 with no lock, and an installation is in DE on its own device.
Installations are listed in the order given.

### Bug 1. A subsidiary is told to buy while it lends the license that would cover it

Rule 5 forbids this, "directly or by having the subsidiary's other installations change licenses".
It happened in about 1 in 400 small estates with shared licenses, and 1 in 1,200 without.

**With shared licenses.** A owns one each of:
- `both`: version 2, with a downgrade to 1 and second-device rights
- `us2`: version 2, US only
- `old`: version 1.

A's user ann has ann1 (version 1, US) and ann2 (version 2, US). A's user bob has bob1 (version 1)
and bob2 (version 2). B has b (version 2, US).

- Right: A's three licenses cover all four of its installations, with `both` on bob's two, `old` on
  ann1 and `us2` on ann2. B buys 1. The program says so if bob's are listed first.
- Seen: `both` is on ann's two, bob2 is uncovered, **A buys 1, and `us2` is lent to B**. A date makes
  no difference.

**With nothing shared.** A owns `a`: 2 licenses of version 2, with a downgrade to 1, DE only. B owns
`b`: 2 of version 1. The installations are c1, de1, us1, c2, de2, us2. The c's are C's, of version 2.
The others are A's, of version 1, and the us's are in the US.

- Right: `a` covers de1 and de2, A borrows `b` for us1 and us2, and C buys 2. The program says so if
  the order is c1, c2, de1, de2, us1, us2.
- Seen: de1 is moved onto `b`, **one `a` is lent to C, us2 is uncovered, and A buys 1**. A still pays
  for both of `b`, and no more is covered in all. With 1,000 of each, A lends 500 and buys 500.

### Bug 2. Carrying on can take minutes where an undated run takes seconds

The script below makes two months of an estate with three entitlements, two subsidiaries and no
locks. Each month has a different 95% of the installations.

    python3 months.py 160000
    tmp/main --json 1.json > report.json
    tmp/main 2.json --previous report.json

- Right: a few seconds. README.md gives about 3 s for 100,000, and says that quick estates take about
  twice as long with holdings. The ticket that added holdings asked for at most double.
- Seen, for the last command:

| Argument | Installations | Without date or holdings | Carrying on |
|-|-|-|-|
| 20000 | 51,110 | 0.3 s | 7 s |
| 40000 | 102,484 | 0.7 s | 55 s |
| 80000 | 204,415 | 1.3 s | 59 s |
| 160000 | 409,443 | 3.6 s | 172 s |

```python
import json, random, sys
r, n = random.Random(1), int(sys.argv[1])
def bought(id, version, metric, percent, **more):
    return dict(id=id, owner="A", product="p", version=version, territories="worldwide",
                metric=metric, count=n * percent // 100, price=100, **more)
entitlements = [bought("old", "1", "device", 41, second_device=True),
                bought("new", "2", "device", 11, second_device=True),
                bought("named", "2", "user", 18, downgrades=["1"])]
rows = [dict(id=f"{u}-{d}-{v}", subsidiary=s, product="p", version=v, territory="DE",
             device=f"{u}-{d}", user=f"u{u}")
        for u in range(n) for s in [r.choice("AB")] for d in range(r.choice([1, 1, 2, 2, 3]))
        for v in r.choice(["1", "2", "12", "21"])]
for month in "12":
    json.dump(dict(date=f"2027-0{month}-01", entitlements=entitlements,
                   installations=[row for row in rows if r.random() > 0.05]),
              open(f"{month}.json", "w"))
```

Other random estates, each with 20 entitlements and two subsidiaries, were slow too. A first dated
run on 133,000 workstation installations took 40 s against 1.2 s undated. Carrying on with 111,000
server installations took 31 s against 0.8 s.

### Bug 3. An estate that never changes is told to move cores back and forth every month

These are all core licenses. A owns `old` (8 of version 1) and `new` (1 of version 2, with a downgrade
to 1). B owns `lent` (6 of version 2, with a downgrade to 1). The installations are A's x1, x2, z2,
y2 and y1, where the letter is the server and the digit is the version. x and y have 8 cores, and z
has 4. Run it on 2027-01-01, and then on the first of each month with the last report's holdings.

- Right: the changes stop. Rule 11 lets a free license move only for a gain or a rule, and no rule
  can call for both a move and its reverse.
- Seen: every one of 24 months has changes. From March on, 6 of `old` and 1 of `lent` swap between x
  and y, and the next month they swap back. x1 and y1 take turns to be uncovered, and there are
  always 2 covered and 18 to buy. This was 1 of the 60,000 unchanged estates, before it was shrunk.

### Bug 4. With a date, an unrelated subsidiary adds to a purchaser's shortfall

The date is 2027-01-01, and there are no holdings. A owns one license of version 2, with a downgrade
to 1, second-device rights and `lock_days` 90. A's user ann has z1, a1, a2, y1, b1 and b2, where the
letter is the device and the digit is the version. B has x, of version 1, and owns nothing.

- Right: the license covers devices a and b, and A buys 2. The program says so without B's x, and
  rule 9 says that A keeps that. README.md admits such a loss only with holdings.
- Seen: it covers a and z, so A has 3 covered in place of 4, and buys 3. Nothing is lent to B.

### For the owner to decide

- **Is the gap on large estates acceptable?** README.md says that it isn't known. It can grow with
  the estate. Take A's part of bug 1's first estate 1,000 times over, with counts of 1,000. Its
  licenses would cover everything, but A is told to buy 500 while 500 of `us2` lie spare. The 80
  large random estates that were built from a known answer had no such gap.
- **Should `--previous` refuse an estate?** It takes any JSON with a list of `holdings`. Say that
  January's estate has `"holdings": []`, and its one license gets locked to device a. If February's
  run is given that estate in place of its report, it moves the locked license to b, with exit code 0
  and no warning.
- **Should a server count as needy for a version that nobody owns?** B has 1,000 servers of 8 cores,
  which alternate between versions 1 and 2, and versions 1 and 3. A has 4,000 cores of version 2,
  with a downgrade to 1. B is told to buy 10,000 with 750 installations covered, where 8,000 with
  1,000 covered is possible. This follows the order for scarce cores in NOTES.md.

## 2027-01-09, a second review, of commit 6f64343

The code is the same as above, so bugs 1 to 4 are still open. Five more were found, and are numbered
on from those. None overuses a license, breaks a lock or gets a charge wrong.

**What was tried,** where the first review didn't look:
- 960,000 monthly runs of estates of up to 300 people, whose contracts change as they go: counts
  cut, and owners, metrics, rights and locks changed. Devices change user, cores and subsidiary too.
  Nothing panicked, and the locks, holdings' dates and idle licenses all passed a separate check.
- 170,000 reports followed by a rerun, by extra copies, and by buying the shortfall.
- 1,800,000 runs of one subsidiary, against the same run with every holding locked, for rule 11.
- 1,000 shapes of 10,000 installations, timed undated, with up to 150 territories, 20 versions and
  1,000 entitlements. 1,700 shapes of 3,000, run again unchanged and then with one installation less.
- The library, from another program. Links, pipes, a full disk, a report written over its own input,
  a byte order mark, and names with control characters or a leading dash. Nothing was wrong.

The estates below have the same defaults as above. Where an installation has a letter and a digit,
they're its device and its version. Times were taken three at once on four cores.

### Bug 5. Adding a date can turn 3 s into 3 minutes, on only 9,000 installations

Bug 2 took over 100,000 installations. This takes a few thousand, and no holdings. The script makes
an estate of 10 subsidiaries and 200 entitlements with second-device rights, half of them with locks.

    python3 first.py 1000 3 > estate.json
    tmp/main estate.json      # then add "date": "2027-01-01", and run it again

- Right: seconds. README.md says that a first run with a date takes up to three times as long.
- Seen: 40 to over 80 times as long. Of 18 estates from this script, 14 took over 30 times as long.

| Arguments | Installations | Undated | With a date |
|-|-|-|-|
| 350 3 | 3,213 | 0.8 s | 34 s |
| 1000 3 | 9,075 | 3 s | 173 s |
| 2000 3 | 18,284 | 6 s | stopped after 560 s |

```python
import json, random, sys
r, n = random.Random(int(sys.argv[2])), int(sys.argv[1])
countries = [f"c{c}" for c in range(30)]
rows = [dict(id=f"{u}-{d}-{v}", subsidiary=f"s{u % 10}", product="p", version=str(v),
             territory=country, device=f"{u}-{d}", user=f"u{u}")
        for u in range(n) for country in [r.choice(countries)] for d in range(r.randint(1, 8))
        for v in r.sample(range(20), r.randint(1, 3))]
entitlements = [dict(id=f"e{k}", owner=f"s{k % 10}", product="p", version=str(v),
                     downgrades=[str(o) for o in range(v)][-r.choice([1, 2, 20]):],
                     territories={"only": r.sample(countries, 10)}, metric="device",
                     second_device=True, count=r.randint(0, n // 30), price=100,
                     lock_days=r.choice([0, 90]))
                for k in range(200) for v in [r.randrange(20)]]
json.dump(dict(entitlements=entitlements, installations=rows), sys.stdout)
```

### Bug 6. A license is taken from a device that still needs it, for no gain

A owns one each of `pair` (version 2, with a downgrade to 1 and second-device rights) and `old`
(version 1). On 2027-01-01, its user ann has only the device desk, with version 2, which gets `pair`.
On 02-01, with that report's holdings, she also has a1, b2 and c2.

- Right: `pair` stays on desk and also covers b or c, `old` covers a, and A buys 1. Rule 11 lets a
  needed license leave only for less to buy, or to cover more while uncovering nothing. The program
  says so if the new devices are named x, y and z.
- Seen: **`pair` moves from desk to b, and desk is uncovered.** There are still 3 covered and 1 to
  buy. With 1,000 such people and counts of 1,000, all 1,000 desks lose their license.

### Bug 7. Servers that run two versions can take minutes, even without a date

The script makes servers in 200 subsidiaries, half of them with two versions, and 1,000 entitlements.

    python3 cores.py 67000 > estate.json
    tmp/main estate.json

- Right: README.md gives about 25 s for 100,000 installations of one crowded product in 200
  subsidiaries. A like estate of 100,000 servers with one version each took 1 s.
- Seen: 161 s for these 100,616 installations, and 18 s for the 15,036 that the argument 10000 gives.

```python
import json, random, sys
r, n = random.Random(2), int(sys.argv[1])
rows = [dict(id=f"{d}-{v}", subsidiary=f"s{d % 200}", product="p", version=str(v), territory="DE",
             device=f"d{d}", cores=cores)
        for d in range(n) for cores in [r.choice([4, 8, 16, 32])]
        for v in r.sample(range(6), r.randint(1, 2))]
entitlements = [dict(id=f"e{k}", owner=f"s{r.randrange(200)}", product="p", version=str(v),
                     downgrades=[str(o) for o in range(v)][-r.choice([1, 2, 9]):]
                                if r.random() < 0.75 else [],
                     territories="worldwide", metric="core", count=r.randint(1, n // 40), price=100)
                for k in range(1000) for v in [r.randrange(6)]]
json.dump(dict(entitlements=entitlements, installations=rows), sys.stdout)
```

### Bug 8. A workstation's license can also move back and forth every month

This is like bug 3, but with no servers. It turned up in an estate of 3,000 installations that began
with no holdings, and was shrunk to this:
- A owns `fr` (1 of version 3, with a downgrade to 1, FR only) and `wide` (3 of version 4, with
  downgrades to 1, 2 and 3 and second-device rights).
- B owns `us` (2 of version 2, with a downgrade to 1, US only).
- The installations are p2, p1, q2, q1, r2, r3, r1, s4, s1, b1, x1, x2, y1 and y2. b is B's, and the
  rest are A's. p and q are ann's, in the US. s and b are in FR.

Run it on 2027-01-01, with s holding 1 of `wide` since that day, and then on the first of each month
with the last report's holdings.

- Right: nothing changes after January, by rule 11.
- Seen: every one of 24 months has changes. One `wide` goes from x to y in February, and back in
  March. Each move uncovers a device, and there are always 12 covered and 2 to buy.

### Bug 9. A rerun can cover less and buy more, with the very same holdings

There is one each of these, all with second-device rights: A's `two` (version 2, with a downgrade to
1), B's `three` (version 3, with downgrades to 1 and 2) and A's `us` (version 2, US only). A's user
ann has d1, d2, c3, c2, e1, e2, b2, a3, a1, f2 and f1, where b and c are in the US. Run it on
2027-01-01, and then again on that date with the report's holdings.

- Right: 10 covered and 1 to buy, both times. The first report shows that these holdings cover that
  much. A second device may change at any time, but no owner would want it changed for the worse.
- Seen: the rerun lists no changes, but has **9 covered and 2 to buy**. f loses its cover, and `us` is
  left with no second device. It's the same with `lock_days` 90. This was 1 of the 170,000 reruns.

### For the owner to decide

- **May an unchanged estate get worse in its second month, to keep rule 9?** These are core licenses,
  4 of each. A owns `own`, and B owns `free`, both of version 2 with a downgrade to 1. B also owns
  `locked`, of version 1, with `lock_days` 90. A has x1, x2 and y1, on servers of 8 cores. On
  2027-01-01, x is covered and A buys 4. On 02-01, with those holdings, `own` moves from x to y. Then
  1 installation is covered in place of 2, and A buys 8, with the same charges. It's still so after
  the lock ends. This follows NOTES.md's rule that locked loans count toward what a subsidiary would
  cover alone, but no subsidiary gains by it.
