# Reviews

## 2027-01-09, of commit 293a3d7

Four bugs were found. None overuses a license, gets a charge's arithmetic wrong or leaks into a
statement.

**What was tried,** all through the built command:
- 46,000 small random estates, undated and over four months, against NOTES.md's rules, each
  subsidiary alone, and reruns. 260,000 more with arbitrary holdings. Nothing panicked.
- Rule 5 against an exhaustive search, on 56,000 estates of workstations.
- Statements, changes and holdings' dates against the whole report, on 20,000 histories. All agreed.
- 60,000 unchanged estates run again and again, and estates built from a known answer.
- 300 shapes of large estate, timed undated, dated and carrying on.
- Odd numbers, dates and names, repeated fields, files cut short or doubled, and the wrong file.

Below, there is one product, and no date unless one is given. Unless it says otherwise, a license is
a worldwide device license at 100.00 with no lock, and an installation is in DE on its own device.
Installations are listed in the order given.

### Bug 1. A subsidiary is told to buy while it lends the license that would cover it

Rule 5 forbids this, "directly or by having the subsidiary's other installations change licenses".
It happened in about 1 in 400 small estates with shared licenses, and 1 in 1,200 without.

**With shared licenses.** A owns one each of:
- `both`: version 2, with a downgrade to 1 and second-device rights
- `us2`: version 2, US only
- `old`: version 1.

A's user ann has ann1 (version 1, US) and ann2 (version 2, US). A's user bob has bob1 (version 1)
and bob2 (version 2). B has b (version 2, US).

- Right: A's three licenses cover all four of its installations, with `both` on bob's two, `old` on
  ann1 and `us2` on ann2. B buys 1. The program says so if bob's are listed first.
- Seen: `both` is on ann's two, bob2 is uncovered, **A buys 1, and `us2` is lent to B**. A date makes
  no difference.

**With nothing shared.** A owns `a`: 2 licenses of version 2, with a downgrade to 1, DE only. B owns
`b`: 2 of version 1. The installations are c1, de1, us1, c2, de2, us2. The c's are C's, of version 2.
The others are A's, of version 1, and the us's are in the US.

- Right: `a` covers de1 and de2, A borrows `b` for us1 and us2, and C buys 2. The program says so if
  the order is c1, c2, de1, de2, us1, us2.
- Seen: de1 is moved onto `b`, **one `a` is lent to C, us2 is uncovered, and A buys 1**. A still pays
  for both of `b`, and no more is covered in all. With 1,000 of each, A lends 500 and buys 500.

### Bug 2. Carrying on can take minutes where an undated run takes seconds

The script below makes two months of an estate with three entitlements, two subsidiaries and no
locks. Each month has a different 95% of the installations.

    python3 months.py 160000
    tmp/main --json 1.json > report.json
    tmp/main 2.json --previous report.json

- Right: a few seconds. README.md gives about 3 s for 100,000, and says that quick estates take about
  twice as long with holdings. The ticket that added holdings asked for at most double.
- Seen, for the last command:

| Argument | Installations | Without date or holdings | Carrying on |
|-|-|-|-|
| 20000 | 51,110 | 0.3 s | 7 s |
| 40000 | 102,484 | 0.7 s | 55 s |
| 80000 | 204,415 | 1.3 s | 59 s |
| 160000 | 409,443 | 3.6 s | 172 s |

```python
import json, random, sys
r, n = random.Random(1), int(sys.argv[1])
def bought(id, version, metric, percent, **more):
    return dict(id=id, owner="A", product="p", version=version, territories="worldwide",
                metric=metric, count=n * percent // 100, price=100, **more)
entitlements = [bought("old", "1", "device", 41, second_device=True),
                bought("new", "2", "device", 11, second_device=True),
                bought("named", "2", "user", 18, downgrades=["1"])]
rows = [dict(id=f"{u}-{d}-{v}", subsidiary=s, product="p", version=v, territory="DE",
             device=f"{u}-{d}", user=f"u{u}")
        for u in range(n) for s in [r.choice("AB")] for d in range(r.choice([1, 1, 2, 2, 3]))
        for v in r.choice(["1", "2", "12", "21"])]
for month in "12":
    json.dump(dict(date=f"2027-0{month}-01", entitlements=entitlements,
                   installations=[row for row in rows if r.random() > 0.05]),
              open(f"{month}.json", "w"))
```

Other random estates, each with 20 entitlements and two subsidiaries, were slow too. A first dated
run on 133,000 workstation installations took 40 s against 1.2 s undated. Carrying on with 111,000
server installations took 31 s against 0.8 s.

### Bug 3. An estate that never changes is told to move cores back and forth every month

These are all core licenses. A owns `old` (8 of version 1) and `new` (1 of version 2, with a downgrade
to 1). B owns `lent` (6 of version 2, with a downgrade to 1). The installations are A's x1, x2, z2,
y2 and y1, where the letter is the server and the digit is the version. x and y have 8 cores, and z
has 4. Run it on 2027-01-01, and then on the first of each month with the last report's holdings.

- Right: the changes stop. Rule 11 lets a free license move only for a gain or a rule, and no rule
  can call for both a move and its reverse.
- Seen: every one of 24 months has changes. From March on, 6 of `old` and 1 of `lent` swap between x
  and y, and the next month they swap back. x1 and y1 take turns to be uncovered, and there are
  always 2 covered and 18 to buy. This was 1 of the 60,000 unchanged estates, before it was shrunk.

### Bug 4. With a date, an unrelated subsidiary adds to a purchaser's shortfall

The date is 2027-01-01, and there are no holdings. A owns one license of version 2, with a downgrade
to 1, second-device rights and `lock_days` 90. A's user ann has z1, a1, a2, y1, b1 and b2, where the
letter is the device and the digit is the version. B has x, of version 1, and owns nothing.

- Right: the license covers devices a and b, and A buys 2. The program says so without B's x, and
  rule 9 says that A keeps that. README.md admits such a loss only with holdings.
- Seen: it covers a and z, so A has 3 covered in place of 4, and buys 3. Nothing is lent to B.

### For the owner to decide

- **Is the gap on large estates acceptable?** README.md says that it isn't known. It can grow with
  the estate. Take A's part of bug 1's first estate 1,000 times over, with counts of 1,000. Its
  licenses would cover everything, but A is told to buy 500 while 500 of `us2` lie spare. The 80
  large random estates that were built from a known answer had no such gap.
- **Should `--previous` refuse an estate?** It takes any JSON with a list of `holdings`. Say that
  January's estate has `"holdings": []`, and its one license gets locked to device a. If February's
  run is given that estate in place of its report, it moves the locked license to b, with exit code 0
  and no warning.
- **Should a server count as needy for a version that nobody owns?** B has 1,000 servers of 8 cores,
  which alternate between versions 1 and 2, and versions 1 and 3. A has 4,000 cores of version 2,
  with a downgrade to 1. B is told to buy 10,000 with 750 installations covered, where 8,000 with
  1,000 covered is possible. This follows the order for scarce cores in NOTES.md.
