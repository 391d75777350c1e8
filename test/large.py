#!/usr/bin/env python3
"""Runs the built program on a large estate, and checks its JSON report from the outside.

Its arguments may give other numbers of installations, subsidiaries and products.
"""

import os
import random
import sys
from collections import Counter, defaultdict

from program import count_covered, count_to_buy, run

VERSIONS = ["2018", "2020", "2022", "2024"]
COUNTRIES = [f"country{n}" for n in range(30)]
LINE_FIELDS = ["subsidiary", "product", "version", "territory"]


def make_installations(rng, size, homes, products):
    installations = []

    def install(**fields):
        installations.append(
            {"id": f"i{len(installations)}", "version": rng.choice(VERSIONS), **fields})

    # One account is the user of very many devices, as a service account may be.
    for n in range(size // 100):
        install(subsidiary="s0", product=products[0], territory=homes["s0"], device=f"lab{n}",
                user="admin")

    subsidiaries = list(homes)
    while len(installations) < size:
        subsidiary = rng.choice(subsidiaries)
        where = {"subsidiary": subsidiary, "product": rng.choice(products),
                 "territory": homes[subsidiary] if rng.random() < 0.9 else rng.choice(COUNTRIES)}
        if rng.random() < 0.1:
            devices, where["cores"] = 1, rng.choice([4, 8, 16, 24, 64])
        elif rng.random() < 0.1:
            devices = 1
        else:
            devices, where["user"] = rng.choice([1, 1, 1, 2, 2, 3]), f"u{len(installations)}"

        for _ in range(devices):
            device = f"d{len(installations)}"
            for _ in range(2 if rng.random() < 0.05 else 1):
                install(device=device, **where)

    return installations


def make_entitlements(rng, size, homes, products):
    """Makes about as many licenses as are needed, though often of the wrong kind."""
    entitlements = []
    for n in range(size // 100):
        owner = rng.choice(list(homes))
        newest = rng.choice([1, 2, 3, 3])
        metric = rng.choice(["user", "device", "device", "core"])
        abroad = rng.sample(COUNTRIES, rng.randrange(6))
        entitlements.append({
            "id": f"e{n}", "owner": owner, "product": rng.choice(products),
            "version": VERSIONS[newest], "downgrades": VERSIONS[rng.randint(0, newest):newest],
            "territories": "worldwide" if rng.random() < 0.3 else {"only": [homes[owner]] + abroad},
            "metric": metric, "second_device": metric == "device" and rng.random() < 0.4,
            "count": rng.randrange(1100 if metric == "core" else 150),
            "price": rng.randrange(1, 900),
        })

    return entitlements


def could_use(installation, entitlement):
    territories = entitlement["territories"]
    return (installation["product"] == entitlement["product"]
            and installation["version"] in [entitlement["version"], *entitlement["downgrades"]]
            and (territories == "worldwide" or installation["territory"] in territories["only"])
            and ("cores" in installation) == (entitlement["metric"] == "core")
            and ("user" in installation or entitlement["metric"] != "user"))


def check_shortfall(uncovered, report):
    """Each line has, for each device, what the copy that lacks the most there does."""
    devices, ids = defaultdict(Counter), defaultdict(list)
    for installation, missing in uncovered:
        line = tuple(installation[field] for field in LINE_FIELDS)
        line += ("core" if "cores" in installation else "device",)
        devices[line][installation["device"]] = max(devices[line][installation["device"]], missing)
        ids[line].append(installation["id"])

    assert sorted((line, sum(devices[line].values()), ids[line]) for line in ids) == sorted(
        (tuple(line[field] for field in LINE_FIELDS + ["metric"]), line["licenses"],
         line["installations"]) for line in report["shortfall"])


def key_of(holding):
    return holding["entitlement"], holding["subsidiary"], holding["holder"], holding["since"]


def check_holdings(report, used, locked):
    """The holdings are the licenses in use, and the locked ones are among them."""
    held, by_entitlement = Counter(), Counter()
    for line in report["holdings"]:
        held[key_of(line)] = line["licenses"]
        by_entitlement[line["entitlement"]] += line["licenses"]

    assert by_entitlement == used and list(held) == sorted(held)
    assert all(held[key_of(line)] == line["licenses"] for line in locked)


def check(estate, report, locked=()):
    entitlements = {entitlement["id"]: entitlement for entitlement in estate["entitlements"]}
    grants, uncovered, waiting = {}, [], defaultdict(list)
    for installation, outcome in zip(estate["installations"], report["installations"], strict=True):
        held = sum(backing["licenses"] for backing in outcome["backing"])
        missing = installation.get("cores", 1) - held
        assert outcome["missing"] == missing >= 0 and outcome["is_covered"] == (missing == 0)
        if missing > 0:
            uncovered.append((installation, missing))
            waiting[installation["subsidiary"], installation["product"]].append(installation)
        for backing in outcome["backing"]:
            entitlement = entitlements[backing["entitlement"]]
            assert could_use(installation, entitlement)
            grants[backing["grant"]] = (entitlement, installation["subsidiary"], backing["licenses"])

    idle = [(entitlements[line["entitlement"]], line["subsidiary"], line["licenses"])
            for line in report.get("idle", [])]
    used, borrowed = Counter(), Counter()
    for entitlement, subsidiary, licenses in [*grants.values(), *idle]:
        used[entitlement["id"]] += licenses
        if subsidiary != entitlement["owner"]:
            borrowed[subsidiary, entitlement["id"]] += licenses

    assert sorted((borrower, entitlements[name]["owner"], name, licenses,
                   licenses * entitlements[name]["price"])
                  for (borrower, name), licenses in borrowed.items()) == [
        (line["borrower"], line["lender"], line["entitlement"], line["licenses"], line["amount"])
        for line in report["charges"]]
    assert all(licenses <= entitlements[name]["count"] for name, licenses in used.items())

    if "date" in estate:
        check_holdings(report, used, locked)

    for line in locked:
        borrowed[line["subsidiary"], line["entitlement"]] -= line["licenses"]
    lent = {name for (_, name), licenses in borrowed.items() if licenses > 0}
    for entitlement in (entitlements[name] for name in lent):
        own = waiting[entitlement["owner"], entitlement["product"]]
        assert not any(could_use(installation, entitlement) for installation in own)

    spares = defaultdict(list)
    for name, entitlement in entitlements.items():
        if used[name] < entitlement["count"]:
            spares[entitlement["product"]].append(entitlement)
    for installation, _ in uncovered:
        assert not any(could_use(installation, spare) for spare in spares[installation["product"]])

    check_shortfall(uncovered, report)
    assert lent and report["shortfall"], "the estate was too easy to be a test"


def check_statement(estate, report, name, statement):
    """It has the subsidiary's lines of the whole report, and some in every list."""
    installed = {it["id"] for it in estate["installations"] if it["subsidiary"] == name}
    owned = {it["id"] for it in estate["entitlements"] if it["owner"] == name}
    assert statement == {
        "subsidiary": name,
        "installations": [it for it in report["installations"] if it["id"] in installed],
        "entitlements": [it for it in report["entitlements"] if it["id"] in owned],
        "charges": [it for it in report["charges"] if name in [it["borrower"], it["lender"]]],
        **{field: [it for it in report[field] if it["subsidiary"] == name]
           for field in ["shortfall", "holdings", "changes", "idle"]}}
    assert all(statement.values()), "the subsidiary was too quiet to be a test"


def make_estate(rng, size, subsidiary_count, product_count):
    homes = {f"s{n}": rng.choice(COUNTRIES) for n in range(subsidiary_count)}
    products = [f"p{n}" for n in range(product_count)]
    return {"entitlements": make_entitlements(rng, size, homes, products),
            "installations": make_installations(rng, size, homes, products)}


def check_next_month(rng, estate, undated_seconds):
    """A third of the entitlements are locked, and 3% of the installations come and go."""
    entitlements = [{**bought, "lock_days": rng.choice([0, 30, 90])}
                    for bought in estate["entitlements"]]
    january, february = ({"date": date, "entitlements": entitlements,
                          "installations": [it for it in estate["installations"]
                                            if rng.random() > 0.03]}
                         for date in ["2027-01-01", "2027-02-01"])
    first, first_seconds = run(january)
    check(january, first)

    os.replace("report.json", "january.json")
    report, seconds = run(february, "--previous", "january.json", source="estate.json")
    locking = {bought["id"] for bought in entitlements if bought["lock_days"] == 90}
    locked = [holding for holding in first["holdings"] if holding["entitlement"] in locking]
    check(february, report, locked)
    assert report["idle"] and report["changes"], "the month was too quiet to be a test"
    print(f"with a date it took {first_seconds:.1f} s, and with holdings {seconds:.1f} s")
    assert seconds <= 2 * undated_seconds

    statement, seconds = run(february, "--previous", "january.json", "--subsidiary", "s0")
    check_statement(february, report, "s0", statement)
    print(f"one subsidiary's statement took {seconds:.1f} s")

    lists = {**february, "holdings": report["holdings"]}
    again, _ = run({name: it if name == "date" else rng.sample(it, len(it))
                    for name, it in lists.items()})
    assert (not again["changes"] or count_covered(again) > count_covered(report)
            or count_to_buy(again) < count_to_buy(report))


def check_small_changes(rng):
    """Adding or removing one workstation among 10,000 usually moves fewer than ten licenses."""
    moves = []
    for subsidiary_count, product_count in [(1, 1), (10, 1), (20, 3)]:
        estate = {**make_estate(rng, 10_000, subsidiary_count, product_count), "date": "2027-01-01"}
        estate = {**estate, "holdings": run(estate)[0]["holdings"], "date": "2027-02-01"}
        installations = estate["installations"]
        for chosen in rng.sample([it for it in installations if "cores" not in it], 5):
            added = [{**chosen, "id": "new", "device": "new", "user": "new"}] + installations
            for changed in [added, [it for it in installations if it is not chosen]]:
                changes = run({**estate, "installations": changed})[0]["changes"]
                moves.append(sum(max(-change["licenses"], 0) for change in changes))

    assert sum(moved < 10 for moved in moves) >= 0.9 * len(moves), moves


def check_quiet_months():
    """If nothing changes, the second month hardly ever has a license to move."""
    rng, moves = random.Random(1), []
    for _ in range(12):
        estate = {**make_estate(rng, 10_000, 20, 3), "date": "2027-01-01"}
        report, _ = run({**estate, "holdings": run(estate)[0]["holdings"], "date": "2027-02-01"})
        moves.append(sum(max(-change["licenses"], 0) for change in report["changes"]))

    assert sum(moves) <= 2, moves


def main(size=100_000, subsidiary_count=50, product_count=3):
    rng = random.Random(1)
    estate = make_estate(rng, size, subsidiary_count, product_count)
    report, seconds = run(estate, source="estate.json")
    check(estate, report)
    print(f"covered {count_covered(report)} of {len(estate['installations'])} in {seconds:.1f} s")

    check_next_month(rng, estate, seconds)
    check_small_changes(rng)
    check_quiet_months()


main(*map(int, sys.argv[1:]))
