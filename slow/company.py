#!/usr/bin/env python3
"""Times the built program, $PROGRAM, on two months of a company with just about enough licenses.

Such an estate is quick without a date, so it shows most plainly what carrying on adds. Run it on a
quiet machine.
"""

import os
import random
import sys
import tempfile

sys.path.insert(0, os.path.join(os.path.dirname(os.path.abspath(__file__)), "..", "test"))

from program import run

COUNTRIES = ["DE", "FR", "NL", "US", "CA", "JP", "IN", "BR"]
VERSIONS = ["2019", "2021", "2024"]


def make_installations(rng, people, homes):
    installations = []

    def install(subsidiary, territory, **fields):
        installations.append({"id": f"i{len(installations)}", "subsidiary": subsidiary,
                              "territory": territory, **fields})

    for person in range(people):
        home = rng.choice(homes)
        for product, share in [("Office", 0.95), ("CAD", 0.15)]:
            for device in range(rng.choice([1, 1, 1, 2, 2, 3]) if rng.random() < share else 0):
                install(*home, product=product, version=rng.choices(VERSIONS, [1, 3, 4])[0],
                        device=f"pc{person}-{device}", user=f"u{person}")

    for server in range(people // 20):
        install(*rng.choice(homes), product="DB", version=rng.choice(VERSIONS),
                device=f"srv{server}", cores=rng.choice([4, 8, 16, 32]))

    return installations


def make_entitlements(rng, people, homes):
    entitlements = []
    for owner, home in homes:
        for product, demand in [("Office", 1.15), ("CAD", 0.18), ("DB", 0.72)]:
            for _ in range(4):
                version = rng.choices(VERSIONS, [1, 2, 4])[0]
                metric = "core" if product == "DB" else rng.choice(["user", "device", "device"])
                entitlements.append({
                    "id": f"e{len(entitlements)}", "owner": owner, "product": product,
                    "version": version, "metric": metric,
                    "downgrades": VERSIONS[:VERSIONS.index(version)] if rng.random() < 0.8 else [],
                    "territories": rng.choice(["worldwide", "worldwide", {"only": [home]},
                                               {"only": sorted({home, "DE", "FR", "NL"})}]),
                    "count": int(people / len(homes) * demand / 4 * rng.uniform(0.3, 1.7)),
                    "price": rng.choice([120, 250, 410]),
                    "second_device": metric == "device" and rng.random() < 0.4,
                })

    return entitlements


def main(people=60_000):
    rng, homes = random.Random(0), [(f"S{n}", COUNTRIES[n % 8]) for n in range(40)]
    january = {"installations": make_installations(rng, people, homes),
               "entitlements": make_entitlements(rng, people, homes)}
    february = {**january, "installations": january["installations"][2500:]}
    run({**january, "date": "2027-01-01"})
    os.replace("report.json", "january.json")

    times = [(run(february)[1],
              run({**february, "date": "2027-02-01"}, "--previous", "january.json")[1])
             for _ in range(5)]
    undated, carried = map(min, zip(*times))
    print(f"February took {undated:.2f} s without a date, and {carried:.2f} s with holdings")
    assert carried <= 3 * undated


with tempfile.TemporaryDirectory() as folder:
    os.chdir(folder)
    main()
