#!/usr/bin/env python3
"""Checks that a date and holdings don't make the built program many times as slow."""

import random

from program import count_to_buy, run


def many_devices(people, seed):
    """People with up to eight devices, in 10 subsidiaries with 200 second-device entitlements."""
    rng = random.Random(seed)
    countries = [f"c{n}" for n in range(30)]
    installations = [
        {"id": f"{u}-{d}-{v}", "subsidiary": f"s{u % 10}", "product": "p", "version": str(v),
         "territory": country, "device": f"{u}-{d}", "user": f"u{u}"}
        for u in range(people) for country in [rng.choice(countries)]
        for d in range(rng.randint(1, 8)) for v in rng.sample(range(20), rng.randint(1, 3))]
    entitlements = [
        {"id": f"e{n}", "owner": f"s{n % 10}", "product": "p", "version": str(v),
         "downgrades": [str(older) for older in range(v)][-rng.choice([1, 2, 20]):],
         "territories": {"only": rng.sample(countries, 10)}, "metric": "device",
         "second_device": True, "count": rng.randint(0, people // 30), "price": 100,
         "lock_days": rng.choice([0, 90])}
        for n in range(200) for v in [rng.randrange(20)]]
    return {"entitlements": entitlements, "installations": installations}


def few_entitlements(people, seed):
    """People with up to three devices, in two subsidiaries that share three entitlements."""
    rng = random.Random(seed)

    def bought(name, version, metric, percent, **rights):
        return {"id": name, "owner": "A", "product": "p", "version": version, "metric": metric,
                "territories": "worldwide", "count": people * percent // 100, "price": 100,
                **rights}

    installations = [
        {"id": f"{u}-{d}-{v}", "subsidiary": subsidiary, "product": "p", "version": v,
         "territory": "DE", "device": f"{u}-{d}", "user": f"u{u}"}
        for u in range(people) for subsidiary in [rng.choice("AB")]
        for d in range(rng.choice([1, 1, 2, 2, 3])) for v in rng.choice(["1", "2", "12", "21"])]
    entitlements = [bought("old", "1", "device", 41, second_device=True),
                    bought("new", "2", "device", 11, second_device=True),
                    bought("named", "2", "user", 18, downgrades=["1"])]
    return {"entitlements": entitlements, "installations": installations}


def check_savings(people, size, most_to_buy):
    """The first dated run keeps its savings, and the next month is as quick as an undated run."""
    estate = many_devices(people, 3)
    assert len(estate["installations"]) == size

    _, undated = run(estate)
    report, first = run({**estate, "date": "2027-01-01"})
    _, later = run({**estate, "date": "2027-02-01", "holdings": report["holdings"]})
    print(f"{size} took {undated:.1f} s, {first:.1f} s with a date and {later:.1f} s with holdings")
    assert count_to_buy(report) <= most_to_buy, count_to_buy(report)

    # The limits leave room for noise.
    assert first <= 5 * undated + 1 and later <= 2 * undated + 1


def check_months(estate, seed):
    """No month is much slower than an undated run, though 5% of the installations come and go."""
    rng = random.Random(seed)
    _, undated = run(estate)
    holdings = []
    for date in ["2027-01-01", "2027-02-01", "2027-04-01"]:
        installations = [it for it in estate["installations"] if rng.random() > 0.05]
        report, seconds = run({**estate, "installations": installations, "date": date,
                               "holdings": holdings})
        holdings = report["holdings"]
        assert seconds <= 8 * undated + 1, f"seed {seed}: {undated:.1f} s became {seconds:.1f} s"


for seed in range(5):
    check_months(many_devices(150 + 50 * seed, seed), seed)
    check_months(few_entitlements(20_000, seed), seed)

check_savings(350, 3213, 686)
check_savings(1000, 9075, 1364)
