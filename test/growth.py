#!/usr/bin/env python3
"""Checks that the built program's time doesn't grow with the square of an estate's size."""

import json
import os
import subprocess

SMALL, LARGE = 4_000, 64_000


def bought(name, metric, count, owner="A", version="2", territories="worldwide", **rights):
    return {"id": name, "owner": owner, "product": "p", "version": version, "metric": metric,
            "territories": territories, "count": count, "price": 10, **rights}


def installed(device, subsidiary="A", version="2", territory="DE", **fields):
    return {"subsidiary": subsidiary, "product": "p", "version": version, "territory": territory,
            "device": device, **fields}


def servers_with_two_versions(size):
    german = {"only": ["DE"]}
    return ([bought("both", "core", 4 * size, downgrades=["1"]),
             bought("new", "core", 2 * size, territories=german),
             bought("old", "core", 2 * size, version="1", territories=german)],
            [installed(f"s{n // 2}", version=str(n % 2 + 1), cores=8) for n in range(size)]
            + [installed(f"t{n}", territory="FR", cores=16) for n in range(size // 2)])


def cpu_seconds(make, size):
    entitlements, installations = make(size)
    estate = {"entitlements": entitlements,
              "installations": [{"id": f"i{n}", **fields} for n, fields in enumerate(installations)]}
    before = os.times().children_user
    subprocess.run([os.environ["PROGRAM"], "-"], input=json.dumps(estate), text=True, check=True,
                   stdout=subprocess.DEVNULL, timeout=300)
    return os.times().children_user - before


# Sixteen times the estate would take 256 times as long if it did. The rest allows for noise.
for make in [servers_with_two_versions]:
    small, large = cpu_seconds(make, SMALL), cpu_seconds(make, LARGE)
    assert large <= 64 * small + 3, f"{make.__name__} went from {small:.2f} s to {large:.2f} s"
