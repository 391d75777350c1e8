#!/usr/bin/env python3
"""Checks that the built program's time doesn't grow with the square of an estate's size."""

from program import run

SMALL, LARGE = 4_000, 64_000


def bought(name, metric, count, owner="A", version="2", territories="worldwide", **rights):
    return {"id": name, "owner": owner, "product": "p", "version": version, "metric": metric,
            "territories": territories, "count": count, "price": 10, **rights}


def installed(device, subsidiary="A", version="2", territory="DE", **fields):
    return {"subsidiary": subsidiary, "product": "p", "version": version, "territory": territory,
            "device": device, **fields}


def servers_with_two_versions(size):
    german = {"only": ["DE"]}
    return ([bought("both", "core", 4 * size, downgrades=["1"]),
             bought("new", "core", 2 * size, territories=german),
             bought("old", "core", 2 * size, version="1", territories=german)],
            [installed(f"s{n // 2}", version=str(n % 2 + 1), cores=8) for n in range(size)]
            + [installed(f"t{n}", territory="FR", cores=16) for n in range(size // 2)])


def servers_of_many_sizes(size):
    return ([bought(f"e{n}", "core", size, f"s{n % 5}", str(n % 4), downgrades=[str(n % 3)])
             for n in range(20)],
            [installed(f"d{n // 2}", f"s{n // 2 % 7}", str(n * n % 7 % 4), cores=n // 2 % 97 + 1)
             for n in range(size)])


def copies_on_one_server(size):
    return ([bought("own", "core", 4), bought("lent", "core", 2, "B")],
            [installed("s", cores=8)] * size)


def one_person_with_every_device(size):
    return ([bought("paired", "device", size // 8, second_device=True),
             bought("lent", "device", size // 4, "B")],
            [installed(f"d{n}", user="admin") for n in range(size)])


def people_who_trade(size):
    return ([bought("user", "user", size // 4),
             bought("german", "device", size // 2, "B", territories={"only": ["DE"]})],
            [installed(f"d{n}", user=f"u{n // 2}", territory="DE" if n < size // 2 else "FR")
             for n in range(size)])


def owner_that_needs_its_loans(size):
    """The owner's installations come last, so that a later run has to recall what was lent."""
    return ([bought("locked", "device", 1), bought("lent", "device", size // 2)],
            [installed(f"b{n}", "B") for n in range(size // 2)]
            + [installed(f"a{n}", user="admin" if n % 2 else f"u{n}") for n in range(size // 2)])


def cpu_seconds(make, size):
    """Times a run with no date, a first one with a date, and the next after some changes."""
    entitlements, installations = make(size)
    installations = [{"id": f"i{n}", **fields} for n, fields in enumerate(installations)]
    _, undated = run({"entitlements": entitlements, "installations": installations})

    entitlements[0]["lock_days"] = 90
    report, first = run({"entitlements": entitlements, "date": "2027-01-01",
                         "installations": installations[:size * 3 // 4]})
    _, later = run({"entitlements": entitlements, "installations": installations[size // 20:],
                    "date": "2027-02-01", "holdings": report["holdings"]})
    return undated, first, later


# Sixteen times the estate would take 256 times as long if it did. The rest allows for noise.
for make in [servers_with_two_versions, servers_of_many_sizes, copies_on_one_server,
             one_person_with_every_device, people_who_trade, owner_that_needs_its_loans]:
    for small, large in zip(cpu_seconds(make, SMALL), cpu_seconds(make, LARGE)):
        assert large <= 64 * small + 3, f"{make.__name__} went from {small:.2f} s to {large:.2f} s"
