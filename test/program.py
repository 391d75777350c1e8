"""Runs the built program for the scripts beside this one."""

import json
import os
import subprocess
from decimal import Decimal


def run(estate, *options, source="-"):
    """Returns the report, which it also leaves in report.json, and the processor's time.

    The estate goes through a pipe, unless `source` names a file to write it to.
    """
    text = json.dumps(estate).encode()
    if source != "-":
        with open(source, "wb") as file:
            file.write(text)

    before = os.times().children_user
    output = subprocess.run([os.environ["PROGRAM"], source, "--json", *options],
                            input=text if source == "-" else b"", stdout=subprocess.PIPE,
                            check=True, timeout=300).stdout
    seconds = os.times().children_user - before
    with open("report.json", "wb") as file:
        file.write(output)

    return json.loads(output, parse_float=Decimal), seconds


def count_covered(report):
    return sum(outcome["is_covered"] for outcome in report["installations"])


def count_to_buy(report):
    return sum(line["licenses"] for line in report["shortfall"])
