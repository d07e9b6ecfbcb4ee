#!/usr/bin/env python3
# The built tool's work should depend on how many alerts and objects there are, and not on how they
# share searches. Each night here is timed against one that has as many, spread over a wide sky.
import json
import os
import pathlib
import resource
import subprocess
import sys

sys.dont_write_bytecode = True
sys.path.insert(0, str(pathlib.Path(__file__).resolve().parent.parent / "demo"))
from services import Body, asteroid_service, serving, shifted, star_catalog

NOW = "2027-01-09T02:00:00Z"
SIDE = 300  # The objects stand in a square of this many each way.


def square(spacing):
    offsets = [spacing * (i - SIDE / 2) for i in range(SIDE)]
    return [Body(f"{x} {y}", *shifted(270, -29, x, y), 0.05) for x in offsets for y in offsets]


def check(bodies, alerts, limit):
    """Takes a body and an error for each alert, and returns the report and the CPU seconds it took."""
    rows = [f"{body.id},e1,{NOW},{body.ra!r},{body.dec!r},{error},18\n" for body, error in alerts]
    with serving(star_catalog(bodies, NOW, limit), asteroid_service([], NOW, limit)) as variables:
        start = resource.getrusage(resource.RUSAGE_CHILDREN).ru_utime
        ended = subprocess.run(
            [os.environ["PROGRAM"], "-", "--observatory", "I41"],
            input="id,exposure,time,ra,dec,error,magnitude\n" + "".join(rows),
            env={**os.environ, **variables},
            stdout=subprocess.PIPE,
            text=True,
            check=True,
        )
        return json.loads(ended.stdout), resource.getrusage(resource.RUSAGE_CHILDREN).ru_utime - start


def time_sharp_alerts(bodies, limit):
    report, seconds = check(bodies, [(body, 0.2) for body in bodies], limit)
    assert [entry["object"]["id"] for entry in report["known"]] == [body.id for body in bodies]
    return seconds


usual = time_sharp_alerts(square(100), limit=100_000)
crowded = time_sharp_alerts(square(7), limit=100_000)
print(f"{crowded:.1f} s in one answer, against {usual:.1f} s")
assert crowded < 4 * usual
