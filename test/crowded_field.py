#!/usr/bin/env python3
# Runs the built tool on one field that overflows the catalog many times over, and watches how many
# searches the catalog has at once.
import os
import pathlib
import random
import subprocess
import sys
import threading
import time

sys.dont_write_bytecode = True
sys.path.insert(0, str(pathlib.Path(__file__).resolve().parent.parent / "demo"))
from services import Body, asteroid_service, serving, star_catalog

NOW = "2027-01-09T03:00:00Z"
rng = random.Random(1)


def spot(degrees):
    return 150 + rng.uniform(-degrees, degrees), rng.uniform(-degrees, degrees)


night = "".join("a{},e1,{},{!r},{!r},0.2,19\n".format(i, NOW, *spot(0.3)) for i in range(2000))
stars = [Body(f"s{i}", *spot(0.35), 0.02) for i in range(8000)]


def run(parallel, delay):
    """Returns the report, how many searches the catalog got, and the most that it had at once."""
    catalog = star_catalog(stars, "2016-01-01T00:00:00Z", limit=200)
    search, lock, under_way, most = catalog.search, threading.Lock(), 0, 0

    def slow_search(query):
        nonlocal under_way, most
        with lock:
            under_way += 1
            most = max(most, under_way)
        time.sleep(delay)
        answer = search(query)
        with lock:
            under_way -= 1
        return answer

    catalog.search = slow_search
    with serving(catalog, asteroid_service([], NOW, limit=200)) as variables:
        start = time.monotonic()
        ended = subprocess.run(
            [os.environ["PROGRAM"], "-", "--observatory", "I41", "--parallel", str(parallel)],
            input="id,exposure,time,ra,dec,error,magnitude\n" + night,
            env={**os.environ, **variables},
            stdout=subprocess.PIPE,
            text=True,
            check=True,
        )
        print(f"{catalog.searches} searches, {most} at once, took {time.monotonic() - start:.1f} s")
    return ended.stdout, catalog.searches, most


expected, searches, most = run(parallel=1, delay=0.002)
assert most == 1
assert run(parallel=32, delay=0.25) == (expected, searches, 32)
