#!/usr/bin/env python3
# The built tool should send as many searches at once as --parallel allows, and no more, even for one
# field that overflows the catalog many times over.
import random
import threading
import time

from harness import Body, asteroid_service, row, run_tool, star_catalog

NOW = "2027-01-09T03:00:00Z"
rng = random.Random(1)


def spot(degrees):
    return 150 + rng.uniform(-degrees, degrees), rng.uniform(-degrees, degrees)


rows = [row(f"a{i}", "e1", NOW, *spot(0.3)) for i in range(2000)]
stars = [Body(f"s{i}", *spot(0.35), 0.02) for i in range(8000)]


def run(parallel, delay):
    """Returns the report, how many searches the catalog got, and the most that it had at once."""
    catalog = star_catalog(stars, "2016-01-01T00:00:00Z", limit=200)
    search, lock, under_way, most = catalog.search, threading.Lock(), 0, 0

    def slow_search(query):
        nonlocal under_way, most
        with lock:
            under_way += 1
            most = max(most, under_way)
        time.sleep(delay)
        answer = search(query)
        with lock:
            under_way -= 1
        return answer

    catalog.search = slow_search
    ended = run_tool(rows, catalog, asteroid_service([], NOW, limit=200), "--parallel", str(parallel))
    print(f"{catalog.searches} searches, {most} at once, took {ended.seconds:.1f} s")
    return ended.text, catalog.searches, most


expected, searches, most = run(parallel=1, delay=0.002)
assert most == 1
assert run(parallel=32, delay=0.25) == (expected, searches, 32)
