#!/usr/bin/env python3
# The built tool's work should depend on the objects that are near its alerts, and not on the worst
# that /info allows for. Each night here is timed against the same one with narrow limits.
import json
import random

from harness import Body, asteroid_service, row, run_tool, star_catalog

NOW = "2027-01-09T03:00:00Z"
ALERTS = 30_000
rng = random.Random(1)


def spot(degrees):
    return 150 + rng.uniform(-degrees, degrees), rng.uniform(-degrees, degrees)


def night_at(time):
    return [row(f"a{i}", f"e{i % 10}", time, *spot(1.5)) for i in range(ALERTS)]


def run(night, asteroids, **limits):
    """Returns the report, and the processor time that the tool took."""
    service = asteroid_service(asteroids, NOW, limit=10_000)
    service.info.update({"max_error": 300, **limits})
    ended = run_tool(night, star_catalog([], NOW, limit=10_000), service)
    return ended.text, ended.cpu_seconds


def check_time(name, seconds, usual):
    print(f"{name}: {seconds:.1f} s, against {usual:.1f} s", flush=True)
    assert seconds < 3 * usual + 1


night = night_at(NOW)
still = [Body(f"x{i}", *spot(7), 0.2) for i in range(50_000)]
expected, usual = run(night, still)
report, seconds = run(night, still, max_error=3600)
assert report == expected
check_time("a large max_error", seconds, usual)

# Each of these fits every alert.
lost = [Body(f"lost{i}", *spot(1.5), 3600) for i in range(3)]
report, seconds = run(night, still + lost, max_error=3600)
entries = json.loads(report)["ambiguous"]
assert len(entries) == ALERTS
assert all({body.id for body in lost} <= {each["id"] for each in entry["candidates"]} for entry in entries)
check_time("three asteroids that are that uncertain", seconds, usual)

# Away from a mark, the limits on rates widen the surroundings too. These asteroids are of all sorts,
# and for each limit, one that's far from the alerts really is at it.
night = night_at("2027-01-09T03:04:00Z")
mixed = [
    Body(f"x{i}", *spot(7), 10 ** rng.uniform(-2, 1), rng.gauss(0, 30), rng.gauss(0, 30), 10 ** rng.uniform(-3, 1))
    for i in range(50_000)
]
expected, usual = run(night, mixed)
for limit, field, figure in [
    ("max_error", "error", 2500),
    ("max_rate", "north_rate", 200_000),
    ("max_rate_error", "rate_error", 40_000),
]:
    extreme = Body(**{"id": "extreme", "ra": 154.3, "dec": 4.3, "error": 0.2, field: figure})
    report, seconds = run(night, mixed + [extreme], **{limit: figure})
    assert report == expected
    check_time(f"a large {limit}, among all sorts", seconds, usual)
