#!/usr/bin/env python3
# Runs the built tool with --lights on 60,000 new alerts, in four visits over two hours, and times it
# against a run without. An argument sets the area in square degrees, to see what crowding costs.
import datetime
import math
import random
import sys

from harness import asteroid_service, parse_time, row, run_tool, shifted, star_catalog

DUSK = "2027-01-09T02:00:00Z"
area = float(sys.argv[1]) if len(sys.argv) > 1 else 150
rng = random.Random(1)


def make_night(center, width):
    """Returns the rows, and the lights that were planted. Two thirds of the alerts are junk."""
    rows, planted = [], set()

    def anywhere():
        return shifted(*center, 3600 * width * rng.uniform(-0.5, 0.5), 3600 * area / width * rng.uniform(-0.5, 0.5))

    def add_alert(visit, point):
        seen = parse_time(DUSK) + datetime.timedelta(minutes=40 * visit)
        ra, dec = shifted(*point, rng.gauss(0, 0.2), rng.gauss(0, 0.2))
        rows.append(row(f"a{len(rows)}", f"e{visit}", seen.isoformat(), ra, dec, magnitude=rng.uniform(15, 21)))
        return f"a{len(rows) - 1}"

    for number in range(5000):
        kind, speed = ("still", 0) if number % 2 else ("moving", rng.uniform(10, 590))
        start, bearing = anywhere(), rng.uniform(0, math.tau)
        east, north = speed * math.sin(bearing) * 2 / 3, speed * math.cos(bearing) * 2 / 3
        planted.add((kind, *(add_alert(visit, shifted(*start, east * visit, north * visit)) for visit in range(4))))
    for number in range(40_000):
        add_alert(number % 4, anywhere())
    return rows, planted


def run(rows, *options):
    """Returns the follow-up list, and the seconds of processor time that it took."""
    shuffled = rng.sample(rows, len(rows))
    ended = run_tool(shuffled, star_catalog([], DUSK, 100), asteroid_service([], DUSK, 100), *options)
    return ended.report()["follow_up"], ended.cpu_seconds


for name, center, width in [("a strip across right ascension 0", (0, 0), area / 2), ("the pole", (0, 90), area**0.5)]:
    rows, planted = make_night(center, width)
    alerts, usual = run(rows)
    lights, seconds = run(rows, "--lights")
    found = {(light["kind"], *light["alerts"]) for light in lights}
    by_chance = sum(light[0] == "moving" for light in found - planted)
    print(f"{name}: {seconds:.1f} s, against {usual:.1f} s; {len(planted - found)} missed, {by_chance} moving by chance")

    exposures = dict(line.split(",")[:2] for line in rows)
    assert len(alerts) == 60_000
    assert sorted(alert for light in lights for alert in light["alerts"]) == sorted(exposures)
    assert all(len({exposures[alert] for alert in light["alerts"]}) == light["sightings"] for light in lights)
    assert run(rows, "--lights")[0] == lights  # The rows are in another order each time.

    # A junk alert can happen to fit a light better than one of its own.
    assert len(planted - found) <= 5
    assert seconds - usual < 15
