#!/usr/bin/env python3
# Runs the built tool with --settle on a night in which an asteroid with a poor orbit fits every
# alert of its field. An argument sets the number of fields, which have 1,000 alerts each.
import sys

from harness import Body, asteroid_service, row, run_tool, shifted, star_catalog

NOW = "2027-01-09T02:00:00Z"
field_count = int(sys.argv[1]) if len(sys.argv) > 1 else 20
asteroids, rows, settled, rivals = [], [], [], []


def add_alert(exposure, body):
    name = f"a{len(rows)}"
    ra, dec = shifted(body.ra, body.dec, 0.2, 0)
    rows.append(row(name, exposure, NOW, ra, dec))
    return name


# Each field is a lattice of 100 asteroids that's seen in ten exposures. In each of those, the
# first asteroid has two alerts, and the last has none.
for number in range(field_count):
    field = 5 * number % 360, 20 - 5 * (number // 72)
    lattice = [Body(f"{number}-{i}", *shifted(*field, 60 * (i % 10), 60 * (i // 10)), 0.1) for i in range(100)]
    lost = Body(f"{number}-lost", *shifted(*field, 270, 270), 300)
    asteroids += lattice + [lost]
    for exposure in [f"{number}-{visit}" for visit in range(10)]:
        rivals += [add_alert(exposure, lattice[0]) for _ in range(2)]
        settled += [(add_alert(exposure, body), body.id, [lost.id]) for body in lattice[1:-1]]

service = asteroid_service(asteroids, NOW, limit=200)
service.info["max_error"] = 300


def run(*options):
    ended = run_tool(rows, star_catalog([], NOW, limit=200), service, *options)
    print(f"{len(rows)} alerts took {ended.seconds:.1f} s", *options)
    return ended.report()


assert len(run()["ambiguous"]) == len(rows)

report = run("--settle", "10")
assert [entry["alert"] for entry in report["ambiguous"]] == rivals
assert settled == [
    (entry["alert"], entry["object"]["id"], [each["id"] for each in entry["passed_over"]]) for entry in report["known"]
]
