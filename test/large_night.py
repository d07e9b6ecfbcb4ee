#!/usr/bin/env python3
# Runs the built tool over real sockets on a large night, in which what each alert is was decided
# when it was made. An argument sets the number of fields, which have 2,000 alerts each.
import datetime
import random
import sys

from harness import HOUR, YEAR, Body, asteroid_service, parse_time, row, run_tool, shifted, star_catalog

CATALOG_EPOCH, DUSK = "2016-01-01T00:00:00Z", "2027-01-09T02:00:00Z"
field_count = int(sys.argv[1]) if len(sys.argv) > 1 else 10
fields = [(0, 0), (0, 90), (77, -89.8)] + [(5 * i % 360, 20 - 5 * (i // 72)) for i in range(field_count - 3)]
rng = random.Random(1)
stars, asteroids, rows, expected = [], [], [], {}


def add_alert(exposure, seen, ra, dec, verdict):
    name = f"a{len(rows)}"
    ra, dec = shifted(ra, dec, rng.uniform(-0.5, 0.5), rng.uniform(-0.5, 0.5))
    rows.append(row(name, exposure, seen.isoformat(), ra, dec, magnitude=rng.uniform(15, 21)))
    expected[name] = verdict


# Each field is a lattice of spots 150 arcseconds apart, so no alert fits another spot's object.
for number, field in enumerate(fields):
    seen = parse_time(DUSK) + datetime.timedelta(seconds=100 * (number % 12))
    years = (seen - parse_time(CATALOG_EPOCH)).total_seconds() / YEAR
    hours = (seen - parse_time(DUSK)).total_seconds() / HOUR
    for spot in range(1600):
        ra, dec = shifted(*field, 150 * (spot % 40 - 20), 150 * (spot // 40 - 20))
        name, heading = f"{number}-{spot}", (rng.uniform(-1, 1), rng.uniform(-1, 1))
        if spot % 4 < 2:
            star = Body(name, ra, dec, 0.05, 4 * heading[0], 4 * heading[1])
            stars.append(star)
            add_alert(number, seen, star.after(years).ra, star.after(years).dec, f"star {name}")
        elif spot % 8 != 7:
            rock = Body(name, ra, dec, 0.5, 100 * heading[0], 100 * heading[1])
            asteroids.append(rock)
            for verdict in [f"asteroid {name}"] if spot % 4 == 2 else ["shared_asteroid"] * 2:
                add_alert(number, seen, rock.after(hours).ra, rock.after(hours).dec, verdict)
        else:
            for exposure in [number, f"{number}-again"]:
                add_alert(exposure, seen, ra, dec, "new 2")

# A globular cluster, where one alert's surroundings hold many times what a search returns.
for i in range(100 * 100):
    stars.append(Body(f"cluster-{i}", *shifted(200, -45, 3 * (i % 100 - 50), 3 * (i // 100 - 50)), 0.05))
add_alert("cluster", parse_time(DUSK), 200, -45, "star cluster-5050")

services = star_catalog(stars, CATALOG_EPOCH, limit=200), asteroid_service(asteroids, DUSK, limit=200)
rng.shuffle(rows)
ended = run_tool(rows, *services)

report = ended.report()
found = [(entry["alert"], f"new {entry['sightings']}") for entry in report["follow_up"]]
found += [(entry["alert"], entry["reason"]) for entry in report["ambiguous"]]
found += [(entry["alert"], "{kind} {id}".format(**entry["object"])) for entry in report["known"]]
assert sorted(found) == sorted(expected.items()), sorted(set(found) ^ set(expected.items()))[:10]

magnitudes = [entry["magnitude"] for entry in report["follow_up"]]
assert magnitudes == sorted(magnitudes)
assert [entry["rank"] for entry in report["follow_up"]] == list(range(1, len(magnitudes) + 1))

searches = [service.searches for service in services]
assert max(searches) < len(rows) / 20, searches
print(f"{len(rows)} alerts took {searches[0]} + {searches[1]} searches and {ended.seconds:.1f} s")
