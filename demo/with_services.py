"""Runs a command with STARS_URL and ASTEROIDS_URL set to a made-up sky that goes with alerts.csv."""
import os
import subprocess
import sys

from services import Body, asteroid_service, serving, star_catalog

stars = [
    Body("runaway", 359.99, 5.0, 0.02, east_rate=8),
    Body("double-a", 0.1, 5.1, 0.02),
    Body("double-b", 0.1002, 5.1, 0.02),
]
asteroids = [
    Body("2019 QX", 359.9, 4.9, 0.3, east_rate=-36, rate_error=0.5),
    Body("2026 YB", 0.05, 4.8, 2.0, north_rate=60, rate_error=1),
]

with serving(
    star_catalog(stars, "2016-01-01T00:00:00Z", limit=2),
    asteroid_service(asteroids, "2027-01-09T03:00:00Z", limit=100),
) as variables:
    sys.exit(subprocess.run(sys.argv[1:], env={**os.environ, **variables}).returncode)
