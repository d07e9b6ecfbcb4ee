"""Runs the built tool, $PROGRAM, for the scripts beside this file. They import the demo's services from here."""
import dataclasses
import json
import os
import pathlib
import resource
import subprocess
import sys
import time

sys.path.insert(0, str(pathlib.Path(__file__).resolve().parent.parent / "demo"))
from services import HOUR, YEAR, Body, asteroid_service, parse_time, serving, shifted, star_catalog

HEADER = "id,exposure,time,ra,dec,error,magnitude\n"


def row(name, exposure, seen, ra, dec, error=0.2, magnitude=19):
    return f"{name},{exposure},{seen},{ra!r},{dec!r},{error},{magnitude:.2f}\n"


@dataclasses.dataclass
class Run:
    text: str  # the report, as it was printed
    seconds: float  # by the clock, so it counts the services' time too
    cpu_seconds: float  # the tool's own

    def report(self):
        return json.loads(self.text)


def cpu_so_far():
    return resource.getrusage(resource.RUSAGE_CHILDREN).ru_utime


def run_tool(rows, stars, asteroids, *options):
    """Serves the two services while the tool checks the rows. It fails unless the tool exits with 0."""
    with serving(stars, asteroids) as variables:
        start, cpu_at_start = time.monotonic(), cpu_so_far()
        ended = subprocess.run(
            [os.environ["PROGRAM"], "-", "--observatory", "I41", *options],
            input=HEADER + "".join(rows),
            env={**os.environ, **variables},
            stdout=subprocess.PIPE,
            text=True,
            check=True,
        )
        return Run(ended.stdout, time.monotonic() - start, cpu_so_far() - cpu_at_start)
