#!/usr/bin/env python3
# The built tool's work should depend on how many alerts and objects there are, and not on how they
# share searches. Each night here is timed against one that has as many, spread over a wide sky.
from harness import Body, asteroid_service, row, run_tool, shifted, star_catalog

NOW = "2027-01-09T02:00:00Z"
SIDE = 300  # The objects stand in a square of this many each way.


def square(spacing):
    offsets = [spacing * (i - SIDE / 2) for i in range(SIDE)]
    return [Body(f"{x} {y}", *shifted(270, -29, x, y), 0.05) for x in offsets for y in offsets]


def cpu_seconds(bodies, limit, has_sharp=True, has_vague=False):
    """Runs a night with a sharp alert on each body, or one vague alert that all of them fit, or both."""
    sharp = bodies if has_sharp else []
    rows = [row(body.id, "e1", NOW, body.ra, body.dec) for body in sharp]
    if has_vague:
        rows.append(row("vague", "e1", NOW, 270, -29, error=1300))

    ended = run_tool(rows, star_catalog(bodies, NOW, limit), asteroid_service([], NOW, limit))
    report, ids = ended.report(), [body.id for body in bodies]
    assert [entry["object"]["id"] for entry in report["known"]] == (ids if has_sharp else [])
    listed = [sorted(each["id"] for each in entry["candidates"]) for entry in report["ambiguous"]]
    assert listed == ([sorted(ids)] if has_vague else [])
    return ended.cpu_seconds


usual = cpu_seconds(square(100), limit=200)
crowded = {
    "one large answer": cpu_seconds(square(7), limit=100_000),
    "many small answers": cpu_seconds(square(30), limit=200),
    "a vague alert in large answers": cpu_seconds(square(30), limit=100_000, has_vague=True),
    "a vague alert in small answers": cpu_seconds(square(30), limit=200, has_vague=True),
    "a vague alert by itself": cpu_seconds(square(30), limit=200, has_sharp=False, has_vague=True),
}
for name, seconds in crowded.items():
    print(f"{name}: {seconds:.1f} s, against {usual:.1f} s")
assert max(crowded.values()) < 4 * usual
