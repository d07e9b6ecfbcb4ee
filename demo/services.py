"""Stand-ins for the two services, which speak the protocol in README.md, on this machine only."""
import collections
import contextlib
import dataclasses
import datetime
import http.server
import itertools
import json
import math
import threading
import urllib.parse

YEAR, HOUR = 365.25 * 86400, 3600


def parse_time(text):
    return datetime.datetime.fromisoformat(text.replace("Z", "+00:00"))


def vector(ra, dec):
    ra, dec = math.radians(ra), math.radians(dec)
    return math.cos(dec) * math.cos(ra), math.cos(dec) * math.sin(ra), math.sin(dec)


def chord(degrees):
    return 2 * math.sin(math.radians(degrees) / 2)


def shifted(ra, dec, east, north):
    """Follows a great circle for so many arcseconds east and north."""
    arc, bearing = math.radians(math.hypot(east, north) / 3600), math.atan2(east, north)
    dec = math.radians(dec)
    up = math.sin(dec) * math.cos(arc) + math.cos(dec) * math.sin(arc) * math.cos(bearing)
    outward = math.cos(dec) * math.cos(arc) - math.sin(dec) * math.sin(arc) * math.cos(bearing)
    sideways = math.sin(arc) * math.sin(bearing)
    ra = (ra + math.degrees(math.atan2(sideways, outward))) % 360
    return ra, math.degrees(math.atan2(up, math.hypot(outward, sideways)))


@dataclasses.dataclass
class Body:
    id: str
    ra: float
    dec: float
    error: float
    east_rate: float = 0
    north_rate: float = 0
    rate_error: float = 0

    def after(self, elapsed):
        ra, dec = shifted(self.ra, self.dec, self.east_rate * elapsed, self.north_rate * elapsed)
        return Body(self.id, ra, dec, self.error, self.east_rate, self.north_rate, self.rate_error)


class Service:
    """Knows where `bodies` were at `epoch`. Their rates are in arcseconds for each `unit` seconds."""

    CELL = chord(0.2)

    def __init__(self, bodies, epoch, unit, info, limit):
        self.bodies, self.epoch, self.unit = bodies, parse_time(epoch), unit
        self.info, self.limit = info, limit
        self.grids, self.searches, self.lock = {}, 0, threading.Lock()

    def grid(self, epoch):
        if epoch not in self.grids:
            elapsed = (parse_time(epoch) - self.epoch).total_seconds() / self.unit
            grid = self.grids[epoch] = collections.defaultdict(list)
            for body in self.bodies:
                moved = body.after(elapsed)
                point = vector(moved.ra, moved.dec)
                grid[tuple(math.floor(x / self.CELL) for x in point)].append((point, vars(moved)))
        return self.grids[epoch]

    def search(self, query):
        with self.lock:
            self.searches += 1
            grid = self.grid(query["epoch"])
        center, reach = vector(float(query["ra"]), float(query["dec"])), chord(float(query["radius"]))
        spans = [range(math.floor((x - reach) / self.CELL), math.floor((x + reach) / self.CELL) + 1) for x in center]
        nearby = (entry for cell in itertools.product(*spans) for entry in grid.get(cell, []))
        inside = (row for point, row in nearby if math.dist(point, center) <= reach)
        rows = list(itertools.islice(inside, self.limit + 1))
        return {"epoch": query["epoch"], "truncated": len(rows) > self.limit, "objects": rows[: self.limit]}


def star_catalog(bodies, epoch, limit):
    info = {"epoch": epoch, "max_radius": 1, "max_error": 0.1, "max_rate": 10.5, "max_rate_error": 0.01}
    return Service(bodies, epoch, YEAR, info, limit)


def asteroid_service(bodies, epoch, limit):
    info = {"max_radius": 1, "max_error": 5, "max_rate": 600, "max_rate_error": 10}
    return Service(bodies, epoch, HOUR, info, limit)


@contextlib.contextmanager
def serving(stars, asteroids):
    """Serves both for the length of a `with`, and gives the variables that point the tool at them."""

    class Handler(http.server.BaseHTTPRequestHandler):
        protocol_version = "HTTP/1.1"
        disable_nagle_algorithm = True

        def do_GET(self):
            url = urllib.parse.urlsplit(self.path)
            _, name, call = url.path.split("/")
            service = {"stars": stars, "asteroids": asteroids}[name]
            answer = service.info if call == "info" else service.search(dict(urllib.parse.parse_qsl(url.query)))
            body = json.dumps(answer).encode()
            self.send_response(200)
            self.send_header("Content-Length", str(len(body)))
            self.end_headers()
            self.wfile.write(body)

        def log_message(self, *_):
            pass

    class Server(http.server.ThreadingHTTPServer):
        request_queue_size = 64

    with Server(("127.0.0.1", 0), Handler) as server:
        threading.Thread(target=server.serve_forever, daemon=True).start()
        url = f"http://127.0.0.1:{server.server_port}"
        try:
            yield {"STARS_URL": f"{url}/stars", "ASTEROIDS_URL": f"{url}/asteroids"}
        finally:
            server.shutdown()
