// A star catalog and an asteroid service, which answer truly until a test gives them a fault.
import server/scenarios { FakeResponse, PeerRequest, Peers }
import ../helpers { Coordinates, Hole, distance, moment }
import ../model { Body }

pub const year = 365.25 * 86_400.0

pub fn catalog_epoch() -> Moment { moment("2016-01-01T00:00:00Z") }

// What a service's /info says, in its own units.
pub data Stated { max_error: F64, max_rate: F64, max_rate_error: F64, max_radius: F64 = 1.0 }

fn Stated.members(self) -> Text {
  """
    "max_radius":{@max_radius},"max_error":{@max_error},"max_rate":{@max_rate},"max_rate_error":{@max_rate_error}
    """
}

// The limits of the services in demo/services.py.
pub const demo_stars = Stated { max_error: 0.1, max_rate: 10.5, max_rate_error: 0.01 }
pub const demo_asteroids = Stated { max_error: 5.0, max_rate: 600.0, max_rate_error: 10.0 }

pub shared data Services {
  star_limits: Stated = Stated { max_error: 0.5, max_rate: 3.0, max_rate_error: 0.03 },
  asteroid_limits: Stated = Stated { max_error: 0.5, max_rate: 360.0, max_rate_error: 3.6 },
  asteroid_epoch: Text = "",        // a member for the asteroid service's /info, with its comma
  has_wrong_address: Bool = false,  // the catalog may be called as the asteroid service
  stars: List<Body> = [],
  strays: List<Body> = [],  // stars that are listed first in a search west of right ascension 180
  asteroids: List<Body> = [],
  limit: Int = 100,
  calls: Int = 0,
  searches: Int = 0,
  star_searches: Int = 0,
  last_asteroid_ra: F64 = 360.0,
  refusal: Int = 500,
  refused_searches: List<Int> = [],  // by their numbers, from 1
  delay_ms: Int = 0,
  places: Int = 12,                // of a degree, that positions are rounded to
  holes: Map<Text, Hole> = Map(),  // by the name of the service that lacks each
  hole_status: Int = 404,
  has_listed_rogue: Bool = false,  // in a complete answer, since the last `fill`
  searches_after_rogue: Int = 0,   // of the asteroids
}

pub Services is Peers {
  fn respond(edit self, request: PeerRequest) -> FakeResponse {
    @calls += 1
    is_stars = request.peer == "stars"
    observatory = request.query.get("observatory")
    expect observatory == (if is_stars { none } else { "I41" }) or @has_wrong_address
    match request.route {
      ["GET", "info"] if is_stars => FakeResponse {
        body: "\{\"epoch\":\"{catalog_epoch()}\",{@star_limits.members()}\}",
      }
      ["GET", "info"] => FakeResponse { body: "\{{@asteroid_epoch}{@asteroid_limits.members()}\}" }
      ["GET", "search"] => {
        @searches += 1
        if observatory is none { @star_searches += 1 }
        if @has_listed_rogue and not is_stars { @searches_after_rogue += 1 }
        if @refused_searches.has(@searches) { return FakeResponse { status: @refusal } }
        if @holes.get(request.peer) is some(hole)
            and hole.cuts_into(center_of(request), number(request, "radius") * 3600.0) {
          return FakeResponse { status: @hole_status }
        }

        if not is_stars and number(request, "ra") > @last_asteroid_ra {
          return FakeResponse { status: @refusal }
        }

        if is_stars { return @page(request, @stars, year) }
        FakeResponse { ..@page(request, @asteroids, 3600.0), delay_ms: @delay_ms }
      }
      else => FakeResponse { status: 404 }
    }
  }
}

pub fn Services.fill(edit self, stars: [Body], asteroids: [Body], limit: Int) {
  @stars = stars
  @asteroids = asteroids
  @limit = limit
  @has_listed_rogue = false
}

pub fn Services.state_limits(edit self, stars: Stated, asteroids: Stated) {
  @star_limits = stars
  @asteroid_limits = asteroids
}

pub fn Services.state_asteroid_epoch(edit self, value: Str) {
  @asteroid_epoch = "\"epoch\":{value},"
}

pub fn Services.allow_wrong_address(edit self) { @has_wrong_address = true }

pub fn Services.add_stray(edit self, star: Body) { @strays.push(star) }

pub fn Services.refuse_asteroids_past(edit self, ra: F64, status: Int = 500) {
  @last_asteroid_ra = ra
  @refusal = status
}

pub fn Services.refuse_searches(edit self, numbers: [Int], status: Int) {
  @refused_searches = numbers
  @refusal = status
}

pub fn Services.delay_asteroids(edit self, delay: Duration) { @delay_ms = delay.ms() }

pub fn Services.round_positions(edit self, places: Int) { @places = places }

pub fn Services.leave_out(edit self, service: Str, hole: Hole, status: Int = 404) {
  @holes[service] = hole
  @hole_status = status
}

// The sky that's south of a declination.
pub fn south_of(dec: F64) -> Hole {
  Hole { center: Coordinates { ra: 0.0, dec: -90.0 }, radius: (90.0 + dec) * 3600.0 }
}

pub fn north_of(dec: F64) -> Hole {
  Hole { center: Coordinates { ra: 0.0, dec: 90.0 }, radius: (90.0 - dec) * 3600.0 }
}

fn number(request: PeerRequest, name: Str) -> F64 {
  request.query[name].to_float() else panic("that's a number")
}

fn center_of(request: PeerRequest) -> Coordinates {
  Coordinates { ra: number(request, "ra"), dec: number(request, "dec") }
}

fn Services.page(
  edit self,
  request: PeerRequest,
  bodies: [Body],
  rate_seconds: F64,
) -> FakeResponse {
  center = center_of(request)
  radius = number(request, "radius")
  epoch = moment(request.query["epoch"])
  expect 0.0 <= center.ra < 360.0 and center.dec.abs() <= 90.0 and 0.0 < radius <= 1.0

  inside = @strays.filter(_ => request.peer == "stars" and center.ra < 180.0)
    + bodies.filter(body => distance(body.point_at(epoch), center) <= radius * 3600.0)
  if inside.size <= @limit and inside.any(body => body.id == "rogue") { @has_listed_rogue = true }

  rows = inside.first_items(@limit).map(body => {
    point = body.point_at(epoch)
    (ra, dec) = (point.ra.to_fixed(@places), point.dec.to_fixed(@places))
    """
      \{"id":"{body.id}","ra":{ra},"dec":{dec},"error":{body.error},
      "east_rate":{body.east_rate * rate_seconds},"north_rate":{body.north_rate * rate_seconds},
      "rate_error":{body.rate_error * rate_seconds}\}
      """
  })

  FakeResponse {
    body: "\{\"epoch\":\"{epoch}\",\"truncated\":{inside.size > @limit},\"objects\":[{rows.join(",")}]\}",
  }
}
