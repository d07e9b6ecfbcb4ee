// The star catalog and the asteroid service, over HTTP. README.md gives the protocol.
import json { Json }
import web
import ./alerts { Declination, Name, RightAscension }
import ./matching { Extremes, KnownObject }
import ./protocol { Answer, Breach, Epochs, Terms }
import ./sky { Arcseconds, Circle, Plane }

// A service gives its rates in arcseconds for each `rate_seconds`, which is a Julian year or an
// hour.
pub table ServiceKind | rate_seconds: F64 {
  stars               | 31_557_600.0
  asteroids           | 3600.0
}

pub type Service { pub readonly kind: ServiceKind, api: web.Client }

pub fn star_catalog(url: Url) -> Service { Service { kind: :stars, api: client_for(url) } }

// A near asteroid is seen in different places from different observatories.
pub fn asteroid_service(url: Url, observatory: Str) -> Service {
  Service { kind: :asteroids, api: client_for(url.add_query_param("observatory", observatory)) }
}

// Every call only reads, so one that fails can simply be made again.
fn client_for(url: Url) -> web.Client {
  retry = web.Retry { max_attempts: 3, first_delay: 1s, statuses: [429, 500, 502, 503, 504] }
  web.Client { site: web.site(url), timeout: 30s, retry }
}

type Amount = F64 where it >= 0.0 and it.is_finite(), "must be a number that's at least 0"
type Rate = F64 where it.is_finite(), "must be a finite number"  // JSON's "NaN" would fit nothing.
type Radius = F64 where 0.0 < it <= 180.0, "must be above 0 and at most 180 degrees"

pub data Info is Json {
  epoch: Moment?,
  max_radius: Radius,
  max_error: Amount,
  max_rate: Amount,
  max_rate_error: Amount,
}

data Row is Json {
  id: Name,
  ra: RightAscension,
  dec: Declination,
  error: Amount,
  east_rate: Rate,
  north_rate: Rate,
  rate_error: Amount,
}

// `truncated` has no default, because an answer that doesn't say it's whole can't be trusted to be.
data Truncation is Json { truncated: Bool }

// The rest of an answer, which is only read if it's whole.
data Page is Json { epoch: Moment, objects: List<Row> }

// Why a call gave nothing that can be used.
pub type Trouble { pub readonly reason: Text, status: u16? = none }

// Waiting out each of a night's searches on a service that has gone away would take hours, so it's
// asked nothing more after this many calls in a row have found it unavailable.
const max_misses = 10

shared port Availability = Misses { in_a_row, record }

default Availability = Misses {}

type Misses { by_service: Map<ServiceKind, Int> = Map() }

fn Misses.in_a_row(self, service: ServiceKind) -> Int { @by_service.get(service) else 0 }

// Calls that were under way when the limit was reached end later, and don't undo it.
fn Misses.record(edit self, service: ServiceKind, is_miss: Bool) {
  if @in_a_row(service) >= max_misses { return }
  @by_service[service] = if is_miss { @in_a_row(service) + 1 } else { 0 }
}

// Any other status may be about this one search, and says nothing of the next.
fn is_unavailable(sent: web.SendResult) -> Bool {
  match sent {
    :response(response) => response.status is 429 | 502 | 503 | 504
    :too_large(_, _) => false
    else => true
  }
}

// Returns the body of a 200, or none if it's too large to take.
fn Service.fetch(self, path: Url) -> List<u8>? {
  if Availability.in_a_row(@kind) >= max_misses {
    fail Trouble { reason: "it wasn't asked, after it was unavailable {max_misses} times in a row" }
  }

  sent = @api.send(path, web.Request { decompress: true })
  Availability.record(@kind, is_unavailable(sent))
  match take sent {
    :response(response) if response.status == 200 => take response.body
    :response(response) => {
      fail Trouble { reason: "it answered with status {response.status}", status: response.status }
    }
    :too_large(200, :body | :decompressed) => none
    other => fail Trouble { reason: other.describe() }
  }
}

fn decode<T: Json + Owned>(body: [u8]) -> T {
  json.decode<T>(body) catch e { fail Trouble { reason: "its answer can't be read: {e}" } }
}

fn read_page(body: [u8]) -> Page { decode<Page>(body) }

pub fn Service.info(self) -> Info {
  decode<Info>(@fetch("/info") else fail Trouble { reason: "its answer to /info is too large" })
}

pub fn Service.terms(self, info: Info) -> Terms {
  // Neither kind of service is taken for the other, and neither is refused in its own place.
  claim succeeds == ((@kind is :stars) == (info.epoch is not none))

  epochs: Epochs = match @kind {
    :stars => :fixed(info.epoch else fail Trouble { reason: "its answer to /info has no epoch" })
    :asteroids if info.epoch is none => :on_request
    :asteroids => {
      fail Trouble { reason: "its answer to /info has an epoch, as only a star catalog's does" }
    }
  }

  extremes = Extremes {
    error: info.max_error,
    rate: info.max_rate / @kind.rate_seconds,
    rate_error: info.max_rate_error / @kind.rate_seconds,
    rounding: position_slack,
  }

  Terms { epochs, extremes, max_radius: info.max_radius * sky.arcseconds_per_degree }
}

// Nine places of a degree are far finer than `sky.margin`. Services often refuse a right ascension
// of 360, so it's rounded first and then wrapped.
fn search_path(circle: Circle, epoch: Moment) -> Url {
  ra = circle.center.ra().round_to(9).floor_mod(360.0).to_fixed(9)
  dec = circle.center.dec().to_fixed(9)
  radius = (circle.radius / sky.arcseconds_per_degree).to_fixed(9)
  "/search?ra={ra}&dec={dec}&radius={radius}&epoch={epoch}"
}

// Only a 404 leads to smaller searches. Other errors may be the same for every circle, as for a bad
// observatory code, and would then cost a search for each alert.
pub fn Service.search(self, info: Info, circle: Circle, epoch: Moment) -> Answer fails Breach {
  // It fails exactly when an answer that it read lists an object beyond a limit, whatever else is
  // wrong with that answer.
  claim fails == any read_page(_) returned page {
    any row in page.objects { row.is_beyond(info) }
  }

  @try_search(info, circle, epoch) catch Trouble(e) {
    if e.status == 404 { :past_edge } else { :failed(e.reason) }
  }
}

fn Service.try_search(self, info: Info, circle: Circle, epoch: Moment) -> Answer {
  body = @fetch(search_path(circle, epoch)) else return :overflow
  if decode<Truncation>(body).truncated { return :overflow }

  // The limits come first, so that a fault which costs one search can't hide one that costs all.
  page = read_page(body)
  for row in page.objects { row.check_limits(info) }

  if page.epoch != epoch {
    fail Trouble { reason: "it gave positions for {page.epoch}, and not for {epoch}" }
  }

  :complete(page.objects.map(row => {
    object = row.object(@kind, epoch)
    check_position(object, circle)
    object
  }))
}

fn Row.object(self, kind: ServiceKind, epoch: Moment) -> KnownObject {
  KnownObject {
    id: @id,
    epoch,
    plane: Plane.at(@ra, @dec),
    error: @error,
    east_rate: @east_rate / kind.rate_seconds,
    north_rate: @north_rate / kind.rate_seconds,
    rate_error: @rate_error / kind.rate_seconds,
  }
}

const position_slack: Arcseconds = 1.0  // A service may round its positions.
const rate_slack = 1.000_000_001        // Working out a speed from its two rates rounds it.

spec fn Row.is_beyond(self, info: Info) -> Bool {
  @error > info.max_error
    or @rate_error > info.max_rate_error
    or @east_rate.hypot(@north_rate) > info.max_rate * 1.000_000_001
}

fn Row.check_limits(self, info: Info) {
  speed = @east_rate.hypot(@north_rate)
  if @error > info.max_error { fail @breach("max_error", info.max_error, @error) }
  if speed > info.max_rate * rate_slack { fail @breach("max_rate", info.max_rate, speed) }
  if @rate_error > info.max_rate_error {
    fail @breach("max_rate_error", info.max_rate_error, @rate_error)
  }
}

fn Row.breach(self, name: Str, limit: F64, figure: F64) -> Breach {
  Breach { reason: "its /info says that {name} is {limit}, but it lists {@id} at {figure}" }
}

// An object outside the circle means that the service searched somewhere else.
fn check_position(object: KnownObject, circle: Circle) {
  if circle.center.separation(object.plane.center()) > circle.radius + position_slack {
    fail Trouble { reason: "{object.id} is outside the circle that was asked for" }
  }
}
