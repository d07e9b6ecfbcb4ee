// A made-up sky, and a slow and obvious way to match alerts against all of it, with no searches.
import random
import ./alerts { Alert }
import ./helpers { Coordinates, alert_at, between, distance, midnight, scattered, shifted }

// Its rates are in arcseconds a second.
pub data Body {
  id: Text,
  epoch: Moment,
  point: Coordinates,
  error: F64 = 0.4,
  east_rate: F64 = 0.0,
  north_rate: F64 = 0.0,
  rate_error: F64 = 0.0,
  is_asteroid: Bool = false,
}

pub fn Body.point_at(self, time: Moment) -> Coordinates {
  seconds = (time - @epoch).float_seconds()
  shifted(@point, @east_rate * seconds, @north_rate * seconds)
}

// The body as a service lists it for an epoch. Its rate's error counts from then.
pub fn Body.listed_at(self, epoch: Moment) -> Body {
  Body { ..self, epoch, point: @point_at(epoch) }
}

pub fn nearest_mark(time: Moment) -> Moment {
  marks = ((time - midnight()).float_seconds() / 600.0 + 0.5).floor()
  midnight() + 10m * (marks.to_int() else panic("that's a whole number"))
}

fn Body.listed_for(self, alert: Alert) -> Body {
  @listed_at(if @is_asteroid { nearest_mark(alert.time) } else { @epoch })
}

fn Body.separation(self, alert: Alert) -> F64 {
  distance(@listed_for(alert).point_at(alert.time), Coordinates { ra: alert.ra, dec: alert.dec })
}

pub fn Body.fits(self, alert: Alert, sigmas: F64) -> Bool {
  drift = @rate_error * (alert.time - @listed_for(alert).epoch).float_seconds()
  sigma = (alert.error * alert.error + @error * @error + drift * drift).sqrt()
  @separation(alert) <= sigmas * sigma
}

pub fn fitting_ids(alert: Alert, bodies: [Body], sigmas: F64) -> List<Text> {
  bodies.filter(body => body.fits(alert, sigmas)).map(body => body.id).sorted()
}

// Each has an error of under 0.5, and a rate of under `max_rate` that's known to 1% of that.
pub fn random_bodies(
  edit rng: random.Rng,
  prefix: Str,
  count: Size,
  center: Coordinates,
  epoch: Moment,
  max_rate: F64,
) -> List<Body> {
  List.filled_by(count, i => Body {
    id: "{prefix}{i}",
    epoch,
    point: scattered(edit rng, center, 150.0),
    error: between(edit rng, 0.0, 0.5),
    east_rate: between(edit rng, -0.7, 0.7) * max_rate,
    north_rate: between(edit rng, -0.7, 0.7) * max_rate,
    rate_error: between(edit rng, 0.0, 0.01) * max_rate,
  })
}

// They move at up to 0.1 arcseconds a second.
pub fn random_asteroids(edit rng: random.Rng, count: Size, center: Coordinates) -> List<Body> {
  random_bodies(edit rng, "x", count, center, midnight(), 0.1)
    .map(body => Body { ..body, is_asteroid: true })
}

// How far apart a night's exposures start, and how long each one's alerts are spread over.
pub table Pace  | apart: Duration | length: Duration {
  one_mark      | 290s            | 0s
  several_marks | 26m             | 0s
  long_scans    | 5m              | 25m
}

// A tolerance that's well below the usual 5, the usual one, or one that's well above it.
pub table Strictness | sigmas: F64 {
  usual              | 5.0
  loose              | 12.0
  strict             | 2.0
}

// Each is close to one of the bodies, so that some just fit and some just miss. They're in three
// exposures, around midnight.
pub fn random_alerts(
  edit rng: random.Rng,
  count: Size,
  bodies: [Body],
  sigmas: F64,
  pace: Pace = :one_mark,
) -> List<Alert> {
  List.filled_by(count, i => {
    exposure = rng.below(3)
    time = midnight() + pace.apart * (exposure - 1) + pace.length * rng.below(1000) / 1000
    point = scattered(edit rng, bodies[rng.below(bodies.size)].point_at(time), 0.6 * sigmas)
    Alert {
      ..alert_at("a{i}", point),
      exposure: "e{exposure}",
      time,
      error: between(edit rng, 0.05, 0.6),
    }
  })
}

pub fn sightings(alert: Alert, new_alerts: [Alert], sigmas: F64) -> Int {
  as_body = Body {
    id: alert.id,
    epoch: alert.time,
    point: Coordinates { ra: alert.ra, dec: alert.dec },
    error: alert.error,
  }

  Set.of(new_alerts.filter(other => as_body.fits(other, sigmas)).map(other => other.exposure)).size
}

// Returns a line for each alert, which has its id, its verdict and the objects that fit it.
pub fn verdicts(night: [Alert], stars: [Body], asteroids: [Body], sigmas: F64) -> List<Text> {
  night.map(alert => {
    ids = fitting_ids(alert, stars + asteroids, sigmas)
    rivals = night.filter(other => other.id != alert.id and other.exposure == alert.exposure)
    if ids.is_empty() { return "{alert.id} new" }

    is_shared = asteroids.any(body => {
      body.fits(alert, sigmas) and rivals.any(other => body.fits(other, sigmas))
    })

    verdict = if is_shared {
      "shared_asteroid"
    } else if ids.size > 1 {
      "several_objects"
    } else if stars.any(body => body.fits(alert, sigmas)) {
      "star"
    } else {
      "asteroid"
    }

    "{alert.id} {verdict} {ids.join(" ")}"
  })
}

// The separations that a report prints, by the ids of the alert and the body.
pub data Printed { separations: Map<(Text, Text), F64> }

// The model's own separation can be a millionth of an arcsecond from the program's, and so may
// round the other way.
fn Printed.thousandths(self, alert: Alert, body: Body) -> Int {
  separation = @separations[(alert.id, body.id)]
  expect (separation - body.separation(alert)).abs() <= 0.000501
  separation.to_fixed(3).replace(".", "").to_int() else panic("that's a number")
}

// Of two or more bodies that fit, the one that all the others are over `times` as far away as.
fn far_nearest(alert: Alert, bodies: [Body], sigmas: F64, times: Int, printed: Printed) -> Body? {
  fitting = bodies.filter(body => body.fits(alert, sigmas))
  if fitting.size < 2 { return none }
  fitting.first_where(body => {
    limit = times * printed.thousandths(alert, body)
    fitting.all(other => other.id == body.id or printed.thousandths(alert, other) > limit)
  })
}

// Returns the lines of `verdicts`, as they are with `--settle times`.
pub fn settled_verdicts(
  night: [Alert],
  stars: [Body],
  asteroids: [Body],
  sigmas: F64,
  times: Int,
  printed: Printed,
) -> List<Text> {
  var lines = verdicts(night, stars, asteroids, sigmas)
  nearest = night.map(alert => far_nearest(alert, stars + asteroids, sigmas, times, printed))
  for i, alert in night {
    body = nearest[i] else continue
    if not body.is_asteroid {
      lines[i] = "{alert.id} star {body.id}"
      continue
    }

    var explained = 0
    for j, other in night {
      if other.exposure == alert.exposure and nearest[j]?.id == body.id { explained += 1 }
    }

    is_as_near_another = night.any(other => {
      other.id != alert.id
        and other.exposure == alert.exposure
        and body.fits(other, sigmas)
        and printed.thousandths(other, body) <= printed.thousandths(alert, body)
    })

    if explained == 1 and not is_as_near_another { lines[i] = "{alert.id} asteroid {body.id}" }
  }

  lines
}
