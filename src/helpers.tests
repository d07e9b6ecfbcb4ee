// What several modules' tests share. The geometry here is the textbook's spherical trigonometry,
// and calls nothing of the program's.
import random
import time
import ./alerts { Alert }
import ./matching { KnownObject }
import ./sky { Plane }

pub data Coordinates { ra: F64, dec: F64 }

// Places where coordinates misbehave, and an ordinary one.
pub table Field | ra: F64 | dec: F64 {
  ordinary      | 150.0   | 20.0
  wraparound    | 0.0     | -5.0
  opposite      | 180.0   | 0.0
  north_pole    | 0.0     | 90.0
  south_pole    | 359.9   | -89.999
}

pub fn Field.center(self) -> Coordinates { Coordinates { ra: @ra, dec: @dec } }

// The haversine formula, in arcseconds.
pub fn distance(a: Coordinates, b: Coordinates) -> F64 {
  across = ((a.ra - b.ra).to_radians() / 2.0).sin().powi(2)
  along = ((a.dec - b.dec).to_radians() / 2.0).sin().powi(2)
  haversine = along + a.dec.to_radians().cos() * b.dec.to_radians().cos() * across
  2.0 * haversine.sqrt().asin().to_degrees() * 3600.0
}

// Follows a great circle for `east` and `north` arcseconds.
pub fn shifted(from: Coordinates, east: F64, north: F64) -> Coordinates {
  arc = (east.hypot(north) / 3600.0).to_radians()
  bearing = east.atan2(north)
  dec = from.dec.to_radians()
  up = dec.sin() * arc.cos() + dec.cos() * arc.sin() * bearing.cos()
  outward = dec.cos() * arc.cos() - dec.sin() * arc.sin() * bearing.cos()
  sideways = arc.sin() * bearing.sin()
  Coordinates {
    ra: (from.ra + sideways.atan2(outward).to_degrees()).floor_mod(360.0),
    dec: up.atan2(outward.hypot(sideways)).to_degrees(),
  }
}

// A round part of the sky that a service doesn't cover. The radius is in arcseconds.
pub data Hole { center: Coordinates, radius: F64 }

pub fn Hole.distance_to(self, point: Coordinates) -> F64 { distance(@center, point) - @radius }

// Whether a search of this circle would cross the edge of the service's sky.
pub fn Hole.cuts_into(self, center: Coordinates, radius: F64) -> Bool {
  @distance_to(center) < radius
}

pub fn between(edit rng: random.Rng, low: F64, high: F64) -> F64 {
  low + (high - low) * rng.float()
}

// Returns a point of the square that reaches `spread` arcseconds each way from `center`.
pub fn scattered(edit rng: random.Rng, center: Coordinates, spread: F64) -> Coordinates {
  east = between(edit rng, -spread, spread)
  shifted(center, east, between(edit rng, -spread, spread))
}

pub fn moment(text: Str) -> Moment { time.parse(text) else panic("that's a time") }

pub fn midnight() -> Moment { moment("2027-01-09T00:00:00Z") }

pub fn alert_at(id: Str, point: Coordinates) -> Alert {
  Alert {
    id,
    exposure: "e1",
    time: midnight(),
    ra: point.ra,
    dec: point.dec,
    error: 0.3,
    magnitude: 18.0,
  }
}

// With an alert from `alert_at`, one standard deviation is half an arcsecond.
pub fn object_at(id: Str, point: Coordinates) -> KnownObject {
  KnownObject {
    id,
    epoch: midnight(),
    plane: Plane.at(point.ra, point.dec),
    error: 0.4,
    east_rate: 0.0,
    north_rate: 0.0,
    rate_error: 0.0,
  }
}
