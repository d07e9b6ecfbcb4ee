// Whether a known object fits an alert, and how far from the alert such an object can be listed.
import ./alerts { Alert }
import ./sky { Arcseconds, Circle, Place, Plane }

// How many standard deviations an alert may be from an object that explains it.
pub type Tolerance = F64 where it > 0.0 and it.is_finite(), "must be a number above 0"

pub type ArcsecondsPerSecond = F64

// A star or an asteroid, which moves in a straight line from where it was at `epoch`.
pub data KnownObject {
  id: Text,
  epoch: Moment,
  plane: Plane,  // touches the sky where the object was
  error: Arcseconds,
  east_rate: ArcsecondsPerSecond,
  north_rate: ArcsecondsPerSecond,
  rate_error: ArcsecondsPerSecond,
}

pub fn KnownObject.speed(self) -> ArcsecondsPerSecond { @east_rate.hypot(@north_rate) }

fn KnownObject.place_at(self, time: Moment) -> Place {
  elapsed = (time - @epoch).float_seconds()
  @plane.place(@east_rate * elapsed, @north_rate * elapsed)
}

// Independent errors add in quadrature, and an error in a rate grows with the time it's used for.
fn combined_error(
  alert: Alert,
  epoch: Moment,
  error: Arcseconds,
  rate_error: ArcsecondsPerSecond,
) -> Arcseconds {
  drift = rate_error * (alert.time - epoch).float_seconds()
  alert.error.hypot(error.hypot(drift))
}

// Where the object was at the alert's instant, it's within the tolerance of both uncertainties.
pub spec fn fits(alert: Alert, object: KnownObject, tolerance: Tolerance) -> Bool {
  drift = object.rate_error * (alert.time - object.epoch).float_seconds()
  sigma = alert.error.hypot(object.error.hypot(drift))
  alert.place().separation(object.place_at(alert.time)) / sigma <= tolerance
}

// An object that fits an alert, with how far apart they were at the alert's instant.
pub data Candidate { object: KnownObject, separation: Arcseconds, sigmas: F64 }

pub spec fn names(found: [Candidate], id: Str) -> Bool {
  any candidate in found { candidate.object.id == id }
}

// Returns a candidate for each of the objects that fits the alert.
pub fn candidates(alert: Alert, objects: [KnownObject], tolerance: Tolerance) -> List<Candidate> {
  claim every object in objects {
    if fits(alert, object, tolerance) { names(result, object.id) }
  }

  claim every candidate in result {
    fits(alert, candidate.object, tolerance)
      and any object in objects { identical(object, candidate.object) }
  }

  seen_at = alert.place()
  objects.filter_map(object => {
    separation = seen_at.separation(object.place_at(alert.time))
    sigmas = separation / combined_error(alert, object.epoch, object.error, object.rate_error)
    if sigmas <= tolerance { Candidate { object, separation, sigmas } } else { none }
  })
}

// The most that a service says any of its objects moves, or is uncertain by.
pub data Extremes {
  error: Arcseconds,
  rate: ArcsecondsPerSecond,
  rate_error: ArcsecondsPerSecond,
  rounding: Arcseconds = 0.0,  // how far an object may be listed from where it's searched for
}

// Returns the circle that, at `epoch`, held every object that could fit the alert.
pub fn surroundings(
  alert: Alert,
  epoch: Moment,
  extremes: Extremes,
  tolerance: Tolerance,
) -> Circle {
  Circle { center: alert.place(), radius: reach(alert, epoch, extremes, tolerance) }
}

// How far from the alert an object that fits it can be listed, if it's within the extremes.
pub fn reach(alert: Alert, epoch: Moment, extremes: Extremes, tolerance: Tolerance) -> Arcseconds {
  travel = extremes.rate * (alert.time - epoch).float_seconds().abs()
  doubt = tolerance * combined_error(alert, epoch, extremes.error, extremes.rate_error)
  travel + doubt + extremes.rounding + sky.margin
}

pub spec fn KnownObject.is_within(self, extremes: Extremes) -> Bool {
  not (@error > extremes.error or @speed() > extremes.rate or @rate_error > extremes.rate_error)
    and extremes.rounding >= 0.0
}

// The object is within some narrower extremes than its service's, and is listed beyond their reach.
// So it can't fit the alert, for the same reason as one that's outside the surroundings.
pub spec fn is_out_of_reach(
  object: KnownObject,
  alert: Alert,
  epoch: Moment,
  surroundings: Circle,
  tolerance: Tolerance,
) -> Bool {
  any extremes: Extremes {
    radius = reach(alert, epoch, extremes, tolerance)
    object.is_within(extremes)
      and radius < surroundings.radius
      and not Circle { ..surroundings, radius }.has(object.plane.center())
  }
}

// Whether a service's answers gave all that it knows about an alert, and if not, why.
pub type Coverage = full | gap(Text)

// What one service knows about one alert. After `tidy`, the candidates are best first, and each is
// there once.
pub data Finding { coverage: Coverage, candidates: List<Candidate> }

pub spec fn has_no_repeats(found: [Candidate]) -> Bool {
  every i, candidate in found {
    every j in 0..i { found[j].object.id != candidate.object.id }
  }
}

// Puts the best candidate first. Searches overlap, so an object may have been added twice.
pub fn Finding.tidy(edit self) {
  claim @coverage == old @coverage

  // No object is lost or made up, and one that two searches returned doesn't count as two.
  claim every candidate in old @candidates { names(@candidates, candidate.object.id) }
  claim every candidate in @candidates {
    any given in old @candidates { identical(given, candidate) }
  }

  claim has_no_repeats(@candidates)

  if @candidates.size < 2 { return }

  @candidates.sort_by(candidate => (candidate.sigmas, candidate.object.id[..]))
  @candidates = without_repeats(@candidates)
}

// Keeps the first candidate for each object.
fn without_repeats(found: [Candidate]) -> List<Candidate> {
  claim has_no_repeats(result)
  claim every candidate in found { names(result, candidate.object.id) }
  claim every candidate in result {
    any given in found { identical(given, candidate) }
  }

  var kept = List<Candidate>(), ids = Set<Str>()
  kept.reserve(found.size)
  for candidate in found {
    invariant every id: Text { ids.has(id) == names(kept, id) }

    if ids.add(candidate.object.id) { kept.push(candidate) }
  }

  kept
}
