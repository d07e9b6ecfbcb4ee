// Listed objects, grouped by how far each may be from an alert that it fits. A service's limits
// allow for its worst object anywhere, and most are far better than that.
import ./alerts { Alert }
import ./chart { Chart }
import ./matching { Extremes, KnownObject, Tolerance, is_out_of_reach }
import ./sky { Circle }

// Some objects, and limits that none of them exceeds.
type Tier { chart: Chart, extremes: Extremes }
  claim every object in @chart.objects { object.is_within(@extremes) }

fn Tier.new(take objects: List<KnownObject>) -> Tier {
  claim is_permutation(result.chart.objects, old objects)

  var extremes = Extremes { error: 0.0, rate: 0.0, rate_error: 0.0 }
  for object in objects {
    extremes.error = max(extremes.error, object.error)
    extremes.rate = max(extremes.rate, object.speed())
    extremes.rate_error = max(extremes.rate_error, object.rate_error)
  }

  Tier { chart: Chart(objects), extremes }
}

pub type Tiers { tiers: List<Tier> }

pub spec fn Tiers.has(self, object: KnownObject) -> Bool {
  any tier in @tiers {
    any listed in tier.chart.objects { identical(listed, object) }
  }
}

// `span` is how far in time the objects will be moved, at most. It only affects the speed.
pub fn Tiers.new(objects: [KnownObject], span: Duration) -> Tiers {
  claim every object in objects { result.has(object) }
  claim every object: KnownObject {
    if result.has(object) {
      any given in objects { identical(given, object) }
    }
  }

  by_size = objects.group_by(object => size_class(object, span))
  Tiers { tiers: by_size.map((_, alike) => Tier(alike)) }
}

// Objects of one class stray by about as much, to within a factor of two or an arcsecond.
fn size_class(object: KnownObject, span: Duration) -> Int {
  drift = (object.speed() + object.rate_error) * span.float_seconds()
  (_, exponent) = (1.0 + object.error + drift).frexp()
  exponent
}

// Returns the objects in the alert's surroundings, apart from some that are too far away to fit it.
pub fn Tiers.near(
  self,
  alert: Alert,
  epoch: Moment,
  surroundings: Circle,
  tolerance: Tolerance,
) -> List<KnownObject> {
  claim every kept in result { @has(kept) }
  claim every object: KnownObject {
    if @has(object) and surroundings.has(object.plane.center()) {
      any kept in result { identical(kept, object) }
        or is_out_of_reach(object, alert, epoch, surroundings, tolerance)
    }
  }

  var found = List<KnownObject>()
  for tier in @tiers {
    radius = matching.reach(alert, epoch, tier.extremes, tolerance)
    circle = if radius < surroundings.radius {
      Circle { ..surroundings, radius }
    } else {
      surroundings
    }

    found.append(tier.chart.inside(circle))
  }

  found
}
