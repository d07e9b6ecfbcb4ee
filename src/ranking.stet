// The order in which new alerts deserve a telescope's time.
import ./alerts { Alert }
import ./matching { Tolerance }
import ./sky { Arcseconds, Circle, Place }

// `sightings` is how many exposures have a new alert at this spot, counting this one's own.
pub data Lead { alert: Alert, sightings: Int }

// A light that's seen again is unlikely to be a cosmic ray, and a bright one is easy to follow up.
// The id settles ties, so that the order of the input doesn't matter.
pub fn rank(alerts: [Alert], tolerance: Tolerance) -> List<Lead> {
  // Ranking neither adds an alert nor drops one.
  claim result.size == alerts.size
  claim every id: Text {
    result.count(lead => lead.alert.id == id) == alerts.count(alert => alert.id == id)
  }

  claim every lead in result {
    any alert in alerts { identical(alert, lead.alert) }
  }

  claim every alert in alerts {
    any lead in result { alert.id == lead.alert.id }
  }

  tiers = tiers_of(alerts)
  var leads =
    alerts.map(alert => Lead { alert, sightings: count_sightings(alert, tiers, tolerance) })
  leads.sort_by(lead => (-lead.sightings, lead.alert.magnitude, lead.alert.id[..]))
  leads
}

data Spot { dec: F64, place: Place, alert: read Alert }

// Alerts whose errors are within a factor of two, in order of declination. With one list for all, a
// single vague alert would widen the search around every other.
data Tier { largest_error: Arcseconds, spots: List<Spot> }

fn tiers_of(alerts: [Alert]) -> List<Tier> {
  var tiers = Map<Int, Tier>()
  for alert in alerts {
    (_, exponent) = alert.error.frexp()
    edit tier = tiers.get_or_insert(exponent, Tier { largest_error: 0.0, spots: [] })
    tier.largest_error = max(tier.largest_error, alert.error)
    tier.spots.push(Spot { dec: alert.dec, place: alert.place(), alert })
  }

  for _, edit tier in tiers { tier.spots.sort_by(spot => spot.dec) }
  tiers.values()
}

// Two places are at least as far apart as their declinations, so only a thin band can be near.
fn Tier.band_around(self, alert: Alert, tolerance: Tolerance) -> [Spot] {
  reach = (tolerance * alert.error.hypot(@largest_error) + sky.margin) / sky.arcseconds_per_degree
  first = @spots.partition_point(spot => spot.dec < alert.dec - reach)
  end = @spots.partition_point(spot => spot.dec <= alert.dec + reach)
  @spots[first..end]
}

fn count_sightings(alert: Alert, tiers: [Tier], tolerance: Tolerance) -> Int {
  center = alert.place()
  var exposures = Set<Str>()
  for tier in tiers {
    for spot in tier.band_around(alert, tolerance) {
      circle = Circle { center, radius: tolerance * alert.error.hypot(spot.alert.error) }
      if circle.has(spot.place) { exposures.add(spot.alert.exposure) }
    }
  }

  exposures.size
}
