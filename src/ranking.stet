// The order in which new alerts deserve a telescope's time.
import ./alerts { Alert }
import ./matching { Tolerance }
import ./sky { Place }

// `sightings` is how many exposures have a new alert at this spot, counting this one's own.
pub data Lead { alert: Alert, sightings: Int }

// A light that's seen again is unlikely to be a cosmic ray, and a bright one is easy to follow up.
// The id settles ties, so that the order of the input doesn't matter.
pub fn rank(alerts: [Alert], tolerance: Tolerance) -> List<Lead> {
  var leads = count_sightings(alerts, tolerance)
  leads.sort_by(lead => (-lead.sightings, lead.alert.magnitude, lead.alert.id[..]))
  leads
}

data Spot { dec: F64, place: Place, alert: read Alert }

fn count_sightings(alerts: [Alert], tolerance: Tolerance) -> List<Lead> {
  largest_error = alerts.max_by(alert => alert.error)?.error else return []
  var spots = alerts.map(alert => Spot { dec: alert.dec, place: alert.place(), alert })
  spots.sort_by(spot => spot.dec)

  alerts.map(alert => {
    // Two places are at least as far apart as their declinations, so only a thin band can match.
    band = (tolerance * alert.error.hypot(largest_error) + sky.margin) / sky.arcseconds_per_degree
    place = alert.place()
    var exposures = Set<Str>()
    for spot in spots[spots.partition_point(spot => spot.dec < alert.dec - band)..] {
      if spot.dec > alert.dec + band { break }
      if place.separation(spot.place) <= tolerance * alert.error.hypot(spot.alert.error) {
        exposures.add(spot.alert.exposure)
      }
    }

    Lead { alert, sightings: exposures.size }
  })
}
