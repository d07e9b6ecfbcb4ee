// The order in which new alerts deserve a telescope's time.
import ./alerts { Alert }
import ./matching { Tolerance }
import ./sky { Arcseconds, Circle, Place }

// `sightings` is how many exposures have a new alert at this spot, counting this one's own.
pub data Lead { alert: Alert, sightings: Int }

// A light that's seen again is unlikely to be a cosmic ray, and a bright one is easy to follow up.
// The id breaks ties, so that the order of the input doesn't matter.
pub fn rank(alerts: [Alert], tolerance: Tolerance) -> List<Lead> {
  // Ranking neither adds an alert nor drops one.
  claim result.size == alerts.size
  claim every id: Text {
    result.count(lead => lead.alert.id == id) == alerts.count(alert => alert.id == id)
  }

  claim every lead in result {
    any alert in alerts { identical(alert, lead.alert) }
  }

  claim every alert in alerts {
    any lead in result { alert.id == lead.alert.id }
  }

  classes = error_classes(alerts)
  var leads =
    alerts.map(alert => Lead { alert, sightings: count_sightings(alert, classes, tolerance) })
  leads.sort_by(lead => (-lead.sightings, lead.alert.magnitude, lead.alert.id[..]))
  leads
}

data Sighting { dec: F64, place: Place, alert: read Alert }

// Alerts whose errors are within a factor of two, in order of declination. With one list for all, a
// single vague alert would widen the search around every other.
data ErrorClass { largest_error: Arcseconds, sightings: List<Sighting> }

fn error_classes(alerts: [Alert]) -> List<ErrorClass> {
  var classes = Map<Int, ErrorClass>()
  for alert in alerts {
    (_, exponent) = alert.error.frexp()
    edit class = classes.get_or_insert(exponent, ErrorClass { largest_error: 0.0, sightings: [] })
    class.largest_error = max(class.largest_error, alert.error)
    class.sightings.push(Sighting { dec: alert.dec, place: alert.place(), alert })
  }

  for _, edit class in classes { class.sightings.sort_by(sighting => sighting.dec) }
  classes.values()
}

// Two places are at least as far apart as their declinations, so only a thin band can be near. The
// reach is usually an arcsecond or two, so this needs no Atlas, though it's slow where most alerts
// share a declination. A Chart holds listed objects, and not alerts.
fn ErrorClass.band_around(self, alert: Alert, tolerance: Tolerance) -> [Sighting] {
  reach = (tolerance * alert.error.hypot(@largest_error) + sky.margin) / sky.arcseconds_per_degree
  first = @sightings.partition_point(sighting => sighting.dec < alert.dec - reach)
  end = @sightings.partition_point(sighting => sighting.dec <= alert.dec + reach)
  @sightings[first..end]
}

fn count_sightings(alert: Alert, classes: [ErrorClass], tolerance: Tolerance) -> Int {
  center = alert.place()
  var exposures = Set<Str>()
  for class in classes {
    for sighting in class.band_around(alert, tolerance) {
      circle = Circle { center, radius: tolerance * alert.error.hypot(sighting.alert.error) }
      if circle.has(sighting.place) { exposures.add(sighting.alert.exposure) }
    }
  }

  exposures.size
}
