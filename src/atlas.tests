import random
import ./helpers { Coordinates, Field, alert_at, between, distance, midnight, scattered }

test "a search finds the alerts that are within their own reach" (field: Field, seed: u32) {
  var rng = random.new(seed)
  spread = each(0.0, 1.0, 300.0)
  points = List.filled_by(1 + rng.below(200), _ => scattered(edit rng, field.center(), spread))
  alerts = points.map(point => Alert {
    ..alert_at("a", point),
    time: midnight() + 1m * rng.below(100),
    error: between(edit rng, 0.1, 4.0).powi(4),
  })

  // This wants the alerts of one hour, and reaches an arcsecond further each minute.
  (start, center) = (midnight() + 20m, scattered(edit rng, field.center(), 100.0))
  found = Atlas(alerts).near(Place.at(center.ra, center.dec), extent => {
    if extent.latest < start or extent.earliest > start + 1h { return none }
    (extent.latest - start).float_seconds() / 60.0 + extent.largest_error
  })

  for i, alert in alerts {
    minutes = (alert.time - start).float_seconds() / 60.0
    excess = distance(center, points[i]) - minutes - alert.error
    if not 0.0 <= minutes <= 60.0 or excess > 0.02 {
      expect not found.has(i)
    } else if excess <= 0.0 {
      expect found.count(index => index == i) == 1
    }
  }
}

test "a search can reach the whole sky" {
  alerts = List.filled_by(36, i => alert_at("a", Coordinates { ra: 10.0 * F64(i), dec: 0.0 }))
  reach = each(648_000.0, F64.infinity())
  expect Atlas(alerts).near(Place.at(0.0, 0.0), _ => reach).size == 36
}
