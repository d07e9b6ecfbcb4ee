import random
import ./helpers { Field, alert_at, between, midnight, object_at, shifted }

fn is_fit(alert: Alert, object: KnownObject) -> Bool { candidates(alert, [object], 5.0).size == 1 }

test "both uncertainties count" {
  center = each(Field.all).center()
  star = object_at("s", center)
  [found] = candidates(alert_at("a", shifted(center, -2.49, 0.0)), [star], 5.0) else panic("no fit")
  expect (found.separation - 2.49).abs() < 1e-6 and (found.sigmas - 4.98).abs() < 1e-6
  expect not is_fit(alert_at("a", shifted(center, -2.51, 0.0)), star)
}

test "an object is judged where it was at the alert's instant" {
  center = each(Field.all).center()
  seconds = each(-300, 300)
  asteroid = KnownObject { ..object_at("x", center), east_rate: -0.1, north_rate: 0.05 }
  time = midnight() + 1s * seconds
  track = shifted(center, -0.1 * F64(seconds), 0.05 * F64(seconds))
  expect is_fit(Alert { ..alert_at("a", track), time }, asteroid)
  expect not is_fit(Alert { ..alert_at("a", center), time }, asteroid)
}

test "an uncertain rate matters more as time passes" {
  center = Field.ordinary.center()
  asteroid = KnownObject { ..object_at("x", center), rate_error: 0.012 }
  alert = alert_at("a", shifted(center, 0.0, 6.4))
  expect not is_fit(alert, asteroid)

  // After 100 s the drift is 1.2 arcseconds, which makes one standard deviation 1.3.
  time = midnight() + each(100s, -100s)
  expect is_fit(Alert { ..alert, time }, asteroid)
  expect not is_fit(Alert { ..alert_at("a", shifted(center, 0.0, 6.6)), time }, asteroid)
}

test "the surroundings hold the most extreme object that fits" (field: Field, seed: u32) {
  var rng = random.new(seed)
  extremes = Extremes { error: 2.0, rate: 0.5, rate_error: 0.01 }
  bearing = between(edit rng, 0.0, 7.0)
  object = KnownObject {
    ..object_at("x", field.center()),
    error: 2.0,
    east_rate: 0.5 * bearing.sin(),
    north_rate: 0.5 * bearing.cos(),
    rate_error: 0.01,
  }

  // The alert is straight along the object's track, and as far beyond it as will still fit.
  seconds = each(-300, 0, 300)
  doubt = 4.999 * (0.09 + 4.0 + (0.01 * F64(seconds)).powi(2)).sqrt()
  ahead = 0.5 * F64(seconds) + doubt.copysign(F64(seconds))
  point = shifted(field.center(), ahead * bearing.sin(), ahead * bearing.cos())
  alert = Alert { ..alert_at("a", point), time: midnight() + 1s * seconds }
  expect is_fit(alert, object)

  circle = surroundings(alert, midnight(), extremes, 5.0)
  expect circle.has(object.plane.center()) and circle.radius < ahead.abs() + 0.1
}
