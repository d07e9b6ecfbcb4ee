import random
import ./helpers { Field, alert_at, between, midnight, object_at, scattered }

// Returns 0, or else a number of any size up to `most`.
fn any_size(edit rng: random.Rng, most: F64) -> F64 {
  if rng.below(3) == 0 { 0.0 } else { most * 10.0.pow(between(edit rng, -5.0, 0.0)) }
}

test "no object that fits is passed over, however its error and rates differ from the others'" (
  field: Field,
  seed: u32,
) {
  var rng = random.new(seed)
  objects = List.filled_by(200, i => {
    spread = any_size(edit rng, 20_000.0)
    KnownObject {
      ..object_at("x{i}", scattered(edit rng, field.center(), spread)),
      error: any_size(edit rng, 3600.0),
      east_rate: any_size(edit rng, 10.0),
      north_rate: -any_size(edit rng, 10.0),
      rate_error: any_size(edit rng, 10.0),
    }
  })

  listed = Tiers(objects, each(0s, 300s))
  extremes = Extremes { error: 3600.0, rate: 15.0, rate_error: 10.0 }
  for _ in 0..10 {
    tolerance = between(edit rng, 1.0, 12.0)
    spread = any_size(edit rng, 1000.0)
    alert = Alert {
      ..alert_at("a", scattered(edit rng, field.center(), spread)),
      time: midnight() + 1s * (rng.below(601) - 300),
      error: 0.01 + any_size(edit rng, 100.0),
    }

    surroundings = matching.surroundings(alert, midnight(), extremes, tolerance)
    near = listed.near(alert, midnight(), surroundings, tolerance)
    expect fitting_ids(alert, near, tolerance) == fitting_ids(alert, objects, tolerance)
  }
}

fn fitting_ids(alert: Alert, objects: [KnownObject], tolerance: Tolerance) -> List<Text> {
  matching.candidates(alert, objects, tolerance).map(each => each.object.id).sorted()
}

test "one poor orbit doesn't make an alert look at the good ones that are far from it" {
  var rng = random.new(1)
  center = each(Field.all).center()
  good = List.filled_by(100, i => object_at("x{i}", scattered(edit rng, center, 3000.0)))
  lost = KnownObject { ..object_at("lost", center), error: 3600.0 }
  alert = alert_at("a", center)
  surroundings = Circle { center: alert.place(), radius: 18_001.0 }
  expect Tiers(good + [lost], 0s).near(alert, midnight(), surroundings, 5.0) == [lost]
}
