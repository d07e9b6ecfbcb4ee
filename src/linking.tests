import random
import ./helpers { Coordinates, Field, alert_at, between, midnight, scattered, shifted }
import ./light_model { Limits }
import ./model { Strictness }

fn lines_for(alerts: [Alert], limits: Limits = Limits {}) -> List<Text> {
  link(alerts, Rules { tolerance: limits.sigmas, max_error: limits.link_error })
    .map(light => "{light.kind} {light.alerts.map(alert => alert.id).sorted().join(" ")}")
    .sorted()
}

// An alert that's so many arcseconds from the field's center. Its exposure is named for its minute.
fn Field.seen(self, id: Str, minute: Int, east: F64, north: F64 = 0.0, error: F64 = 0.3) -> Alert {
  alert = alert_at(id, shifted(@center(), east, north))
  Alert { ..alert, exposure: "e{minute}", time: midnight() + 1m * minute, error }
}

// Returns alerts that are crowded enough for lights to want the same ones.
fn crowded_night(field: Field, edit rng: random.Rng) -> List<Alert> {
  sources = List.filled_by(1 + rng.below(4), _ => scattered(edit rng, field.center(), 4.0))
  List.filled_by(rng.below(25), i => {
    exposure = rng.below(6)
    point = scattered(edit rng, sources[rng.below(sources.size)], 2.0)
    error = [0.2, 0.2, between(edit rng, 0.05, 0.6), between(edit rng, 0.5, 3.0)][rng.below(4)]
    Alert {
      ..alert_at("a{i}", point),
      exposure: "e{exposure}",
      time: midnight() + 30m * exposure,
      error,
    }
  })
}

test "the lights are the model's, whatever the order of the alerts" (
  field: Field,
  strictness: Strictness,
  seed: u32,
) {
  var rng = random.new(seed)
  var alerts = crowded_night(field, edit rng)
  limits = Limits { sigmas: strictness.sigmas, link_error: [0.2, 2.0, 30.0][rng.below(3)] }
  expected = light_model.link(alerts, limits)
  expect lines_for(alerts, limits) == expected

  rng.shuffle(edit alerts)
  expect lines_for(alerts, limits) == expected
}

test "an alert fits at exactly the tolerance, and joins at exactly the largest error" {
  field = each(Field.all)
  (apart, link_error, is_linked) =
    each((2.5, 0.4, true), (2.50001, 0.4, false), (2.5, 0.39999, false))
  alerts = [field.seen("a", 0, 0.0), field.seen("b", 5000, apart, error: 0.4)]
  expect (lines_for(alerts, Limits { link_error }) == ["still a b"]) == is_linked
}

test "of two alerts that miss equally, the first id is taken" {
  field = each(Field.all)
  (east, north) = each((0.6, 0.8), (-0.6, 0.8), (0.0, -1.0))
  alerts = [
    field.seen("c", 0, 0.0, error: 0.1),
    field.seen("b", 10, -north, east),
    field.seen("a", 10, east, north),
  ]
  expect lines_for(alerts) == ["single b", "still a c"]
}

test "of two lights that are equally good, the one with the first ids is made" {
  field = each(Field.all)
  side = each(1.1, -1.1)
  alerts = [
    field.seen("b", 0, side, error: 0.1),
    field.seen("a", 0, -side, error: 0.1),
    field.seen("c", 10, 0.0),
  ]
  expect lines_for(alerts) == ["single b", "still a c"]
}
