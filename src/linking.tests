import random
import ./helpers { Coordinates, Field, alert_at, between, midnight, scattered, shifted }
import ./light_model { Limits }
import ./model { Body, Strictness }

fn lines_for(alerts: [Alert], limits: Limits = Limits {}) -> List<Text> {
  rules = Rules {
    tolerance: limits.sigmas,
    max_rate: limits.link_rate,
    max_error: limits.link_error,
  }

  link(alerts, rules)
    .map(light => "{light.kind} {light.alerts.map(alert => alert.id).sorted().join(" ")}")
    .sorted()
}

// An alert that's so many arcseconds from the field's center. Its exposure is named for its minute.
fn Field.seen(self, id: Str, minute: Int, east: F64, north: F64 = 0.0, error: F64 = 0.3) -> Alert {
  alert = alert_at(id, shifted(@center(), east, north))
  Alert { ..alert, exposure: "e{minute}", time: midnight() + 1m * minute, error }
}

// Returns alerts that are crowded enough for lights to want the same ones. Some exposures are back
// to back, some are over two hours apart, and on some nights each lasts for minutes.
fn crowded_night(field: Field, edit rng: random.Rng) -> List<Alert> {
  sources = List.filled_by(1 + rng.below(4), _ => {
    fastest = [0.0, 3.0, 30.0, 700.0][rng.below(4)] / 3600.0
    Body {
      id: "",
      epoch: midnight() + 30m,
      point: scattered(edit rng, field.center(), 4.0),
      east_rate: between(edit rng, -fastest, fastest),
      north_rate: between(edit rng, -fastest, fastest),
    }
  })

  length = [1, 1, 12, 60][rng.below(4)]
  List.filled_by(rng.below(25), i => {
    start = [0, 3, 30, 60, 120, 125][rng.below(6)]
    time = midnight() + 1m * (start + rng.below(length))
    point = scattered(edit rng, sources[rng.below(sources.size)].point_at(time), 1.5)
    error = [0.2, 0.2, between(edit rng, 0.05, 0.6), between(edit rng, 0.5, 3.0)][rng.below(4)]
    Alert { ..alert_at("a{i}", point), exposure: "e{start}", time, error }
  })
}

test "the lights are the model's, whatever the order of the alerts" (
  field: Field,
  strictness: Strictness,
  seed: u32,
) {
  var rng = random.new(seed)
  var alerts = crowded_night(field, edit rng)
  limits = Limits {
    sigmas: strictness.sigmas,
    link_rate: [5.0, 600.0, 1e300][rng.below(3)],
    link_error: [0.2, 2.0, 30.0][rng.below(3)],
  }

  expected = light_model.link(alerts, limits)
  expect lines_for(alerts, limits) == expected

  rng.shuffle(edit alerts)
  expect lines_for(alerts, limits) == expected
}

test "an alert fits at exactly the tolerance, and joins at exactly the largest error" {
  field = each(Field.all)
  (apart, link_error, is_linked) =
    each((2.5, 0.4, true), (2.50001, 0.4, false), (2.5, 0.39999, false))
  alerts = [field.seen("a", 0, 0.0), field.seen("b", 5000, apart, error: 0.4)]
  expect (lines_for(alerts, Limits { link_error }) == ["still a b"]) == is_linked
}

test "of two alerts that miss equally, the first id is taken" {
  field = each(Field.all)
  (east, north) = each((0.6, 0.8), (-0.6, 0.8), (0.0, -1.0))
  alerts = [
    field.seen("c", 0, 0.0, error: 0.1),
    field.seen("b", 10, -north, east),
    field.seen("a", 10, east, north),
  ]
  expect lines_for(alerts) == ["single b", "still a c"]
}

test "of two lights that are equally good, the one with the first ids is made" {
  field = each(Field.all)
  side = each(1.1, -1.1)
  alerts = [
    field.seen("b", 0, side, error: 0.1),
    field.seen("a", 0, -side, error: 0.1),
    field.seen("c", 10, 0.0),
  ]
  expect lines_for(alerts) == ["single b", "still a c"]
}

test "a path is confirmed from a tenth to nine tenths of the way, at up to exactly the limits" {
  field = each(Field.all)
  (middle, end, link_rate, is_linked) = each(
    (12, 120, 600.0, true),
    (108, 120, 600.0, true),
    (11, 120, 600.0, false),
    (109, 120, 600.0, false),
    (60, 121, 600.0, false),
    (60, 120, 599.9999, false),
  )
  alerts = [0, middle, end].map(minute => field.seen("a{minute}", minute, 10.0 * F64(minute)))
  expect lines_for(alerts, Limits { link_rate }).size == if is_linked { 1 } else { 3 }
}

test "a path can become possible when another light takes an alert" {
  // Of one long exposure, "early" fits the path best, but is too near its start to confirm it.
  field = each(Field.all)
  path = [
    field.seen("first", 0, 0.0),
    field.seen("early", 5, 25.0),
    Alert { ..field.seen("middle", 50, 250.0, 0.5), exposure: "e5" },
    field.seen("last", 100, 500.0),
  ]
  expect lines_for(path).size == 4
  expect lines_for(path + [field.seen("again", 300, 25.0)])
    == ["moving first last middle", "still again early"]
}

test "of two paths from one alert, the straighter is made, whether it's the faster or the slower" {
  field = each(Field.all)
  speed = each(2.0, 8.0)
  alerts = [
    field.seen("first", 0, 0.0),
    field.seen("bent", 30, 0.5, 150.0),
    field.seen("bent-end", 60, 0.0, 300.0),
    field.seen("straight", 30, 30.0 * speed),
    field.seen("straight-end", 60, 60.0 * speed),
  ]
  expect lines_for(alerts)
    == ["moving first straight straight-end", "single bent", "single bent-end"]
}

test "a vague end lets an alert that's out of the first end's reach fit" {
  field = each(Field.all)
  alerts = [
    field.seen("a", 0, 0.0),
    field.seen("b", 30, 360.0),
    field.seen("c", 60, 600.0, error: 30.0),
  ]
  expect lines_for(alerts, Limits { link_error: 30.0 }) == ["moving a b c"]
}

test "a clump of still lights doesn't take long" {
  var rng = random.new(1)
  alerts = List.filled_by(1200, i => {
    Field.ordinary.seen(
      "a{i}",
      15 * (i % 4),
      between(edit rng, 0.0, 1.0),
      between(edit rng, 0.0, 1.0),
    )
  })

  expect lines_for(alerts).size == 300
}
