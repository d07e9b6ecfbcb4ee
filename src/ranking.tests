import random
import ./helpers { Field, alert_at, midnight, scattered, shifted }
import ./model { Strictness }

fn seen(id: Str, exposure: Str, east: F64, magnitude: F64) -> Alert {
  Alert { ..alert_at(id, shifted(Field.wraparound.center(), east, 0.0)), exposure, magnitude }
}

fn order(alerts: [Alert]) -> List<Text> { rank(alerts, 5.0).map(lead => lead.alert.id) }

test "repeated sightings come first, then the brightest, and then the id decides" {
  alerts = [
    seen("faint", "e1", 100.0, 21.0),
    seen("tie-b", "e1", 200.0, 15.0),
    seen("tie-a", "e1", 201.0, 15.0),  // A neighbor in the same exposure confirms nothing.
    seen("before", "e1", -0.5, 20.0),
    seen("after", "e2", 0.5, 19.0),
    seen("brilliant", "e2", 300.0, -1.0),
  ]
  expect order(alerts) == ["after", "before", "brilliant", "tie-a", "tie-b", "faint"]
  expect order(alerts.reversed()) == order(alerts)
  expect order([]).is_empty()
}

test "sightings are counted as the model counts them" (field: Field, seed: u32) {
  sigmas = each(Strictness.all).sigmas
  var rng = random.new(seed)
  lights = model.random_bodies(edit rng, "x", 4, field.center(), midnight(), 0.0)
  alerts = model.random_alerts(edit rng, 20, lights, sigmas)
  leads = rank(alerts, sigmas)
  expect leads.size == 20
  for lead in leads {
    expect lead.sightings == model.sightings(lead.alert, alerts, sigmas)
  }
}

test "one vague alert doesn't make a large night slow" {
  var rng = random.new(1)
  var alerts = List.filled_by(
    30_000,
    i => alert_at("a{i}", scattered(edit rng, Field.ordinary.center(), 7200.0)),
  )
  alerts.push(Alert { ..alert_at("vague", Field.opposite.center()), error: 7000.0 })
  expect rank(alerts, 5.0).size == 30_001
}
