import ./helpers { Coordinates, Field, alert_at, midnight }

fn seen(id: Str, minutes: Int, magnitude: F64 = 18.0) -> Alert {
  time = midnight() + 1m * minutes
  Alert { ..alert_at(id, Field.ordinary.center()), exposure: id, time, magnitude }
}

test "lights rank by sightings, then by their brightest alert, and then by their first" {
  lights = [
    Light(:single, [seen("brilliant", 0, -1.0)]),
    Light(:still, [seen("a", 5), seen("z", 0)]),
    Light(:still, [seen("y", 0), seen("x", 0)]),
    Light(:still, [seen("faint", 0, 21.0), seen("flare", 5, 17.0)]),
  ]
  ranked = rank(each(lights, lights.reversed()), none)
  expect ranked.map(entry => "{entry.rank} {entry.alerts.join(" ")} {entry.magnitude}")
    == ["1 faint flare 17", "2 x y 18", "3 z a 18", "4 brilliant -1"]
}

test "a still light is where the first of its sharpest alerts is, at its last alert's time" {
  light = Light(:still, [
    Alert { ..seen("a", 10), dec: 20.0001, error: 0.1234 },
    Alert { ..seen("b", 5), dec: 20.00000012, error: 0.1234 },
    seen("c", 0),
  ])
  expect json.encode(light.entry(1, none))
    == `{"rank":1,"kind":"still","alerts":["c","b","a"],"time":"2027-01-09T00:10:00Z","ra":150,"dec":20.00000012,"error":0.1234,"magnitude":18,"sightings":3}`
}

test "right ascension 360 is written as 0" {
  expect Light(:single, [alert_at("a", Coordinates { ra: 360.0, dec: 0.0 })]).entry(1, none).ra
    == 0.0
}

test "a moving light's figures are rounded, and never to 360 or -0" {
  light = Light(:moving, [
    Alert { ..seen("a", 0), ra: 0.01, dec: 0.0 },
    Alert { ..seen("b", 70), ra: 359.9999999, dec: -0.0000001, error: 0.12345 },
  ])
  expect json.encode(light.entry(1, none))
    == `{"rank":1,"kind":"moving","alerts":["a","b"],"time":"2027-01-09T01:10:00Z","ra":0,"dec":0,"error":0.123,"east_rate":-30.857,"north_rate":0,"magnitude":18,"sightings":2}`
  expect light.entry(1, midnight() + 10m).ra == 0.008571
}
