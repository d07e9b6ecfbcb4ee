import ./helpers { Field, alert_at, object_at }
import ./matching { Candidate, Coverage }

fn finding(fits: [(Str, F64)], take coverage: Coverage = :full) -> Finding {
  candidates = fits.map(((id, sigmas)) => {
    Candidate { object: object_at(id, Field.ordinary.center()), separation: sigmas / 2.0, sigmas }
  })

  Finding { coverage, candidates }
}

fn seen(id: Str, stars: Finding, asteroids: Finding) -> Evidence {
  Evidence { alert: alert_at(id, Field.ordinary.center()), stars, asteroids }
}

test "each kind of alert goes in its own list" {
  report = build(
    [
      seen("a", finding([("s", 1.23456)]), finding([])),
      seen("b", finding([]), finding([("x", 1.0)])),
      seen("c", finding([("t", 3.0)]), finding([("y", 2.0)])),
      seen("d \"1\"", finding([]), finding([])),
      seen("e", finding([]), finding([("z", 1.0)])),
      seen("f", finding([], :gap("it's down")), finding([("z", 4.0)])),
    ],
    5.0,
  )

  expect report.text().lines() == [
    `{`,
    `  "follow_up": [`,
    `    {"rank":1,"alert":"d \"1\"","ra":150,"dec":20,"magnitude":18,"sightings":1}`,
    `  ],`,
    `  "ambiguous": [`,
    `    {"alert":"c","reason":"several_objects","candidates":[{"kind":"asteroid","id":"y","separation":1,"sigmas":2},{"kind":"star","id":"t","separation":1.5,"sigmas":3}]},`,
    `    {"alert":"e","reason":"shared_asteroid","candidates":[{"kind":"asteroid","id":"z","separation":0.5,"sigmas":1}]}`,
    `  ],`,
    `  "known": [`,
    `    {"alert":"a","exposure":"e1","object":{"kind":"star","id":"s","separation":0.617,"sigmas":1.23}},`,
    `    {"alert":"b","exposure":"e1","object":{"kind":"asteroid","id":"x","separation":0.5,"sigmas":1}}`,
    `  ],`,
    `  "unchecked": [`,
    `    {"alert":"f","stars":"it's down","candidates":[{"kind":"asteroid","id":"z","separation":2,"sigmas":4}]}`,
    `  ]`,
    `}`,
  ]
  expect json.decode<Report>(report.text()) == report
}

test "a quiet night still has all four lists" {
  expect json.parse(build([], 5.0).text()).root().entries().count() == 4
}
