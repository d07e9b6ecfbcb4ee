import ./evidence { finding, fit, seen }

// A report without `--lights`, as it's read back from its text.
pub data PrintedReport is Json {
  follow_up: List<FollowUp> = [],
  ambiguous: List<Ambiguous> = [],
  known: List<Known> = [],
  unchecked: List<Unchecked> = [],
}

test "each kind of alert goes in its own list" {
  report = build(
    [
      seen(stars: finding([fit("s", 0.61728, 1.23456)]), id: "a"),
      seen(asteroids: finding([fit("x")]), id: "b"),
      seen(asteroids: finding([fit("y", 1.0, 2.0)]), stars: finding([fit("t", 1.5, 3.0)]), id: "c"),
      seen(id: "d \"1\""),
      seen(asteroids: finding([fit("z")]), id: "e"),
      seen(
        asteroids: finding([fit("z", 2.0, 4.0)]),
        stars: finding([], is_covered: false),
        id: "f",
      ),
    ],
    5.0,
  )

  expect report.text().lines() == [
    `{`,
    `  "follow_up": [`,
    `    {"rank":1,"alert":"d \"1\"","ra":150,"dec":20,"magnitude":18,"sightings":1}`,
    `  ],`,
    `  "ambiguous": [`,
    `    {"alert":"c","reason":"several_objects","candidates":[{"kind":"asteroid","id":"y","separation":1,"sigmas":2},{"kind":"star","id":"t","separation":1.5,"sigmas":3}]},`,
    `    {"alert":"e","reason":"shared_asteroid","candidates":[{"kind":"asteroid","id":"z","separation":0.5,"sigmas":1}]}`,
    `  ],`,
    `  "known": [`,
    `    {"alert":"a","exposure":"e1","object":{"kind":"star","id":"s","separation":0.617,"sigmas":1.23}},`,
    `    {"alert":"b","exposure":"e1","object":{"kind":"asteroid","id":"x","separation":0.5,"sigmas":1}}`,
    `  ],`,
    `  "unchecked": [`,
    `    {"alert":"f","stars":"it's down","candidates":[{"kind":"asteroid","id":"z","separation":2,"sigmas":4}]}`,
    `  ]`,
    `}`,
  ]

  PrintedReport { follow_up, ambiguous, known, unchecked } =
    json.decode<PrintedReport>(report.text())
  expect Report { follow_up: :alerts(follow_up), ambiguous, known, unchecked } == report
}

test "a quiet night still has all four lists" {
  expect json.parse(build([], 5.0).text()).root().entries().count() == 4
}
