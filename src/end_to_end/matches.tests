// The whole program against services that answer truly.
import random
import server/scenarios { Peers }
import ../alerts { Alert }
import ../helpers { Field, alert_at, midnight, shifted }
import ../main {
  lines_with, report_in, run_rows, run_tool, verdicts_for, verdicts_in, with_services,
}
import ../model { Body, Pace, Strictness }
import ./fake_services { Services, catalog_epoch, demo_asteroids, demo_stars }
import ./samples { Object, random_night, sample_rows, small_night }

with scenarios
with Peers = Services {}

const small_verdicts: List<Text> = [
  "where-it-was new",
  "moved-star star runaway",
  "rock asteroid ceres",
  "rock-later asteroid ceres",
]

test "moving objects are recognized, in one search for the stars and one for each epoch" {
  with_services(() => {
    expect verdicts_for(small_night()) == small_verdicts
    expect Peers.searches == 3
  })
}

test "--sigmas sets how far away a match may be" {
  with_services(() => {
    center = Field.ordinary.center()
    Peers.fill([Body { id: "s", epoch: catalog_epoch(), point: center }], [], 100)
    night = [alert_at("a", shifted(center, 2.0, 0.0))]
    expect verdicts_for(night) == ["a star s"]
    expect verdicts_for(night, "--sigmas 3.9") == ["a new"]
  })
}

test "--sigmas widens the searches too, so a known object isn't called new" {
  with_services(() => {
    // At its service's own epoch nothing has moved, so the tolerance alone sizes the search.
    (kind, time) = each(("star", catalog_epoch()), ("asteroid", midnight()))
    body = Body { id: "x", epoch: time, point: Field.ordinary.center() }
    if kind == "star" { Peers.fill([body], [], 100) } else { Peers.fill([], [body], 100) }

    night = [Alert { ..alert_at("a", shifted(body.point, 3.9, 0.0)), time }]
    expect verdicts_for(night, "--sigmas 8") == ["a {kind} x"]
    expect verdicts_for(night, "--sigmas 7.7") == ["a new"]
  })
}

test "--sigmas sets how far apart two sightings of one light may be" {
  with_services(() => {
    center = Field.ordinary.center()
    (apart, options, sightings) =
      each((3.0, "", 1), (3.0, "--sigmas 8", 2), (2.0, "", 2), (2.0, "--sigmas 4", 1))
    again = Alert { ..alert_at("b", shifted(center, apart, 0.0)), exposure: "e2" }
    found = report_in(run_tool([alert_at("a", center), again], options))
    expect found.follow_up.map(entry => entry.sightings) == [sightings, sightings]
  })
}

test "the whole report is the model's, however the searches are grouped" (
  field: Field,
  strictness: Strictness,
  pace: Pace,
  seed: u32,
) {
  sigmas = strictness.sigmas
  var rng = random.new(seed)
  (stars, asteroids, night) = random_night(field, sigmas, pace, edit rng)
  expected = model.verdicts(night, stars, asteroids, sigmas)

  with_services(() => {
    for (options, limit) in [("", 100), ("--search-radius 0 --parallel 1", 100), ("", 2)] {
      Peers.fill(stars, asteroids, limit)
      found = verdicts_for(night, "--sigmas {sigmas} {options}")
      expect found.sorted() == expected.sorted()
    }
  })
}

test "grouping doesn't change a match that rests on a position that the service rounded" {
  with_services(() => {
    // The star is listed 2.9 arcseconds from the alert, and just fits. It's really at 3.07.
    listed = Field.ordinary.center()
    point = shifted(listed, 0.0, -0.17)
    Peers.fill([Body { id: "s", epoch: catalog_epoch(), point, error: 0.5 }], [], 100)
    Peers.round_positions(4)
    night = [("a", 2.9), ("b", -60.0)].map(((id, north)) => {
      Alert { ..alert_at(id, shifted(listed, 0.0, north)), time: catalog_epoch() }
    })

    expect verdicts_for(night, each("", "--search-radius 0")) == ["b new", "a star s"]
  })
}

test "one star explains two alerts of an exposure" {
  with_services(() => {
    Peers.state_limits(demo_stars, demo_asteroids)
    Peers.fill([Object.star_on_a.body()], [], 100)
    ended = run_rows(sample_rows("a") + ["near-a,e1,2027-01-09T03:00:00Z,150,10.0001,0.2,19"])
    expect lines_with(ended, `"alert"`) == [
      `{"alert":"a","exposure":"e1","object":{"kind":"star","id":"star_on_a","separation":0,"sigmas":0}}`,
      `{"alert":"near-a","exposure":"e1","object":{"kind":"star","id":"star_on_a","separation":0.36,"sigmas":1.79}}`,
    ]
  })
}

test "a tie in rank goes by the bytes of the ids" {
  with_services(() => {
    Peers.state_limits(demo_stars, demo_asteroids)
    ended = run_rows([
      "a9,e1,2027-01-09T03:00:00Z,150,10,0.2,19",
      "a10,e1,2027-01-09T03:00:00Z,150,11,0.2,19",
    ])
    expect verdicts_in(ended) == ["a10 new", "a9 new"]
  })
}

test "a vague alert outranks a real repeat" {
  with_services(() => {
    Peers.state_limits(demo_stars, demo_asteroids)
    found = report_in(run_rows([
      "vague,e1,2027-01-09T03:00:00Z,150,10,600,22",
      "u1,e2,2027-01-09T03:00:00Z,150,10.1,0.2,19",
      "u2,e3,2027-01-09T03:00:00Z,150,10.2,0.2,19",
      "real1,e2,2027-01-09T03:00:00Z,40,0,0.2,15",
      "real2,e3,2027-01-09T03:00:00Z,40,0,0.2,15",
    ]))
    expect found.follow_up.map(entry => "{entry.alert} {entry.sightings}")
      == ["vague 3", "real1 2", "real2 2", "u1 2", "u2 2"]
  })
}
