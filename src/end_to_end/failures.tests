// The whole program against services that fail or are slow.
import random
import server/scenarios { Behavior, Peers, set_peer, set_peer_behavior, start_command }
import ../alerts { Alert }
import ../helpers { Coordinates, Field, alert_at, midnight, shifted }
import ../main {
  as_csv, lines_with, report_in, run_samples, run_tool, verdicts_for, verdicts_in, with_services,
}
import ../model { Body, Pace, Strictness }
import ./fake_services { Services, Stated, demo_asteroids, demo_stars, north_of }
import ./samples { random_night, scattered_night, small_night }

with scenarios
with Peers = Services {}

// ## An asteroid whose other alert can't be searched for

// Adds an asteroid, and returns two alerts of one exposure that it fits, one on each side of right
// ascension 0. With a search radius of 0, each has a search of its own.
fn rival_alerts(offset: F64 = 2.2) -> List<Alert> {
  center = Coordinates { ra: 0.0, dec: 30.0 }
  Peers.fill(
    Peers.stars,
    Peers.asteroids + [Body { id: "x", epoch: midnight(), point: center }],
    100,
  )
  [alert_at("west", shifted(center, -offset, 0.0)), alert_at("east", shifted(center, offset, 0.0))]
}

test "an asteroid is still contested when the search for the rival fails" {
  with_services(() => {
    (offset, options) = each((2.2, "--search-radius 0"), (3.9, "--search-radius 0 --sigmas 8"))
    night = rival_alerts(offset)
    expect verdicts_for(night, options) == ["west shared_asteroid x", "east shared_asteroid x"]

    Peers.refuse_asteroids_past(180.0)
    expect verdicts_for(night, options) == ["east shared_asteroid x", "west unchecked"]
  })
}

test "an alert whose search failed doesn't contest an asteroid that it just misses" {
  with_services(() => {
    center = Coordinates { ra: 0.0, dec: 30.0 }
    Peers.fill([], [Body { id: "x", epoch: midnight(), point: center }], 100)
    Peers.refuse_asteroids_past(180.0)
    night = [
      alert_at("west", shifted(center, -2.2, 0.0)),
      alert_at("east", shifted(center, 1.9, 0.0)),
    ]
    expect verdicts_for(night, "--search-radius 0 --sigmas 4")
      == ["east asteroid x", "west unchecked"]
  })
}

// Adds an asteroid, and returns two alerts of one exposure that are beside it ten minutes apart.
// The later one is `north` of it, and only its own search is past right ascension 180.
fn alerts_at_two_marks(north: F64) -> List<Alert> {
  point = shifted(Coordinates { ra: 180.0, dec: 0.0 }, -20.0, 0.0)
  asteroid = Body { id: "x", epoch: midnight(), point, east_rate: 0.09, rate_error: 0.001 }
  Peers.fill([], [asteroid], 100)

  time = midnight() + 10m
  later = Alert { ..alert_at("later", shifted(asteroid.point_at(time), 0.0, north)), time }
  [alert_at("early", point), later]
}

test "an asteroid's alert is unchecked when its rival at another mark can't be searched for" {
  with_services(() => {
    // At 3 arcseconds it misses, but would fit with ten minutes of the rate's error.
    (north, expected) = each(
      (3.0, "later new, early asteroid x"),
      (2.0, "early shared_asteroid x, later shared_asteroid x"),
    )
    night = alerts_at_two_marks(north)
    expect verdicts_for(night).join(", ") == expected

    Peers.refuse_asteroids_past(180.0)
    expect verdicts_for(night) == ["early unchecked", "later unchecked"]
  })
}

test "a failed search at another mark costs nothing to an asteroid that's out of its reach" {
  with_services(() => {
    // In ten minutes it could go 60 arcseconds, and a match could be 4.9 further with rounding.
    (out, exposure, expected) =
      each((64.8, "e1", "unchecked"), (65.0, "e1", "asteroid x"), (30.0, "e2", "asteroid x"))
    [early, later] = alerts_at_two_marks(0.0) else panic("two alerts")
    point = shifted(Coordinates { ra: early.ra, dec: early.dec }, out, 0.0)
    Peers.refuse_asteroids_past(180.0)
    expect verdicts_for([early, Alert { ..later, exposure, ra: point.ra, dec: point.dec }])
      == ["early {expected}", "later unchecked"]
  })
}

// ## Any failure

test "with either service out, nothing is called new" {
  with_services(() => {
    set_peer(each("stars", "asteroids"), each(:down, :stall, :drop, :status(404), :status(503)))
    night = small_night()
    expect verdicts_for(night) == night.map(alert => "{alert.id} unchecked")
  })
}

test "a shared search that gets a 400 isn't divided, and leaves all of its alerts unchecked" {
  with_services(() => {
    Peers.state_limits(demo_stars, demo_asteroids)
    Peers.leave_out("stars", north_of(10.1), status: 400)
    expect lines_with(run_samples("a c"), `"alert"`, exit_code: 1) == [
      `{"alert":"a","stars":"it answered with status 400","candidates":[]}`,
      `{"alert":"c","stars":"it answered with status 400","candidates":[]}`,
    ]
    expect Peers.star_searches == 1

    expect verdicts_in(run_samples("a c", "--search-radius 0")) == ["a new", "c unchecked"]
    expect Peers.star_searches == 1 + 2
  })
}

test "a service whose limits are too wide to search is sent no search" {
  with_services(() => {
    Peers.state_limits(demo_stars, Stated { ..demo_asteroids, max_error: 7200.0 })
    expect lines_with(run_samples("a"), `"alert"`, exit_code: 1) == [
      `{"alert":"a","asteroids":"a match could be over 10 degrees away, so check the time and the error","candidates":[]}`,
    ]
    expect Peers.searches == Peers.star_searches
  })
}

test "whichever searches are refused, each alert has the model's verdict or is unchecked" (
  field: Field,
  strictness: Strictness,
  pace: Pace,
  seed: u32,
) {
  sigmas = strictness.sigmas
  var rng = random.new(seed)
  (stars, asteroids, night) = random_night(field, sigmas, pace, edit rng)
  expected = model.verdicts(night, stars, asteroids, sigmas)
  refused = List.filled_by(6, _ => 1 + rng.below(25))

  with_services(() => {
    Peers.fill(stars, asteroids, 3)
    Peers.refuse_searches(refused, each(400, 404))
    found = verdicts_for(night, "--sigmas {sigmas} --search-radius 0")
    expect found.size == night.size
    for i, alert in night {
      expect found.has(expected[i]) or found.has("{alert.id} unchecked")
    }
  })
}

test "whatever fails, each alert has its true verdict or is unchecked" {
  with_services(() => {
    night = small_night() + rival_alerts()
    expected = verdicts_for(night, "--search-radius 0")
    expect not expected.any(line => line.ends_with("unchecked"))

    for name in ["stars", "asteroids"] { set_peer(name, :flaky(each(0, 50))) }

    ended = simulate(() => run_tool(night, "--search-radius 0"))

    // There's no report to judge if a signal ended the tool, or one of its own streams failed.
    if ended.exit_code is 137 | 143 { return }
    if ended.exit_code == 2 and ended.stderr.contains("standard input") { return }
    if ended.exit_code == 3 and ended.stderr.contains("standard output") { return }

    found = verdicts_in(ended)
    expect found.size == night.size
    expect found.all(line => expected.has(line) or line.ends_with("unchecked"))
  })
}

// ## Slow services

test "a service that stops answering isn't waited for all night" {
  with_services(() => {
    set_peer_behavior("stars", Behavior { path: "/search", response: :stall })
    start = Clock.now()
    ended = run_tool(scattered_night(), "")
    expect verdicts_in(ended).count(line => line.ends_with("unchecked")) == 40
    expect ended.stdout.contains("it wasn't asked") and Clock.now() - start < 7m
    expect Peers.searches == 40  // The other service is still asked.
  })
}

test "a slow answer doesn't revive a service that the other searches gave up on meanwhile" {
  with_services(() => {
    // The first search overflows after 25 s, by when all of the others have been refused.
    crowded = Coordinates { ra: 180.0, dec: 0.0 }
    pair = [-2.0, 2.0].map(east => {
      Body { id: "x{east}", epoch: midnight(), point: shifted(crowded, east, 0.0) }
    })

    Peers.fill([], pair, 1)
    Peers.refuse_asteroids_past(181.0, 503)
    Peers.delay_asteroids(25s)
    others = scattered_night().filter(alert => alert.ra > 181.0)
    found = report_in(run_tool([alert_at("crowded", crowded)] + others, "--parallel 21"))
    expect found.unchecked.size == 20
    expect found.unchecked[0].asteroids
      == "it wasn't asked, after it was unavailable 10 times in a row"
  })
}

test "--parallel sets how many searches a service is sent at once" {
  with_services(() => {
    (options, seconds) = each(
      ("", 100),
      ("--parallel 1", 400),
      ("--parallel 20", 20),
      ("--parallel {Int.max_value()}", 10),
    )
    Peers.delay_asteroids(10s)
    scenarios.write_file("night.csv", as_csv(scattered_night()))
    start = Clock.now()
    process = start_command("night.csv --observatory I41 {options}")
    expect process.wait_for_exit(10m) == 0
    expect (Clock.now() - start).seconds() == seconds
  })
}

test "errors for one part of the sky don't stop the searches of the rest" {
  with_services(() => {
    Peers.refuse_asteroids_past(45.0)
    expect verdicts_for(scattered_night()).count(line => line.ends_with("new")) == 5
  })
}
