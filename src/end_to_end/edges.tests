// The whole program beside the edge of a service's sky.
import random
import server/scenarios { Peers }
import ../alerts { Alert }
import ../helpers { Coordinates, Field, Hole, alert_at, between, scattered }
import ../main { report_in, run_samples, verdicts_for, verdicts_in, with_services }
import ../model { Body, Pace, Strictness }
import ./fake_services {
  Services, Stated, catalog_epoch, demo_asteroids, demo_stars, north_of, south_of, year,
}
import ./samples { Object, random_night, serve }

with scenarios
with Peers = Services {}

test "an alert past the edge of a catalog doesn't cost its neighbors their verdicts" {
  with_services(() => {
    Peers.leave_out("stars", south_of(-30.0))
    star = Body { id: "s", epoch: catalog_epoch(), point: Coordinates { ra: 10.0, dec: -29.7 } }
    Peers.fill([star], [], 100)
    night = [
      alert_at("a", star.point),
      alert_at("b", Coordinates { ra: 10.1, dec: -29.7 }),
      alert_at("south", Coordinates { ra: 10.0, dec: -30.1 }),
    ]
    expect verdicts_for(night, each("--search-radius 0", ""))
      == ["b new", "a star s", "south unchecked"]
  })
}

test "of two close neighbors, the edge of a catalog cuts off only the one that it reaches" {
  with_services(() => {
    // Each needs 118 arcseconds around it. The edge is 118.8 from one, and 108 from the other.
    Peers.leave_out("stars", south_of(-30.0))
    Peers.state_limits(demo_stars, demo_asteroids)
    ended = run_samples("clear cut-off", each("", "--search-radius 0"))
    expect verdicts_in(ended) == ["clear new", "cut-off unchecked"]

    entry = report_in(ended).unchecked[0]
    expect entry.stars is not none and entry.asteroids is none
    expect Peers.star_searches <= 3
  })
}

test "of two alerts at one position, the edge of a catalog cuts off only the vaguer" {
  with_services(() => {
    // The vaguest needs more than the catalog's largest circle, so it's searched for in tiles.
    Peers.leave_out("stars", south_of(-30.0))
    Peers.state_limits(demo_stars, demo_asteroids)
    vague = each("vaguer", "vaguest")
    ended = run_samples(each("clear {vague}", "{vague} clear"), each("", "--search-radius 0"))
    expect verdicts_in(ended) == ["clear new", "{vague} unchecked"]

    entry = report_in(ended).unchecked[0]
    expect entry.stars is not none and entry.asteroids is none
  })
}

test "a far neighbor doesn't cost an alert its verdict at the edge of the asteroids' sky" {
  with_services(() => {
    (edge, asteroids, verdict) =
      each((10.417, 0, "a new"), (10.417, 1, "a asteroid on_a"), (10.4169, 0, "a unchecked"))
    serve(List.filled(asteroids, Object.on_a))
    Peers.state_limits(demo_stars, Stated { ..Peers.asteroid_limits, max_radius: 0.5 })
    Peers.leave_out("asteroids", north_of(edge))
    expect verdicts_in(run_samples("a")) == [verdict]
    expect verdicts_in(run_samples(each("a south", "south a"))).sorted() == [verdict, "south new"]
  })
}

test "a close neighbor whose search overflows doesn't cost an alert its verdict at an edge" {
  with_services(() => {
    serve([:crowd_1, :crowd_2, :crowd_3], limit: 2)
    Peers.leave_out("stars", south_of(-30.0))
    for id in ["just-clear", "near-crowd"] { expect verdicts_in(run_samples(id)) == ["{id} new"] }
    expect verdicts_in(run_samples(each("just-clear near-crowd", "near-crowd just-clear")))
      == ["just-clear new", "near-crowd new"]
  })
}

// How far from the alert a service has to be searched, going by the limits in its /info.
fn reach(alert: Alert, service: Str, sigmas: F64) -> F64 {
  (epoch, rate) = if service == "stars" {
    (catalog_epoch(), 3.0 / year)
  } else {
    (model.nearest_mark(alert.time), 0.1)
  }

  travel = rate * (alert.time - epoch).float_seconds().abs()
  travel + sigmas * (alert.error.powi(2) + 0.25 + (travel / 100.0).powi(2)).sqrt() + 1.0
}

test "an alert's verdict depends on whether its own surroundings are covered, and on no others" (
  field: Field,
  strictness: Strictness,
  pace: Pace,
  seed: u32,
) {
  sigmas = strictness.sigmas
  var rng = random.new(seed)
  (stars, asteroids, night) = random_night(field, sigmas, pace, edit rng)
  expected = model.verdicts(night, stars, asteroids, sigmas)

  // In an exposure that spans marks, a gap in the asteroids rightly leaves others unchecked too.
  service = if pace is :long_scans or rng.below(2) == 0 { "stars" } else { "asteroids" }
  hole = Hole {
    center: scattered(edit rng, field.center(), 150.0),
    radius: between(edit rng, 1.0, 100.0),
  }

  with_services(() => {
    Peers.leave_out(service, hole)
    for (options, limit) in [("", 100), ("--search-radius 0", 100), ("", 2)] {
      Peers.fill(stars, asteroids, limit)
      found = verdicts_for(night, "--sigmas {sigmas} {options}")
      for i, alert in night {
        clearance = hole.distance_to(Coordinates { ra: alert.ra, dec: alert.dec })
          - reach(alert, service, sigmas)

        // The smallest search is up to two arcseconds across, and may touch both.
        if clearance > 2.1 { expect found.has(expected[i]) }
        if clearance < 0.0 { expect found.has("{alert.id} unchecked") }
      }
    }
  })
}
