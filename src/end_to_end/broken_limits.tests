// The whole program against a service that lists an object beyond the limits in its /info.
import random
import server/scenarios { Peers }
import ../alerts { Alert }
import ../helpers { Coordinates, Field, alert_at, between, midnight, moment, scattered }
import ../main { candidate_ids, report_in, run_samples, run_tool, verdicts_in, with_services }
import ../model { Body, Pace }
import ./fake_services { Services, Stated, catalog_epoch, demo_asteroids, demo_stars, year }
import ./samples { Object, random_night, scattered_night }

with scenarios
with Peers = Services {}

// It's on alert a, and moves 3,600 arcseconds an hour, through track-1 and then track-2.
fn fast_asteroid() -> Body {
  Body { ..Object.on_a.body(), id: "fast", epoch: moment("2027-01-09T03:00:00Z"), north_rate: 1.0 }
}

// It's on alert a, and is less certain than the demo's catalog allows.
fn odd_star() -> Body { Body { ..Object.star_on_a.body(), id: "odd", error: 0.5 } }

fn has_words(reason: Text?, words: Str) -> Bool {
  reason is some(text) and words.words().all(word => text.replace(",", "").words().has(word))
}

test "an asteroid that's faster than its service allows isn't sent for follow-up" {
  with_services(() => {
    Peers.state_limits(demo_stars, demo_asteroids)
    Peers.fill([Object.star_elsewhere.body()], [fast_asteroid()], 100)
    ended = run_samples("a track-2 elsewhere")
    expect verdicts_in(ended) == ["a unchecked", "track-2 unchecked", "elsewhere unchecked"]

    entries = report_in(ended).unchecked
    expect entries.all(entry => has_words(entry.asteroids, "fast max_rate 3600 600"))
    expect entries.all(entry => entry.stars is none)
    expect entries.map(entry => candidate_ids(entry)) == [[], [], ["star_elsewhere"]]
  })
}

test "a broken limit leaves the same alerts unchecked, however they're grouped or ordered" {
  with_services(() => {
    Peers.state_limits(demo_stars, demo_asteroids)
    Peers.fill([], [fast_asteroid()], 100)
    ended = run_samples(each("a track-1", "track-1 a"), each("", "--search-radius 0"))
    expect verdicts_in(ended).sorted() == ["a unchecked", "track-1 unchecked"]
  })
}

test "an asteroid that's exactly as fast as its service allows is recognized" {
  with_services(() => {
    Peers.state_limits(demo_stars, Stated { ..demo_asteroids, max_rate: 3600.0 })
    Peers.fill([Object.star_elsewhere.body()], [fast_asteroid()], 100)
    expect verdicts_in(run_samples("a track-2 elsewhere"))
      == ["a asteroid fast", "track-2 asteroid fast", "elsewhere star star_elsewhere"]
  })
}

test "a catalog with a star that's less certain than it allows covers no alert" {
  with_services(() => {
    (odd, words) = each(
      (odd_star(), "odd max_error 0.5 0.1"),
      (
        Body { ..Object.star_on_a.body(), id: "odd", rate_error: 0.03 / year },
        "odd max_rate_error 0.03 0.01",
      ),
    )
    Peers.state_limits(demo_stars, demo_asteroids)
    Peers.fill([Object.star_elsewhere.body(), odd], [], 100)
    entries = report_in(run_samples("a elsewhere")).unchecked
    expect entries.map(entry => entry.alert) == ["a", "elsewhere"]
    expect entries.all(entry => has_words(entry.stars, words) and entry.candidates.is_empty())
  })
}

test "a star outside the circle costs one search, and doesn't hide a broken limit after it" {
  with_services(() => {
    Peers.state_limits(demo_stars, demo_asteroids)
    Peers.add_stray(Body {
      ..Object.star_on_a.body(),
      id: "stray",
      point: Coordinates { ra: 151.0, dec: 10.0 },
    })

    Peers.fill([Object.star_elsewhere.body()], [], 100)
    expect verdicts_in(run_samples("a elsewhere"))
      == ["elsewhere star star_elsewhere", "a unchecked"]

    Peers.fill([Object.star_elsewhere.body(), odd_star()], [], 100)
    entries = report_in(run_samples("a elsewhere")).unchecked
    expect entries.map(entry => entry.alert) == ["a", "elsewhere"]
    expect entries.all(entry => has_words(entry.stars, "odd max_error 0.5 0.1"))
    expect entries.all(entry => entry.candidates.is_empty())
  })
}

test "a broken limit throws away what came before it, and ends that service's searches" {
  with_services(() => {
    // The first alert is too vague to search for. The rogue is beside one of the other forty.
    vague = Alert { ..alert_at("vague", Field.ordinary.center()), error: 9000.0 }
    spots = scattered_night().map(alert => Coordinates { ra: alert.ra, dec: alert.dec })
    var asteroids = spots.map(spot => Body { id: "x{spot.ra}", epoch: midnight(), point: spot })
    point = spots[each(0, 1, 20, 39)]
    asteroids.push(Body { id: "rogue", epoch: midnight(), point, error: 0.6 })
    Peers.fill([], asteroids, 100)
    Peers.delay_asteroids(1s)

    parallel = each(1, 4, 40)
    entries = report_in(run_tool([vague] + scattered_night(), "--parallel {parallel}")).unchecked
    expect entries.size == 41
    expect entries.all(entry => has_words(entry.asteroids, "rogue") and entry.candidates.is_empty())
    expect entries[1..].all(entry => entry.stars is none)
    expect Peers.searches_after_rogue <= 2 * (parallel - 1)
  })
}

type Limit = max_error | max_rate | max_rate_error

// Returns an object near the field's alerts that's over one of its service's usual limits.
fn random_rogue(field: Field, is_star: Bool, limit: Limit, edit rng: random.Rng) -> Body {
  (epoch, max_rate) = if is_star { (catalog_epoch(), 3.0 / year) } else { (midnight(), 0.1) }
  body = Body { id: "rogue", epoch, point: scattered(edit rng, field.center(), 200.0) }
  times = 1.0 + between(edit rng, 0.01, 1.5).powi(3)
  heading = between(edit rng, 0.0, 7.0)
  match limit {
    :max_error => Body { ..body, error: times * 0.5 }
    :max_rate_error => Body { ..body, rate_error: times * max_rate / 100.0 }
    :max_rate => Body {
      ..body,
      east_rate: times * max_rate * heading.sin(),
      north_rate: times * max_rate * heading.cos(),
    }
  }
}

test "a service covers no alert if it was seen to break a limit, and otherwise nothing changes" (
  field: Field,
  pace: Pace,
  is_star: Bool,
  limit: Limit,
  seed: u32,
) {
  var rng = random.new(seed)
  (stars, asteroids, night) = random_night(field, 5.0, pace, edit rng)
  rogue = random_rogue(field, is_star, limit, edit rng)
  var listed = if is_star { copy stars } else { copy asteroids }
  listed.insert(rng.below(listed.size + 1), rogue)
  of_other = if is_star { asteroids } else { stars }

  with_services(() => {
    for (options, most) in [("--search-radius 0 --parallel 1", 100), ("", 100), ("", 2)] {
      if is_star { Peers.fill(listed, asteroids, most) } else { Peers.fill(stars, listed, most) }
      ended = run_tool(night, options)
      if not Peers.has_listed_rogue {
        expect verdicts_in(ended).sorted() == model.verdicts(night, stars, asteroids, 5.0).sorted()
        continue
      }

      entries = report_in(ended).unchecked
      expect entries.map(entry => entry.alert) == night.map(alert => alert.id)
      for i, entry in entries {
        expect has_words(if is_star { entry.stars } else { entry.asteroids }, "rogue {limit}")
        expect (if is_star { entry.asteroids } else { entry.stars }) is none
        expect candidate_ids(entry).sorted() == model.fitting_ids(night[i], of_other, 5.0)
      }
    }
  })
}
