import random
import ./helpers { Coordinates, Field, alert_at, between, distance, midnight, scattered, shifted }

fn point_at(track: Track, time: Moment) -> Coordinates {
  Coordinates { ra: track.place_at(time).ra(), dec: track.place_at(time).dec() }
}

test "a track keeps to its great circle beyond the ends, and its rates lead along it" (
  field: Field,
  seed: u32,
) {
  var rng = random.new(seed)
  start = scattered(edit rng, field.center(), each(0.0, 300.0))
  fastest = each(0.0, 600.0, 100_000.0)
  (east, north) = (between(edit rng, -fastest, fastest), between(edit rng, -fastest, fastest))
  last = Alert { ..alert_at("b", shifted(start, east, north)), time: midnight() + 1h }
  track = Track(alert_at("a", start), last)

  for minutes in [-90, 0, 20, 60, 300] {
    (time, elapsed) = (midnight() + 1m * minutes, F64(minutes) / 60.0)
    point = point_at(track, time)
    expect distance(point, shifted(start, east * elapsed, north * elapsed)) < 1e-6

    (east_rate, north_rate) = track.rates_at(time)
    expect distance(shifted(point, east_rate, north_rate), point_at(track, time + 1h)) < 1e-6
  }
}

test "a track's error is least between its ends, and grows beyond them" {
  first = alert_at("a", Field.ordinary.center())
  track = Track(first, Alert { ..first, time: midnight() + 1h, error: 0.4 })
  (minutes, error) = each((0, 0.3), (30, 0.25), (60, 0.4), (120, 0.8544), (-60, 0.7211))
  expect track.error_at(midnight() + 1m * minutes).round_to(4) == error
}
