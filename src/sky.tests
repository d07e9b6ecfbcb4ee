import random
import ./helpers { Coordinates, Field, distance, scattered, shifted }

fn place_of(point: Coordinates) -> Place { Place.at(point.ra, point.dec) }

test "separations that are known" {
  (ra, dec, other_ra, other_dec, expected) = each(
    (359.9999, 0.0, 0.0001, 0.0, 0.72),
    (0.0, 10.0, 360.0, 10.0, 0.0),
    (10.0, 60.0, 10.001, 60.0, 1.8),
    (0.0, 89.9999, 180.0, 89.9999, 0.72),
    (12.0, -90.0, 250.0, -90.0, 0.0),
    (0.0, 0.0, 180.0, 0.0, 648_000.0),
  )
  expect (Place.at(ra, dec).separation(Place.at(other_ra, other_dec)) - expected).abs() < 1e-6
}

test "separations agree with the haversine formula" (field: Field, seed: u32) {
  var rng = random.new(seed)
  spread = each(0.01, 5.0, 100_000.0)
  a = scattered(edit rng, field.center(), spread)
  b = scattered(edit rng, field.center(), spread)
  expect (place_of(a).separation(place_of(b)) - distance(a, b)).abs() < 1e-6
}

test "a place gives its coordinates back" (field: Field, seed: u32) {
  var rng = random.new(seed)
  point = scattered(edit rng, field.center(), 100.0)
  place = place_of(point)
  expect 0.0 <= place.ra() <= 360.0
  expect distance(point, Coordinates { ra: place.ra(), dec: place.dec() }) < 1e-6
}

test "a short step in the plane follows a great circle" (field: Field, east: i8, north: i8) {
  place = Plane.at(field.ra, field.dec).place(F64(east), F64(north))
  expect place.separation(place_of(shifted(field.center(), F64(east), F64(north)))) < 1e-4
}

test "an enclosing circle holds the edge of every circle" (field: Field, seed: u32) {
  var rng = random.new(seed)
  points = List.filled_by(1 + rng.below(5), _ => scattered(edit rng, field.center(), 3000.0))
  whole = enclosing(points.map(point => Circle { center: place_of(point), radius: 50.0 }))
  expect whole.radius < 7000.0
  for point in points {
    for bearing in 0..63 {
      edge =
        shifted(point, 49.999 * (F64(bearing) / 10.0).sin(), 49.999 * (F64(bearing) / 10.0).cos())
      expect whole.has(place_of(edge))
    }
  }
}

test "circles on opposite sides of the sky can be enclosed" {
  here = Place.at(0.0, 0.0)
  there = Place { vector: -here.vector }
  whole = enclosing([Circle { center: here, radius: 1.0 }, Circle { center: there, radius: 1.0 }])
  expect whole.has(here) and whole.has(there)
}

test "a circle's tiles cover it, out to its edge" (field: Field, bearing: u16, depth: u8) {
  radius = each(2.0, 100.0, 54_000.0)
  out = radius * each(0.0, 0.5, 1.0)
  place = place_of(shifted(field.center(), out * F64(bearing).sin(), out * F64(bearing).cos()))
  var tiles: List<Tile> = [Tile.around(Circle { center: place_of(field.center()), radius })]
  for _ in 0..depth % 4 { tiles = tiles.flat_map(tile => tile.quarters()) }
  expect tiles.any(tile => tile.circle().has(place))
}

// The proofs of coverage take these two tests at their word.
test "circles that just touch overlap, and a circle has what's just inside it" (
  field: Field,
  bearing: u16,
) {
  (radius, other_radius) = each((0.5, 3.0), (100.0, 0.7), (36_000.0, 20_000.0))
  (nudge, is_inside) = each((-0.0001, true), (0.0001, false))
  (east, north) = (F64(bearing).sin(), F64(bearing).cos())
  circle = Circle { center: place_of(field.center()), radius }

  edge = radius + nudge
  expect circle.has(place_of(shifted(field.center(), edge * east, edge * north))) == is_inside

  apart = edge + other_radius
  center = place_of(shifted(field.center(), apart * east, apart * north))
  expect circle.overlaps(Circle { center, radius: other_radius }) == is_inside
}
