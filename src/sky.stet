// Geometry on the celestial sphere. A place is a unit vector and not a pair of coordinates, so
// nothing special happens where right ascension wraps around, or at a pole.
import vectors { Vec3 }

pub type Arcseconds = F64

pub const arcseconds_per_degree = 3600.0

// What a circle is widened by, so that rounding can't leave out something that's on its edge. It's
// thousands of times the error of the arithmetic, and of the coordinates in a request.
pub const margin: Arcseconds = 0.01

// Angles that are this close differ only by the rounding of the arithmetic.
pub const noise: Arcseconds = 1e-8

fn radians(angle: Arcseconds) -> F64 { (angle / arcseconds_per_degree).to_radians() }

fn arcseconds(angle: F64) -> Arcseconds { angle.to_degrees() * arcseconds_per_degree }

pub type Place { vector: Vec3<F64> }

// Takes right ascension and declination in degrees.
pub fn Place.at(ra: F64, dec: F64) -> Place {
  (around, up) = (ra.to_radians(), dec.to_radians())
  Place { vector: Vec3 { x: up.cos() * around.cos(), y: up.cos() * around.sin(), z: up.sin() } }
}

// In degrees, from 0 to 360.
pub fn Place.ra(self) -> F64 { @vector.y.atan2(@vector.x).to_degrees().floor_mod(360.0) }

// In degrees, from -90 to 90.
pub fn Place.dec(self) -> F64 { @vector.z.atan2(@vector.x.hypot(@vector.y)).to_degrees() }

// How far above the equator's plane it is, from -1 to 1.
pub fn Place.height(self) -> F64 { @vector.z }

// The arc cosine of the dot product would lose most of its digits at the small angles that matter.
pub fn Place.separation(self, other: Place) -> Arcseconds {
  arcseconds(@vector.cross(other.vector).length().atan2(@vector.dot(other.vector)))
}

// The flat plane that touches the sphere at one place. Two points in it are never farther apart on
// the sky than they are in the plane.
pub type Plane { origin: Vec3<F64>, east: Vec3<F64>, north: Vec3<F64> }

// At a pole, `ra` still says which way east and north are.
pub fn Plane.at(ra: F64, dec: F64) -> Plane {
  origin = Place.at(ra, dec).vector
  east = Vec3 { x: -ra.to_radians().sin(), y: ra.to_radians().cos(), z: 0.0 }
  Plane { origin, east, north: origin.cross(east) }
}

pub fn Plane.center(self) -> Place { Place { vector: @origin } }

// Returns the place on the sky that lies behind a point of the plane.
pub fn Plane.place(self, east: Arcseconds, north: Arcseconds) -> Place {
  point = @origin + @east * radians(east) + @north * radians(north)
  Place { vector: point / point.length() }
}

// The shorter way along the great circle from one place to another. `onward` is the direction that
// it sets out in.
pub type Arc { start: Vec3<F64>, onward: Vec3<F64>, pub readonly length: Arcseconds }

// If the places are the same or opposite, any direction is right.
pub fn Arc.between(start: Place, end: Place) -> Arc {
  onward = start.vector.cross(end.vector).cross(start.vector).normalize()
    else Plane.at(start.ra(), start.dec()).north
  Arc { start: start.vector, onward, length: start.separation(end) }
}

// A fraction below 0 or above 1 carries on around the great circle.
pub fn Arc.place(self, fraction: F64) -> Place {
  angle = radians(fraction * @length)
  Place { vector: @start * angle.cos() + @onward * angle.sin() }
}

// The east and north parts of the direction of travel there. At a pole, they go by the place's
// `ra`.
pub fn Arc.heading(self, fraction: F64) -> (F64, F64) {
  (angle, place) = (radians(fraction * @length), @place(fraction))
  direction = @onward * angle.cos() - @start * angle.sin()
  plane = Plane.at(place.ra(), place.dec())
  (direction.dot(plane.east), direction.dot(plane.north))
}

pub data Circle { center: Place, radius: Arcseconds }

// Two heights that the whole circle lies between.
pub fn Circle.heights(self) -> (F64, F64) {
  (@center.height() - radians(@radius), @center.height() + radians(@radius))
}

// A chord is shorter than its arc, so most places are ruled out with no trigonometry.
pub fn Circle.has(self, place: Place) -> Bool {
  (low, high) = @heights()
  reach = radians(@radius)
  low <= place.height() <= high
    and (@center.vector - place.vector).length_squared() <= reach * reach
    and @center.separation(place) <= @radius
}

// True only if all of the circle is over `distance` from the place. It's quick, as it goes by the
// chord, and so it misses some circles that are just beyond.
pub fn Circle.is_beyond(self, place: Place, distance: Arcseconds) -> Bool {
  reach = radians(@radius + distance + margin)
  (@center.vector - place.vector).length_squared() > reach * reach
}

// No part of the other circle reaches past this one's edge.
pub spec fn Circle.holds(self, other: Circle) -> Bool {
  not (@center.separation(other.center) + other.radius > @radius)
}

// The corners of the box, in space, that holds the circles' centers.
fn corners(circles: [Circle]) -> (Vec3<F64>, Vec3<F64>) {
  require not circles.is_empty()

  var low = circles[0].center.vector, high = circles[0].center.vector
  for circle in circles {
    low = low.min(circle.center.vector)
    high = high.max(circle.center.vector)
  }

  (low, high)
}

// Returns a small circle that holds all of these, though not always the smallest.
pub fn enclosing(circles: [Circle]) -> Circle {
  require not circles.is_empty()

  claim every circle in circles { result.holds(circle) }

  // Circles on opposite sides of the sky may have no middle. Any center is right, only wider.
  (low, high) = corners(circles)
  center = Place { vector: (low + high).normalize() else circles[0].center.vector }

  var radius = 0.0
  for circle in circles {
    radius = max(radius, center.separation(circle.center) + circle.radius)
  }

  Circle { center, radius }
}

// Cuts across the longest side of the box that holds the circles' centers, and returns whether each
// is on the near side. If the centers coincide, all are on one side.
pub fn bisect(circles: [Circle]) -> List<Bool> {
  require not circles.is_empty()

  (low, high) = corners(circles)
  axis = (high - low).dominant_axis()
  middle = (low + high).component(axis) / 2.0
  circles.map(circle => circle.center.vector.component(axis) < middle)
}

pub fn Circle.is_inside(self, other: Circle) -> Bool {
  @center.separation(other.center) + @radius <= other.radius
}

pub fn Circle.overlaps(self, other: Circle) -> Bool {
  @center.separation(other.center) <= @radius + other.radius
}

// A square of a plane, for covering a circle with smaller ones.
pub type Tile { plane: Plane, east: Arcseconds, north: Arcseconds, half_side: Arcseconds }

// Returns the square that the circle just fits in. A plane shows less than half of the sky.
pub fn Tile.around(circle: Circle) -> Tile {
  require circle.radius < 90.0 * arcseconds_per_degree

  Tile {
    plane: Plane.at(circle.center.ra(), circle.center.dec()),
    east: 0.0,
    north: 0.0,
    half_side: arcseconds(radians(circle.radius).tan()),
  }
}

pub fn Tile.quarters(self) -> List<Tile> {
  half_side = @half_side / 2.0
  [(-1.0, -1.0), (-1.0, 1.0), (1.0, -1.0), (1.0, 1.0)].map(((east, north)) => {
    Tile { ..self, east: @east + east * half_side, north: @north + north * half_side, half_side }
  })
}

// Returns a circle that holds the whole tile.
pub fn Tile.circle(self) -> Circle {
  Circle { center: @plane.place(@east, @north), radius: @half_side.hypot(@half_side) + margin }
}
