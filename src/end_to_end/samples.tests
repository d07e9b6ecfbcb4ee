// The alerts and objects that tests pick by name, and some whole nights. A name means the same in
// every test that picks it.
import random
import server/scenarios { Peers }
import ../alerts { Alert }
import ../helpers { Coordinates, Field, alert_at, midnight, shifted }
import ../model { Body, Pace }
import ./fake_services { Services, Stated, catalog_epoch, demo_asteroids, demo_stars, year }

with Peers = Services {}

const rows: List<Text> = [
  // Alerts that are well apart, and one that's seen again.
  "a,e1,2027-01-09T03:00:00Z,150,10,0.2,19",
  "b,e1,2027-01-09T03:00:00Z,150,10.1,0.2,19",
  "c,e1,2027-01-09T03:00:00Z,150,10.2,0.2,19",
  "d,e1,2027-01-09T03:00:00Z,0,0,0.2,19",
  "g,e1,2027-01-09T03:00:00Z,40,0,0.2,18",
  "south,e1,2027-01-09T03:00:00Z,150,9.8,0.2,19",
  "elsewhere,e1,2027-01-09T03:00:00Z,200,10,0.2,19",
  "a-again,e2,2027-01-09T03:00:00Z,150,10,0.2,19",

  // These are 1.08 arcseconds from a, except the last, which is 1.116.
  "beside-a,e1,2027-01-09T03:00:00Z,150,10.0003,0.2,19",
  "bidder,e1,2027-01-09T03:00:00Z,150,10.0003,0.3,19",
  "as-near,e1,2027-01-09T03:00:00Z,150,9.9997,0.2,19",
  "further,e1,2027-01-09T03:00:00Z,150,9.99969,0.2,19",

  // Something that leaves a at a degree an hour passes through these.
  "track-1,e2,2027-01-09T03:04:00Z,150,10.066667,0.2,19",
  "track-2,e2,2027-01-09T03:14:00Z,150,10.233333,0.2,19",

  // These are beside the edge of a catalog that ends at declination -30.
  "clear,e1,2027-01-09T03:00:00Z,150,-29.967,0.2,19",
  "cut-off,e1,2027-01-09T03:00:00Z,150,-29.97,0.2,19",
  "vaguer,e2,2027-01-09T03:00:00Z,150,-29.967,0.4,19",
  "vaguest,e2,2027-01-09T03:00:00Z,150,-29.967,1000,19",
  "just-clear,e1,2027-01-09T03:00:00Z,150,-29.96719,0.2,19",
  "near-crowd,e1,2027-01-09T03:00:00Z,150,-29.96164,0.2,19",

  // A still light, and some alerts around it.
  "s1,e1,2027-01-09T03:00:00Z,150,10,0.2,19.2",
  "s2,e2,2027-01-09T03:15:00Z,150,10.0001,0.1,19",
  "s3,e3,2027-01-09T03:30:00Z,150,10,0.2,19.1",
  "j,e1,2027-01-09T03:00:00Z,150.1,10,0.2,17",
  "v,e2,2027-01-09T03:15:00Z,150,10.005,30,21",
  "k,e3,2027-01-09T03:30:00Z,150,10.01,0.2,21.5",
  "t,e5,2027-01-09T03:00:30Z,150,10,0.2,19.3",

  // A light that moves east across right ascension 0, and one that crosses its path.
  "m1,e1,2027-01-09T03:00:00Z,359.99,0,0.2,20",
  "m2,e2,2027-01-09T03:15:00Z,0,0,0.2,20.1",
  "m3,e3,2027-01-09T03:30:00Z,0.01,0,0.2,20.2",
  "m4,e4,2027-01-09T03:45:00Z,0.02,0,0.2,19.9",
  "x,e2,2027-01-09T03:15:00Z,0,0.0002,0.2,18",
  "q1,e1,2027-01-09T03:00:00Z,0.0001,-0.01,0.2,18.5",
  "q3,e3,2027-01-09T03:30:00Z,0.0001,0.01,0.2,18.6",

  // A light that moves over the north pole.
  "p1,e1,2027-01-09T03:00:00Z,0,89.99,0.2,19",
  "p2,e2,2027-01-09T03:15:00Z,0,90,0.2,19",
  "p3,e3,2027-01-09T03:30:00Z,180,89.99,0.2,19",
  "p4,e4,2027-01-09T05:00:00Z,180,89.93,0.2,19",
  "p4-late,e4,2027-01-09T05:30:00Z,180,89.91,0.2,19",
]

// Returns the rows that have these ids, in this order.
pub fn sample_rows(ids: Str) -> List<Text> {
  ids.words().map(id => {
    [row] = rows.filter(row => row.cut(',').0 == id) else panic("an id names one row")
    row
  })
}

// None of these moves. `lost` fits a, b and c, and `poor_orbit` fits `bidder` but not a.
pub table Object | is_star: Bool | ra: F64   | dec: F64 | error: F64 {
  on_a           | false         | 150.0     | 10.0     | 0.1
  by_a           | false         | 150.0     | 10.0001  | 0.1
  on_b           | false         | 150.0     | 10.1     | 0.1
  lost           | false         | 150.0     | 10.01    | 300.0
  poor_orbit     | false         | 150.0     | 10.01    | 7.0
  on_d           | false         | 0.0       | 0.0      | 0.1
  by_d           | false         | 0.0       | 0.0001   | 0.1
  star_on_a      | true          | 150.0     | 10.0     | 0.02
  star_elsewhere | true          | 200.0     | 10.0     | 0.02
  star_on_d      | true          | 0.0       | 0.0      | 0.1
  star_1         | true          | 359.99995 | 0.0      | 0.1
  star_2         | true          | 0.0001    | 0.0      | 0.1
  star_3         | true          | 0.0002    | 0.0      | 0.1
  crowd_1        | true          | 150.0     | -29.9327 | 0.02
  crowd_2        | true          | 150.0     | -29.9322 | 0.02
  crowd_3        | true          | 150.0     | -29.9316 | 0.02
}

pub fn Object.body(self) -> Body {
  Body { id: @name, epoch: midnight(), point: Coordinates { ra: @ra, dec: @dec }, error: @error }
}

// Has the services know just these objects. Their limits are the demo's, but allow for `lost`.
pub fn serve(objects: [Object], limit: Int = 100) {
  Peers.state_limits(demo_stars, Stated { ..demo_asteroids, max_error: 300.0 })
  stars = objects.filter(object => object.is_star).map(object => object.body())
  asteroids = objects.filter(object => not object.is_star).map(object => object.body())
  Peers.fill(stars, asteroids, limit)
}

// Returns a crowded field's stars and asteroids, and alerts that are close to some of them.
pub fn random_night(
  field: Field,
  sigmas: F64,
  pace: Pace,
  edit rng: random.Rng,
) -> (List<Body>, List<Body>, List<Alert>) {
  stars = model.random_bodies(edit rng, "s", 12, field.center(), catalog_epoch(), 3.0 / year)
  var asteroids = model.random_asteroids(edit rng, 6, field.center())
  point = stars[0].point_at(midnight())
  asteroids.push(Body { id: "on-a-star", epoch: midnight(), point, is_asteroid: true })
  night = model.random_alerts(edit rng, 15, stars.first_items(3) + asteroids, sigmas, pace)
  (stars, asteroids, night)
}

// Forty alerts that each need a search of their own.
pub fn scattered_night() -> List<Alert> {
  List.filled_by(40, i => alert_at("a{i}", Coordinates { ra: 9.0 * F64(i) + 1.0, dec: 0.0 }))
}

// Fills the services with a small field across right ascension 0, and returns its alerts.
pub fn small_night() -> List<Alert> {
  center = Field.wraparound.center()
  runaway = Body {
    id: "runaway",
    epoch: catalog_epoch(),
    point: shifted(center, -10.0, 0.0),
    east_rate: 2.9 / year,
  }

  ceres = Body {
    id: "ceres",
    epoch: midnight(),
    point: shifted(center, 0.0, 200.0),
    north_rate: 0.05,
  }

  Peers.fill([runaway], [ceres], 100)

  later = midnight() + 27m
  [
    alert_at("moved-star", runaway.point_at(midnight())),
    alert_at("where-it-was", runaway.point),
    alert_at("rock", ceres.point),
    Alert { ..alert_at("rock-later", ceres.point_at(later)), exposure: "e2", time: later },
  ]
}
