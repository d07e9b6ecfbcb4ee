import random
import sim
import ./helpers {
  Coordinates, Field, Hole, alert_at, between, distance, midnight, moment, scattered, shifted,
}
import ./matching { Extremes }
import ./model {
  Body, Pace, Strictness, fitting_ids, nearest_mark, random_alerts, random_asteroids,
}
import ./sky { Plane }

const extremes = Extremes { error: 0.5, rate: 0.1, rate_error: 0.001 }
const terms = Terms { epochs: :on_request, extremes, max_radius: 3600.0 }
const usual = Settings { tolerance: 5.0, search_radius: 1800.0, parallel: 4 }

shared port Calls = CallLog { add, circles }
shared port Answered = CallLog { add, circles_at }

type CallLog { asked: List<(Circle, Moment)> = [] }

fn CallLog.add(edit self, circle: Circle, epoch: Moment) { @asked.push((circle, epoch)) }

fn CallLog.circles(self) -> List<Circle> { @asked.map(((circle, _)) => circle) }

fn CallLog.circles_at(self, epoch: Moment) -> List<Circle> {
  @asked.filter_map(((circle, at)) => if at == epoch { circle } else { none })
}

shared port Load = UnderWay { start, finish, most }

type UnderWay { now: Int = 0, peak: Int = 0 }

fn UnderWay.start(edit self) {
  @now += 1
  @peak = max(@peak, @now)
}

fn UnderWay.finish(edit self) { @now -= 1 }

fn UnderWay.most(self) -> Int { @peak }

with Calls = CallLog {}, Answered = CallLog {}, Load = UnderWay {}

fn center_of(circle: Circle) -> Coordinates {
  Coordinates { ra: circle.center.ra(), dec: circle.center.dec() }
}

// Answers as a service that returns at most `limit` objects would.
fn look_up(bodies: [Body], limit: Int, circle: Circle, epoch: Moment) -> Answer {
  Calls.add(circle, epoch)
  center = center_of(circle)
  inside = bodies
    .map(body => body.listed_at(epoch))
    .filter(body => distance(body.point, center) <= circle.radius)
  if inside.size > limit { return :overflow }
  :complete(inside.map(body => KnownObject {
    id: body.id,
    epoch: body.epoch,
    plane: Plane.at(body.point.ra, body.point.dec),
    error: body.error,
    east_rate: body.east_rate,
    north_rate: body.north_rate,
    rate_error: body.rate_error,
  }))
}

// The same, for a service that doesn't cover the hole.
fn look_up_beside(hole: Hole, bodies: [Body], limit: Int, circle: Circle, epoch: Moment) -> Answer {
  answer = look_up(bodies, limit, circle, epoch)
  if hole.cuts_into(center_of(circle), circle.radius) { :past_edge } else { answer }
}

fn hole_at(center: Coordinates, radius: F64 = 1000.0) -> Hole { Hole { center, radius } }

fn ids(finding: Finding) -> List<Text> { finding.candidates.map(each => each.object.id).sorted() }

test "however searches are grouped or subdivided, the matches are the model's" (
  field: Field,
  strictness: Strictness,
  pace: Pace,
  seed: u32,
) {
  sigmas = strictness.sigmas
  var rng = random.new(seed)
  bodies = random_asteroids(edit rng, 60, field.center())
  alerts = random_alerts(edit rng, 20, bodies, sigmas, pace)
  (search_radius, limit) = each((1800.0, 60), (100.0, 60), (0.0, 60), (1800.0, 30), (1800.0, 3))
  settings = Settings { ..usual, tolerance: sigmas, search_radius }
  findings = run(alerts, terms, settings, (circle, epoch) => look_up(bodies, limit, circle, epoch))
  expect findings.all(finding => finding.coverage is :full)
  expect findings.map(finding => ids(finding))
    == alerts.map(alert => fitting_ids(alert, bodies, sigmas))
}

test "a field takes one search for each epoch" {
  center = each(Field.all).center()
  alerts = List.filled_by(20, i => {
    Alert {
      ..alert_at("a{i}", shifted(center, 50.0 * F64(i - 10), 0.0)),
      time: midnight() + 30s * i,
    }
  })

  _ = run(alerts, terms, usual, (circle, epoch) => look_up([], 10, circle, epoch))
  expect Calls.circles().size == 2
}

test "a search that fails leaves a gap for its own alerts only" {
  alerts = [alert_at("a", Field.ordinary.center()), alert_at("b", Field.north_pole.center())]
  findings = run(alerts, terms, usual, (circle, _) => {
    if circle.center.dec() > 80.0 { :failed("it's down") } else { :complete([]) }
  })

  expect findings.map(finding => finding.coverage) == [:full, :gap("it's down")]
}

test "a service that always overflows covers nothing" {
  alerts =
    List.filled_by(4, i => alert_at("a{i}", shifted(Field.ordinary.center(), 50.0 * F64(i), 0.0)))
  findings = run(alerts, terms, usual, (circle, epoch) => look_up([], -1, circle, epoch))
  expect findings.all(finding => finding.coverage is :gap(_))
  expect Calls.circles().size <= 40
}

test "alerts that are all past the edge cost fewer than two searches each" {
  apart = each(0.3, 50.0)
  alerts =
    List.filled_by(20, i => alert_at("a{i}", shifted(Field.ordinary.center(), apart * F64(i), 0.0)))
  findings = run(alerts, terms, usual, (circle, epoch) => {
    Calls.add(circle, epoch)
    :past_edge
  })

  expect findings.all(finding => finding.coverage is :gap(_))
  expect Calls.circles().size < 40
}

test "neighbors that share tiles aren't searched apart when they're well past the edge" {
  var rng = random.new(1)
  alerts = List.filled_by(200, _ => {
    Alert { ..alert_at("a", scattered(edit rng, Field.ordinary.center(), 1000.0)), error: 3600.0 }
  })

  findings = run(alerts, terms, usual, (circle, epoch) => {
    Calls.add(circle, epoch)
    :past_edge
  })

  expect findings.all(finding => finding.coverage is :gap(_))
  expect Calls.circles().size < 40
}

test "however close alerts are, an edge cuts off just those whose surroundings it reaches" (
  field: Field,
  seed: u32,
) {
  // Each needs 30 arcseconds around it, and the edge is that far from the middle of them.
  var rng = random.new(seed)
  error = (6.0.powi(2) - extremes.error.powi(2)).sqrt()
  spread = each(0.5, 3.0, 10.0, 100.0)
  points = List.filled_by(2 + rng.below(7), _ => scattered(edit rng, field.center(), spread))
  alerts = points.map(point => Alert { ..alert_at("a", point), error })
  bearing = between(edit rng, 0.0, 7.0)
  hole = hole_at(shifted(field.center(), 1030.0 * bearing.sin(), 1030.0 * bearing.cos()))

  settings = Settings { ..usual, search_radius: each(1800.0, 0.0) }
  findings =
    run(alerts, terms, settings, (circle, epoch) => { look_up_beside(hole, [], 10, circle, epoch) })

  expect findings.map(finding => finding.coverage is :full)
    == points.map(point => hole.distance_to(point) >= 30.0 + sky.margin)
  expect Calls.circles().size < 2 * alerts.size
}

// What each alert matches, or none if it isn't covered. The service returns at most two objects.
fn matches_beside(
  hole: Hole,
  bodies: [Body],
  alerts: [Alert],
  max_radius: F64,
) -> List<List<Text>?> {
  findings = run(alerts, Terms { ..terms, max_radius }, usual, (circle, epoch) => {
    look_up_beside(hole, bodies, 2, circle, epoch)
  })

  findings.map(finding => if finding.coverage is :full { ids(finding) } else { none })
}

test "alerts at one position beside an edge are each covered just as they would be alone" (
  field: Field,
  seed: u32,
) {
  // They need 25 to 35 arcseconds around them, and the edge is 30 away.
  var rng = random.new(seed)
  points = List.filled_by(each(1, 2), _ => scattered(edit rng, field.center(), 1.0))
  alerts = points.flat_map(point => List.filled_by(2 + rng.below(4), _ => {
    Alert { ..alert_at("a", point), error: between(edit rng, 5.0, 7.0) }
  }))

  hole = hole_at(shifted(field.center(), 1030.0, 0.0))
  max_radius = each(3600.0, 31.0)
  expect matches_beside(hole, [], alerts, max_radius)
    == alerts.flat_map(alert => matches_beside(hole, [], [alert], max_radius))
}

// Returns some close alerts that need 25 to 35 arcseconds around them.
fn cluster(field: Field, edit rng: random.Rng) -> List<Alert> {
  spread = [0.0, 1.0, 4.0, 10.0][rng.below(4)]
  List.filled_by(2 + rng.below(4), _ => {
    point = scattered(edit rng, field.center(), spread)
    Alert { ..alert_at("a", point), error: between(edit rng, 5.0, 7.0) }
  })
}

// Returns the point that's this far beyond the alert's surroundings, at a bearing.
fn beyond(alert: Alert, bearing: F64, clearance: F64) -> Coordinates {
  out = 5.0 * alert.error.hypot(extremes.error) + sky.margin + clearance
  shifted(Coordinates { ra: alert.ra, dec: alert.dec }, out * bearing.sin(), out * bearing.cos())
}

test "however narrowly an alert clears an edge, it has the same matches among others as alone" (
  field: Field,
  seed: u32,
) {
  var rng = random.new(seed)
  alerts = cluster(field, edit rng)
  clearance = between(edit rng, -1.0, 1.5).powi(3)
  hole = hole_at(beyond(alerts[0], between(edit rng, 0.0, 7.0), 1000.0 + clearance))

  // These are too far apart for a tile of an arcsecond to overflow.
  bodies = List.filled_by(rng.below(6), i => {
    point = shifted(field.center(), 15.0 * F64(i - 2), between(edit rng, -40.0, 40.0))
    Body { id: "x{i}", epoch: midnight(), point }
  })

  max_radius = each(3600.0, 35.1, 20.0)
  together = matches_beside(hole, bodies, alerts, max_radius)
  expect together == alerts.flat_map(alert => matches_beside(hole, bodies, [alert], max_radius))
  if clearance < -0.0001 { expect together[0] is none }
  if clearance > 2.0 { expect together[0] is not none }
}

test "beside a clump that overflows, an alert that's covered alone is covered among others" (
  field: Field,
  seed: u32,
) {
  var rng = random.new(seed)
  alerts = cluster(field, edit rng)
  spot = beyond(alerts[0], between(edit rng, 0.0, 7.0), between(edit rng, -3.0, 2.0))
  clump = List.filled_by(3, i => {
    Body { id: "x{i}", epoch: midnight(), point: scattered(edit rng, spot, 0.7) }
  })

  far_hole = hole_at(shifted(field.center(), 9000.0, 0.0))
  together = matches_beside(far_hole, clump, alerts, 3600.0)
  for i, alert in alerts {
    alone = matches_beside(far_hole, clump, [alert], 3600.0)[0]
    if alone is not none { expect together[i] == alone }
  }
}

test "an alert is covered only if complete answers took in every point around it" (
  field: Field,
  strictness: Strictness,
  pace: Pace,
  seed: u32,
) {
  sigmas = strictness.sigmas
  var rng = random.new(seed)
  bodies = random_asteroids(edit rng, 60, field.center())
  alerts = random_alerts(edit rng, 8, bodies, sigmas, pace)
  is_lost = List.filled_by(97, _ => rng.below(25) == 0)
  findings = run(alerts, terms, Settings { ..usual, tolerance: sigmas }, (circle, epoch) => {
    answer = look_up(bodies, 3, circle, epoch)
    if is_lost[Calls.circles().size % 97] { return :failed("it's down") }
    if answer is :complete(_) { Answered.add(circle, epoch) }
    answer
  })

  for i, alert in alerts {
    if findings[i].coverage is not :full { continue }
    expect ids(findings[i]) == fitting_ids(alert, bodies, sigmas)

    answered = Answered.circles_at(nearest_mark(alert.time))
    seconds = (alert.time - nearest_mark(alert.time)).float_seconds().abs()
    reach = 0.1 * seconds + sigmas * (alert.error.powi(2) + 0.25 + (0.001 * seconds).powi(2)).sqrt()
    for step in 0..40 {
      (bearing, out) = (F64(step), reach * F64(1 + step % 4) / 4.0)
      point = shifted(
        Coordinates { ra: alert.ra, dec: alert.dec },
        out * bearing.sin(),
        out * bearing.cos(),
      )
      expect answered.any(circle => distance(point, center_of(circle)) <= circle.radius)
    }
  }
}

test "no search is wider than the service allows, even if one alert's surroundings are" {
  center = each(Field.all).center()
  asteroid = Body { id: "x", epoch: midnight(), point: center, east_rate: 0.1 }
  time = midnight() + 290s
  alert = Alert { ..alert_at("a", asteroid.point_at(time)), time }
  narrow = Terms { ..terms, max_radius: 10.0 }
  [finding] = run([alert], narrow, usual, (circle, epoch) => look_up([asteroid], 10, circle, epoch))
    else panic("one alert")
  expect finding.coverage is :full and ids(finding) == ["x"]
  expect Calls.circles().all(circle => circle.radius <= 10.0)
}

test "a clump that no search can hold leaves a gap only for the alert beside it" {
  center = Field.wraparound.center()
  clump = List.filled_by(3, i => Body { id: "x{i}", epoch: midnight(), point: center })
  alerts = [alert_at("a", shifted(center, 2.0, 0.0)), alert_at("b", shifted(center, 4.9, 0.0))]
  findings = run(alerts, terms, usual, (circle, epoch) => look_up(clump, 2, circle, epoch))
  expect findings.map(finding => finding.coverage)
    == [:gap("even the smallest search overflowed"), :full]
}

test "an alert with a wild date isn't searched for, and doesn't spoil its neighbor" {
  alert = alert_at("a", Field.ordinary.center())
  alerts = [Alert { ..alert, time: moment("9999-01-01T00:00:00Z") }, alert]
  findings = run(
    alerts,
    Terms { ..terms, epochs: :fixed(midnight()) },
    usual,
    (circle, epoch) => look_up([], 10, circle, epoch),
  )
  expect findings[0].coverage is :gap(_) and findings[1].coverage is :full
  expect Calls.circles().size == 1
}

test "an alert is searched for as long as a match can't be over 10 degrees away" {
  (error, is_covered) = each((7199.0, true), (7201.0, false))
  alert = Alert { ..alert_at("a", each(Field.all).center()), error }
  findings = run([alert], terms, usual, (circle, epoch) => look_up([], 10, circle, epoch))
  expect (findings[0].coverage is :full) == is_covered
}

// Why the searches of one field are divided. `waits` is how many answers may be waited for in turn,
// since each division needs the one before. At an edge, tiles are followed down in several rounds.
table Division  | spread: F64 | error: F64 | widest: F64 | has_edge: Bool | waits: Int {
  halves        | 600.0       | 0.3        | 30.0        | false          | 15
  tiles         | 10.0        | 100.0      | 70.0        | false          | 20
  both          | 400.0       | 40.0       | 100.0       | false          | 35
  across_edge   | 600.0       | 0.3        | 3600.0      | true           | 15
  tiles_at_edge | 400.0       | 40.0       | 100.0       | true           | 90
}

data Timed { findings: List<Finding>, searches: Int, most_at_once: Int, seconds: Int }

// The service takes a second over each search, and overflows above the division's widest.
fn timed(alerts: [Alert], bodies: [Body], division: Division, hole: Hole, parallel: Int) -> Timed {
  start = Clock.now()
  with Calls = CallLog {}, Load = UnderWay {} {
    findings = run(alerts, terms, Settings { ..usual, parallel }, (circle, epoch) => {
      Load.start()
      _ = tasks.sleep(1s)
      Load.finish()
      answer = if division.has_edge {
        look_up_beside(hole, bodies, bodies.size, circle, epoch)
      } else {
        look_up(bodies, bodies.size, circle, epoch)
      }

      if answer is not :past_edge and circle.radius > division.widest { :overflow } else { answer }
    })

    seconds = (Clock.now() - start).seconds()
    Timed { findings, searches: Calls.circles().size, most_at_once: Load.most(), seconds }
  }
}

test "however searches are divided, they're sent as many at once as is allowed, to the same end" (
  field: Field,
  division: Division,
  seed: u32,
) {
  sim.set_max_delay(0ms)
  var rng = random.new(seed)
  bodies = random_asteroids(edit rng, 5, field.center())
  centers = List.filled_by(1 + rng.below(2), i => shifted(field.center(), 5000.0 * F64(i), 0.0))
  alerts = centers.flat_map(center => List.filled_by(100, _ => {
    Alert { ..alert_at("a", scattered(edit rng, center, division.spread)), error: division.error }
  }))

  hole = hole_at(shifted(field.center(), 0.0, -9000.0), radius: 9000.0)
  in_turn = timed(alerts, bodies, division, hole, 1)
  expect in_turn.most_at_once == 1 and 2 * in_turn.searches > 3 * division.waits

  parallel = [3, 8, 32][rng.below(3)]
  at_once = timed(alerts, bodies, division, hole, parallel)
  expect at_once.findings == in_turn.findings and at_once.searches == in_turn.searches
  expect at_once.most_at_once <= parallel
  expect at_once.seconds <= in_turn.searches / parallel + division.waits
}
