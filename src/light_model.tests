// A slow and obvious way to link alerts, which tries every possibility again after each light.
import ./alerts { Alert }
import ./helpers { Coordinates, distance, shifted }

pub data Limits { sigmas: F64 = 5.0, link_rate: F64 = 600.0, link_error: F64 = 2.0 }

data Taken { alert: Alert, miss: F64 }
data Choice { kind: Text, ids: List<Text>, squared_misses: F64 }

pub fn point_of(alert: Alert) -> Coordinates { Coordinates { ra: alert.ra, dec: alert.dec } }

fn miss_of(alert: Alert, point: Coordinates, error: F64) -> F64 {
  distance(point_of(alert), point) / (alert.error * alert.error + error * error).sqrt()
}

fn millionths(miss: F64) -> F64 { (miss * 1e6).round() }

fn one_of_each_exposure(tried: [Taken], sigmas: F64) -> List<Taken> {
  fitting = tried.filter(each => each.miss <= sigmas)
  fitting.filter(each => not fitting.any(other => {
    other.alert.exposure == each.alert.exposure
      and (millionths(other.miss), other.alert.id[..]) < (millionths(each.miss), each.alert.id[..])
  }))
}

fn choice(kind: Str, founders: [Alert], taken: [Taken]) -> Choice {
  ids = founders.map(alert => alert.id) + taken.map(each => each.alert.id)
  Choice {
    kind,
    ids: ids.sorted(),
    squared_misses: taken.sum(each => millionths(each.miss).powi(2)),
  }
}

fn still_around(center: Alert, alerts: [Alert], limits: Limits) -> Choice? {
  tried = alerts
    .filter(alert => alert.exposure != center.exposure and alert.error >= center.error)
    .map(alert => Taken { alert, miss: miss_of(alert, point_of(center), center.error) })
  taken = one_of_each_exposure(tried, limits.sigmas)
  if taken.is_empty() { none } else { choice("still", [center], taken) }
}

// The textbook's formula for the bearing that a great circle sets out on.
fn bearing(from: Coordinates, to: Coordinates) -> F64 {
  (across, start, end) =
    ((to.ra - from.ra).to_radians(), from.dec.to_radians(), to.dec.to_radians())
  (across.sin() * end.cos()).atan2(start.cos() * end.sin() - start.sin() * end.cos() * across.cos())
}

fn fraction(alert: Alert, first: Alert, last: Alert) -> F64 {
  F64((alert.time - first.time).micros()) / F64((last.time - first.time).micros())
}

fn moving_between(first: Alert, last: Alert, alerts: [Alert], limits: Limits) -> Choice? {
  hours = (last.time - first.time).float_seconds() / 3600.0
  if first.exposure == last.exposure or not 0.0 < hours <= 2.0 { return none }

  length = distance(point_of(first), point_of(last))
  if length / hours > limits.link_rate { return none }

  heading = bearing(point_of(first), point_of(last))
  tried = alerts
    .filter(alert => alert.exposure != first.exposure and alert.exposure != last.exposure)
    .filter(alert => first.time < alert.time < last.time)
    .map(alert => {
      f = fraction(alert, first, last)
      point = shifted(point_of(first), f * length * heading.sin(), f * length * heading.cos())
      error = (((1.0 - f) * first.error).powi(2) + (f * last.error).powi(2)).sqrt()
      Taken { alert, miss: miss_of(alert, point, error) }
    })

  taken = one_of_each_exposure(tried, limits.sigmas)
  if not taken.any(each => 0.1 <= fraction(each.alert, first, last) <= 0.9) { return none }
  choice("moving", [first, last], taken)
}

// Returns a line for each light, which has its kind and its sorted ids. The lines are sorted too.
pub fn link(alerts: [Alert], limits: Limits) -> List<Text> {
  var left = copy alerts, lines = List<Text>()
  loop {
    sharp = left.filter(alert => alert.error <= limits.link_error)
    choices = sharp.filter_map(alert => still_around(alert, sharp, limits)) + sharp.flat_map(
      first => sharp.filter_map(last => moving_between(first, last, sharp, limits))
    )
    best = choices.min_by(each => {
      (-each.ids.size, each.kind != "still", each.squared_misses, copy each.ids)
    }) else break

    lines.push("{best.kind} {best.ids.join(" ")}")
    left.retain(alert => not best.ids.has(alert.id))
  }

  (lines + left.map(alert => "single {alert.id}")).sorted()
}
