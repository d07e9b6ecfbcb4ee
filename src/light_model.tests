// A slow and obvious way to link alerts, which tries every possibility again after each light.
import ./alerts { Alert }
import ./helpers { Coordinates, distance }

pub data Limits { sigmas: F64 = 5.0, link_error: F64 = 2.0 }

data Taken { alert: Alert, miss: F64 }
data Choice { kind: Text, ids: List<Text>, squared_misses: F64 }

pub fn point_of(alert: Alert) -> Coordinates { Coordinates { ra: alert.ra, dec: alert.dec } }

fn miss_of(alert: Alert, point: Coordinates, error: F64) -> F64 {
  distance(point_of(alert), point) / (alert.error * alert.error + error * error).sqrt()
}

fn millionths(miss: F64) -> F64 { (miss * 1e6).round() }

fn one_of_each_exposure(tried: [Taken], sigmas: F64) -> List<Taken> {
  fitting = tried.filter(each => each.miss <= sigmas)
  fitting.filter(each => not fitting.any(other => {
    other.alert.exposure == each.alert.exposure
      and (millionths(other.miss), other.alert.id[..]) < (millionths(each.miss), each.alert.id[..])
  }))
}

fn choice(kind: Str, founders: [Alert], taken: [Taken]) -> Choice {
  ids = founders.map(alert => alert.id) + taken.map(each => each.alert.id)
  Choice {
    kind,
    ids: ids.sorted(),
    squared_misses: taken.sum(each => millionths(each.miss).powi(2)),
  }
}

fn still_around(center: Alert, alerts: [Alert], limits: Limits) -> Choice? {
  tried = alerts
    .filter(alert => alert.exposure != center.exposure and alert.error >= center.error)
    .map(alert => Taken { alert, miss: miss_of(alert, point_of(center), center.error) })
  taken = one_of_each_exposure(tried, limits.sigmas)
  if taken.is_empty() { none } else { choice("still", [center], taken) }
}

// Returns a line for each light, which has its kind and its sorted ids. The lines are sorted too.
pub fn link(alerts: [Alert], limits: Limits) -> List<Text> {
  var left = copy alerts, lines = List<Text>()
  loop {
    sharp = left.filter(alert => alert.error <= limits.link_error)
    choices = sharp.filter_map(alert => still_around(alert, sharp, limits))
    best = choices.min_by(each => {
      (-each.ids.size, each.kind != "still", each.squared_misses, copy each.ids)
    }) else break

    lines.push("{best.kind} {best.ids.join(" ")}")
    left.retain(alert => not best.ids.has(alert.id))
  }

  (lines + left.map(alert => "single {alert.id}")).sorted()
}
