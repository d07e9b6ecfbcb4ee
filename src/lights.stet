// The lights that new alerts are sightings of, and their entries in the follow-up list.
import json { Json }
import time { Timestamp }
import ./alerts { Alert }
import ./tracks { Track }

pub type Kind = moving | still | single

// The alerts go by time and then id, so a moving light's ends are the first and the last.
pub type Light { pub readonly kind: Kind, pub readonly alerts: List<Alert> }
  claim not @alerts.is_empty()
  claim has_one_per_exposure(@alerts)

pub spec fn has_one_per_exposure(alerts: [Alert]) -> Bool {
  every exposure: Text { alerts.count(alert => alert.exposure == exposure) <= 1 }
}

pub spec fn times_in(lights: [Light], id: Str) -> Int {
  lights.sum(light => light.alerts.count(alert => alert.id == id))
}

pub fn Light.new(kind: Kind, take alerts: List<Alert>) -> Light {
  require not alerts.is_empty()
  proved require has_one_per_exposure(alerts)

  claim is_permutation(result.alerts, old alerts)

  alerts.sort_by(alert => (alert.time, alert.id[..]))
  Light { kind, alerts }
}

fn Light.magnitude(self) -> F64 {
  @alerts.map(alert => alert.magnitude).min() else panic("a light has an alert")
}

// The position, its error and the rates are for `time`. Rates are in arcseconds an hour.
pub data Entry is Json {
  rank: Int,
  kind: Kind,
  alerts: List<Text>,
  time: Timestamp,  // A Moment would be written with ".000".
  ra: F64,
  dec: F64,
  error: F64,
  east_rate: F64?,
  north_rate: F64?,
  magnitude: F64,
  sightings: Int,
}

pub spec fn times_named(entries: [Entry], id: Str) -> Int {
  entries.sum(entry => entry.alerts.count(name => name == id))
}

pub spec fn Entry.names(self, light: Light) -> Bool {
  @alerts.size == light.alerts.size and every i, id in @alerts { id == light.alerts[i].id }
}

// `at` is when the lights will be observed. Without it, each is given for its last alert's time.
pub fn rank(take lights: List<Light>, at: Moment?) -> List<Entry> {
  // Ranking neither adds an alert nor drops one, and moves none to another light.
  claim every id: Text { times_named(result, id) == times_in(old lights, id) }
  claim every entry in result {
    any light in old lights { entry.names(light) }
  }

  lights.sort_by(light => (-light.alerts.size, light.magnitude(), light.alerts[0].id[..]))
  var entries = List<Entry>()
  for i, light in lights {
    invariant every id: Text { times_named(entries, id) == times_in(lights[..i], id) }

    entries.push(light.entry(i + 1, at))
  }

  entries
}

fn Light.entry(self, rank: Int, at: Moment?) -> Entry {
  claim result.names(self)
  claim every id: Text {
    result.alerts.count(name => name == id) == @alerts.count(alert => alert.id == id)
  }

  last = @alerts[@alerts.size - 1]
  time = at else last.time
  sharpest = @alerts.min_by(alert => alert.error) else panic("a light has an alert")
  entry = Entry {
    rank,
    kind: @kind,
    alerts: @alerts.map(alert => alert.id),
    time: Timestamp.of(time),
    ra: sharpest.ra.floor_mod(360.0),
    dec: sharpest.dec,
    error: sharpest.error,
    east_rate: none,
    north_rate: none,
    magnitude: @magnitude(),
    sightings: @alerts.size,
  }

  if @kind is not :moving { return entry }

  track = Track(@alerts[0], last)
  (place, (east_rate, north_rate)) = (track.place_at(time), track.rates_at(time))
  Entry {
    ..entry,
    ra: rounded(place.ra(), 6).floor_mod(360.0),
    dec: rounded(place.dec(), 6),
    error: rounded(track.error_at(time), 3),
    east_rate: rounded(east_rate, 3),
    north_rate: rounded(north_rate, 3),
  }
}

// Adding zero turns -0 into 0.
fn rounded(number: F64, places: Int) -> F64 { number.round_to(places) + 0.0 }
