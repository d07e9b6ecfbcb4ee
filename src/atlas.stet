// Alerts in a tree of nested circles, so that each only has to be compared with its neighbors.
import ./alerts { Alert }
import ./sky { Arcseconds, Circle, Place }

// Bounds on some alerts. A search's reach depends on these, so that one vague alert or one late
// exposure widens it only nearby.
pub data Extent { earliest: Moment, latest: Moment, largest_error: Arcseconds }

// `dot` is the alert's position, as a circle with no radius.
data Entry { index: Size, dot: Circle, extent: Extent }

// A branch has `parts`, and a leaf has `entries`.
pub type Atlas { circle: Circle, extent: Extent, parts: List<Atlas>, entries: List<Entry> }

const leaf_size = 12

pub fn Atlas.new(alerts: [Alert]) -> Atlas {
  require not alerts.is_empty()

  arrange(List.filled_by(alerts.size, index => {
    alert = alerts[index]
    Entry {
      index,
      dot: Circle { center: alert.place(), radius: 0.0 },
      extent: Extent { earliest: alert.time, latest: alert.time, largest_error: alert.error },
    }
  }))
}

fn arrange(take entries: List<Entry>) -> Atlas {
  require not entries.is_empty()

  dots = entries.map(entry => entry.dot)
  circle = sky.enclosing(dots)
  var extent = entries[0].extent, near = List<Entry>(), far = List<Entry>()
  for i, is_near in sky.bisect(dots) {
    entry = entries[i]
    extent.earliest = min(extent.earliest, entry.extent.earliest)
    extent.latest = max(extent.latest, entry.extent.latest)
    extent.largest_error = max(extent.largest_error, entry.extent.largest_error)
    if is_near { near.push(entry) } else { far.push(entry) }
  }

  if entries.size <= leaf_size or near.is_empty() or far.is_empty() {
    return Atlas { circle, extent, parts: [], entries }
  }

  Atlas { circle, extent, parts: [arrange(near), arrange(far)], entries: [] }
}

// Returns the index of each alert that's within its own reach of `center`, and perhaps of some that
// are just beyond. `reach` is none where no alert is wanted, and mustn't shrink as an extent grows.
pub fn Atlas.near(self, center: Place, reach: fn(Extent) -> Arcseconds?) -> List<Size> {
  var found = List<Size>()
  @collect(center, edit found, reach)
  found
}

fn Atlas.collect(self, center: Place, edit found: List<Size>, reach: fn(Extent) -> Arcseconds?) {
  radius = reach(@extent) else return
  if @circle.is_beyond(center, radius) { return }

  for part in @parts { part.collect(center, edit found, reach) }
  for entry in @entries {
    if reach(entry.extent) is some(own) and not entry.dot.is_beyond(center, own) {
      found.push(entry.index)
    }
  }
}
