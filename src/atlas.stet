// Alerts in a tree of nested circles, so that each only has to be compared with its neighbors.
//
// Linking looks as far as a light can move, which is many arcminutes, and depends on when the other
// alert was seen. A band of the sky that wide, as chart.stet and ranking.stet use, would hold far
// too many alerts. A tree can also skip a branch for its times.
import ./alerts { Alert }
import ./sky { Arcseconds, Circle, Place }

// Bounds on some alerts. A search's reach depends on these, so that one vague alert or one late
// exposure widens it only nearby.
pub data Extent { earliest: Moment, latest: Moment, largest_error: Arcseconds }

// `dot` is the alert's position, as a circle with no radius.
data Pin { index: Size, dot: Circle, extent: Extent }

// A branch has `parts`, and a leaf has `pins`.
pub type Atlas { circle: Circle, extent: Extent, parts: List<Atlas>, pins: List<Pin> }

const leaf_size = 12

pub fn Atlas.new(alerts: [Alert]) -> Atlas {
  require not alerts.is_empty()

  arrange(List.filled_by(alerts.size, index => {
    alert = alerts[index]
    Pin {
      index,
      dot: Circle { center: alert.place(), radius: 0.0 },
      extent: Extent { earliest: alert.time, latest: alert.time, largest_error: alert.error },
    }
  }))
}

fn arrange(take pins: List<Pin>) -> Atlas {
  require not pins.is_empty()

  dots = pins.map(pin => pin.dot)
  circle = sky.enclosing(dots)
  var extent = pins[0].extent, near = List<Pin>(), far = List<Pin>()
  for i, is_near in sky.bisect(dots) {
    pin = pins[i]
    extent.earliest = min(extent.earliest, pin.extent.earliest)
    extent.latest = max(extent.latest, pin.extent.latest)
    extent.largest_error = max(extent.largest_error, pin.extent.largest_error)
    if is_near { near.push(pin) } else { far.push(pin) }
  }

  if pins.size <= leaf_size or near.is_empty() or far.is_empty() {
    return Atlas { circle, extent, parts: [], pins }
  }

  Atlas { circle, extent, parts: [arrange(near), arrange(far)], pins: [] }
}

// Returns the index of each alert that's within its own reach of `center`, and perhaps of some that
// are just beyond. `reach` is none where no alert is wanted, and mustn't shrink as an extent grows.
pub fn Atlas.near(self, center: Place, reach: fn(Extent) -> Arcseconds?) -> List<Size> {
  var found = List<Size>()
  @collect(center, edit found, reach)
  found
}

fn Atlas.collect(self, center: Place, edit found: List<Size>, reach: fn(Extent) -> Arcseconds?) {
  radius = reach(@extent) else return
  if @circle.is_beyond(center, radius) { return }

  for part in @parts { part.collect(center, edit found, reach) }
  for pin in @pins {
    if reach(pin.extent) is some(own) and not pin.dot.is_beyond(center, own) {
      found.push(pin.index)
    }
  }
}
