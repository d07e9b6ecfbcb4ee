// Which new alerts are sightings of one light.
import ./alerts { Alert }
import ./atlas { Atlas }
import ./lights { Light, times_in }
import ./possibilities { Finder, Possibility, Rules, Spot, is_of }

data Offer { founder: Size, possibility: Possibility }

fn is_before(a: Offer, b: Offer) -> Bool { a.possibility.is_better_than(b.possibility) }

spec fn is_among(alert: Alert, alerts: [Alert]) -> Bool {
  any other in alerts { identical(other, alert) }
}

spec fn times_left(spots: [Spot], id: Str) -> Int {
  spots.count(spot => not spot.is_taken and spot.alert.id == id)
}

// Makes the best possible light, and repeats with the alerts that remain.
//
// Working every possibility out afresh each time would take too long. So each alert offers the best
// light that it could found. While none of an offer's alerts is taken it stays just as it was, and
// losing one can only make it worse, so it needn't be worked out again until it comes up. A founder
// can gain a better light only when one of its blockers is taken, and then it makes a new offer.
pub fn link(alerts: [Alert], rules: Rules) -> List<Light> {
  // Each alert is in just one light, and a light has nothing else.
  claim every id: Text {
    times_in(result, id) == alerts.count(alert => alert.id == id)
  }

  claim every light in result {
    every alert in light.alerts { is_among(alert, alerts) }
  }

  if alerts.is_empty() { return [] }

  // Nothing after this depends on the order of the rows.
  by_id = alerts.sorted_by(alert => alert.id[..])
  atlas = Atlas(by_id)
  var spots = by_id.map(alert => Spot { alert, place: alert.place() })
  var made = List<Light>(), offers = Heap<Offer>()
  var founders = List<Size>.filled_by(spots.size, i => i)
  var blocked_by = Map<Size, Set<Size>>()
  loop {
    invariant every id: Text {
      times_in(made, id) + times_left(spots, id) == alerts.count(alert => alert.id == id)
    }

    invariant every spot in spots { is_among(spot.alert, alerts) }
    invariant every light in made {
      every alert in light.alerts { is_among(alert, alerts) }
    }

    invariant every offer in offers.items() { offer.possibility.is_sound(spots) }

    while founders.pop() is some(founder) {
      invariant every offer in offers.items() { offer.possibility.is_sound(spots) }

      var blockers = List<Size>()
      best = Finder(spots, atlas, rules).best_from(founder, edit blockers)
      if best is some(possibility) { offers.push(Offer { founder, possibility }, is_before) }
      for blocker in blockers { blocked_by.get_or_insert(blocker, Set()).add(founder) }
    }

    offer = offers.pop(is_before) else break
    if offer.possibility.members.any(member => spots[member].is_taken) {
      founders.push(offer.founder)
      continue
    }

    made.push(make(offer.possibility, edit spots))
    for member in offer.possibility.members {
      if blocked_by.swap_remove(member) is some(freed) { founders.append(freed.keys()) }
    }
  }

  for at, spot in spots {
    invariant every id: Text {
      times_in(made, id) + times_left(spots[at..], id) == alerts.count(alert => alert.id == id)
    }

    invariant every light in made {
      every alert in light.alerts { is_among(alert, alerts) }
    }

    if not spot.is_taken { made.push(Light(:single, [spot.alert])) }
  }

  made
}

fn make(possibility: Possibility, edit spots: List<Spot>) -> Light {
  proved require possibility.is_sound(spots)
  proved require every member in possibility.members {
    member < spots.size and not spots[member].is_taken
  }

  claim spots.size == old spots.size
  claim every i, spot in spots { identical(spot.alert, (old spots)[i].alert) }
  claim every alert in result.alerts {
    any spot in old spots { identical(spot.alert, alert) }
  }

  claim every id: Text {
    result.alerts.count(alert => alert.id == id) + times_left(spots, id)
      == times_left(old spots, id)
  }

  members = possibility.members
  proof no_repeats(possibility, spots)
  var taken = List<Alert>()
  for at, member in members {
    invariant every i in at..members.size { not spots[members[i]].is_taken }

    invariant every exposure: Text {
      taken.count(alert => alert.exposure == exposure)
        == members[..at].count(each => is_of(old spots, each, exposure))
    }

    invariant every id: Text {
      taken.count(alert => alert.id == id) + times_left(spots, id) == times_left(old spots, id)
    }

    spots[member].is_taken = true
    taken.push(spots[member].alert)
  }

  Light(possibility.kind, taken)
}

// An alert that was a member twice would be two of its exposure.
proof fn no_repeats(possibility: Possibility, spots: [Spot]) {
  require possibility.is_sound(spots), every member in possibility.members { member < spots.size }

  claim every i, member in possibility.members {
    every j in 0..i { possibility.members[j] != member }
  }

  spec members = possibility.members
  prove every i in 0..members.size {
    every j in 0..i { members[j] != members[i] }
  } by {
    not_both_of(possibility, spots, j, i, spots[members[i]].alert.exposure)
  }
}

proof fn not_both_of(possibility: Possibility, spots: [Spot], j: Int, i: Int, exposure: Text) {
  require possibility.is_sound(spots), 0 <= j < i < possibility.members.size

  claim not (is_of(spots, possibility.members[j], exposure)
    and is_of(spots, possibility.members[i], exposure))

  not_both(possibility.members, j, i, member => is_of(spots, member, exposure))
}

// If at most one item passes a test, no two do.
proof fn not_both(items: [Size], earlier: Int, later: Int, passes: fn(Size) -> Bool) {
  require 0 <= earlier < later < items.size, items.count(passes) <= 1

  claim not (passes(items[earlier]) and passes(items[later]))
}
