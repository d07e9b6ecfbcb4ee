// Which new alerts are sightings of one light.
import ./alerts { Alert }
import ./atlas { Atlas }
import ./lights { Light }
import ./possibilities { Finder, Possibility, Rules, Spot }

data Offer { founder: Size, possibility: Possibility }

fn is_before(a: Offer, b: Offer) -> Bool { a.possibility.is_better_than(b.possibility) }

// Makes the best possible light, and repeats with the alerts that remain.
//
// Working every possibility out afresh each time would take too long. So each alert offers the best
// light that it could found. While none of an offer's alerts is taken it stays just as it was, and
// losing one can only make it worse, so it needn't be worked out again until it comes up. A founder
// can gain a better light only when one of its blockers is taken, and then it makes a new offer.
pub fn link(alerts: [Alert], rules: Rules) -> List<Light> {
  if alerts.is_empty() { return [] }

  // Nothing after this depends on the order of the rows.
  by_id = alerts.sorted_by(alert => alert.id[..])
  atlas = Atlas(by_id)
  var spots = by_id.map(alert => Spot { alert, place: alert.place() })
  var made = List<Light>(), offers = Heap<Offer>()
  var founders = List<Size>.filled_by(spots.size, i => i)
  var blocked_by = Map<Size, Set<Size>>()
  loop {
    while founders.pop() is some(founder) {
      var blockers = List<Size>()
      best = Finder(spots, atlas, rules).best_from(founder, edit blockers)
      if best is some(possibility) { offers.push(Offer { founder, possibility }, is_before) }
      for blocker in blockers { blocked_by.get_or_insert(blocker, Set()).add(founder) }
    }

    offer = offers.pop(is_before) else break
    if offer.possibility.members.any(member => spots[member].is_taken) {
      founders.push(offer.founder)
      continue
    }

    made.push(make(offer.possibility, edit spots))
    for member in offer.possibility.members {
      if blocked_by.swap_remove(member) is some(freed) { founders.append(freed.keys()) }
    }
  }

  made + spots.filter(spot => not spot.is_taken).map(spot => Light(:single, [spot.alert]))
}

fn make(possibility: Possibility, edit spots: List<Spot>) -> Light {
  for member in possibility.members { spots[member].is_taken = true }
  Light(possibility.kind, possibility.members.map(member => spots[member].alert))
}
