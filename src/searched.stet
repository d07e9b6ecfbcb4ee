// What it means for a service to have been searched for an alert. These are the terms of the claims
// in survey.stet.
import ./alerts { Alert }
import ./matching { Finding, KnownObject, Tolerance, fits, has_no_repeats, is_out_of_reach, names }
import ./protocol { Terms }
import ./sky { Circle, Tile }

// A complete answer to one search.
pub data Listing { circle: Circle, epoch: Moment, objects: List<KnownObject> }

// The list has each complete answer that the service gave. A claim about every such list is also
// about the one that has nothing else, so it can only rest on answers that were really given.
pub spec fn has_every_answer(heard: [Listing]) -> Bool {
  every protocol.ask_once(circle, epoch, _) returned answer {
    if answer is :complete(objects) { was_heard(heard, circle, epoch, objects) }
  }
}

pub spec fn was_heard(
  heard: [Listing],
  circle: Circle,
  epoch: Moment,
  objects: [KnownObject],
) -> Bool {
  any listing in heard {
    identical(listing.circle, circle)
      and listing.epoch == epoch
      and identical(listing.objects, objects)
  }
}

// One alert, and where and when the objects that may fit it are listed.
pub spec data Inquiry { alert: Alert, tolerance: Tolerance, epoch: Moment, surroundings: Circle }

// What has to be searched for an alert, which depends on no other alert. It's written apart from
// `Terms.scope`, which it checks.
pub spec fn inquiry_for(terms: Terms, alert: Alert, tolerance: Tolerance) -> Inquiry {
  opaque

  claim identical(result.alert, alert) and identical(result.tolerance, tolerance)

  epoch = terms.epochs.nearest(alert.time)
  surroundings = matching.surroundings(alert, epoch, terms.extremes, tolerance)
  Inquiry { alert, tolerance, epoch, surroundings }
}

// The finding has each of these objects that's in the surroundings, within its own reach, and fits.
pub spec fn Inquiry.misses_none(self, finding: Finding, objects: [KnownObject]) -> Bool {
  every object in objects {
    if @surroundings.has(object.plane.center()) and fits(@alert, object, @tolerance) {
      names(finding.candidates, object.id)
        or is_out_of_reach(object, @alert, @epoch, @surroundings, @tolerance)
    }
  }
}

// The service gave a complete answer for this circle, and nothing in it was overlooked.
pub spec fn Inquiry.took_in(self, finding: Finding, circle: Circle, heard: [Listing]) -> Bool {
  any listing in heard {
    identical(listing.circle, circle)
      and listing.epoch == @epoch
      and @misses_none(finding, listing.objects)
  }
}

pub spec fn is_quarter(part: Tile, whole: Tile) -> Bool {
  any quarter in whole.quarters() { identical(quarter, part) }
}

// The tiles start with this one, and each is a quarter of the one before, down to an arcsecond.
// Every spot in the first tile is at the end of such a descent.
pub spec fn is_descent(tiles: [Tile], first: Tile) -> Bool {
  tiles.size > 0
    and identical(tiles[0], first)
    and every i in 1..tiles.size { is_quarter(tiles[i], tiles[i - 1]) }
    and tiles[tiles.size - 1].circle().radius <= 1.0
}

pub spec fn Inquiry.is_done_with(self, finding: Finding, tile: Tile, heard: [Listing]) -> Bool {
  not @surroundings.overlaps(tile.circle()) or @took_in(finding, tile.circle(), heard)
}

// Every spot in the tile is in some tile that was taken in, or that's clear of the surroundings.
pub spec fn Inquiry.is_tiled(self, finding: Finding, tile: Tile, heard: [Listing]) -> Bool {
  opaque

  every tiles: List<Tile> {
    if is_descent(tiles, tile) {
      any step in tiles { @is_done_with(finding, step, heard) }
    }
  }
}

// A circle that holds the surroundings was taken in, either whole or by tiles.
pub spec fn Inquiry.is_covered_by(
  self,
  finding: Finding,
  circle: Circle,
  heard: [Listing],
) -> Bool {
  is_in_tiles = circle.radius < 90.0 * 3600.0
    and every tile in Tile.around(circle).quarters() { @is_tiled(finding, tile, heard) }
  circle.holds(@surroundings) and (@took_in(finding, circle, heard) or is_in_tiles)
}

// The object was in a complete answer for the alert's epoch, and it fits the alert.
pub spec fn Inquiry.is_explained_by(self, object: KnownObject, heard: [Listing]) -> Bool {
  fits(@alert, object, @tolerance) and any listing in heard {
    listing.epoch == @epoch and any listed in listing.objects { identical(listed, object) }
  }
}

pub spec fn Inquiry.is_answered_by(self, finding: Finding, heard: [Listing]) -> Bool {
  opaque

  has_no_repeats(finding.candidates)
    and every candidate in finding.candidates { @is_explained_by(candidate.object, heard) }
    and (finding.coverage is not :full
      or any circle: Circle { @is_covered_by(finding, circle, heard) })
}
