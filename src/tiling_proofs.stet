// The terms and lemmas of tiling.stet's claims.
part of tiling

// The tile is clear of the surroundings, or it got a complete answer.
pub spec fn is_cleared(tile: Tile, surroundings: Circle, listings: [Listing]) -> Bool {
  not surroundings.overlaps(tile.circle())
    or any listing in listings { identical(listing.circle, tile.circle()) }
}

spec fn has_piece(pieces: [Piece], tile: Tile, i: Int) -> Bool {
  any piece in pieces {
    identical(piece.tile, tile) and any near in piece.nearby { near == i }
  }
}

// While target i is covered, some tile of the descent is cleared for it, or is still to be
// searched.
pub spec fn Tiling.keeps_track(self, i: Int, descent: [Tile]) -> Bool {
  not (0 <= i < @standings.size and i < @group.targets.size)
    or @standings[i] is not :covered
    or any tile in descent {
      is_cleared(tile, @group.targets[i].surroundings, @listings)
        or has_piece(@asked, tile, i)
        or has_piece(@pending, tile, i)
        or has_piece(@put_off, tile, i)
    }
}

// It's a later state of the same tiling, which has lost track of no part of any surroundings.
pub spec fn Tiling.follows(self, earlier: Tiling) -> Bool {
  identical(@group, earlier.group)
    and @epoch == earlier.epoch
    and @standings.size == earlier.standings.size
    and every i in 0..@standings.size {
      every descent: List<Tile> {
        if descent.size > 0
            and is_descent(descent, descent[0])
            and earlier.keeps_track(i, descent) {
          @keeps_track(i, descent)
        }
      }
    }
}

spec fn Tiling.needs(self, i: Int, tile: Tile) -> Bool {
  0 <= i < @standings.size
    and i < @group.targets.size
    and @standings[i] is :covered
    and @group.targets[i].surroundings.overlaps(tile.circle())
}

// Some targets may have lost their cover, and nothing else has changed.
spec fn Tiling.only_uncovers(self, earlier: Tiling) -> Bool {
  identical(self, Tiling { ..earlier, standings: @standings })
    and @standings.size == earlier.standings.size
    and every i, standing in @standings {
      standing is not :covered or earlier.standings[i] is :covered
    }
}

pub spec fn Tiling.batch(self) -> List<Circle> { @asked.map(piece => piece.tile.circle()) }

pub spec fn Tiling.is_finished(self) -> Bool {
  @asked.is_empty() and @pending.is_empty() and @put_off.is_empty()
}

pub spec fn is_listing_of(listing: Listing, circle: Circle, epoch: Moment, answer: Answer) -> Bool {
  identical(listing.circle, circle)
    and listing.epoch == epoch
    and answer is :complete(objects)
    and identical(listing.objects, objects)
}

// A descent doesn't end at a tile of over an arcsecond.
proof fn descents_go_on(tile: Tile) {
  claim every descent: List<Tile> {
    every k, step in descent {
      if is_descent(descent, descent[0]) and identical(step, tile) and tile.circle().radius > 1.0 {
        k + 1 < descent.size and is_quarter(descent[k + 1], tile)
      }
    }
  }
}

// No part of a covered target's surroundings has been lost track of.
pub spec fn Tiling.is_on_track(self) -> Bool {
  @standings.size == @group.targets.size
    and @group.circle.radius < 90.0 * 3600.0
    and every i in 0..@standings.size {
      every descent: List<Tile> {
        if descent.size > 0
            and is_descent(descent, descent[0])
            and is_quarter(descent[0], Tile.around(@group.circle)) {
          @keeps_track(i, descent)
        }
      }
    }
}

pub spec fn Tiling.only_lists(self, heard: [Listing]) -> Bool {
  every listing in @listings {
    was_heard(heard, listing.circle, @epoch, listing.objects) and listing.epoch == @epoch
  }
}
