// Which smaller circles to search, for a group whose own circle is too wide or too crowded.
part tiling_proofs

import ./groups { Group }
import ./protocol { Answer }
import ./searched { Listing, is_descent, is_quarter, was_heard }
import ./sky { Arcseconds, Circle, Tile }

// A tile this small isn't divided again, whatever the answer.
const smallest_tile: Arcseconds = 1.0

pub const past_edge_reason = "it answered with status 404, for sky that it doesn't cover"

// How one target has fared so far.
pub type Standing =
  | covered
  | gap(Text)
  | apart  // the shared tiles can't tell whether it would be covered by itself

// Where dividing stops, and how the targets that need a tile then stand.
data LastResort {
  smallest_at_edge: Arcseconds,  // a tile this small isn't divided to find the edge of a sky
  at_edge: Standing,
  on_overflow: Standing,  // for a tile that's down to `smallest_tile`
}

// A lone alert has nothing else to try, so it's left with a gap.
const for_lone_alert = LastResort {
  smallest_at_edge: smallest_tile,
  at_edge: :gap(past_edge_reason),
  on_overflow: :gap("even the smallest search overflowed"),
}

// Neighbors go on to be searched for one by one. An alert's own tiles find the edge of a sky only
// to within two arcseconds, and neighbors part well before that, so that which side each falls on
// doesn't depend on where the shared tiles lie.
const for_neighbors = LastResort { smallest_at_edge: 8.0, at_edge: :apart, on_overflow: :apart }

// A tile that's still to be searched, and the positions of the targets that may reach into it.
data Piece { tile: Tile, nearby: Frozen<List<Size>> }

type Count = Int where it >= 1

pub type Tiling {
  pub readonly group: read Group,
  pub readonly epoch: Moment,
  pub readonly standings: List<Standing>,  // in the order of the group's targets
  pub readonly listings: List<Listing> = [],
  asked: List<Piece> = [],
  pending: List<Piece> = [],  // the last is next
  put_off: List<Piece> = [],  // these wait until none is pending
  // One bad answer can make the rest of a batch needless, so batches grow only with good ones.
  batch_size: Count = 1,
}

pub fn Tiling.new(group: Group, epoch: Moment) -> Tiling {
  claim identical(result.group, group) and result.epoch == epoch and result.listings.is_empty()
  claim result.is_on_track()

  count = group.targets.size
  Tiling {
    group,
    epoch,
    standings: List.filled(count, :covered),
    pending: quarters_of(Tile.around(group.circle), List.filled_by(count, i => i)),
  }
}

fn quarters_of(tile: Tile, take nearby: List<Size>) -> List<Piece> {
  claim every quarter: Tile {
    every i in old nearby {
      if is_quarter(quarter, tile) { has_piece(result, quarter, i) }
    }
  }

  frozen = Frozen.of(nearby)
  tile.quarters().reversed().map(quarter => Piece { tile: quarter, nearby: frozen })
}

// Nothing more is asked for a target that isn't covered, so a service that always overflows costs a
// few searches for each target, and not one for every smallest tile.
fn Tiling.depends_on(self, i: Size, circle: Circle) -> Bool {
  @standings[i] is :covered and @group.targets[i].surroundings.overlaps(circle)
}

// Returns the circles to search next, which may be searched at once. There are none at the end.
// They don't depend on `--parallel`, so neither does the report.
pub fn Tiling.next_batch(edit self) -> List<Circle> {
  claim @follows(old self) and identical(@listings, old @listings)
  claim identical(result, @batch())
  claim if result.is_empty() { @is_finished() }

  while @asked.size < @batch_size {
    invariant @follows(old self)

    if @asked.is_empty() and @pending.is_empty() { swap(edit @pending, edit @put_off) }

    piece = @pending.pop() else break
    circle = piece.tile.circle()
    if piece.nearby.any(i => @depends_on(i, circle)) { @asked.push(piece) }
  }

  @asked.map(piece => piece.tile.circle())
}

// Takes an answer for each circle of the batch, in the same order.
pub fn Tiling.record(edit self, take answers: List<Answer>) {
  require answers.size == @asked.size

  claim @follows(old self)
  claim every listing in @listings {
    any had in old @listings { identical(had, listing) } or any k, circle in (old self).batch() {
      is_listing_of(listing, circle, @epoch, (old answers)[k])
    }
  }

  while answers.pop() is some(answer) {
    invariant identical(@asked[..], (old @asked)[..answers.size])

    @record_last(answer)
  }
}

fn Tiling.record_last(edit self, take answer: Answer) {
  require not @asked.is_empty()

  claim @follows(old self) and identical(@asked[..], (old @asked)[..old @asked.size - 1])
  claim every listing in @listings {
    any had in old @listings { identical(had, listing) }
      or is_listing_of(listing, (old @asked)[old @asked.size - 1].tile.circle(), @epoch, old answer)
  }

  piece = @asked.remove(@asked.size - 1)
  proof descents_go_on(piece.tile)
  circle = piece.tile.circle()
  last_resort = if @group.targets.size == 1 { for_lone_alert } else { for_neighbors }
  match take answer {
    :complete(objects) => {
      @listings.push(Listing { circle, epoch: @epoch, objects })
      @batch_size += 1
    }
    :failed(reason) => @give_up(piece, :gap(reason))
    :overflow if circle.radius > smallest_tile => @pending.append(@divide(piece))
    :overflow => @give_up(piece, last_resort.on_overflow)
    :past_edge => {
      @cut_off(piece)

      // The quarters wait, since a larger tile may cut off the same targets for fewer searches.
      if circle.radius > last_resort.smallest_at_edge {
        @put_off.append(@divide(piece))
      } else {
        @give_up(piece, last_resort.at_edge)
      }
    }
  }
}

// Surroundings that hold a refused circle cross the edge, however they're searched.
fn Tiling.cut_off(edit self, piece: Piece) {
  claim @only_uncovers(old self)

  circle = piece.tile.circle()
  for i in piece.nearby {
    if @standings[i] is not :gap(_) and circle.is_inside(@group.targets[i].surroundings) {
      @standings[i] = :gap(past_edge_reason)
    }
  }
}

fn Tiling.dependents(self, piece: Piece) -> List<Size> {
  circle = piece.tile.circle()
  piece.nearby.filter(i => @depends_on(i, circle))
}

fn Tiling.divide(self, piece: Piece) -> List<Piece> {
  claim every quarter: Tile {
    every i in piece.nearby {
      if @needs(i, piece.tile) and is_quarter(quarter, piece.tile) { has_piece(result, quarter, i) }
    }
  }

  quarters_of(piece.tile, @dependents(piece))
}

fn Tiling.give_up(edit self, piece: Piece, standing: Standing) {
  require standing is not :covered

  claim @only_uncovers(old self)
  claim every i in piece.nearby { not @needs(i, piece.tile) }

  for i in @dependents(piece) { @standings[i] = standing }
}
