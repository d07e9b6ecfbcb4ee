// Which smaller circles to search, for a group whose own circle is too wide or too crowded.
import ./groups { Group }
import ./searched { Listing }
import ./sky { Arcseconds, Circle, Tile }
import ./survey { Answer }

// A tile this small isn't divided again, whatever the answer.
const smallest_tile: Arcseconds = 1.0

// An alert's own tiles find the edge of a sky only to within two arcseconds. Neighbors part well
// before that, so that which side each falls on doesn't depend on where the shared tiles lie.
const smallest_shared_at_edge: Arcseconds = 8.0

pub const past_edge_reason = "it answered with status 404, for sky that it doesn't cover"

// How one target has fared so far.
pub type Standing =
  | covered
  | gap(Text)
  | apart  // the shared tiles can't tell whether it would be covered by itself

// A tile that's still to be searched, and the positions of the targets that may reach into it.
data Piece { tile: Tile, nearby: Frozen<List<Size>> }

pub type Tiling {
  group: read Group,
  epoch: Moment,
  pub readonly standings: List<Standing>,  // in the order of the group's targets
  pub readonly listings: List<Listing> = [],
  asked: List<Piece> = [],
  pending: List<Piece> = [],  // the last is next
  put_off: List<Piece> = [],  // these wait until none is pending
  // One bad answer can make the rest of a batch needless, so batches grow only with good ones.
  batch_size: Int = 1,
}

pub fn Tiling.new(group: Group, epoch: Moment) -> Tiling {
  count = group.targets.size
  Tiling {
    group,
    epoch,
    standings: List.filled(count, :covered),
    pending: quarters_of(Tile.around(group.circle), List.filled_by(count, i => i)),
  }
}

fn quarters_of(tile: Tile, take nearby: List<Size>) -> List<Piece> {
  frozen = Frozen.of(nearby)
  tile.quarters().reversed().map(quarter => Piece { tile: quarter, nearby: frozen })
}

// Nothing more is asked for a target that isn't covered, so a service that always overflows costs a
// few searches and not one for every smallest tile.
fn Tiling.depends_on(self, i: Size, circle: Circle) -> Bool {
  @standings[i] is :covered and @group.targets[i].surroundings.overlaps(circle)
}

// Returns the circles to search next, which may be searched at once. There are none at the end.
// They don't depend on `--parallel`, so neither does the report.
pub fn Tiling.next_batch(edit self) -> List<Circle> {
  while @asked.size < @batch_size {
    if @asked.is_empty() and @pending.is_empty() { swap(edit @pending, edit @put_off) }

    piece = @pending.pop() else break
    circle = piece.tile.circle()
    if piece.nearby.any(i => @depends_on(i, circle)) { @asked.push(piece) }
  }

  @asked.map(piece => piece.tile.circle())
}

// Takes an answer for each circle of the batch, in the same order.
pub fn Tiling.record(edit self, take answers: List<Answer>) {
  require answers.size == @asked.size

  while answers.pop() is some(answer) { @record_last(answer) }
}

fn Tiling.record_last(edit self, take answer: Answer) {
  piece = @asked.pop() else panic("there's a piece for each answer")
  circle = piece.tile.circle()
  is_shared = @group.targets.size > 1
  match take answer {
    :complete(objects) => {
      @listings.push(Listing { circle, epoch: @epoch, objects })
      @batch_size += 1
    }
    :failed(reason) => @give_up(piece, :gap(reason))
    :overflow if circle.radius > smallest_tile => @pending.append(@divide(piece))
    :overflow if is_shared => @give_up(piece, :apart)
    :overflow => @give_up(piece, :gap("even the smallest search overflowed"))
    :past_edge => @record_edge(piece, is_shared)
  }
}

// Surroundings that hold a refused circle cross the edge, however they're searched. Its quarters
// are put off so that the largest such circles are found first, which saves following the edge.
fn Tiling.record_edge(edit self, piece: Piece, is_shared: Bool) {
  circle = piece.tile.circle()
  for i in piece.nearby {
    if @standings[i] is not :gap(_) and circle.is_inside(@group.targets[i].surroundings) {
      @standings[i] = :gap(past_edge_reason)
    }
  }

  smallest = if is_shared { smallest_shared_at_edge } else { smallest_tile }
  if circle.radius > smallest {
    @put_off.append(@divide(piece))
  } else {
    @give_up(piece, if is_shared { :apart } else { :gap(past_edge_reason) })
  }
}

fn Tiling.dependents(self, piece: Piece) -> List<Size> {
  circle = piece.tile.circle()
  piece.nearby.filter(i => @depends_on(i, circle))
}

fn Tiling.divide(self, piece: Piece) -> List<Piece> { quarters_of(piece.tile, @dependents(piece)) }

fn Tiling.give_up(edit self, piece: Piece, standing: Standing) {
  for i in @dependents(piece) { @standings[i] = standing }
}
