// What could be a light, among the alerts that no light has taken yet.
import ./alerts { Alert }
import ./atlas { Atlas }
import ./lights { Kind }
import ./matching { Tolerance }
import ./sky { Arcseconds, Place }

pub type LinkLimit = F64
  where it >= 0.0 and it.is_finite(), "must be a finite number, and at least 0"

// An alert whose error is over `max_error` joins no other.
pub data Rules { tolerance: Tolerance, max_error: LinkLimit }

pub data Spot { alert: Alert, place: Place, is_taken: Bool = false }

// `members` are indexes of spots, in order. The spots are in order of id, so comparing indexes
// compares ids.
pub data Possibility { kind: Kind, members: List<Size>, squared_misses: F64 }

pub fn Possibility.is_better_than(self, other: Possibility) -> Bool {
  if @members.size != other.members.size { return @members.size > other.members.size }
  if @kind != other.kind { return @kind is :still }
  if @squared_misses != other.squared_misses { return @squared_misses < other.squared_misses }
  @members < other.members
}

// The miss is a whole number of millionths. So a sum of squares is exact in any order, and a tie is
// settled by the ids and not by rounding, which differs around the sky.
data Fit { index: Size, miss: F64 }

// `founders` are the alerts that the others were fitted to.
fn Possibility.new(kind: Kind, founders: [Size], fits: [Fit]) -> Possibility {
  members = (founders + fits.map(fit => fit.index)).sorted()
  Possibility { kind, members, squared_misses: fits.sum(fit => fit.miss * fit.miss) }
}

pub type Finder { spots: [Spot], atlas: read Atlas, rules: Rules }

pub fn Finder.new(spots: [Spot], atlas: Atlas, rules: Rules) -> Finder {
  Finder { spots, atlas, rules }
}

// Returns the best light that could begin with this alert.
pub fn Finder.best_from(self, founder: Size) -> Possibility? {
  if not @is_free(founder) { return none }
  @still_around(founder)
}

fn Finder.is_free(self, index: Size) -> Bool {
  not @spots[index].is_taken and @spots[index].alert.error <= @rules.max_error
}

// The alert is free, and of another exposure than the founder's.
fn Finder.could_join(self, index: Size, founder: Size) -> Bool {
  @is_free(index) and @spots[index].alert.exposure != @spots[founder].alert.exposure
}

// How far an alert can be from a position and still fit it.
fn Finder.leeway(self, alert_error: Arcseconds, error: Arcseconds) -> Arcseconds {
  @rules.tolerance * min(alert_error, @rules.max_error).hypot(error) + sky.noise
}

fn Finder.fit(self, index: Size, place: Place, error: Arcseconds) -> Fit? {
  spot = @spots[index]
  separation = spot.place.separation(place)
  if separation > @leeway(spot.alert.error, error) { return none }
  Fit { index, miss: (1e6 * separation / spot.alert.error.hypot(error)).round() }
}

fn Finder.best_of_each_exposure(self, fits: [Fit]) -> List<Fit> {
  var best = List<Fit>(), exposures = Set<Str>()
  for fit in fits.sorted_by(each => (each.miss, each.index)) {
    if exposures.add(@spots[fit.index].alert.exposure) { best.push(fit) }
  }

  best
}

fn Finder.still_around(self, founder: Size) -> Possibility? {
  (place, error) = (@spots[founder].place, @spots[founder].alert.error)
  fits = @atlas
    .near(place, extent => @leeway(extent.largest_error, error))
    .filter(index => @could_join(index, founder) and @spots[index].alert.error >= error)
    .filter_map(index => @fit(index, place, error))
  if fits.is_empty() { return none }
  Possibility(:still, [founder], @best_of_each_exposure(fits))
}
