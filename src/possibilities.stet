// What could be a light, among the alerts that no light has taken yet.
import ./alerts { Alert }
import ./atlas { Atlas }
import ./lights { Kind }
import ./matching { Tolerance }
import ./sky { Arcseconds, Place }
import ./tracks { Track, hours }

pub type LinkLimit = F64
  where it >= 0.0 and it.is_finite(), "must be a finite number, and at least 0"

// `max_rate` is in arcseconds an hour. An alert whose error is over `max_error` joins no other.
pub data Rules { tolerance: Tolerance, max_rate: LinkLimit, max_error: LinkLimit }

// The most that a moving light's ends may be apart in time.
const longest_span = 2h

pub data Spot { alert: Alert, place: Place, is_taken: Bool = false }

// `members` are indexes of spots, in order. The spots are in order of id, so comparing indexes
// compares ids.
pub data Possibility { kind: Kind, members: List<Size>, squared_misses: F64 }

pub spec fn is_of(spots: [Spot], index: Size, exposure: Str) -> Bool {
  index < spots.size and spots[index].alert.exposure == exposure
}

// No two members are of one exposure, and so none is there twice.
pub spec fn Possibility.is_sound(self, spots: [Spot]) -> Bool {
  every exposure: Text {
    @members.count(member => is_of(spots, member, exposure)) <= 1
  }
}

pub fn Possibility.is_better_than(self, other: Possibility) -> Bool {
  if @members.size != other.members.size { return @members.size > other.members.size }
  if @kind != other.kind { return @kind is :still }
  if @squared_misses != other.squared_misses { return @squared_misses < other.squared_misses }
  @members < other.members
}

// The miss is a whole number of millionths. So a sum of squares is exact in any order, and a tie is
// broken by the ids and not by rounding, which differs around the sky.
data Fit { index: Size, miss: F64 }

pub type Finder { spots: [Spot], atlas: read Atlas, rules: Rules }

pub fn Finder.new(spots: [Spot], atlas: Atlas, rules: Rules) -> Finder {
  Finder { spots, atlas, rules }
}

// Returns the best light that has this alert as its still center or as its first end.
//
// A path can also fail only because an alert near an end beat one of its exposure that's nearer the
// middle. Those winners are added to `blockers`, since losing one may allow a better light.
pub fn Finder.best_from(self, founder: Size, edit blockers: List<Size>) -> Possibility? {
  claim if result is some(found) { found.is_sound(@spots) }

  if not @is_free(founder) { return none }

  var best = @still_around(founder)
  for end in @ends_from(founder, still_size: best?.members.size else 1) {
    if best is some(leader) and end.between.size + 2 < leader.members.size { break }
    moving = @moving_to(end, founder, edit blockers) else continue
    if best is some(leader) and leader.is_better_than(moving) { continue }
    best = moving
  }

  best
}

fn Finder.is_free(self, index: Size) -> Bool {
  not @spots[index].is_taken and @spots[index].alert.error <= @rules.max_error
}

// The alert is free, and of another exposure than the founder's.
fn Finder.could_join(self, index: Size, founder: Size) -> Bool {
  @is_free(index) and @spots[index].alert.exposure != @spots[founder].alert.exposure
}

// How far an alert can be from a position and still fit it.
fn Finder.leeway(self, alert_error: Arcseconds, error: Arcseconds) -> Arcseconds {
  @rules.tolerance * min(alert_error, @rules.max_error).hypot(error) + sky.noise
}

fn Finder.fit(self, index: Size, place: Place, error: Arcseconds) -> Fit? {
  spot = @spots[index]
  separation = spot.place.separation(place)
  if separation > @leeway(spot.alert.error, error) { return none }
  Fit { index, miss: (1e6 * separation / spot.alert.error.hypot(error)).round() }
}

fn Finder.best_of_each_exposure(self, fits: [Fit]) -> List<Fit> {
  claim every exposure: Text { result.count(fit => is_of(@spots, fit.index, exposure)) <= 1 }
  claim every kept in result {
    any fit in fits { fit.index == kept.index }
  }

  var best = List<Fit>(), exposures = Set<Str>()
  for fit in fits.sorted_by(each => (each.miss, each.index)) {
    invariant every exposure: Text {
      best.count(kept => is_of(@spots, kept.index, exposure)) == Int(exposures.has(exposure))
    }

    if exposures.add(@spots[fit.index].alert.exposure) { best.push(fit) }
  }

  best
}

// `founders` are the alerts that the others were fitted to.
fn Finder.possibility(self, kind: Kind, founders: [Size], fits: [Fit]) -> Possibility {
  proved require every exposure: Text {
    founders.count(founder => is_of(@spots, founder, exposure)) <= 1
      and fits.count(fit => is_of(@spots, fit.index, exposure)) <= 1
  }

  proved require every fit in fits {
    every founder in founders { @differ(fit.index, founder) }
  }

  claim result.is_sound(@spots)

  prove every exposure: Text {
    founders.count(founder => is_of(@spots, founder, exposure)) == 0
      or fits.count(fit => is_of(@spots, fit.index, exposure)) == 0
  }

  members = (founders + fits.map(fit => fit.index)).sorted()
  Possibility { kind, members, squared_misses: fits.sum(fit => fit.miss * fit.miss) }
}

fn Finder.still_around(self, founder: Size) -> Possibility? {
  claim if result is some(found) { found.is_sound(@spots) }

  (place, error) = (@spots[founder].place, @spots[founder].alert.error)
  fits = @atlas
    .near(place, extent => @leeway(extent.largest_error, error))
    .filter(index => @could_join(index, founder) and @spots[index].alert.error >= error)
    .filter_map(index => @fit(index, place, error))
  if fits.is_empty() { return none }
  @possibility(:still, [founder], @best_of_each_exposure(fits))
}

// An alert that a path could end at. `between` has each alert that fits that path, and some others.
data End { index: Size, speed: tracks.ArcsecondsPerHour, between: List<Size> = [] }

spec fn Finder.differ(self, a: Size, b: Size) -> Bool {
  a < @spots.size and b < @spots.size and @spots[a].alert.exposure != @spots[b].alert.exposure
}

// Neither the end nor any alert between is of the founder's exposure.
spec fn Finder.is_apart(self, end: End, founder: Size) -> Bool {
  @differ(end.index, founder) and every index in end.between { @differ(index, founder) }
}

// Returns the ends that have some alert between, and those with the most come first. There are
// none if no path could have more alerts than the founder's still light.
fn Finder.ends_from(self, founder: Size, still_size: Int) -> List<End> {
  claim every end in result { @is_apart(end, founder) }

  first = @spots[founder]
  var ends = List<End>(), vaguest = first.alert.error, span = 0s
  for index in @reachable(founder, longest_span, _ => 0.0) {
    last = @spots[index]
    (distance, elapsed) = (first.place.separation(last.place), last.alert.time - first.alert.time)
    if distance > @rules.max_rate * hours(elapsed) + sky.noise { continue }

    ends.push(End { index, speed: distance / hours(elapsed) })
    vaguest = max(vaguest, last.alert.error)
    span = max(span, elapsed)
  }

  if ends.is_empty() { return [] }

  // In a clump of alerts nearly every path fits, and trying them all would take minutes.
  middles = @reachable(founder, span - 1us, error => @leeway(error, vaguest))
  if still_size > 2 and @count_exposures(middles + ends.map(end => end.index)) < still_size {
    return []
  }

  // An alert that fits a path is as far from the first end as the path has gone by then, give or
  // take its leeway. That leaves it a narrow range of speeds, and so only a few of the ends.
  ends.sort_by(end => end.speed)
  for index in middles {
    spot = @spots[index]
    (distance, elapsed) = (first.place.separation(spot.place), spot.alert.time - first.alert.time)
    leeway = @leeway(spot.alert.error, vaguest) + sky.margin
    slowest = ends.partition_point(end => end.speed < (distance - leeway) / hours(elapsed))
    for edit end in ends[slowest..] {
      if end.speed > (distance + leeway) / hours(elapsed) { break }
      if spot.alert.time < @spots[end.index].alert.time { end.between.push(index) }
    }
  }

  ends.retain(end => not end.between.is_empty())
  ends.sort_by(end => -end.between.size)
  ends
}

fn Finder.count_exposures(self, indexes: [Size]) -> Int {
  Set.of(indexes.map(index => @spots[index].alert.exposure[..])).size
}

// Returns the alerts that could join the founder, and are after it by at most `span`. It leaves out
// those that are farther than a light could have gone, plus the `leeway` for their error.
fn Finder.reachable(
  self,
  founder: Size,
  span: Duration,
  leeway: fn(Arcseconds) -> Arcseconds,
) -> List<Size> {
  claim every index in result { @differ(index, founder) }

  start = @spots[founder].alert.time
  nearby = @atlas.near(@spots[founder].place, extent => {
    if extent.latest <= start or extent.earliest - start > span { return none }
    @rules.max_rate * hours(min(extent.latest - start, span)) + leeway(extent.largest_error)
  })

  nearby.filter(index => @could_join(index, founder))
}

fn Finder.moving_to(self, end: End, founder: Size, edit blockers: List<Size>) -> Possibility? {
  proved require @is_apart(end, founder)

  claim if result is some(found) { found.is_sound(@spots) }

  last = @spots[end.index].alert
  track = Track(@spots[founder].alert, last)
  fits = end.between.filter_map(index => {
    alert = @spots[index].alert
    if alert.exposure == last.exposure { return none }
    @fit(index, track.place_at(alert.time), track.error_at(alert.time))
  })

  if not @confirms(fits, track) { return none }

  taken = @best_of_each_exposure(fits)
  if not @confirms(taken, track) {
    blockers.append(taken.map(fit => fit.index))
    return none
  }

  @possibility(:moving, [founder, end.index], taken)
}

// An alert that's just beside one end would fit a path to almost anywhere.
fn Finder.confirms(self, fits: [Fit], track: Track) -> Bool {
  fits.any(fit => track.is_well_inside(@spots[fit.index].alert.time))
}
