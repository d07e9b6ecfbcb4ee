// The path of a moving light, which is the great circle through two alerts at a steady speed.
import ./alerts { Alert }
import ./sky { Arc, Arcseconds, Place }

pub type ArcsecondsPerHour = F64

pub type Track {
  arc: Arc,
  start: Moment,
  span: Duration,
  first_error: Arcseconds,
  last_error: Arcseconds,
}

pub fn hours(duration: Duration) -> F64 { duration.float_seconds() / 3600.0 }

pub fn Track.new(first: Alert, last: Alert) -> Track {
  require first.time < last.time

  Track {
    arc: Arc.between(first.place(), last.place()),
    start: first.time,
    span: last.time - first.time,
    first_error: first.error,
    last_error: last.error,
  }
}

// It's 0 at the first alert and 1 at the last, and carries on beyond them.
fn Track.fraction(self, time: Moment) -> F64 {
  (time - @start).float_seconds() / @span.float_seconds()
}

// From a tenth to nine tenths of the way, inclusive. It's worked out in whole numbers, to be exact.
pub fn Track.is_well_inside(self, time: Moment) -> Bool {
  @span <= (time - @start) * 10 <= @span * 9
}

pub fn Track.place_at(self, time: Moment) -> Place { @arc.place(@fraction(time)) }

pub fn Track.error_at(self, time: Moment) -> Arcseconds {
  fraction = @fraction(time)
  ((1.0 - fraction) * @first_error).hypot(fraction * @last_error)
}

// Returns the rates to the east and to the north, both on the sky.
pub fn Track.rates_at(self, time: Moment) -> (ArcsecondsPerHour, ArcsecondsPerHour) {
  (east, north) = @arc.heading(@fraction(time))
  speed = @arc.length / hours(@span)
  (east * speed, north * speed)
}
