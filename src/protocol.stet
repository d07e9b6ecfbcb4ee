// What a service says of itself and of a search, whatever way it's reached.
import ./alerts { Alert }
import ./matching { Extremes, KnownObject, Tolerance }
import ./sky { Arcseconds, Circle }

// What a service says of a circle.
pub type Answer =
  | complete(List<KnownObject>)  // every object in it
  | overflow  // it's too wide or too crowded for one answer
  | past_edge  // some of it is in a part of the sky that the service doesn't cover
  | failed(Text)

// A service listed an object that's beyond its own extremes. Every alert's surroundings were sized
// from those, so none of its searches is known to have been wide enough.
pub data Breach { reason: Text }

// The instant that a service's positions are for.
pub type Epochs = fixed(Moment) | on_request

// What a service says of itself.
pub data Terms { epochs: Epochs, extremes: Extremes, max_radius: Arcseconds }

// Alerts are matched against positions that are at most half of this away in time, which is short
// enough for an asteroid's track to be straight.
const epoch_spacing = 10m

// The epoch depends on the alert alone. One that depended on its group would let the grouping
// change where an asteroid is predicted to be.
pub fn Epochs.nearest(self, time: Moment) -> Moment {
  match self {
    :fixed(epoch) => epoch
    :on_request => {
      step = epoch_spacing.micros()
      time + 1us * (step / 2 - (time.micros() + step / 2).floor_mod(step))
    }
  }
}

// When and where to search for one alert. It depends on no other alert.
pub data Scope { epoch: Moment, surroundings: Circle }

pub fn Terms.scope(self, alert: Alert, tolerance: Tolerance) -> Scope {
  epoch = @epochs.nearest(alert.time)
  Scope { epoch, surroundings: matching.surroundings(alert, epoch, @extremes, tolerance) }
}

// Every search goes through here, since a claim can't name the calls of a parameter.
pub fn ask_once(
  circle: Circle,
  epoch: Moment,
  ask: fn(Circle, Moment) -> Answer fails Breach,
) -> Answer {
  ask(circle, epoch)
}
