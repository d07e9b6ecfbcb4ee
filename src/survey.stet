// Finds what one service knows about each alert, in as few searches as it allows.
import tasks
import ./alerts { Alert }
import ./groups { Group, Target }
import ./matching { Candidate, Extremes, Finding, KnownObject, Tolerance }
import ./sky { Arcseconds, Circle }

// What a service says of a circle. Only a complete answer has every object in it.
pub type Answer = complete(List<KnownObject>) | overflow | failed(Text)

// The instant that a service's positions are for.
pub type Epochs = fixed(Moment) | on_request

// What a service says of itself.
pub data Terms { epochs: Epochs, extremes: Extremes, max_radius: Arcseconds }

pub data Settings { tolerance: Tolerance, search_radius: Arcseconds, parallel: Int }

// Alerts are matched against positions that are at most half of this away in time, which is short
// enough for an asteroid's track to be straight.
const epoch_spacing = 10m

// The epoch depends on the alert alone. One that depended on its group would let the grouping
// change where an asteroid is predicted to be.
fn Epochs.nearest(self, time: Moment) -> Moment {
  match self {
    :fixed(epoch) => epoch
    :on_request => {
      step = epoch_spacing.micros()
      time + 1us * (step / 2 - (time.micros() + step / 2).floor_mod(step))
    }
  }
}

// What stays the same from one search to the next.
type Search { alerts: [Alert], tolerance: Tolerance }

data Outcome { index: Size, finding: Finding }

// Returns a finding for each alert, in the same order. `ask` makes one search.
pub fn run(
  alerts: [Alert],
  terms: Terms,
  settings: Settings,
  ask: concurrent fn(Circle, Moment) -> Answer,
) -> List<Finding> {
  var targets_by_epoch = Map<Moment, List<Target>>()
  for index, alert in alerts {
    epoch = terms.epochs.nearest(alert.time)
    surroundings = matching.surroundings(alert, epoch, terms.extremes, settings.tolerance)
    targets_by_epoch.get_or_insert(epoch, []).push(Target { index, surroundings })
  }

  var plan = List<(Moment, Group)>()
  for epoch, targets in targets_by_epoch {
    for group in groups.gather(targets, min(settings.search_radius, terms.max_radius)) {
      plan.push((epoch, group))
    }
  }

  outcomes = tasks.map(plan, max_tasks: settings.parallel, ((epoch, group)) => {
    search = Search { alerts, tolerance: settings.tolerance }
    search.cover(group, circle => if circle.radius > terms.max_radius {
      :overflow
    } else {
      ask(circle, epoch)
    })
  })

  var findings = List<Finding?>.filled(alerts.size, none)
  for of_group in take outcomes {
    for outcome in take of_group { findings[outcome.index] = take outcome.finding }
  }

  findings.map(finding => finding else panic("every alert is in a group"))
}

// Returns an outcome for each of the group's targets.
fn Search.cover(self, group: Group, ask: fn(Circle) -> Answer) -> List<Outcome> {
  match ask(group.circle) {
    :complete(objects) => group.targets.map(target => {
      candidates = @candidates(target, objects)
      Outcome { index: target.index, finding: Finding { coverage: :full, candidates } }
    })
    :failed(reason) => group.targets.map(target => gap(target, reason))
    :overflow => {
      (near, far) =
        group.halves() else return group.targets.map(target => gap(target, "too crowded"))
      @cover(near, ask) + @cover(far, ask)
    }
  }
}

fn Search.candidates(self, target: Target, objects: [KnownObject]) -> List<Candidate> {
  matching.candidates(@alerts[target.index], objects, @tolerance)
}

fn gap(target: Target, reason: Str) -> Outcome {
  Outcome { index: target.index, finding: Finding { coverage: :gap(reason), candidates: [] } }
}
