// Finds what one service knows about each alert, in as few searches as it allows.
import tasks
import ./alerts { Alert }
import ./groups { Group, Target }
import ./matching { Candidate, Coverage, Extremes, Finding, KnownObject, Tolerance }
import ./sky { Arcseconds, Circle, Tile }

// What a service says of a circle. Only a complete answer has every object in it.
pub type Answer = complete(List<KnownObject>) | overflow | failed(Text)

// The instant that a service's positions are for.
pub type Epochs = fixed(Moment) | on_request

// What a service says of itself.
pub data Terms { epochs: Epochs, extremes: Extremes, max_radius: Arcseconds }

pub data Settings { tolerance: Tolerance, search_radius: Arcseconds, parallel: Int }

// Alerts are matched against positions that are at most half of this away in time, which is short
// enough for an asteroid's track to be straight.
const epoch_spacing = 10m

// A tile this small that still overflows isn't divided again.
const smallest_tile: Arcseconds = 1.0

// Tiles can't cover half of the sky, and far less than that would take a catalog's worth of
// searches. Surroundings that are wider than this come from a wrong date or a wrong unit.
const widest_surroundings: Arcseconds = 10.0 * sky.arcseconds_per_degree

// The epoch depends on the alert alone. One that depended on its group would let the grouping
// change where an asteroid is predicted to be.
pub fn Epochs.nearest(self, time: Moment) -> Moment {
  match self {
    :fixed(epoch) => epoch
    :on_request => {
      step = epoch_spacing.micros()
      time + 1us * (step / 2 - (time.micros() + step / 2).floor_mod(step))
    }
  }
}

// What stays the same from one search to the next.
type Search { alerts: [Alert], tolerance: Tolerance }

data Outcome { target: Target, finding: Finding }

fn Outcome.new(target: Target, take coverage: Coverage) -> Outcome {
  Outcome { target, finding: Finding { coverage, candidates: [] } }
}

fn Outcome.depends_on(self, circle: Circle) -> Bool {
  @finding.coverage is :full and @target.surroundings.overlaps(circle)
}

// Returns a finding for each alert, in the same order. `ask` makes one search.
pub fn run(
  alerts: [Alert],
  terms: Terms,
  settings: Settings,
  ask: concurrent fn(Circle, Moment) -> Answer,
) -> List<Finding> {
  var findings = List<Finding?>.filled(alerts.size, none)
  var targets_by_epoch = Map<Moment, List<Target>>()
  for index, alert in alerts {
    epoch = terms.epochs.nearest(alert.time)
    surroundings = matching.surroundings(alert, epoch, terms.extremes, settings.tolerance)
    if surroundings.radius <= widest_surroundings {
      targets_by_epoch.get_or_insert(epoch, []).push(Target { index, surroundings })
    } else {
      coverage: Coverage =
        :gap("a match could be over 10 degrees away, so check the time and the error")
      findings[index] = Finding { coverage, candidates: [] }
    }
  }

  var plan = List<(Moment, Group)>()
  for epoch, targets in targets_by_epoch {
    for group in groups.gather(targets, min(settings.search_radius, terms.max_radius)) {
      plan.push((epoch, group))
    }
  }

  outcomes = tasks.map(plan, max_tasks: settings.parallel, ((epoch, group)) => {
    search = Search { alerts, tolerance: settings.tolerance }
    search.cover(group, circle => if circle.radius > terms.max_radius {
      :overflow
    } else {
      ask(circle, epoch)
    })
  })

  for of_group in take outcomes {
    for outcome in take of_group { findings[outcome.target.index] = take outcome.finding }
  }

  findings.map(finding => finding else panic("every alert that can be searched for is in a group"))
}

// Returns an outcome for each of the group's targets.
fn Search.cover(self, group: Group, ask: fn(Circle) -> Answer) -> List<Outcome> {
  match ask(group.circle) {
    :complete(objects) => group.targets.map(target => {
      var outcome = Outcome(target, :full)
      outcome.finding.add(@candidates(target, objects))
      outcome
    })
    :failed(reason) => group.targets.map(target => Outcome(target, :gap(reason)))
    :overflow => {
      if group.halves() is some((near, far)) { return @cover(near, ask) + @cover(far, ask) }

      var outcomes = group.targets.map(target => Outcome(target, :full))
      for tile in Tile.around(group.circle).quarters() { @cover_tile(tile, edit outcomes, ask) }
      outcomes
    }
  }
}

// Searches one tile of a crowded group. Each target that reaches into it gets the tile's
// candidates, or else a gap. Nothing more is asked for a target that has a gap, so a service that
// always overflows costs a few searches and not one for every smallest tile.
fn Search.cover_tile(self, tile: Tile, edit outcomes: List<Outcome>, ask: fn(Circle) -> Answer) {
  circle = tile.circle()
  if not outcomes.any(outcome => outcome.depends_on(circle)) { return }

  answer = ask(circle)
  if answer is :overflow and circle.radius > smallest_tile {
    for quarter in tile.quarters() { @cover_tile(quarter, edit outcomes, ask) }
    return
  }

  for edit outcome in outcomes {
    if not outcome.depends_on(circle) { continue }
    match answer {
      :complete(objects) => outcome.finding.add(@candidates(outcome.target, objects))
      :failed(reason) => outcome.finding.coverage = :gap(reason)
      :overflow => outcome.finding.coverage = :gap("even the smallest search overflowed")
    }
  }
}

fn Search.candidates(self, target: Target, objects: [KnownObject]) -> List<Candidate> {
  nearby = objects.filter(object => target.surroundings.has(object.plane.center()))
  matching.candidates(@alerts[target.index], nearby, @tolerance)
}
