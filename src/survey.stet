// Finds what one service knows about each alert, in as few searches as it allows.
part survey_proofs

import tasks
import ./alerts { Alert }
import ./chart { Chart }
import ./groups { Group, Target, is_among }
import ./matching {
  Candidate, Coverage, Extremes, Finding, KnownObject, Tolerance, fits, has_no_repeats, names,
}
import ./searched { Inquiry, Listing, has_every_answer }
import ./sky { Arcseconds, Circle, Tile }

// What a service says of a circle.
pub type Answer =
  | complete(Chart)  // every object in it
  | overflow         // it's too wide or too crowded for one answer
  | past_edge        // some of it is in a part of the sky that the service doesn't cover
  | failed(Text)

// A service listed an object that's beyond its own extremes. Every alert's surroundings were sized
// from those, so none of its searches is known to have been wide enough.
pub data Breach { reason: Text }

// The instant that a service's positions are for.
pub type Epochs = fixed(Moment) | on_request

// What a service says of itself.
pub data Terms { epochs: Epochs, extremes: Extremes, max_radius: Arcseconds }

pub data Settings { tolerance: Tolerance, search_radius: Arcseconds, parallel: Int }

// Alerts are matched against positions that are at most half of this away in time, which is short
// enough for an asteroid's track to be straight.
const epoch_spacing = 10m

// A tile this small isn't divided again, whatever the answer.
const smallest_tile: Arcseconds = 1.0

// Tiles can't cover half of the sky, and far less than that would take a catalog's worth of
// searches. Surroundings that are wider than this come from a wrong date or a wrong unit.
const widest_surroundings: Arcseconds = 10.0 * sky.arcseconds_per_degree

const past_edge_reason = "it answered with status 404, for sky that it doesn't cover"

// The epoch depends on the alert alone. One that depended on its group would let the grouping
// change where an asteroid is predicted to be.
pub fn Epochs.nearest(self, time: Moment) -> Moment {
  match self {
    :fixed(epoch) => epoch
    :on_request => {
      step = epoch_spacing.micros()
      time + 1us * (step / 2 - (time.micros() + step / 2).floor_mod(step))
    }
  }
}

// What stays the same from one search to the next.
type Search { alerts: [Alert], tolerance: Tolerance, epoch: Moment, max_radius: Arcseconds }

data Outcome { target: Target, finding: Finding }

fn Outcome.new(target: Target, take coverage: Coverage) -> Outcome {
  Outcome { target, finding: Finding { coverage, candidates: [] } }
}

fn Outcome.depends_on(self, circle: Circle) -> Bool {
  @finding.coverage is :full and @target.surroundings.overlaps(circle)
}

// What has to be searched for an alert, which depends on no other alert.
pub spec fn Terms.inquiry(self, alert: Alert, tolerance: Tolerance) -> Inquiry {
  opaque

  claim identical(result.alert, alert) and identical(result.tolerance, tolerance)

  epoch = @epochs.nearest(alert.time)
  surroundings = matching.surroundings(alert, epoch, @extremes, tolerance)
  Inquiry { alert, tolerance, epoch, surroundings }
}

// Returns a finding for each alert, in the same order. `ask` makes one search, and if it fails, so
// does the whole run, and the other searches are canceled.
pub fn run(
  alerts: [Alert],
  terms: Terms,
  settings: Settings,
  ask: concurrent fn(Circle, Moment) -> Answer fails Breach,
) -> List<Finding> {
  claim if ask_once failed _ { fails }
  claim if succeeds { result.size == alerts.size }

  // Each alert gets its own finding, with only objects that fit it. A finding is `full` only if
  // complete answers took in the alert's surroundings, and it has each object in them that fits.
  claim every heard: List<Listing> {
    if succeeds and has_every_answer(heard) {
      every i, alert in alerts {
        terms.inquiry(alert, settings.tolerance).is_answered_by(result[i], heard)
      }
    }
  }

  var findings = List<Finding?>.filled(alerts.size, none)
  var targets_by_epoch = Map<Moment, List<Target>>()
  for index, alert in alerts {
    invariant every epoch, targets in targets_by_epoch {
      every target in targets { is_aimed(target, epoch, alerts, terms, settings.tolerance) }
    }

    epoch = terms.epochs.nearest(alert.time)
    surroundings = matching.surroundings(alert, epoch, terms.extremes, settings.tolerance)
    if surroundings.radius <= widest_surroundings {
      targets_by_epoch.get_or_insert(epoch, []).push(Target { index, surroundings })
    } else {
      coverage: Coverage =
        :gap("a match could be over 10 degrees away, so check the time and the error")
      findings[index] = Finding { coverage, candidates: [] }
    }
  }

  plan = plan_searches(targets_by_epoch, min(settings.search_radius, terms.max_radius))
  prove every job in plan {
    every target in job.1.targets { is_aimed(target, job.0, alerts, terms, settings.tolerance) }
  }

  outcomes = tasks.map(plan, max_tasks: settings.parallel, ((epoch, group)) => {
    search = Search { alerts, tolerance: settings.tolerance, epoch, max_radius: terms.max_radius }
    search.cover(group, ask)
  })

  prove every i, of_group in outcomes {
    every outcome in of_group {
      is_aimed(outcome.target, plan[i].0, alerts, terms, settings.tolerance)
    }
  }

  prove every heard: List<Listing> {
    if has_every_answer(heard) {
      every of_group in outcomes {
        every outcome in of_group {
          terms.inquiry(alerts[outcome.target.index], settings.tolerance)
            .is_answered_by(outcome.finding, heard)
        }
      }
    }
  }

  for of_group in take outcomes {
    invariant every heard: List<Listing> {
      if has_every_answer(heard) {
        every i, slot in findings {
          if slot is some(finding) {
            terms.inquiry(alerts[i], settings.tolerance).is_answered_by(finding, heard)
          }
        }
      }
    }

    hand_back(of_group, edit findings)
  }

  findings.map(finding => finding else panic("every alert that can be searched for is in a group"))
}

// Returns the groups to search for, each with its epoch.
fn plan_searches(
  targets_by_epoch: Map<Moment, List<Target>>,
  radius: Arcseconds,
) -> List<(Moment, Group)> {
  claim every job in result {
    every target in job.1.targets {
      targets_by_epoch.get(job.0) is some(targets) and is_among(target, targets)
    }
  }

  var plan = List<(Moment, Group)>()
  for epoch, targets in targets_by_epoch {
    for group in groups.gather(targets, radius) { plan.push((epoch, group)) }
  }

  plan
}

// Puts each outcome's finding in its own alert's place.
fn hand_back(take outcomes: List<Outcome>, edit findings: List<Finding?>) {
  claim findings.size == old findings.size
  claim every i, slot in findings {
    identical(slot, (old findings)[i]) or any outcome in old outcomes {
      outcome.target.index == i and slot is some(finding) and identical(finding, outcome.finding)
    }
  }

  for outcome in take outcomes { findings[outcome.target.index] = take outcome.finding }
}

// Every search goes through here, since a claim can't name the calls of a parameter.
fn ask_once(
  circle: Circle,
  epoch: Moment,
  ask: fn(Circle, Moment) -> Answer fails Breach,
) -> Answer {
  ask(circle, epoch)
}

fn Search.answer(self, circle: Circle, ask: fn(Circle, Moment) -> Answer fails Breach) -> Answer {
  if circle.radius > @max_radius { :overflow } else { ask_once(circle, @epoch, ask) }
}

// Returns an outcome for each of the group's targets.
fn Search.cover(
  self,
  group: Group,
  ask: fn(Circle, Moment) -> Answer fails Breach,
) -> List<Outcome> {
  proved require every target in group.targets { target.index < @alerts.size }

  claim if ask_once failed _ { fails }
  claim if succeeds {
    is_permutation(result.map(outcome => outcome.target), group.targets)
  }

  claim if succeeds {
    every outcome in result { is_among(outcome.target, group.targets) }
  }

  claim if succeeds {
    every outcome in result { outcome.target.index < @alerts.size }
  }

  claim every heard: List<Listing> {
    if succeeds and has_every_answer(heard) {
      every outcome in result {
        @inquiry(outcome.target).is_answered_by(outcome.finding, heard)
      }
    }
  }

  answer = @answer(group.circle, ask)
  is_own_circle = group.targets.size == 1
  if answer is :complete(_) | :failed(_) or (answer is :past_edge and is_own_circle) {
    return group.targets.map(target => @outcome_of(target, answer))
  }

  // Even between close neighbors, the edge may cut off one and not the other.
  parts = if answer is :past_edge { group.part() } else { group.halves() }
  if parts is some((near, far)) { return @cover(near, ask) + @cover(far, ask) }

  var outcomes = group.targets.map(target => Outcome(target, :full))
  @cover_quarters(Tile.around(group.circle), edit outcomes, ask)

  // Tiles find the edge only to within an arcsecond or two, where an alert's own circle is exact.
  is_at_edge = outcomes.any(outcome => outcome.finding.coverage == :gap(past_edge_reason))
  if is_at_edge and group.has_twins() and group.part() is some((near, far)) {
    return @cover(near, ask) + @cover(far, ask)
  }

  // A vague alert may have thousands of tiles, so this isn't done after each one.
  spec tiled = outcomes
  tidy_all(edit outcomes)
  prove every heard: List<Listing> {
    every quarter in Tile.around(group.circle).quarters() {
      if @has_tiled(quarter, tiled, heard) { @has_tiled(quarter, outcomes, heard) }
    }
  } by {
    all_stay_tiled(self, quarter, tiled, outcomes, heard)
  }

  outcomes
}

fn tidy_all(edit outcomes: List<Outcome>) {
  claim all_follow(old outcomes, outcomes)
  claim every i, outcome in outcomes {
    has_no_repeats(outcome.finding.candidates) and every candidate in outcome.finding.candidates {
      any had in (old outcomes)[i].finding.candidates { identical(had, candidate) }
    }
  }

  for edit outcome in outcomes { outcome.finding.tidy() }
}

// The outcome for a target whose whole surroundings the answer is about.
fn Search.outcome_of(self, target: Target, answer: Answer) -> Outcome {
  proved require target.index < @alerts.size

  claim identical(result.target, target) and has_no_repeats(result.finding.candidates)
  claim if result.finding.coverage is :full {
    answer is :complete(listed) and @inquiry(target).misses_none(result.finding, listed.objects)
  }

  claim every candidate in result.finding.candidates {
    answer is :complete(listed)
      and any object in listed.objects { identical(object, candidate.object) }
      and fits(@alerts[target.index], candidate.object, @tolerance)
  }

  var outcome = Outcome(target, :full)
  @note(edit outcome, answer)
  outcome.finding.tidy()
  outcome
}

fn Search.cover_quarters(
  self,
  tile: Tile,
  edit outcomes: List<Outcome>,
  ask: fn(Circle, Moment) -> Answer fails Breach,
) {
  proved require every outcome in outcomes { outcome.target.index < @alerts.size }

  claim if ask_once failed _ { fails }
  claim all_follow(old outcomes, outcomes)
  claim every heard: List<Listing> {
    if succeeds and has_every_answer(heard) {
      @adds_only_fits(old outcomes, outcomes, heard)
        and every quarter in tile.quarters() { @has_tiled(quarter, outcomes, heard) }
    }
  }

  quarters = tile.quarters()
  for done, quarter in quarters {
    invariant every heard: List<Listing> {
      if has_every_answer(heard) { @adds_only_fits(old outcomes, outcomes, heard) }
    }

    // The quarters that are done stay covered, since a search only adds to what was found.
    invariant every heard: List<Listing> {
      if has_every_answer(heard) {
        every i in 0..done { @has_tiled(quarters[i], outcomes, heard) }
      }
    }

    spec earlier = outcomes
    @cover_tile(quarter, edit outcomes, ask)
    prove every heard: List<Listing> {
      every i in 0..done {
        if @has_tiled(quarters[i], earlier, heard) { @has_tiled(quarters[i], outcomes, heard) }
      }
    } by {
      all_stay_tiled(self, quarters[i], earlier, outcomes, heard)
    }
  }
}

// Searches one tile of a crowded group. Each target that reaches into it gets the tile's
// candidates, or else a gap. Nothing more is asked for a target that has a gap, so a service that
// always overflows costs a few searches and not one for every smallest tile.
fn Search.cover_tile(
  self,
  tile: Tile,
  edit outcomes: List<Outcome>,
  ask: fn(Circle, Moment) -> Answer fails Breach,
) {
  proved require every outcome in outcomes { outcome.target.index < @alerts.size }

  claim if ask_once failed _ { fails }
  claim all_follow(old outcomes, outcomes)
  claim every heard: List<Listing> {
    if succeeds and has_every_answer(heard) {
      @adds_only_fits(old outcomes, outcomes, heard) and @has_tiled(tile, outcomes, heard)
    }
  }

  circle = tile.circle()
  if not outcomes.any(outcome => outcome.depends_on(circle)) { return }

  answer = @answer(circle, ask)
  if answer is :overflow | :past_edge and circle.radius > smallest_tile {
    @cover_quarters(tile, edit outcomes, ask)
    prove every heard: List<Listing> {
      if has_every_answer(heard) { @has_tiled(tile, outcomes, heard) }
    } by {
      tiled_by_quarters(self, tile, outcomes, heard)
    }

    return
  }

  for at, edit outcome in outcomes {
    invariant every heard: List<Listing> {
      if has_every_answer(heard) { @adds_only_fits(old outcomes, outcomes, heard) }
    }

    invariant every heard: List<Listing> {
      if has_every_answer(heard) {
        every i in 0..at {
          if outcomes[i].finding.coverage is :full {
            @inquiry(outcomes[i].target).is_done_with(outcomes[i].finding, tile, heard)
          }
        }
      }
    }

    if outcome.depends_on(circle) { @note(edit outcome, answer) }
  }
}

// Adds an answer's candidates to the outcome, or else a gap.
fn Search.note(self, edit outcome: Outcome, answer: Answer) {
  proved require outcome.target.index < @alerts.size

  claim outcome.follows(old outcome)
  claim if outcome.finding.coverage is :full {
    answer is :complete(listed)
      and @inquiry(outcome.target).misses_none(outcome.finding, listed.objects)
  }

  claim every candidate in outcome.finding.candidates {
    any had in (old outcome).finding.candidates { identical(had, candidate) }
      or (answer is :complete(listed)
        and any object in listed.objects { identical(object, candidate.object) }
        and fits(@alerts[outcome.target.index], candidate.object, @tolerance))
  }

  match answer {
    :complete(listed) => outcome.finding.candidates.append(@candidates(outcome.target, listed))
    :failed(reason) => outcome.finding.coverage = :gap(reason)
    :overflow => outcome.finding.coverage = :gap("even the smallest search overflowed")
    :past_edge => outcome.finding.coverage = :gap(past_edge_reason)
  }
}

fn Search.candidates(self, target: Target, listed: Chart) -> List<Candidate> {
  matching.candidates(@alerts[target.index], listed.inside(target.surroundings), @tolerance)
}
