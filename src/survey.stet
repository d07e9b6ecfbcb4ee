// Finds what one service knows about each alert, in as few searches as it allows.
part survey_proofs

import semaphore { Semaphore }
import tasks
import ./alerts { Alert }
import ./groups { Group, Target, is_among }
import ./matching { Coverage, Finding, KnownObject, Tolerance, fits, has_no_repeats }
import ./protocol { Answer, Breach, Scope, Terms, ask_once }
import ./searched { Inquiry, Listing, has_every_answer, inquiry_for, was_heard }
import ./sky { Arcseconds, Circle }
import ./tiers { Tiers }
import ./tiling { Tiling, past_edge_reason }

pub data Settings { tolerance: Tolerance, search_radius: Arcseconds, parallel: Int }

// Tiles can't cover half of the sky, and far less than that would take a catalog's worth of
// searches. Surroundings that are wider than this come from a wrong date or a wrong unit.
const widest_surroundings: Arcseconds = 10.0 * sky.arcseconds_per_degree

// What stays the same from one search to the next.
type Search { alerts: [Alert], settings: Settings, epoch: Moment, max_radius: Arcseconds }

data Outcome { target: Target, finding: Finding }

// What came of searching for a group. Each of its targets has an outcome, or is in one of the
// smaller groups that are still to be searched for.
data Progress { outcomes: List<Outcome> = [], parts: List<Group> = [] }

// A search holds one of these while it's under way, whichever group or tile it's for.
shared port Permits = Semaphore

// Returns a finding for each alert, in the same order. `ask` makes one search, and if it fails, so
// does the whole run, and the other searches are canceled.
pub fn run(
  alerts: [Alert],
  terms: Terms,
  settings: Settings,
  ask: concurrent fn(Circle, Moment) -> Answer fails Breach,
) -> List<Finding> {
  claim if ask_once failed _ { fails }
  claim if succeeds { result.size == alerts.size }

  // Each alert gets its own finding, with only objects that fit it. A finding is `full` only if
  // complete answers took in the alert's surroundings, and it has each object in them that fits.
  claim every heard: List<Listing> {
    if succeeds and has_every_answer(heard) {
      every i, alert in alerts {
        inquiry_for(terms, alert, settings.tolerance).is_answered_by(result[i], heard)
      }
    }
  }

  var findings = List<Finding?>.filled(alerts.size, none)
  var targets_by_epoch = Map<Moment, List<Target>>()
  for index, alert in alerts {
    invariant every epoch, targets in targets_by_epoch {
      every target in targets { is_aimed(target, epoch, alerts, terms, settings.tolerance) }
    }

    Scope { epoch, surroundings } = terms.scope(alert, settings.tolerance)
    if surroundings.radius <= widest_surroundings {
      targets_by_epoch.get_or_insert(epoch, []).push(Target { index, surroundings })
    } else {
      coverage: Coverage =
        :gap("a match could be over 10 degrees away, so check the time and the error")
      findings[index] = Finding { coverage, candidates: [] }
    }
  }

  // Each round searches for all of the groups that the last one left, so the parts of one crowded
  // field share the work as separate fields do.
  var plan = plan_searches(targets_by_epoch, min(settings.search_radius, terms.max_radius))
  with Permits = Semaphore.new(min(settings.parallel, Size.largest())) {
    while not plan.is_empty() {
      invariant are_aimed(plan, alerts, terms, settings.tolerance)
      invariant every heard: List<Listing> {
        if has_every_answer(heard) {
          are_right(findings, alerts, terms, settings.tolerance, heard)
        }
      }

      (outcomes, parts) = search_round(plan, alerts, terms, settings, ask)
      spec earlier = findings
      spec handed = outcomes
      hand_back(outcomes, edit findings)
      prove every heard: List<Listing> {
        if has_every_answer(heard) {
          are_right(findings, alerts, terms, settings.tolerance, heard)
        }
      } by {
        stay_right(earlier, handed, findings, alerts, terms, settings.tolerance, heard)
      }

      plan = parts
    }
  }

  findings.map(finding => finding else panic("every alert that can be searched for is in a group"))
}

// Returns the groups to search for, each with its epoch.
fn plan_searches(
  targets_by_epoch: Map<Moment, List<Target>>,
  radius: Arcseconds,
) -> List<(Moment, Group)> {
  claim every job in result {
    every target in job.1.targets {
      targets_by_epoch.get(job.0) is some(targets) and is_among(target, targets)
    }
  }

  var plan = List<(Moment, Group)>()
  for epoch, targets in targets_by_epoch {
    for group in groups.gather(targets, radius) { plan.push((epoch, group)) }
  }

  plan
}

// Searches for each group of the plan. Returns the outcomes, and the next round's plan.
fn search_round(
  plan: [(Moment, Group)],
  alerts: [Alert],
  terms: Terms,
  settings: Settings,
  ask: concurrent fn(Circle, Moment) -> Answer fails Breach,
) -> (List<Outcome>, List<(Moment, Group)>) {
  proved require are_aimed(plan, alerts, terms, settings.tolerance)

  claim if ask_once failed _ { fails }
  claim if succeeds { are_aimed(result.1, alerts, terms, settings.tolerance) }
  claim every heard: List<Listing> {
    if succeeds and has_every_answer(heard) {
      every outcome in result.0 { outcome.is_right(alerts, terms, settings.tolerance, heard) }
    }
  }

  made = tasks.map(plan, max_tasks: settings.parallel, ((epoch, group)) => {
    Search { alerts, settings, epoch, max_radius: terms.max_radius }.cover(group, ask)
  })

  prove every i, progress in made {
    every part in progress.parts {
      every target in part.targets {
        is_aimed(target, plan[i].0, alerts, terms, settings.tolerance)
      }
    }
  }

  prove every i, progress in made {
    every outcome in progress.outcomes {
      is_aimed(outcome.target, plan[i].0, alerts, terms, settings.tolerance)
    }
  }

  prove every heard: List<Listing> {
    if has_every_answer(heard) {
      every progress in made {
        every outcome in progress.outcomes {
          outcome.is_right(alerts, terms, settings.tolerance, heard)
        }
      }
    }
  }

  var outcomes = List<Outcome>(), parts = List<(Moment, Group)>()
  for i, progress in take made {
    invariant are_aimed(parts, alerts, terms, settings.tolerance)
    invariant every heard: List<Listing> {
      if has_every_answer(heard) {
        every outcome in outcomes { outcome.is_right(alerts, terms, settings.tolerance, heard) }
      }
    }

    outcomes.append(progress.outcomes)
    parts.append(progress.parts.map(part => (plan[i].0, part)))
  }

  (outcomes, parts)
}

// Puts each outcome's finding in its own alert's place.
fn hand_back(take outcomes: List<Outcome>, edit findings: List<Finding?>) {
  claim are_handed_back(old findings, old outcomes, findings)

  for outcome in take outcomes { findings[outcome.target.index] = take outcome.finding }
}

fn Search.answer(self, circle: Circle, ask: fn(Circle, Moment) -> Answer fails Breach) -> Answer {
  claim if ask_once failed _ { fails }
  claim every heard: List<Listing> {
    if succeeds and has_every_answer(heard) and result is :complete(objects) {
      was_heard(heard, circle, @epoch, objects)
    }
  }

  if circle.radius > @max_radius { return :overflow }

  semaphore.with_permit(Permits, () => ask_once(circle, @epoch, ask)) catch tasks.CancelReason(_) {
    :failed("it wasn't asked, as the search was canceled")
  }
}

fn Search.cover(
  self,
  group: Group,
  ask: concurrent fn(Circle, Moment) -> Answer fails Breach,
) -> Progress {
  proved require every target in group.targets { target.index < @alerts.size }

  claim if ask_once failed _ { fails }
  claim if succeeds { result.accounts_for(group.targets) }
  claim every heard: List<Listing> {
    if succeeds and has_every_answer(heard) { @are_answered(result.outcomes, heard) }
  }

  match @answer(group.circle, ask) {
    :complete(objects) => @progress_from_answer(group, objects)
    :failed(reason) => uncovered(group, reason)
    :past_edge => {
      (near, far) = group.split_unless_single() else return uncovered(group, past_edge_reason)
      Progress { parts: [near, far] }
    }
    :overflow => {
      (near, far) =
        group.split_unless_tight() else return @progress_from_tiles(@search_tiles(group, ask))
      Progress { parts: [near, far] }
    }
  }
}

// Gives each target the objects that fit it, from a complete answer for the whole group.
fn Search.progress_from_answer(self, group: Group, objects: [KnownObject]) -> Progress {
  proved require every target in group.targets { target.index < @alerts.size }

  claim result.accounts_for(group.targets)
  claim every heard: List<Listing> {
    if was_heard(heard, group.circle, @epoch, objects) { @are_answered(result.outcomes, heard) }
  }

  listed = Tiers(objects, @span(group))
  Progress { outcomes: group.targets.map(target => @outcome_of(target, :full, listed)) }
}

fn uncovered(group: Group, reason: Str) -> Progress {
  claim result.accounts_for(group.targets)
  claim every outcome in result.outcomes {
    outcome.finding.coverage is :gap(_) and outcome.finding.candidates.is_empty()
  }

  finding = Finding { coverage: :gap(reason), candidates: [] }
  Progress { outcomes: group.targets.map(target => Outcome { target, finding }) }
}

// Gives each target what the tiles found for it, unless it has to be searched for by itself.
fn Search.progress_from_tiles(self, tiles: Tiling) -> Progress {
  proved require every target in tiles.group.targets { target.index < @alerts.size }
  proved require tiles.epoch == @epoch and tiles.is_finished() and tiles.is_on_track()

  claim result.accounts_for(tiles.group.targets)
  claim every heard: List<Listing> {
    if tiles.only_lists(heard) { @are_answered(result.outcomes, heard) }
  }

  group = tiles.group
  listed = Tiers(tiles.listings.flat_map(listing => listing.objects), @span(group))
  prove every listing in tiles.listings {
    every object in listing.objects { listed.has(object) }
  }

  var progress = Progress {}
  for i, target in group.targets {
    invariant progress.accounts_for(group.targets[..i])
    invariant every heard: List<Listing> {
      if tiles.only_lists(heard) { @are_answered(progress.outcomes, heard) }
    }

    if tiles.standings[i] is :apart {
      progress.parts.push(Group([target]))
      continue
    }

    coverage: Coverage = if tiles.standings[i] is :gap(reason) { :gap(reason) } else { :full }
    outcome = @outcome_of(target, coverage, listed)
    prove every heard: List<Listing> {
      if tiles.only_lists(heard) { @inquiry(target).is_answered_by(outcome.finding, heard) }
    } by {
      answered_by_tiles(@inquiry(target), outcome.finding, tiles, i, heard)
    }

    progress.outcomes.push(outcome)
  }

  progress
}

fn Search.search_tiles(
  self,
  group: Group,
  ask: concurrent fn(Circle, Moment) -> Answer fails Breach,
) -> Tiling {
  claim if ask_once failed _ { fails }
  claim if succeeds {
    identical(result.group, group)
      and result.epoch == @epoch
      and result.is_finished()
      and result.is_on_track()
  }

  claim every heard: List<Listing> {
    if succeeds and has_every_answer(heard) { result.only_lists(heard) }
  }

  var tiles = Tiling(group, @epoch)
  loop {
    invariant identical(tiles.group, group) and tiles.epoch == @epoch and tiles.is_on_track()
    invariant every heard: List<Listing> {
      if has_every_answer(heard) { tiles.only_lists(heard) }
    }

    batch = tiles.next_batch()
    if batch.is_empty() { return tiles }

    answers = tasks.map(batch, max_tasks: @settings.parallel, circle => @answer(circle, ask))
    prove every heard: List<Listing> {
      every k, answer in answers {
        if has_every_answer(heard) and answer is :complete(objects) {
          was_heard(heard, batch[k], @epoch, objects)
        }
      }
    }

    tiles.record(answers)
  }
}

// How far in time the listed objects will be moved for these alerts, at most.
fn Search.span(self, group: Group) -> Duration {
  var span = 0s
  for target in group.targets {
    span = max(span, (@alerts[target.index].time - @epoch).abs())
  }

  span
}

// Gives the target each of the listed objects that fits it.
fn Search.outcome_of(self, target: Target, take coverage: Coverage, listed: Tiers) -> Outcome {
  proved require target.index < @alerts.size

  claim identical(result.target, target) and has_no_repeats(result.finding.candidates)
  claim result.finding.coverage == old coverage
  claim every objects: List<KnownObject> {
    if every object in objects { listed.has(object) } {
      @inquiry(target).misses_none(result.finding, objects)
    }
  }

  claim every candidate in result.finding.candidates {
    listed.has(candidate.object)
      and fits(@alerts[target.index], candidate.object, @settings.tolerance)
  }

  alert = @alerts[target.index]
  nearby = listed.near(alert, @epoch, target.surroundings, @settings.tolerance)
  var finding = Finding {
    coverage,
    candidates: matching.candidates(alert, nearby, @settings.tolerance),
  }

  finding.tidy()
  Outcome { target, finding }
}
