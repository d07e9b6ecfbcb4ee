// The terms and lemmas that only survey.stet's own proofs use.
part of survey

spec fn Search.inquiry(self, target: Target) -> Inquiry {
  require target.index < @alerts.size

  Inquiry {
    alert: @alerts[target.index],
    tolerance: @settings.tolerance,
    epoch: @epoch,
    surroundings: target.surroundings,
  }
}

// The target and the epoch are those of the alert that the target's index leads back to.
spec fn is_aimed(
  target: Target,
  epoch: Moment,
  alerts: [Alert],
  terms: Terms,
  tolerance: Tolerance,
) -> Bool {
  target.index < alerts.size
    and epoch == inquiry_for(terms, alerts[target.index], tolerance).epoch
    and identical(
      target.surroundings,
      inquiry_for(terms, alerts[target.index], tolerance).surroundings,
    )
}

// None of the targets is lost or doubled, and none is made up.
spec fn Progress.accounts_for(self, targets: [Target]) -> Bool {
  every target: Target {
    @outcomes.map(outcome => outcome.target).count_of(target) + groups.times_in(@parts, target)
      == targets.count_of(target)
  }
    and every outcome in @outcomes { is_among(outcome.target, targets) }
    and every part in @parts {
      every target in part.targets { is_among(target, targets) }
    }
}

spec fn Search.are_answered(self, outcomes: [Outcome], heard: [Listing]) -> Bool {
  every outcome in outcomes {
    outcome.target.index < @alerts.size
      and @inquiry(outcome.target).is_answered_by(outcome.finding, heard)
  }
}

// A finding is right if it took in all that a finished tiling listed.
proof fn answered_by_tiles(
  inquiry: Inquiry,
  finding: Finding,
  tiles: Tiling,
  i: Int,
  heard: [Listing],
) {
  claim if 0 <= i < tiles.group.targets.size
      and tiles.is_finished()
      and tiles.is_on_track()
      and tiles.only_lists(heard)
      and tiles.epoch == inquiry.epoch
      and identical(tiles.group.targets[i].surroundings, inquiry.surroundings)
      and tiles.group.circle.holds(inquiry.surroundings)
      and (finding.coverage is not :full or tiles.standings[i] is :covered)
      and has_no_repeats(finding.candidates)
      and every listing in tiles.listings { inquiry.misses_none(finding, listing.objects) }
      and every candidate in finding.candidates {
        inquiry.is_explained_by(candidate.object, tiles.listings)
      } {
    inquiry.is_answered_by(finding, heard)
  }
}

spec fn are_aimed(
  plan: [(Moment, Group)],
  alerts: [Alert],
  terms: Terms,
  tolerance: Tolerance,
) -> Bool {
  every job in plan {
    every target in job.1.targets { is_aimed(target, job.0, alerts, terms, tolerance) }
  }
}

spec fn Outcome.is_right(
  self,
  alerts: [Alert],
  terms: Terms,
  tolerance: Tolerance,
  heard: [Listing],
) -> Bool {
  @target.index < alerts.size
    and inquiry_for(terms, alerts[@target.index], tolerance).is_answered_by(@finding, heard)
}

spec fn are_right(
  findings: [Finding?],
  alerts: [Alert],
  terms: Terms,
  tolerance: Tolerance,
  heard: [Listing],
) -> Bool {
  findings.size == alerts.size and every i, slot in findings {
    if slot is some(finding) {
      inquiry_for(terms, alerts[i], tolerance).is_answered_by(finding, heard)
    }
  }
}

// Each place holds what it did, or else the finding of an outcome for its own alert.
spec fn are_handed_back(earlier: [Finding?], outcomes: [Outcome], findings: [Finding?]) -> Bool {
  findings.size == earlier.size and every i, slot in findings {
    identical(slot, earlier[i]) or any outcome in outcomes {
      outcome.target.index == i and slot is some(finding) and identical(finding, outcome.finding)
    }
  }
}

proof fn stay_right(
  earlier: [Finding?],
  outcomes: [Outcome],
  findings: [Finding?],
  alerts: [Alert],
  terms: Terms,
  tolerance: Tolerance,
  heard: [Listing],
) {
  claim if are_right(earlier, alerts, terms, tolerance, heard)
      and every outcome in outcomes { outcome.is_right(alerts, terms, tolerance, heard) }
      and are_handed_back(earlier, outcomes, findings) {
    are_right(findings, alerts, terms, tolerance, heard)
  }
}
