// The terms and lemmas that only survey.stet's own proofs use.
part of survey

spec fn Search.inquiry(self, target: Target) -> Inquiry {
  require target.index < @alerts.size

  Inquiry {
    alert: @alerts[target.index],
    tolerance: @settings.tolerance,
    epoch: @epoch,
    surroundings: target.surroundings,
  }
}

// The target and the epoch are those of the alert that the target's index leads back to.
spec fn is_aimed(
  target: Target,
  epoch: Moment,
  alerts: [Alert],
  terms: Terms,
  tolerance: Tolerance,
) -> Bool {
  target.index < alerts.size
    and epoch == terms.inquiry(alerts[target.index], tolerance).epoch
    and identical(target.surroundings, terms.inquiry(alerts[target.index], tolerance).surroundings)
}

// No target of the group is lost or doubled, and none is made up.
spec fn Progress.accounts_for(self, group: Group) -> Bool {
  every target: Target {
    @outcomes.map(outcome => outcome.target).count_of(target) + groups.times_in(@parts, target)
      == group.targets.count_of(target)
  }
    and every outcome in @outcomes { is_among(outcome.target, group.targets) }
    and every part in @parts {
      every target in part.targets { is_among(target, group.targets) }
    }
}

spec fn Search.are_answered(self, outcomes: [Outcome], heard: [Listing]) -> Bool {
  every outcome in outcomes {
    outcome.target.index < @alerts.size
      and @inquiry(outcome.target).is_answered_by(outcome.finding, heard)
  }
}
