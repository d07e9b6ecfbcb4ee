// The terms and lemmas that only survey.stet's own proofs use.
part of survey

spec fn Search.inquiry(self, target: Target) -> Inquiry {
  require target.index < @alerts.size

  Inquiry {
    alert: @alerts[target.index],
    tolerance: @tolerance,
    epoch: @epoch,
    surroundings: target.surroundings,
  }
}

// The target and the epoch are those of the alert that the target's index leads back to.
spec fn is_aimed(
  target: Target,
  epoch: Moment,
  alerts: [Alert],
  terms: Terms,
  tolerance: Tolerance,
) -> Bool {
  target.index < alerts.size
    and epoch == terms.inquiry(alerts[target.index], tolerance).epoch
    and identical(target.surroundings, terms.inquiry(alerts[target.index], tolerance).surroundings)
}
