// The terms and lemmas that only survey.stet's own proofs use.
part of survey

spec fn Search.inquiry(self, target: Target) -> Inquiry {
  require target.index < @alerts.size

  Inquiry {
    alert: @alerts[target.index],
    tolerance: @tolerance,
    epoch: @epoch,
    surroundings: target.surroundings,
  }
}

// The target and the epoch are those of the alert that the target's index leads back to.
spec fn is_aimed(
  target: Target,
  epoch: Moment,
  alerts: [Alert],
  terms: Terms,
  tolerance: Tolerance,
) -> Bool {
  target.index < alerts.size
    and epoch == terms.inquiry(alerts[target.index], tolerance).epoch
    and identical(target.surroundings, terms.inquiry(alerts[target.index], tolerance).surroundings)
}

// More searches may add candidates or leave a gap, but they never undo either.
spec fn Outcome.follows(self, earlier: Outcome) -> Bool {
  identical(@target, earlier.target)
    and (@finding.coverage is not :full or earlier.finding.coverage is :full)
    and every candidate in earlier.finding.candidates {
      names(@finding.candidates, candidate.object.id)
    }
}

spec fn all_follow(earlier: [Outcome], outcomes: [Outcome]) -> Bool {
  outcomes.size == earlier.size and every i, outcome in outcomes { outcome.follows(earlier[i]) }
}

spec fn Search.adds_only_fits(
  self,
  earlier: [Outcome],
  outcomes: [Outcome],
  heard: [Listing],
) -> Bool {
  outcomes.size == earlier.size and every i, outcome in outcomes {
    outcome.target.index < @alerts.size and every candidate in outcome.finding.candidates {
      any had in earlier[i].finding.candidates { identical(had, candidate) }
        or @inquiry(outcome.target).is_explained_by(candidate.object, heard)
    }
  }
}

spec fn Search.has_tiled(self, tile: Tile, outcomes: [Outcome], heard: [Listing]) -> Bool {
  every outcome in outcomes {
    if outcome.finding.coverage is :full {
      outcome.target.index < @alerts.size
        and @inquiry(outcome.target).is_tiled(outcome.finding, tile, heard)
    }
  }
}

proof fn tiled_by_quarters(search: Search, tile: Tile, outcomes: [Outcome], heard: [Listing]) {
  require tile.circle().radius > 1.0
  require every quarter in tile.quarters() { search.has_tiled(quarter, outcomes, heard) }
  require every outcome in outcomes { outcome.target.index < search.alerts.size }

  claim search.has_tiled(tile, outcomes, heard)

  prove every outcome in outcomes {
    if outcome.finding.coverage is :full {
      search.inquiry(outcome.target).is_tiled(outcome.finding, tile, heard)
    }
  } by {
    searched.quarters_tile(search.inquiry(outcome.target), outcome.finding, tile, heard)
  }
}

proof fn all_stay_tiled(
  search: Search,
  tile: Tile,
  earlier: [Outcome],
  outcomes: [Outcome],
  heard: [Listing],
) {
  require all_follow(earlier, outcomes) and search.has_tiled(tile, earlier, heard)

  claim search.has_tiled(tile, outcomes, heard)

  prove every i, outcome in outcomes {
    if outcome.finding.coverage is :full {
      outcome.target.index < search.alerts.size
        and search.inquiry(outcome.target).is_tiled(outcome.finding, tile, heard)
    }
  } by {
    searched.stays_tiled(
      search.inquiry(outcome.target),
      earlier[i].finding,
      outcome.finding,
      tile,
      heard,
    )
  }
}
