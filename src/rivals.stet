// Whether an asteroid explains an alert depends on the other alerts of its exposure. This keeps a
// search that failed for one of them from changing the verdict of another.
import ./alerts { Alert }
import ./matching { Extremes, Finding, KnownObject, Tolerance }
import ./sky { Circle }
import ./survey { Terms }

// An alert that the asteroid service didn't cover, and the search that it should have had.
data Unsearched { epoch: Moment, surroundings: Circle }

fn Unsearched.new(alert: Alert, terms: Terms, tolerance: Tolerance) -> Unsearched {
  epoch = terms.epochs.nearest(alert.time)
  Unsearched { epoch, surroundings: matching.surroundings(alert, epoch, terms.extremes, tolerance) }
}

// An asteroid's track bends and its error changes, so its listing for another epoch can't say
// whether it fits. That only says whether it could have got here.
fn Unsearched.is_in_doubt(self, object: KnownObject, extremes: Extremes) -> Bool {
  if object.epoch == @epoch { return false }

  travel = extremes.rate * (@epoch - object.epoch).float_seconds().abs()
  reach = Circle { ..@surroundings, radius: @surroundings.radius + travel + extremes.rounding }
  reach.has(object.plane.center())
}

// Takes the asteroid service's finding for each alert. An alert that has a gap gets the asteroids
// that were found in its exposure, at its own epoch, and that fit it. A covered alert gets a gap if
// one of its asteroids may fit such an alert at another epoch.
pub fn allow_for_gaps(
  edit findings: List<Finding>,
  alerts: [Alert],
  terms: Terms,
  tolerance: Tolerance,
) {
  require findings.size == alerts.size

  unsearched = unsearched_by_exposure(findings, alerts, terms, tolerance)
  found = found_by_exposure(findings, alerts)
  for i, edit finding in findings {
    alert = alerts[i]
    if finding.coverage is :full {
      rivals = unsearched.get(alert.exposure) else continue
      if has_doubt(finding, rivals, terms.extremes) {
        finding.coverage = :gap("an asteroid that fits it may also fit an unchecked alert")
      }
    } else {
      objects = found.get((alert.exposure, terms.epochs.nearest(alert.time))) else continue
      finding.add(matching.candidates(alert, objects, tolerance))
    }
  }
}

fn has_doubt(finding: Finding, rivals: [Unsearched], extremes: Extremes) -> Bool {
  finding.candidates.any(candidate => {
    rivals.any(rival => rival.is_in_doubt(candidate.object, extremes))
  })
}

fn unsearched_by_exposure(
  findings: [Finding],
  alerts: [Alert],
  terms: Terms,
  tolerance: Tolerance,
) -> Map<Text, List<Unsearched>> {
  require findings.size == alerts.size

  var unsearched = Map<Text, List<Unsearched>>()
  for i, alert in alerts {
    if findings[i].coverage is :full { continue }
    unsearched.get_or_insert(alert.exposure, []).push(Unsearched(alert, terms, tolerance))
  }

  unsearched
}

// The asteroids that fit some alert, by its exposure and by the epoch that they're listed for.
fn found_by_exposure(
  findings: [Finding],
  alerts: [Alert],
) -> Map<(Text, Moment), List<KnownObject>> {
  require findings.size == alerts.size

  var found = Map<(Text, Moment), List<KnownObject>>()
  for i, alert in alerts {
    for candidate in findings[i].candidates {
      found.get_or_insert((alert.exposure, candidate.object.epoch), []).push(candidate.object)
    }
  }

  found
}
