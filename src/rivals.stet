// Whether an asteroid explains an alert depends on the other alerts of its exposure. This keeps a
// search that failed for one of them from changing the verdict of another.
import ./alerts { Alert }
import ./matching { Extremes, Finding, KnownObject, Tolerance, fits, names }
import ./protocol { Scope, Terms }
import ./sky { Circle }

// Whether the asteroid is listed for another epoch than an unsearched rival's, and may fit it. Its
// track bends and its error changes, so that listing only says whether it could have got there.
fn could_reach(object: KnownObject, rival: Scope, extremes: Extremes) -> Bool {
  if object.epoch == rival.epoch { return false }

  travel = extremes.rate * (rival.epoch - object.epoch).float_seconds().abs()
  radius = rival.surroundings.radius + travel + extremes.rounding
  Circle { ..rival.surroundings, radius }.has(object.plane.center())
}

// It's known whether the asteroid fits the unsearched alert. Either it's listed for that alert's
// epoch, and is among its candidates if it fits, or it's too far away to have got there.
spec fn is_accounted_for(
  asteroid: KnownObject,
  alert: Alert,
  finding: Finding,
  terms: Terms,
  tolerance: Tolerance,
) -> Bool {
  epoch = terms.epochs.nearest(alert.time)
  if asteroid.epoch == epoch {
    return not fits(alert, asteroid, tolerance) or names(finding.candidates, asteroid.id)
  }

  around = matching.surroundings(alert, epoch, terms.extremes, tolerance)
  travel = terms.extremes.rate * (epoch - asteroid.epoch).float_seconds().abs()
  radius = around.radius + travel + terms.extremes.rounding
  not Circle { center: around.center, radius }.has(asteroid.plane.center())
}

// Takes the asteroid service's finding for each alert. An alert that has a gap gets the asteroids
// that were found in its exposure, at its own epoch, and that fit it. A covered alert gets a gap if
// one of its asteroids may fit such an alert at another epoch.
pub fn allow_for_gaps(
  edit findings: List<Finding>,
  alerts: [Alert],
  terms: Terms,
  tolerance: Tolerance,
) {
  require findings.size == alerts.size

  claim findings.size == alerts.size

  // No gap is closed, and an alert that stays covered keeps just what was found for it.
  claim every i, finding in findings {
    if finding.coverage is :full { identical(finding, (old findings)[i]) }
  }

  // No alert stays covered while an unsearched one of its exposure may have a claim to its asteroid
  // that nobody knows of.
  claim every i, finding in findings {
    every j, rival in alerts {
      if finding.coverage is :full
          and (old findings)[j].coverage is not :full
          and rival.exposure == alerts[i].exposure {
        every candidate in finding.candidates {
          is_accounted_for(candidate.object, rival, findings[j], terms, tolerance)
        }
      }
    }
  }

  // No contest is made up. An alert only gains an asteroid that fits it at its own epoch.
  claim every i, finding in findings {
    every candidate in finding.candidates {
      any had in (old findings)[i].candidates { identical(had, candidate) }
        or (candidate.object.epoch == terms.epochs.nearest(alerts[i].time)
          and fits(alerts[i], candidate.object, tolerance))
    }
  }

  unsearched = unsearched_by_exposure(findings, alerts, terms, tolerance)
  found = found_by_exposure(findings, alerts)
  for i, edit finding in findings {
    invariant every j in 0..i {
      if findings[j].coverage is :full {
        identical(findings[j], (old findings)[j])
          and (unsearched.get(alerts[j].exposure) is not some(_)
            or not has_doubt(findings[j], unsearched[alerts[j].exposure], terms.extremes))
      }
    }

    invariant every j in 0..i {
      if (old findings)[j].coverage is not :full
          and found.get((alerts[j].exposure, terms.epochs.nearest(alerts[j].time)))
            is some(objects) {
        every object in objects {
          if fits(alerts[j], object, tolerance) { names(findings[j].candidates, object.id) }
        }
      }
    }

    alert = alerts[i]
    if finding.coverage is :full {
      rivals = unsearched.get(alert.exposure) else continue
      if has_doubt(finding, rivals, terms.extremes) {
        finding.coverage = :gap("an asteroid that fits it may also fit an unchecked alert")
      }
    } else {
      objects = found.get((alert.exposure, terms.epochs.nearest(alert.time))) else continue
      finding.candidates.append(matching.candidates(alert, objects, tolerance))
      finding.tidy()
    }
  }
}

fn has_doubt(finding: Finding, rivals: [Scope], extremes: Extremes) -> Bool {
  finding.candidates.any(candidate => {
    rivals.any(rival => could_reach(candidate.object, rival, extremes))
  })
}

// The searches that the alerts which weren't covered should have had.
fn unsearched_by_exposure(
  findings: [Finding],
  alerts: [Alert],
  terms: Terms,
  tolerance: Tolerance,
) -> Map<Text, List<Scope>> {
  require findings.size == alerts.size

  claim every i, alert in alerts {
    if findings[i].coverage is not :full {
      result.get(alert.exposure) is some(rivals)
        and any rival in rivals { identical(rival, terms.scope(alert, tolerance)) }
    }
  }

  var unsearched = Map<Text, List<Scope>>()
  for i, alert in alerts {
    if findings[i].coverage is :full { continue }
    unsearched.get_or_insert(alert.exposure, []).push(terms.scope(alert, tolerance))
  }

  unsearched
}

spec fn is_filed(
  found: Map<(Text, Moment), List<KnownObject>>,
  alert: Alert,
  object: KnownObject,
) -> Bool {
  found.get((alert.exposure, object.epoch)) is some(objects)
    and any filed in objects { identical(filed, object) }
}

// The asteroids that fit some alert, by its exposure and by the epoch that they're listed for.
fn found_by_exposure(
  findings: [Finding],
  alerts: [Alert],
) -> Map<(Text, Moment), List<KnownObject>> {
  require findings.size == alerts.size

  claim every key, objects in result {
    every object in objects { object.epoch == key.1 }
  }

  claim every i, alert in alerts {
    every candidate in findings[i].candidates { is_filed(result, alert, candidate.object) }
  }

  var found = Map<(Text, Moment), List<KnownObject>>()
  for i, alert in alerts {
    invariant every j in 0..i {
      every candidate in findings[j].candidates { is_filed(found, alerts[j], candidate.object) }
    }

    for at, candidate in findings[i].candidates {
      invariant every j in 0..i {
        every earlier in findings[j].candidates { is_filed(found, alerts[j], earlier.object) }
      }

      invariant every k in 0..at { is_filed(found, alert, findings[i].candidates[k].object) }

      found.get_or_insert((alert.exposure, candidate.object.epoch), []).push(candidate.object)
    }
  }

  found
}
