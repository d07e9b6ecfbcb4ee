// Gathers what both services know about each alert.
import tasks
import ./alerts { Alert }
import ./matching { Finding, KnownObject, Tolerance }
import ./services { Service }
import ./survey { Settings }
import ./verdicts { Evidence }

// Returns the evidence for each alert, in the same order. A service's failure becomes a gap.
pub fn gather(
  alerts: [Alert],
  stars: Service,
  asteroids: Service,
  settings: Settings,
) -> List<Evidence> {
  if alerts.is_empty() { return [] }

  (from_stars, from_asteroids) =
    tasks.all(() => consult(stars, alerts, settings), () => consult(asteroids, alerts, settings))
  var night = List.filled_by(alerts.size, i => {
    Evidence { alert: alerts[i], stars: from_stars[i], asteroids: from_asteroids[i] }
  })

  find_unsearched_rivals(edit night, settings.tolerance)
  night
}

fn consult(service: Service, alerts: [Alert], settings: Settings) -> List<Finding> {
  terms = service.terms() catch e {
    return List.filled(alerts.size, Finding { coverage: :gap(e.reason), candidates: [] })
  }

  survey.run(alerts, terms, settings, (circle, epoch) => service.search(terms, circle, epoch))
}

// An alert whose asteroid search failed may still fit an asteroid that was found for its neighbor.
// If that went unnoticed, the failure would turn the neighbor from ambiguous into known.
fn find_unsearched_rivals(edit night: List<Evidence>, tolerance: Tolerance) {
  var by_exposure = Map<Text, List<KnownObject>>()
  for evidence in night {
    for candidate in evidence.asteroids.candidates {
      by_exposure.get_or_insert(evidence.alert.exposure, []).push(candidate.object)
    }
  }

  for edit evidence in night {
    if evidence.asteroids.coverage is :full { continue }
    found = by_exposure.get(evidence.alert.exposure) else continue
    evidence.asteroids.add(matching.candidates(evidence.alert, found, tolerance))
  }
}
