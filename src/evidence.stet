// Gathers what both services know about each alert.
import tasks
import ./alerts { Alert }
import ./matching { Finding }
import ./rivals
import ./services { Service }
import ./survey { Settings }
import ./verdicts { Evidence }

// Returns the evidence for each alert, in the same order. A service's failure becomes a gap.
pub fn gather(
  alerts: [Alert],
  stars: Service,
  asteroids: Service,
  settings: Settings,
) -> List<Evidence> {
  if alerts.is_empty() { return [] }

  (from_stars, from_asteroids) =
    tasks.all(() => consult(stars, alerts, settings), () => consult(asteroids, alerts, settings))
  List.filled_by(alerts.size, i => {
    Evidence { alert: alerts[i], stars: from_stars[i], asteroids: from_asteroids[i] }
  })
}

fn consult(service: Service, alerts: [Alert], settings: Settings) -> List<Finding> {
  terms = service.terms() catch e {
    return List.filled(alerts.size, Finding { coverage: :gap(e.reason), candidates: [] })
  }

  var findings =
    survey.run(alerts, terms, settings, (circle, epoch) => service.search(terms, circle, epoch))
  if service.kind is :asteroids {
    rivals.allow_for_gaps(edit findings, alerts, terms, settings.tolerance)
  }

  findings
}
