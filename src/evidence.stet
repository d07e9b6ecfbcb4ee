// What both services know about each alert, and how it's gathered.
import tasks
import ./alerts { Alert }
import ./matching { Finding }
import ./protocol
import ./rivals
import ./searched { Listing, has_every_answer, inquiry_for }
import ./services { Service }
import ./survey { Settings }

pub data Evidence { alert: Alert, stars: Finding, asteroids: Finding }

pub spec fn is_covered(evidence: Evidence) -> Bool {
  evidence.stars.coverage is :full and evidence.asteroids.coverage is :full
}

pub spec fn has_counts(evidence: Evidence, stars: Int, asteroids: Int) -> Bool {
  evidence.stars.candidates.size == stars and evidence.asteroids.candidates.size == asteroids
}

// Returns the evidence for each alert, in the same order. A service's failure becomes a gap.
pub fn gather(
  alerts: [Alert],
  stars: Service,
  asteroids: Service,
  settings: Settings,
) -> List<Evidence> {
  claim result.size == alerts.size
  claim every i, evidence in result { identical(evidence.alert, alerts[i]) }
  claim every id: Text {
    result.count(evidence => evidence.alert.id == id) == alerts.count(alert => alert.id == id)
  }

  // Each alert has what each service found for it, and neither is taken for the other.
  claim every i, evidence in result {
    any consult(service, _, _) returned findings {
      service.kind == stars.kind and i < findings.size and identical(findings[i], evidence.stars)
    }
  }

  claim every i, evidence in result {
    any consult(service, _, _) returned findings {
      service.kind == asteroids.kind
        and i < findings.size
        and identical(findings[i], evidence.asteroids)
    }
  }

  if alerts.is_empty() { return [] }

  (from_stars, from_asteroids) =
    tasks.all(() => consult(stars, alerts, settings), () => consult(asteroids, alerts, settings))
  List.filled_by(alerts.size, i => {
    Evidence { alert: alerts[i], stars: from_stars[i], asteroids: from_asteroids[i] }
  })
}

fn consult(service: Service, alerts: [Alert], settings: Settings) -> List<Finding> {
  claim result.size == alerts.size

  // An alert is covered only if the service gave its terms, and was searched as widely as they and
  // the tolerance call for.
  claim every heard: List<Listing> {
    if has_every_answer(heard) {
      every i, alert in alerts {
        result[i].coverage is not :full
          or any Service.terms(_, _) returned terms {
            inquiry_for(terms, alert, settings.tolerance).is_answered_by(result[i], heard)
          }
      }
    }
  }

  // A service whose terms were refused is sent no search.
  claim if Service.terms failed _ { Service.search never called }

  // If any search showed the service's limits to be false, it covers no alert and nothing that it
  // listed is kept.
  claim if protocol.ask_once failed _ {
    every finding in result {
      finding.coverage is :gap(_) and finding.candidates.is_empty()
    }
  }

  // The asteroids' findings always go through the step that allows for an unsearched rival.
  claim if service.kind is :asteroids {
    after survey.run(_, _, _, _) returned _ { rivals.allow_for_gaps called }
  }

  info = service.info() catch e { return uncovered(alerts, e.reason) }
  terms = service.terms(info) catch e { return uncovered(alerts, e.reason) }
  var findings = survey.run(alerts, terms, settings, (circle, epoch) => {
    service.search(info, circle, epoch)
  }) catch breach {
    return uncovered(alerts, breach.reason)
  }

  if service.kind is :asteroids {
    rivals.allow_for_gaps(edit findings, alerts, terms, settings.tolerance)
  }

  findings
}

fn uncovered(alerts: [Alert], reason: Str) -> List<Finding> {
  List.filled(alerts.size, Finding { coverage: :gap(reason), candidates: [] })
}
