// The objects that fit an alert, as the report prints them.
import ./evidence { Evidence }
import ./matching { Candidate }

pub type ObjectKind = star | asteroid

// `separation` is in arcseconds.
pub data Match { kind: ObjectKind, id: Text, separation: F64, sigmas: F64 }

// The object that an alert is settled on, and its other candidates.
pub data Choice { nearest: Match, passed_over: List<Match> }

pub spec fn Match.names(self, kind: ObjectKind, candidate: Candidate) -> Bool {
  @kind == kind
    and @id == candidate.object.id
    and identical(@separation, candidate.separation.round_to(3))
}

// The list has each object that fits the alert, with its separation, and nothing else.
pub spec fn lists_all(matches: [Match], evidence: Evidence) -> Bool {
  (stars, asteroids) = (evidence.stars.candidates, evidence.asteroids.candidates)
  matches.size == stars.size + asteroids.size
    and every star in stars {
      any each in matches { each.names(:star, star) }
    }
    and every asteroid in asteroids {
      any each in matches { each.names(:asteroid, asteroid) }
    }
}

pub fn all_matches(evidence: Evidence) -> List<Match> {
  claim lists_all(result, evidence)
  claim every each in result {
    each.kind is :star
      or any asteroid in evidence.asteroids.candidates { each.id == asteroid.object.id }
  }

  stars = evidence.stars.candidates.map(candidate => describe(:star, candidate))
  asteroids = evidence.asteroids.candidates.map(candidate => describe(:asteroid, candidate))
  (stars + asteroids).sorted_by(each => each.sigmas)
}

pub fn as_printed(separation: F64) -> F64 { separation.round_to(3) }

pub fn describe(kind: ObjectKind, candidate: Candidate) -> Match {
  Match {
    kind,
    id: candidate.object.id,
    separation: as_printed(candidate.separation),
    sigmas: candidate.sigmas.round_to(2),
  }
}
