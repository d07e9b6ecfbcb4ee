// What each alert is, given what the two services found around it.
import ./alerts { Alert }
import ./matching { Candidate, Finding }

pub data Evidence { alert: Alert, stars: Finding, asteroids: Finding }

pub type Verdict =
  | star             // one star fits, and nothing else
  | asteroid         // one asteroid fits and nothing else, and it's free to explain this alert
  | several_objects  // more than one known object fits
  | shared_asteroid  // an asteroid fits this alert and another of the same exposure
  | new              // nothing fits
  | unchecked        // a service didn't cover the surroundings, so something may have been missed

pub spec fn is_covered(evidence: Evidence) -> Bool {
  evidence.stars.coverage is :full and evidence.asteroids.coverage is :full
}

pub spec fn has_counts(evidence: Evidence, stars: Int, asteroids: Int) -> Bool {
  evidence.stars.candidates.size == stars and evidence.asteroids.candidates.size == asteroids
}

spec fn fits(evidence: Evidence, exposure: Str, asteroid: Str) -> Bool {
  evidence.alert.exposure == exposure
    and any candidate in evidence.asteroids.candidates { candidate.object.id == asteroid }
}

// One of this alert's asteroids also fits another alert of the same exposure.
pub spec fn is_contested(night: [Evidence], i: Int) -> Bool {
  0 <= i < night.size and any candidate in night[i].asteroids.candidates {
    any j, other in night {
      j != i and fits(other, night[i].alert.exposure, candidate.object.id)
    }
  }
}

// Returns a verdict for each alert, in the same order.
pub fn judge(night: [Evidence]) -> List<Verdict> {
  claim result.size == night.size

  // An alert is new exactly when both services covered its surroundings and nothing fits it.
  claim every i, evidence in night {
    (result[i] is :new) == (is_covered(evidence) and has_counts(evidence, 0, 0))
  }

  // A gap in either service's coverage rules out every other verdict.
  claim every i, evidence in night { (result[i] is :unchecked) == not is_covered(evidence) }

  // An alert is put down to an object only when that's the one object that fits.
  claim every i, evidence in night {
    (result[i] is :star) == (is_covered(evidence) and has_counts(evidence, 1, 0))
  }

  claim every i, evidence in night {
    if result[i] is :asteroid { has_counts(evidence, 0, 1) }
  }

  // An asteroid that explains an alert doesn't so much as fit another of the same exposure.
  claim every i, evidence in night {
    every j, other in night {
      if result[i] is :asteroid and i != j {
        not fits(other, evidence.alert.exposure, evidence.asteroids.candidates[0].object.id)
      }
    }
  }

  // An asteroid is only withheld from an alert if it does fit another of the same exposure.
  claim every i, evidence in night {
    if is_covered(evidence) and has_counts(evidence, 0, 1) and result[i] is not :asteroid {
      any j, other in night {
        j != i and fits(other, evidence.alert.exposure, evidence.asteroids.candidates[0].object.id)
      }
    }
  }

  // Each kind of doubt is given for its own reason.
  claim every i, evidence in night {
    (result[i] is :shared_asteroid) == (is_covered(evidence) and is_contested(night, i))
  }

  claim every i, evidence in night {
    if result[i] is :several_objects {
      evidence.stars.candidates.size + evidence.asteroids.candidates.size > 1
    }
  }

  claimants = find_claimants(night)
  night.map(evidence => verdict(evidence, shares_an_asteroid(evidence, claimants)))
}

fn verdict(evidence: Evidence, is_asteroid_shared: Bool) -> Verdict {
  if evidence.stars.coverage is not :full or evidence.asteroids.coverage is not :full {
    return :unchecked
  }

  if is_asteroid_shared { return :shared_asteroid }
  by_counts(evidence.stars.candidates.size, evidence.asteroids.candidates.size)
}

table by_counts(stars: Int, asteroids: Int) -> Verdict {
  0 | 0 => :new
  1 | 0 => :star
  0 | 1 => :asteroid
  _ | _ => :several_objects
}

pub data AsteroidInExposure { exposure: Text, asteroid: Text }

pub fn Evidence.key(self, candidate: Candidate) -> AsteroidInExposure {
  AsteroidInExposure { exposure: @alert.exposure, asteroid: candidate.object.id }
}

// The first and the last of the alerts in one exposure that an asteroid fits.
data Claimants { first: Int, last: Int }

spec fn is_listed(
  claimants: Map<AsteroidInExposure, Claimants>,
  key: AsteroidInExposure,
  i: Int,
) -> Bool {
  claimants.get(key) is some(ends) and ends.first <= i <= ends.last
}

spec fn is_claimant(night: [Evidence], i: Int, key: AsteroidInExposure) -> Bool {
  0 <= i < night.size and fits(night[i], key.exposure, key.asteroid)
}

fn find_claimants(night: [Evidence]) -> Map<AsteroidInExposure, Claimants> {
  claim every i, evidence in night {
    every candidate in evidence.asteroids.candidates {
      is_listed(result, evidence.key(candidate), i)
    }
  }

  claim every key, ends in result {
    is_claimant(night, ends.first, key) and is_claimant(night, ends.last, key)
  }

  var claimants = Map<AsteroidInExposure, Claimants>()
  for i, evidence in night {
    invariant every key, ends in claimants {
      ends.first <= ends.last < i
        and is_claimant(night, ends.first, key)
        and is_claimant(night, ends.last, key)
    }

    invariant every j in 0..i {
      every candidate in night[j].asteroids.candidates {
        is_listed(claimants, night[j].key(candidate), j)
      }
    }

    for at, candidate in evidence.asteroids.candidates {
      invariant every key, ends in claimants {
        ends.first <= ends.last <= i
          and is_claimant(night, ends.first, key)
          and is_claimant(night, ends.last, key)
      }

      invariant every j in 0..i {
        every earlier in night[j].asteroids.candidates {
          is_listed(claimants, night[j].key(earlier), j)
        }
      }

      invariant every k in 0..at {
        is_listed(claimants, evidence.key(evidence.asteroids.candidates[k]), i)
      }

      claimants.get_or_insert(evidence.key(candidate), Claimants { first: i, last: i }).last = i
    }
  }

  claimants
}

fn shares_an_asteroid(evidence: Evidence, claimants: Map<AsteroidInExposure, Claimants>) -> Bool {
  evidence.asteroids.candidates.any(candidate => {
    ends = claimants[evidence.key(candidate)]
    ends.first != ends.last
  })
}
