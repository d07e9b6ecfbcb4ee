// Which alerts of an exposure each asteroid fits. It can only be the source of one of them.
import ./evidence { Evidence }
import ./matching { Candidate }
import ./sky { Arcseconds }

pub data AsteroidInExposure { exposure: Text, asteroid: Text }

pub fn asteroid_of(evidence: Evidence, candidate: Candidate) -> AsteroidInExposure {
  AsteroidInExposure { exposure: evidence.alert.exposure, asteroid: candidate.object.id }
}

// An alert that an asteroid fits, by its position in the night. It needn't have been covered.
pub data Claimant { index: Int, separation: Arcseconds }

pub type Claimants { by_asteroid: Map<AsteroidInExposure, List<Claimant>> = Map() }

spec fn Claimants.has(self, index: Int, evidence: Evidence, candidate: Candidate) -> Bool {
  @by_asteroid.get(asteroid_of(evidence, candidate)) is some(listed) and any claimant in listed {
    claimant.index == index and identical(claimant.separation, candidate.separation)
  }
}

spec fn Claimants.are_all_real(self, night: [Evidence]) -> Bool {
  every key, listed in @by_asteroid {
    every claimant in listed {
      0 <= claimant.index < night.size
        and night[claimant.index].alert.exposure == key.exposure
        and any candidate in night[claimant.index].asteroids.candidates {
          candidate.object.id == key.asteroid
        }
    }
  }
}

// Each asteroid has all of the night's alerts that it was found to fit, and no others.
pub spec fn Claimants.are_of(self, night: [Evidence]) -> Bool {
  @are_all_real(night) and every i, evidence in night {
    every candidate in evidence.asteroids.candidates { @has(i, evidence, candidate) }
  }
}

pub fn Claimants.new(night: [Evidence]) -> Claimants {
  claim result.are_of(night)

  var found = Claimants {}
  for index, evidence in night {
    invariant found.are_all_real(night)
    invariant every j in 0..index {
      every candidate in night[j].asteroids.candidates { found.has(j, night[j], candidate) }
    }

    for at, candidate in evidence.asteroids.candidates {
      invariant found.are_all_real(night)
      invariant every j in 0..index {
        every earlier in night[j].asteroids.candidates { found.has(j, night[j], earlier) }
      }

      invariant every k in 0..at { found.has(index, evidence, evidence.asteroids.candidates[k]) }

      claimant = Claimant { index, separation: candidate.separation }
      found.by_asteroid.get_or_insert(asteroid_of(evidence, candidate), []).push(claimant)
    }
  }

  found
}

// The asteroid has to fit some alert of the exposure.
pub fn Claimants.of(self, asteroid: AsteroidInExposure) -> [Claimant] { @by_asteroid[asteroid] }
