// What each alert is, given what the two services found around it.
import ./claimants { Claimants, asteroid_of }
import ./descriptions { Choice }
import ./evidence { Evidence, has_counts, is_covered }

pub type Verdict =
  | star             // one star fits, and nothing else
  | asteroid         // one asteroid fits and nothing else, and it's free to explain this alert
  | several_objects  // more than one known object fits
  | shared_asteroid  // an asteroid fits this alert and another of the same exposure
  | new              // nothing fits
  | unchecked        // a service didn't cover the surroundings, so something may have been missed
  // Only `--settle` gives these two, in place of an ambiguous verdict.
  | settled(Choice)  // one object is far the nearest
  | in_doubt         // it's settled or ambiguous, depending on what was missed for another alert

pub spec fn Verdict.is_from_settling(self) -> Bool { self is :settled(_) | :in_doubt }

spec fn fits(evidence: Evidence, exposure: Str, asteroid: Str) -> Bool {
  evidence.alert.exposure == exposure
    and any candidate in evidence.asteroids.candidates { candidate.object.id == asteroid }
}

// One of this alert's asteroids also fits another alert of the same exposure.
pub spec fn is_contested(night: [Evidence], i: Int) -> Bool {
  0 <= i < night.size and any candidate in night[i].asteroids.candidates {
    any j, other in night {
      j != i and fits(other, night[i].alert.exposure, candidate.object.id)
    }
  }
}

// Returns a verdict for each alert, in the same order.
pub fn judge(night: [Evidence], claimants: Claimants) -> List<Verdict> {
  proved require claimants.are_of(night)

  claim result.size == night.size
  claim every verdict in result { not verdict.is_from_settling() }

  // An alert is new exactly when both services covered its surroundings and nothing fits it.
  claim every i, evidence in night {
    (result[i] is :new) == (is_covered(evidence) and has_counts(evidence, 0, 0))
  }

  // A gap in either service's coverage rules out every other verdict.
  claim every i, evidence in night { (result[i] is :unchecked) == not is_covered(evidence) }

  // An alert is put down to an object only when that's the one object that fits.
  claim every i, evidence in night {
    (result[i] is :star) == (is_covered(evidence) and has_counts(evidence, 1, 0))
  }

  claim every i, evidence in night {
    if result[i] is :asteroid { has_counts(evidence, 0, 1) }
  }

  // An asteroid that explains an alert doesn't so much as fit another of the same exposure.
  claim every i, evidence in night {
    every j, other in night {
      if result[i] is :asteroid and i != j {
        not fits(other, evidence.alert.exposure, evidence.asteroids.candidates[0].object.id)
      }
    }
  }

  // An asteroid is only withheld from an alert if it does fit another of the same exposure.
  claim every i, evidence in night {
    if is_covered(evidence) and has_counts(evidence, 0, 1) and result[i] is not :asteroid {
      any j, other in night {
        j != i and fits(other, evidence.alert.exposure, evidence.asteroids.candidates[0].object.id)
      }
    }
  }

  // Each kind of doubt is given for its own reason.
  claim every i, evidence in night {
    (result[i] is :shared_asteroid) == (is_covered(evidence) and is_contested(night, i))
  }

  claim every i, evidence in night {
    if result[i] is :several_objects {
      evidence.stars.candidates.size + evidence.asteroids.candidates.size > 1
    }
  }

  List.filled_by(night.size, i => verdict_for(night[i], shares_an_asteroid(night, i, claimants)))
}

fn verdict_for(evidence: Evidence, is_asteroid_shared: Bool) -> Verdict {
  if evidence.stars.coverage is not :full or evidence.asteroids.coverage is not :full {
    return :unchecked
  }

  if is_asteroid_shared { return :shared_asteroid }
  by_counts(evidence.stars.candidates.size, evidence.asteroids.candidates.size)
}

table by_counts(stars: Int, asteroids: Int) -> Verdict {
  0 | 0 => :new
  1 | 0 => :star
  0 | 1 => :asteroid
  _ | _ => :several_objects
}

fn shares_an_asteroid(night: [Evidence], i: Int, claimants: Claimants) -> Bool {
  proved require 0 <= i < night.size and claimants.are_of(night)

  claim result == is_contested(night, i)

  night[i].asteroids.candidates.any(candidate => {
    claimants.of(asteroid_of(night[i], candidate)).any(claimant => claimant.index != i)
  })
}
