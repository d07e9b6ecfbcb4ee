// Settles an ambiguous alert on the candidate that's far the nearest.
import ./descriptions { Match, all_matches }
import ./verdicts { AsteroidInExposure, Evidence }

// Every other candidate has to be more than this many times as far away as the nearest.
pub type Factor = F64 where it >= 1.0 and it.is_finite(), "must be a finite number, and at least 1"

pub data Choice { nearest: Match, passed_over: List<Match> }

pub type Outcome =
  | settled(Choice)
  | in_doubt  // it's settled or ambiguous, depending on what was missed for an unchecked alert

// Returns an outcome for each alert whose entry changes, by its index.
//
// One asteroid can't explain two alerts of an exposure, so if two bid for it, neither is settled.
pub fn settle(night: [Evidence], factor: Factor) -> Map<Int, Outcome> {
  bids = night.map(evidence => bid(evidence, factor))
  contested = wanted_twice(bids, only_firm: true)
  doubted = wanted_twice(bids, only_firm: false)

  var outcomes = Map<Int, Outcome>()
  for i, each in bids {
    some(made) = each else continue
    if not made.is_firm { continue }
    if made.asteroid is some(asteroid) and doubted.has(asteroid) {
      if not contested.has(asteroid) { outcomes[i] = :in_doubt }
    } else {
      outcomes[i] = :settled(made.choice)
    }
  }

  outcomes
}

// What an alert would be settled on if it had no rival. An unchecked alert's bid isn't firm, since
// an object that was missed could undo it.
data Bid { choice: Choice, asteroid: AsteroidInExposure?, is_firm: Bool }

fn bid(evidence: Evidence, factor: Factor) -> Bid? {
  choice = try choose(all_matches(evidence), factor)
  is_firm = evidence.stars.coverage is :full and evidence.asteroids.coverage is :full

  // Settling takes two candidates, but an unchecked alert's second may have been missed.
  if is_firm and choice.passed_over.is_empty() { return none }

  asteroid = if choice.nearest.kind is :asteroid {
    AsteroidInExposure { exposure: evidence.alert.exposure, asteroid: choice.nearest.id }
  } else {
    none
  }

  Bid { choice, asteroid, is_firm }
}

fn wanted_twice(bids: [Bid?], only_firm: Bool) -> Set<AsteroidInExposure> {
  var once = Set<AsteroidInExposure>(), twice = Set<AsteroidInExposure>()
  for each in bids {
    if each is some(made) and made.asteroid is some(asteroid) and (made.is_firm or not only_firm) {
      if not once.add(asteroid) { twice.add(asteroid) }
    }
  }

  twice
}

// Returns none unless one match is far the nearest, as a lone one is. The others keep their order.
fn choose(take matches: List<Match>, factor: Factor) -> Choice? {
  nearest = matches.remove(try matches.find_min_by(each => each.separation))
  if not matches.all(other => is_far_beyond(other, nearest, factor)) { return none }
  Choice { nearest, passed_over: matches }
}

// In floats, 3 times 0.3 is less than 0.9. A ratio of whole thousandths is rounded just once, as
// the factor was when it was read, so the two are equal whenever their decimals are.
fn is_far_beyond(other: Match, nearest: Match, factor: Factor) -> Bool {
  other.separation > nearest.separation
    and (nearest.separation == 0.0 or thousandths(other) / thousandths(nearest) > factor)
}

fn thousandths(each: Match) -> F64 { (each.separation * 1000.0).round() }
