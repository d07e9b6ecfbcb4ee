// Settles an ambiguous alert on the candidate that's far the nearest.
import ./claimants { AsteroidInExposure, Claimants }
import ./descriptions { Choice, Match, all_matches, as_printed, lists_all }
import ./evidence { Evidence, is_covered }
import ./verdicts { Verdict }

// Every other candidate has to be more than this many times as far away as the nearest.
pub type Factor = F64 where it >= 1.0 and it.is_finite(), "must be a finite number, and at least 1"

// Between them, the choice and those passed over are just the objects that fit the alert, and the
// choice is nearer than any other.
pub spec fn is_nearest(nearest: Match, passed_over: [Match], evidence: Evidence) -> Bool {
  lists_all([nearest] + passed_over, evidence)
    and every other in passed_over { other.separation > nearest.separation }
}

// The object is an asteroid that also fits another alert of this one's exposure, at the same or a
// smaller printed separation.
pub spec fn is_as_near_another(object: Match, night: [Evidence], i: Int) -> Bool {
  require 0 <= i < night.size

  object.kind is :asteroid and any j, other in night {
    j != i
      and other.alert.exposure == night[i].alert.exposure
      and any candidate in other.asteroids.candidates {
        candidate.object.id == object.id and candidate.separation.round_to(3) <= object.separation
      }
  }
}

// Takes the verdicts that `judge` gave, and changes those that settling affects.
pub fn settle(
  edit verdicts: List<Verdict>,
  night: [Evidence],
  claimants: Claimants,
  factor: Factor,
) {
  proved require verdicts.size == night.size and claimants.are_of(night)
  proved require every verdict in verdicts { not verdict.is_from_settling() }

  claim verdicts.size == night.size

  // Only an alert that's covered and has several candidates is touched.
  claim every i, evidence in night {
    identical(verdicts[i], (old verdicts)[i])
      or (verdicts[i].is_from_settling()
        and is_covered(evidence)
        and evidence.stars.candidates.size + evidence.asteroids.candidates.size > 1)
  }

  claim every i, evidence in night {
    if verdicts[i] is :settled(choice) { is_nearest(choice.nearest, choice.passed_over, evidence) }
  }

  // An asteroid only settles an alert that it fits.
  claim every i, evidence in night {
    if verdicts[i] is :settled(choice) and choice.nearest.kind is :asteroid {
      any candidate in evidence.asteroids.candidates { candidate.object.id == choice.nearest.id }
    }
  }

  // No asteroid is taken from an alert that's as near to it, whether or not that one was covered.
  claim every i in 0..night.size {
    if verdicts[i] is :settled(choice) { not is_as_near_another(choice.nearest, night, i) }
  }

  // No asteroid settles two alerts of one exposure.
  claim every i, evidence in night {
    every j, other in night {
      if i != j
          and evidence.alert.exposure == other.alert.exposure
          and verdicts[i] is :settled(a)
          and verdicts[j] is :settled(b)
          and a.nearest.kind is :asteroid
          and b.nearest.kind is :asteroid {
        a.nearest.id != b.nearest.id
      }
    }
  }

  // Where every alert was covered, settling leaves none unchecked.
  claim every verdict in verdicts {
    verdict is not :in_doubt or any other in night { not is_covered(other) }
  }

  bids = night.map(evidence => bid(evidence, factor))
  rivalry = Rivalry {
    claimants,
    contested: wanted_twice(bids, only_firm: true),
    doubted: wanted_twice(bids, only_firm: false),
  }

  for i, each in bids {
    invariant verdicts.size == night.size
    invariant every j, verdict in verdicts {
      identical(verdict, (old verdicts)[j])
        or (j < i and bids[j] is some(made) and made.is_firm and match verdict {
          :settled(choice) => identical(choice, made.choice)
            and not (made.asteroid is some(asteroid) and rivalry.doubted.has(asteroid))
          :in_doubt => made.asteroid is some(asteroid)
            and rivalry.doubted.has(asteroid)
            and not rivalry.contested.has(asteroid)
          else => false
        })
    }

    invariant every j in 0..i {
      if verdicts[j] is :settled(choice) { not is_as_near_another(choice.nearest, night, j) }
    }

    some(made) = each else continue
    if not made.is_firm { continue }

    match rivalry.obstacle(i, made) {
      none => verdicts[i] = :settled(made.choice)
      some(:rival_bid | :as_near_another) => {}  // It stays ambiguous.
      some(:unchecked_bid) => verdicts[i] = :in_doubt
    }
  }
}

// One asteroid can't explain two alerts of an exposure, so the others there can stop a settling.
type Obstacle =
  | rival_bid        // another would be settled on the asteroid too, even from further away
  | as_near_another  // the asteroid is as near to another, covered or not
  | unchecked_bid    // an unchecked alert would be a rival, unless a nearer object was missed

data Rivalry {
  claimants: read Claimants,
  contested: Set<AsteroidInExposure>,  // those with two firm bids
  doubted: Set<AsteroidInExposure>,    // those with two bids of any kind
}

// Returns what stops alert i's firm bid, if anything does.
//
// The first two obstacles stand whatever was missed for an unchecked alert, so they come first.
// Only an alert that would otherwise be settled has a verdict that depends on what was missed.
fn Rivalry.obstacle(self, i: Int, made: Bid) -> Obstacle? {
  asteroid = try made.asteroid  // A star may explain several alerts.
  if @contested.has(asteroid) { return :rival_bid }
  if @has_another_within(asteroid, i, made.choice.nearest.separation) { return :as_near_another }
  if @doubted.has(asteroid) { return :unchecked_bid }
  none
}

fn Rivalry.has_another_within(self, asteroid: AsteroidInExposure, i: Int, separation: F64) -> Bool {
  @claimants.of(asteroid)
    .any(other => other.index != i and as_printed(other.separation) <= separation)
}

// What an alert would be settled on if it had no rival. An unchecked alert's bid isn't firm, since
// an object that was missed could undo it.
data Bid { choice: Choice, asteroid: AsteroidInExposure?, is_firm: Bool }

fn bid(evidence: Evidence, factor: Factor) -> Bid? {
  claim if result is some(made) {
    is_nearest(made.choice.nearest, made.choice.passed_over, evidence)
  }

  choice = try choose(all_matches(evidence), factor)
  is_firm = evidence.stars.coverage is :full and evidence.asteroids.coverage is :full

  // Settling takes two candidates, but an unchecked alert's second may have been missed.
  if is_firm and choice.passed_over.is_empty() { return none }

  asteroid = if choice.nearest.kind is :asteroid {
    AsteroidInExposure { exposure: evidence.alert.exposure, asteroid: choice.nearest.id }
  } else {
    none
  }

  Bid { choice, asteroid, is_firm }
}

spec fn wants(each: Bid?, asteroid: AsteroidInExposure, only_firm: Bool) -> Bool {
  each is some(made) and made.asteroid == asteroid and (made.is_firm or not only_firm)
}

fn wanted_twice(bids: [Bid?], only_firm: Bool) -> Set<AsteroidInExposure> {
  claim every asteroid: AsteroidInExposure {
    result.has(asteroid) == any i in 0..bids.size {
      wants(bids[i], asteroid, only_firm) and any j in 0..i { wants(bids[j], asteroid, only_firm) }
    }
  }

  var once = Set<AsteroidInExposure>(), twice = Set<AsteroidInExposure>()
  for at, each in bids {
    invariant every asteroid: AsteroidInExposure {
      once.has(asteroid) == any i in 0..at { wants(bids[i], asteroid, only_firm) }
    }

    invariant every asteroid: AsteroidInExposure {
      twice.has(asteroid) == any i in 0..at {
        wants(bids[i], asteroid, only_firm)
          and any j in 0..i { wants(bids[j], asteroid, only_firm) }
      }
    }

    if each is some(made) and made.asteroid is some(asteroid) and (made.is_firm or not only_firm) {
      if not once.add(asteroid) { twice.add(asteroid) }
    }
  }

  twice
}

// Returns none unless one match is far the nearest, as a lone one is. The others keep their order.
fn choose(take matches: List<Match>, factor: Factor) -> Choice? {
  claim if result is some(choice) {
    is_permutation([choice.nearest] + choice.passed_over, old matches)
      and every other in choice.passed_over { other.separation > choice.nearest.separation }
  }

  nearest = matches.remove(try matches.find_min_by(each => each.separation))
  if not matches.all(other => is_far_beyond(other, nearest, factor)) { return none }
  Choice { nearest, passed_over: matches }
}

// In floats, 3 times 0.3 is less than 0.9. A ratio of whole thousandths is rounded just once, as
// the factor was when it was read, so the two are equal whenever their decimals are.
fn is_far_beyond(other: Match, nearest: Match, factor: Factor) -> Bool {
  other.separation > nearest.separation
    and (nearest.separation == 0.0 or thousandths(other) / thousandths(nearest) > factor)
}

fn thousandths(each: Match) -> F64 { (each.separation * 1000.0).round() }
