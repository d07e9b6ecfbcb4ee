// Settles an ambiguous alert on the candidate that's far the nearest.
import ./descriptions { Match }

// Every other candidate has to be more than this many times as far away as the nearest.
pub type Factor = F64 where it >= 1.0 and it.is_finite(), "must be a finite number, and at least 1"

pub data Choice { nearest: Match, passed_over: List<Match> }

// Returns none unless one match is far the nearest, as a lone one is. The others keep their order.
fn choose(take matches: List<Match>, factor: Factor) -> Choice? {
  nearest = matches.remove(try matches.find_min_by(each => each.separation))
  if not matches.all(other => is_far_beyond(other, nearest, factor)) { return none }
  Choice { nearest, passed_over: matches }
}

// In floats, 3 times 0.3 is less than 0.9. A ratio of whole thousandths is rounded just once, as
// the factor was when it was read, so the two are equal whenever their decimals are.
fn is_far_beyond(other: Match, nearest: Match, factor: Factor) -> Bool {
  other.separation > nearest.separation
    and (nearest.separation == 0.0 or thousandths(other) / thousandths(nearest) > factor)
}

fn thousandths(each: Match) -> F64 { (each.separation * 1000.0).round() }
