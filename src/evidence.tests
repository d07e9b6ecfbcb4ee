// Evidence that's made up, for the tests of the modules that judge and report it.
import ./helpers { Field, alert_at, object_at }
import ./matching { Candidate }

pub fn fit(id: Str, separation: F64 = 0.5, sigmas: F64 = 1.0) -> Candidate {
  Candidate { object: object_at(id, Field.ordinary.center()), separation, sigmas }
}

pub fn finding(candidates: [Candidate], is_covered: Bool = true) -> Finding {
  Finding { coverage: if is_covered { :full } else { :gap("it's down") }, candidates }
}

// What was found for one alert. Unless it's told otherwise, a service covered it and found nothing.
pub fn seen(
  asteroids: Finding = finding([]),
  stars: Finding = finding([]),
  exposure: Str = "e1",
  id: Str = "a",
) -> Evidence {
  Evidence { alert: Alert { ..alert_at(id, Field.ordinary.center()), exposure }, stars, asteroids }
}
