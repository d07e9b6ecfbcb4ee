import ./evidence { finding, fit, seen }

fn judged(night: [Evidence]) -> List<Verdict> { judge(night, Claimants(night)) }

test "an alert by itself" {
  expect judged([seen()]) == [:new]
  expect judged([seen(stars: finding([fit("s")]))]) == [:star]
  expect judged([seen(asteroids: finding([fit("x")]))]) == [:asteroid]
  expect judged([seen(asteroids: finding([fit("x")]), stars: finding([fit("s")]))])
    == [:several_objects]
  expect judged([seen(stars: finding([fit("s"), fit("t")]))]) == [:several_objects]
  expect judged([seen(asteroids: finding([fit("x"), fit("y")]))]) == [:several_objects]
  expect judged([seen(stars: finding([], is_covered: false))]) == [:unchecked]
  expect judged([seen(asteroids: finding([], is_covered: false), stars: finding([fit("s")]))])
    == [:unchecked]
}

test "an asteroid explains one alert in each exposure, and neither of two in the same one" {
  night = ["e1", "e2", "e3", "e2"].map(
    exposure => seen(asteroids: finding([fit("x")]), exposure: exposure)
  )
  expect judged(night) == [:asteroid, :shared_asteroid, :asteroid, :shared_asteroid]
}

test "an alert that's unchecked still contests its asteroid" {
  rival = seen(asteroids: finding([fit("x")]), stars: finding([], is_covered: false))
  expect judged([seen(asteroids: finding([fit("x")])), rival]) == [:shared_asteroid, :unchecked]
}

test "a star isn't mistaken for an asteroid with the same id" {
  night = [seen(stars: finding([fit("7")])), seen(asteroids: finding([fit("7")]))]
  expect judged(night) == [:star, :asteroid]
}
