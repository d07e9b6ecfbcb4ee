import ./helpers { Field, alert_at, object_at }

fn finding(ids: [Str], is_covered: Bool = true) -> Finding {
  Finding {
    coverage: if is_covered { :full } else { :gap("it's down") },
    candidates: ids.map(id => {
      Candidate { object: object_at(id, Field.ordinary.center()), separation: 0.5, sigmas: 1.0 }
    }),
  }
}

fn seen(exposure: Str, stars: Finding, asteroids: Finding) -> Evidence {
  Evidence { alert: Alert { ..alert_at("a", Field.ordinary.center()), exposure }, stars, asteroids }
}

test "an alert by itself" {
  expect judge([seen("e1", finding([]), finding([]))]) == [:new]
  expect judge([seen("e1", finding(["s"]), finding([]))]) == [:star]
  expect judge([seen("e1", finding([]), finding(["x"]))]) == [:asteroid]
  expect judge([seen("e1", finding(["s"]), finding(["x"]))]) == [:several_objects]
  expect judge([seen("e1", finding(["s", "t"]), finding([]))]) == [:several_objects]
  expect judge([seen("e1", finding([]), finding(["x", "y"]))]) == [:several_objects]
  expect judge([seen("e1", finding([], is_covered: false), finding([]))]) == [:unchecked]
  expect judge([seen("e1", finding(["s"]), finding([], is_covered: false))]) == [:unchecked]
}

test "an asteroid explains one alert in each exposure, and neither of two in the same one" {
  night = ["e1", "e2", "e3", "e2"].map(exposure => seen(exposure, finding([]), finding(["x"])))
  expect judge(night) == [:asteroid, :shared_asteroid, :asteroid, :shared_asteroid]
}

test "an alert that's unchecked still contests its asteroid" {
  rival = seen("e1", finding([], is_covered: false), finding(["x"]))
  expect judge([seen("e1", finding([]), finding(["x"])), rival]) == [:shared_asteroid, :unchecked]
}

test "a star isn't mistaken for an asteroid with the same id" {
  night = [seen("e1", finding(["7"]), finding([])), seen("e1", finding([]), finding(["7"]))]
  expect judge(night) == [:star, :asteroid]
}
