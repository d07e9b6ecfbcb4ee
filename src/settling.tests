import random
import ./evidence { finding, fit, seen }
import ./matching { Finding }

// Returns the separations of the choice among stars at these separations, with the nearest first.
fn chosen(separations: [F64], factor: Factor) -> List<F64>? {
  matches = separations.map(separation => Match { kind: :star, id: "s", separation, sigmas: 1.0 })
  choice = try choose(matches, factor)
  [choice.nearest.separation] + choice.passed_over.map(each => each.separation)
}

test "the nearest is chosen wherever it stands, and the others keep their order" {
  expect chosen([9.0, 1.0, 4.0, 7.0], 3.0) == [1.0, 9.0, 4.0, 7.0]
  expect chosen([9.0, 1.0, 4.0, 7.0], 4.0) is none
  expect chosen([2.0], 4.0) == [2.0]
  expect chosen([], 4.0) is none
}

test "a tie for nearest settles nothing, but a tie further out doesn't matter" {
  nearest = each(0.0, 0.5)
  expect chosen([nearest, 9.0, nearest], 1.0) is none
  expect chosen([9.0, nearest, 9.0], 1.0) == [nearest, 9.0, 9.0]
}

test "anything is far beyond a separation of 0" {
  expect chosen([0.001, 0.0], F64.max_value()) == [0.0, 0.001]
}

test "exactly the factor isn't more, though the floats' product is less" {
  (near, factor, far) = each((0.3, 3.0, 0.9), (0.1, 1.15, 0.115), (0.7, 3.0, 2.1))
  expect chosen([near, far], factor) is none
  expect chosen([near, far + 0.001], factor) is not none
}

test "the limit is where whole numbers put it" (near: u16, hundredths: u16) {
  // In thousandths, the nearest is at 100 times `near`, so that the limit is a whole number.
  limit = Int(near) * (100 + Int(hundredths))
  factor = F64(100 + Int(hundredths)) / 100.0
  for far in [limit, limit + 1] {
    choice = chosen([F64(near) / 10.0, F64(far) / 1000.0], factor)
    expect (choice is not none) == (far > limit)
  }
}

// Returns a word for each alert: the object that it's settled on, "?" if in doubt, or else "-".
fn outline(night: [Evidence]) -> Text {
  claimants = Claimants(night)
  var decided = verdicts.judge(night, claimants)
  settle(edit decided, night, claimants, 10.0)
  words = decided.map(verdict => match verdict {
    :settled(choice) => "{choice.nearest.id}"
    :in_doubt => "?"
    else => "-"
  })

  words.join(" ")
}

fn near_x() -> Finding { finding([fit("x", 0.1), fit("lost", 50.0)]) }

fn further_x() -> Finding { finding([fit("x", 0.101), fit("lost", 50.0)]) }

test "only a covered alert with several candidates is settled" {
  expect outline([seen(near_x())]) == "x"
  expect outline([seen(finding([]))]) == "-"
  expect outline([seen(finding([fit("x", 0.1)]))]) == "-"
  expect outline([seen(near_x(), finding([], is_covered: false))]) == "-"
  expect outline([seen(Finding { ..near_x(), coverage: :gap("it's down") })]) == "-"
}

test "an asteroid settles one alert in each exposure, and none of several in the same one" {
  night = ["e1", "e2", "e3", "e2", "e2"].map(exposure => seen(near_x(), exposure: exposure))
  expect outline(night) == "x - x - -"
}

test "a star settles several alerts of one exposure, and is no rival of an asteroid with its id" {
  on_star = seen(finding([fit("lost", 50.0)]), finding([fit("x", 0.1)]))
  expect outline([on_star, on_star, seen(near_x())]) == "x x x"
}

test "an alert that's as near the asteroid stops the settling, whatever else is true of it" {
  // The last of these is printed as 0.1.
  near = fit("x", each(0.0, 0.1, 0.1004))
  asteroids = finding([near, fit("y", 0.2)][..each(1, 2)], is_covered: each(true, false))
  stars = finding([], is_covered: each(true, false))
  expect outline([seen(near_x()), seen(asteroids, stars)]).starts_with("- ")
  expect outline([seen(near_x()), seen(asteroids, stars, "e2")]).starts_with("x ")
}

test "the nearer of two that would be settled on one asteroid stays ambiguous too" {
  expect outline([seen(near_x()), seen(further_x())]) == "- -"
}

test "a further alert that wouldn't be settled on the asteroid is no rival" {
  expect outline([seen(near_x()), seen(finding([fit("x", 0.101)]))]) == "x -"
  expect outline([seen(near_x()), seen(finding([fit("x", 0.101), fit("y", 0.2)]))]) == "x -"
  expect outline([seen(near_x()), seen(finding([fit("x", 2.0), fit("y", 0.1)]))]) == "x y"
}

test "an unchecked alert leaves another in doubt only if it might be a rival" {
  down = finding([], is_covered: false)
  expect outline([seen(near_x()), seen(further_x(), down)]) == "? -"
  expect outline([seen(near_x()), seen(finding([fit("x", 0.101)], is_covered: false))]) == "? -"
  expect outline([seen(near_x()), seen(near_x(), down, "e2")]) == "x -"
  expect outline([seen(near_x()), seen(finding([fit("x", 0.101), fit("y", 0.2)]), down)]) == "x -"
  expect outline([seen(near_x()), seen(finding([fit("lost", 50.0)]), down)]) == "x -"
}

test "two rivals stay ambiguous whatever was missed for a third" {
  unchecked = seen(near_x(), finding([], is_covered: false))
  expect outline([seen(near_x()), unchecked, seen(near_x())]) == "- - -"
}

test "whatever star is missed for one alert, each other has the same outcome or is in doubt" (
  seed: u32,
) {
  var rng = random.new(seed)
  for _ in 0..20 {
    var night = List.filled_by(3, _ => {
      fits = ["x", "y", "s"].map(id => fit(id, [0.1, 2.0, 50.0][rng.below(3)]))
      seen(finding(fits[..rng.below(3)]), finding(fits[2..2 + rng.below(2)]))
    })

    whole = outline(night)
    night[0].stars = finding([], is_covered: false)
    for i, word in outline(night).words().list() {
      if i > 0 { expect word == "?" or word == whole.words().get(i) }
    }
  }
}
