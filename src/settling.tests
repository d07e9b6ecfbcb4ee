// Returns the separations of the choice among stars at these separations, with the nearest first.
fn chosen(separations: [F64], factor: Factor) -> List<F64>? {
  matches = separations.map(separation => Match { kind: :star, id: "s", separation, sigmas: 1.0 })
  choice = try choose(matches, factor)
  [choice.nearest.separation] + choice.passed_over.map(each => each.separation)
}

test "the nearest is chosen wherever it stands, and the others keep their order" {
  expect chosen([9.0, 1.0, 4.0, 7.0], 3.0) == [1.0, 9.0, 4.0, 7.0]
  expect chosen([9.0, 1.0, 4.0, 7.0], 4.0) is none
  expect chosen([2.0], 4.0) == [2.0]
  expect chosen([], 4.0) is none
}

test "a tie for nearest settles nothing, but a tie further out doesn't matter" {
  nearest = each(0.0, 0.5)
  expect chosen([nearest, 9.0, nearest], 1.0) is none
  expect chosen([9.0, nearest, 9.0], 1.0) == [nearest, 9.0, 9.0]
}

test "anything is far beyond a separation of 0" {
  expect chosen([0.001, 0.0], F64.max_value()) == [0.0, 0.001]
}

test "exactly the factor isn't more, though the floats' product is less" {
  (near, factor, far) = each((0.3, 3.0, 0.9), (0.1, 1.15, 0.115), (0.7, 3.0, 2.1))
  expect chosen([near, far], factor) is none
  expect chosen([near, far + 0.001], factor) is not none
}

test "the limit is where whole numbers put it" (near: u16, hundredths: u16) {
  // In thousandths, the nearest is at 100 times `near`, so that the limit is a whole number.
  limit = Int(near) * (100 + Int(hundredths))
  factor = F64(100 + Int(hundredths)) / 100.0
  for far in [limit, limit + 1] {
    choice = chosen([F64(near) / 10.0, F64(far) / 1000.0], factor)
    expect (choice is not none) == (far > limit)
  }
}
