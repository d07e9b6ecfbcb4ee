import random
import ./helpers { Coordinates, Field, scattered }
import ./sky { Place }

fn target_at(index: Size, point: Coordinates) -> Target {
  Target { index, surroundings: Circle { center: Place.at(point.ra, point.dec), radius: 30.0 } }
}

test "neighbors share one search, wherever they are" (field: Field, seed: u32) {
  var rng = random.new(seed)
  targets = List.filled_by(50, i => target_at(i, scattered(edit rng, field.center(), 600.0)))
  expect gather(targets, 1800.0).size == 1
}

test "each target is in one group, and no group is too wide" (fields: List<Field>, seed: u32) {
  var rng = random.new(seed)
  targets =
    List.filled_by(fields.size, i => target_at(i, scattered(edit rng, fields[i].center(), 3000.0)))
  groups = gather(targets, 1800.0)
  expect groups.flat_map(group => group.targets.map(target => target.index)).sorted()
    == List.filled_by(fields.size, i => i)
  expect groups.all(group => group.circle.radius <= 1800.0)
}

test "targets at one spot are never parted" {
  targets = List.filled_by(3, i => target_at(i, Field.wraparound.center()))
  expect gather(targets, 0.0).size == 1
}

test "a vague target doesn't take its neighbors into its own wide search" {
  var rng = random.new(1)
  center = each(Field.all).center()
  sharp = List.filled_by(50, i => target_at(i, scattered(edit rng, center, 600.0)))
  surroundings = Circle { center: Place.at(center.ra, center.dec), radius: 7000.0 }
  groups = gather(sharp + [Target { index: 50, surroundings }], 1800.0)
  expect groups.all(group => group.circle.radius <= 1800.0 or group.targets.size == 1)
  expect groups.size < 15
}
