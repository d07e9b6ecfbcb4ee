// Which alerts share a search.
import ./sky { Arcseconds, Circle }

// An alert to search for, by its position in the night's list.
pub data Target { index: Size, surroundings: Circle }

// Some targets, and one circle that holds all of their surroundings.
pub type Group { pub readonly targets: List<Target>, pub readonly circle: Circle }
  claim not @targets.is_empty()
  claim every target in @targets { @circle.holds(target.surroundings) }

// A group is tight if its circle is within this factor of each target's. Splitting it would only
// ask for much the same piece of sky twice.
const tight_ratio = 1.5

pub fn Group.new(take targets: List<Target>) -> Group {
  require not targets.is_empty()

  claim identical(result.targets, old targets)

  circle = sky.enclosing(targets.map(target => target.surroundings))
  Group { targets, circle }
}

// For a circle that's too wide or too crowded. Returns two groups that have these targets between
// them, or none if their circles wouldn't be much smaller.
pub fn Group.split_unless_tight(self) -> (Group, Group)? {
  claim if result is some((near, far)) { is_permutation(near.targets + far.targets, @targets) }

  if @targets.all(target => @circle.radius <= tight_ratio * target.surroundings.radius) {
    return none
  }

  @split_by_position()
}

// For a circle that crosses the edge of a service's sky, which may cut off one target and not
// another at the same spot. So this splits any group of two or more, by their order if need be.
pub fn Group.split_unless_single(self) -> (Group, Group)? {
  claim if result is some((near, far)) { is_permutation(near.targets + far.targets, @targets) }
  claim (result is none) == (@targets.size == 1)

  if @targets.size == 1 { return none }

  half = @targets.size / 2
  @split_by_position() else (Group(copy @targets[..half]), Group(copy @targets[half..]))
}

// Cuts the group across its longest side, or returns none if its targets are all at one spot.
fn Group.split_by_position(self) -> (Group, Group)? {
  claim if result is some((near, far)) { is_permutation(near.targets + far.targets, @targets) }

  var near = List<Target>(), far = List<Target>()
  for i, is_near in sky.bisect(@targets.map(target => target.surroundings)) {
    invariant every target: Target {
      near.count_of(target) + far.count_of(target) == @targets[..i].count_of(target)
    }

    if is_near { near.push(@targets[i]) } else { far.push(@targets[i]) }
  }

  if near.is_empty() or far.is_empty() { return none }
  (Group(near), Group(far))
}

pub spec fn is_among(target: Target, targets: [Target]) -> Bool {
  any other in targets { identical(other, target) }
}

pub spec fn times_in(groups: [Group], target: Target) -> Int {
  groups.sum(group => group.targets.count_of(target))
}

// Puts each target in one group. A group is wider than `radius` only if it's tight, or all at
// one spot.
pub fn gather(take targets: List<Target>, radius: Arcseconds) -> List<Group> {
  // No target is lost or put in two groups, and none is made up.
  claim every target: Target { times_in(result, target) == (old targets).count_of(target) }
  claim every group in result {
    every target in group.targets { is_among(target, old targets) }
  }

  if targets.is_empty() { return [] }

  var groups = List<Group>(), pending: List<Group> = [Group(targets)]
  while pending.pop() is some(group) {
    invariant every target: Target {
      times_in(groups, target) + times_in(pending, target) == (old targets).count_of(target)
    }

    invariant every part in groups {
      every target in part.targets { is_among(target, old targets) }
    }

    invariant every part in pending {
      every target in part.targets { is_among(target, old targets) }
    }

    if group.circle.radius > radius and group.split_unless_tight() is some((near, far)) {
      pending.push(far)
      pending.push(near)
    } else {
      groups.push(group)
    }
  }

  groups
}
