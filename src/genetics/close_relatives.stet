// The flag that the depth gives, to a pair with a close ancestor in common.
part of flags

// An ancestor is close if it's at most `depth` generations above both plants. A plant counts as its
// own ancestor, so that a cross with its own parent is flagged. The flag names only the nearest.
// Every cutting counts as its original, in the pair and among its ancestors.
pub fn by_depth(parentage: Parentage, first: PlantId, second: PlantId, depth: Size) -> Flag? {
  claim (result is not none) == are_close(parentage, first, second, depth)
  claim if result is some(warning) {
    not warning.ancestors.is_empty() and every ancestor in warning.ancestors {
      is_within_both(
        parentage,
        ancestor,
        parentage.original(first),
        parentage.original(second),
        depth,
      )
    }
  }

  claim (result?.relation == :same_clone)
    == (parentage.original(first) == parentage.original(second))

  // An unknown parent never makes full siblings.
  claim if result?.relation == :full_siblings {
    has_both_parents(parentage, parentage.original(first))
      and has_both_parents(parentage, parentage.original(second))
  }

  (a, b) = (parentage.original(first), parentage.original(second))
  if a != b { return nearest_in_common(parentage, a, b, depth) }
  prove is_within_both(parentage, a, a, b, depth)
  Flag { relation: :same_clone, ancestors: [a] }
}

// The flag of two different originals.
fn nearest_in_common(parentage: Parentage, a: PlantId, b: PlantId, depth: Size) -> Flag? {
  claim (result is not none)
    == any ancestor: PlantId { is_within_both(parentage, ancestor, a, b, depth) }

  claim if result is some(warning) {
    warning.relation is not :same_clone
      and not warning.ancestors.is_empty()
      and every ancestor in warning.ancestors { is_within_both(parentage, ancestor, a, b, depth) }
      and (warning.relation is not :full_siblings
        or (has_both_parents(parentage, a) and has_both_parents(parentage, b)))
  }

  above_a = ancestors_within(parentage, a, depth)
  above_b = ancestors_within(parentage, b, depth)
  var shared = Map<PlantId, Int>()
  for ancestor, steps in above_a {
    invariant every id: PlantId {
      shared.has(id) == (above_a.has(id) and above_b.has(id) and not _rest.has(id))
    }

    if above_b.get(ancestor) is some(other_steps) { shared[ancestor] = steps + other_steps }
  }

  distance = try shared.values().min()
  ancestors = shared.keys().filter(ancestor => shared.get(ancestor) == distance).sorted()
  parents = parents_of(parentage, a)
  relation = relation_of(
    distance,
    is_direct: ancestors.has(a) or ancestors.has(b),
    has_same_parents: parents.size == 2 and parents == parents_of(parentage, b),
  )

  Flag { relation, ancestors }
}

pub spec fn are_close(parentage: Parentage, a: PlantId, b: PlantId, depth: Int) -> Bool {
  any ancestor: PlantId {
    is_within_both(parentage, ancestor, parentage.original(a), parentage.original(b), depth)
  }
}

spec fn has_both_parents(parentage: Parentage, id: PlantId) -> Bool {
  parentage.origins.get(id) is some(:seedling(some(_), some(_)))
}

spec fn is_within_both(
  parentage: Parentage,
  ancestor: PlantId,
  a: PlantId,
  b: PlantId,
  depth: Int,
) -> Bool {
  is_within(parentage, ancestor, a, depth) and is_within(parentage, ancestor, b, depth)
}

// Whether `ancestor` is the plant itself, or is at most `steps` generations above it.
spec fn is_within(parentage: Parentage, ancestor: PlantId, id: PlantId, steps: Int) -> Bool {
  if steps < 0 { return false }
  ancestor == id or any child: PlantId {
    is_within(parentage, child, id, steps - 1) and is_parent(parentage, ancestor, child)
  }
}

// Whether `parent` is the original of one of the child's recorded parents.
spec fn is_parent(parentage: Parentage, parent: PlantId, child: PlantId) -> Bool {
  parentage.origins.get(child) is some(:seedling(seed, pollen))
    and (seed.map(id => parentage.original(id)) == parent
      or pollen.map(id => parentage.original(id)) == parent)
}

// Whatever depth the geneticist chooses, nobody crosses the closest kin without a warning.
pub proof fn closest_kin_are_always_flagged(
  parentage: Parentage,
  parent: PlantId,
  child: PlantId,
  other: PlantId,
  depth: Depth,
) {
  require is_parent(parentage, parent, parentage.original(child))
  require parentage.original(other) == parent
    or is_parent(parentage, parent, parentage.original(other))
  claim by_depth(parentage, child, other, depth) is not none
  claim by_depth(parentage, other, child, depth) is not none

  prove is_within_both(
    parentage,
    parent,
    parentage.original(child),
    parentage.original(other),
    depth,
  )
}

// Nobody gets round a flag by crossing a cutting in place of the plant that it was taken from.
pub proof fn a_cutting_is_flagged_as_its_source(
  parentage: Parentage,
  cutting: PlantId,
  source: PlantId,
  other: PlantId,
  depth: Depth,
) {
  require parentage.origins.get(cutting) == some(Origin.cutting(source))
  claim by_depth(parentage, cutting, other, depth) == by_depth(parentage, source, other, depth)
  claim by_depth(parentage, other, cutting, depth) == by_depth(parentage, other, source, depth)
  claim by_depth(parentage, cutting, source, depth)?.relation == :same_clone
}

// `distance` is the number of steps from one plant up to the ancestor and down to the other.
table relation_of(distance: Int, is_direct: Bool, has_same_parents: Bool) -> Relation {
  1 | _    | _    => :parent
  2 | _    | true => :full_siblings
  _ | true | _    => :direct_line
  2 | _    | _    => :half_siblings
  _ | _    | _    => :shared_ancestor
}

// An unknown parent is left out, since it's taken to be no other plant's.
fn parents_of(parentage: Parentage, id: PlantId) -> List<PlantId> {
  claim every parent: PlantId { result.has(parent) == is_parent(parentage, parent, id) }

  origin = parentage.origins.get(id) else return []
  origin.known_parents().map(parent => parentage.original(parent)).sorted()
}

// The plant and its ancestors, each with the fewest steps that lead up to it.
fn ancestors_within(parentage: Parentage, id: PlantId, depth: Int) -> Map<PlantId, Int> {
  claim every other: PlantId { result.has(other) == is_within(parentage, other, id, depth) }

  var found = Map<PlantId, Int>(), level: List<PlantId> = [id]
  for steps in 0..=depth {
    invariant every other: PlantId {
      found.has(other) == is_within(parentage, other, id, steps - 1)
    }

    invariant every other: PlantId {
      (found.has(other) or level.has(other)) == is_within(parentage, other, id, steps)
    }

    level.retain(ancestor => not found.has(ancestor))
    for done, ancestor in level {
      invariant every other: PlantId {
        found.has(other) == (is_within(parentage, other, id, steps - 1) or level[..done].has(other))
      }

      found[ancestor] = steps
    }

    parents = level.flat_map(ancestor => parents_of(parentage, ancestor))
    prove every other: PlantId {
      parents.has(other) == level.any(child => is_parent(parentage, other, child))
    }

    prove every other: PlantId { found.has(other) == is_within(parentage, other, id, steps) }
    level = parents
  }

  found
}
