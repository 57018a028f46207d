import ./kinship { Kinships }
import ./parentage { Origins }
import ./pedigree { Pedigree, Pick, generated_origins, origins_of }

// 1 to 4 are founders. 5 and 6 are full siblings, and 7 is their half sibling. 8 and 9 are first
// cousins, 10 is a great-grandchild of 1 and 2, and 11 and 12 came from selfing 3.
pub fn family() -> Parentage {
  Parentage(origins_of(4, [(1, 2), (2, 1), (1, 3), (5, 3), (6, 4), (8, 4), (3, 3), (3, 3)]))
}

test "each kind of close pair is flagged, with its nearest common ancestors" {
  expect by_depth(family(), 1, 5, 2) == Flag { relation: :parent, ancestors: [1] }
  expect by_depth(family(), 8, 5, 2) == Flag { relation: :parent, ancestors: [5] }
  expect by_depth(family(), 5, 6, 2) == Flag { relation: :full_siblings, ancestors: [1, 2] }
  expect by_depth(family(), 11, 12, 2) == Flag { relation: :full_siblings, ancestors: [3] }
  expect by_depth(family(), 5, 7, 2) == Flag { relation: :half_siblings, ancestors: [1] }
  expect by_depth(family(), 8, 2, 2) == Flag { relation: :direct_line, ancestors: [2] }
  expect by_depth(family(), 8, 6, 2) == Flag { relation: :shared_ancestor, ancestors: [1, 2] }
  expect by_depth(family(), 8, 9, 2) == Flag { relation: :shared_ancestor, ancestors: [1, 2] }
}

test "an ancestor is only close if it's near enough to both plants" {
  expect by_depth(family(), 1, 2, 4) is none
  expect by_depth(family(), 8, 9, 1) is none
  expect by_depth(family(), 10, 6, 2) is none
  expect by_depth(family(), 10, 6, 3)?.ancestors == [1, 2]
}

// Adds a line of descent from a plant, with a new founder in each cross, and returns its last
// plant.
fn descend(edit origins: Origins, from: PlantId, steps: Int, is_by_seed: Bool) -> PlantId {
  var last = from
  for _ in 0..steps {
    (stranger, child) = (origins.size + 1, origins.size + 2)
    (seed, pollen) = if is_by_seed { (last, stranger) } else { (stranger, last) }
    origins[stranger] = :founder
    origins[child] = :seedling(seed, pollen)
    last = child
  }

  last
}

test "each depth flags the pairs whose one common ancestor is that near, and no others" {
  (up, down, depth) = (each(1..=5), each(0..=5), each(1..=4))
  var origins = origins_of(1, [])
  a = descend(edit origins, 1, up, is_by_seed: true)
  b = descend(edit origins, 1, down, is_by_seed: false)
  found = by_depth(Parentage(origins), a, b, depth)
  if up <= depth and down <= depth { expect found?.ancestors == [1] } else { expect found is none }
}

// Where each path of up to `depth` steps leads from a plant, and how long it is.
fn paths_up(origins: Origins, id: PlantId, depth: Int) -> List<(PlantId, Int)> {
  if depth < 0 { return [] }
  if origins.get(id) is some(:cutting(source)) { return paths_up(origins, source, depth) }
  some(:seedling(seed, pollen)) = origins.get(id) else return [(id, 0)]

  // Each unknown parent is a stranger, with a number of its own below 0.
  parents = [seed else (-2 * id), pollen else (-2 * id - 1)]
  above = parents.flat_map(parent => paths_up(origins, parent, depth - 1))
  above.map(((ancestor, steps)) => (ancestor, steps + 1)) + [(id, 0)]
}

pub fn flag_by_paths(origins: Origins, first: PlantId, second: PlantId, depth: Int) -> Flag? {
  (a, b) = (paths_up(origins, first, 0)[0].0, paths_up(origins, second, 0)[0].0)
  (from_a, from_b) = (paths_up(origins, a, depth), paths_up(origins, b, depth))
  meetings = from_a.flat_map(((ancestor, up)) => {
    from_b.filter(path => path.0 == ancestor).map(((_, down)) => (ancestor, up + down))
  })

  shortest = try meetings.map(meeting => meeting.1).min()
  ancestors = origins.keys().filter(id => meetings.has((id, shortest)))
  (a_parents, b_parents) = (from_a.filter(path => path.1 == 1), from_b.filter(path => path.1 == 1))
  relation: Relation = if shortest == 0 {
    :same_clone
  } else if a_parents.has((b, 1)) or b_parents.has((a, 1)) {
    :parent
  } else if a_parents.sorted() == b_parents.sorted() {
    :full_siblings
  } else if ancestors.has(a) or ancestors.has(b) {
    :direct_line
  } else if a_parents.any(parent => b_parents.has(parent)) {
    :half_siblings
  } else {
    :shared_ancestor
  }

  Flag { relation, ancestors }
}

test "every pair's flag agrees with following every path, at each depth" (picks: List<Pick>) {
  origins = generated_origins(picks)
  parentage = Parentage(origins)
  for depth in 1..=4 {
    for a in origins.keys() {
      for b in origins.keys().filter(b => b != a) {
        expect by_depth(parentage, a, b, depth) == flag_by_paths(origins, a, b, depth)
      }
    }
  }
}

// Adds 30 generations that are each crossed back to `parent`, and returns the last.
fn backcross(edit origins: Origins, start: PlantId, parent: PlantId) -> PlantId {
  var last = start
  for _ in 0..30 {
    child = origins.size + 1
    origins[child] = :seedling(last, parent)
    last = child
  }

  last
}

test "a pair that's under the level by less than a float can tell isn't flagged" {
  // One plant has a trace less than half of founder 1, and the other a trace more.
  var origins = origins_of(2, [])
  (mostly_1, mostly_2) = (backcross(edit origins, 2, 1), backcross(edit origins, 1, 2))
  (a, b) = (origins.size + 1, origins.size + 2)
  origins[a] = :seedling(mostly_1, 2)
  origins[b] = :seedling(mostly_2, 1)
  inbreeding = Kinships(Pedigree.trace(Parentage(origins))).between(a, b)
  expect inbreeding.percent() == 25.0 and inbreeding.parts == all_parts / 4 - (all_parts >> 62)
  expect with_level(none, inbreeding, :one_in_4) is none
  expect with_level(none, inbreeding, :one_in_8)?.relation == :high_inbreeding
}

test "a cutting in its original's place changes no share, flag or inbreeding" (picks: List<Pick>) {
  // A new cutting of each plant in turn takes its place, as a parent and in every pair.
  origins = generated_origins(picks)
  (cutting, before) = (origins.size + 1, Pedigree.trace(Parentage(origins)))
  for source in origins.keys() {
    var swapped = Origins()
    for id, origin in origins {
      swapped[id] = match origin {
        :seedling(seed, pollen) if seed == some(source) => :seedling(cutting, pollen)
        :seedling(seed, pollen) if pollen == some(source) => :seedling(seed, cutting)
        else => origin
      }
    }

    swapped[cutting] = :cutting(source)
    after = Pedigree.trace(Parentage(swapped))
    (was, now) = (Kinships(before), Kinships(after))
    for a in origins.keys() {
      stand_in = if a == source { cutting } else { a }
      expect after.ancestry(stand_in) == before.ancestry(a)
      for b in origins.keys() {
        expect by_depth(after.parentage, stand_in, b, 3) == by_depth(before.parentage, a, b, 3)
        expect now.between(stand_in, b) == was.between(a, b)
      }
    }
  }
}
