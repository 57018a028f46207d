import random
import tasks
import ./pedigree { Parentage, generated_parentage, parentage_of }

// 1 to 4 are founders. 5 and 6 are full siblings, and 7 is their half sibling. 8 and 9 are first
// cousins, 10 is a great-grandchild of 1 and 2, and 11 and 12 came from selfing 3.
fn family() -> Parentage {
  parentage_of(4, [(1, 2), (2, 1), (1, 3), (5, 3), (6, 4), (8, 4), (3, 3), (3, 3)])
}

test "each kind of close pair is flagged, with its nearest common ancestors" {
  expect flag(family(), 1, 5, 2) == Flag { relation: :parent, ancestors: [1] }
  expect flag(family(), 8, 5, 2) == Flag { relation: :parent, ancestors: [5] }
  expect flag(family(), 5, 6, 2) == Flag { relation: :full_siblings, ancestors: [1, 2] }
  expect flag(family(), 11, 12, 2) == Flag { relation: :full_siblings, ancestors: [3] }
  expect flag(family(), 5, 7, 2) == Flag { relation: :half_siblings, ancestors: [1] }
  expect flag(family(), 8, 2, 2) == Flag { relation: :direct_line, ancestors: [2] }
  expect flag(family(), 8, 6, 2) == Flag { relation: :shared_ancestor, ancestors: [1, 2] }
  expect flag(family(), 8, 9, 2) == Flag { relation: :shared_ancestor, ancestors: [1, 2] }
}

test "an ancestor is only close if it's near enough to both plants" {
  expect flag(family(), 1, 2, 4) is none
  expect flag(family(), 8, 9, 1) is none
  expect flag(family(), 10, 6, 2) is none
  expect flag(family(), 10, 6, 3)?.ancestors == [1, 2]
}

// Adds a line of descent from a plant, with a new founder in each cross, and returns its last
// plant.
fn descend(edit parentage: Parentage, from: PlantId, steps: Int, is_by_seed: Bool) -> PlantId {
  var last = from
  for _ in 0..steps {
    (stranger, child) = (parentage.size + 1, parentage.size + 2)
    (seed, pollen) = if is_by_seed { (last, stranger) } else { (stranger, last) }
    parentage[stranger] = :founder
    parentage[child] = :seedling(seed, pollen)
    last = child
  }

  last
}

test "each depth flags the pairs whose one common ancestor is that near, and no others" {
  (up, down, depth) = (each(1..=5), each(0..=5), each(1..=4))
  var parentage = parentage_of(1, [])
  a = descend(edit parentage, 1, up, is_by_seed: true)
  b = descend(edit parentage, 1, down, is_by_seed: false)
  found = flag(parentage, a, b, depth)
  if up <= depth and down <= depth { expect found?.ancestors == [1] } else { expect found is none }
}

// Where each path of up to `depth` steps leads from a plant, and how long it is.
fn paths_up(parentage: Parentage, id: PlantId, depth: Int) -> List<(PlantId, Int)> {
  if depth < 0 { return [] }
  some(:seedling(seed, pollen)) = parentage.get(id) else return [(id, 0)]
  above = [seed, pollen].flat_map(parent => paths_up(parentage, parent, depth - 1))
  above.map(((ancestor, steps)) => (ancestor, steps + 1)) + [(id, 0)]
}

pub fn flag_by_paths(parentage: Parentage, a: PlantId, b: PlantId, depth: Int) -> Flag? {
  (from_a, from_b) = (paths_up(parentage, a, depth), paths_up(parentage, b, depth))
  meetings = from_a.flat_map(((ancestor, up)) => {
    from_b.filter(path => path.0 == ancestor).map(((_, down)) => (ancestor, up + down))
  })

  shortest = try meetings.map(meeting => meeting.1).min()
  ancestors = parentage.keys().filter(id => meetings.has((id, shortest)))
  (a_parents, b_parents) = (from_a.filter(path => path.1 == 1), from_b.filter(path => path.1 == 1))
  relation: Relation = if a_parents.has((b, 1)) or b_parents.has((a, 1)) {
    :parent
  } else if a_parents.sorted() == b_parents.sorted() {
    :full_siblings
  } else if ancestors.has(a) or ancestors.has(b) {
    :direct_line
  } else if a_parents.any(parent => b_parents.has(parent)) {
    :half_siblings
  } else {
    :shared_ancestor
  }

  Flag { relation, ancestors }
}

test "every pair's flag agrees with following every path, at each depth" (picks: List<(u8, u8)>) {
  parentage = generated_parentage(picks)
  for depth in 1..=4 {
    for a in parentage.keys() {
      for b in parentage.keys().filter(b => b != a) {
        expect flag(parentage, a, b, depth) == flag_by_paths(parentage, a, b, depth)
      }
    }
  }
}

test "kinship has its textbook values" {
  kinships = Kinships(Pedigree.trace(family()))
  pairs = [(1, 2), (1, 1), (1, 5), (5, 6), (5, 7), (8, 9), (3, 11), (11, 11)]
  expected = [0.0, 0.5, 0.25, 0.25, 0.125, 0.0625, 0.5, 0.75]
  for i, (a, b) in pairs { expect kinships.between(a, b) == expected[i] }
}

// The tabular method fills in every pair, from the oldest plant to the youngest.
fn kinship_table(pedigree: Pedigree, size: Size) -> List<List<F64>> {
  var rows = List.filled(size + 1, List.filled(size + 1, 0.0))
  for id in 1..=size {
    rows[id][id] = 0.5
    :seedling(seed, pollen) = pedigree.origin(id) else continue
    rows[id][id] += rows[seed][pollen] / 2.0
    for older in 1..id {
      rows[id][older] = (rows[seed][older] + rows[pollen][older]) / 2.0
      rows[older][id] = rows[id][older]
    }
  }

  rows
}

test "kinship agrees with the tabular method, and only kin are flagged" (picks: List<(u8, u8)>) {
  parentage = generated_parentage(picks)
  youngest_first = Map.of(parentage.keys().reversed(), id => (id, parentage.get(id) else :founder))
  pedigree = Pedigree.trace(each(copy parentage, youngest_first))
  expected = kinship_table(pedigree, parentage.size)
  kinships = Kinships(pedigree)
  for a in parentage.keys() {
    for b in parentage.keys() { expect kinships.between(a, b) == expected[a][b] }
    youngest = parentage.size
    expect (flag(parentage, a, youngest, 9) is none) == (expected[a][youngest] == 0.0)
    expect flag(parentage, a, youngest, 2) == flag(parentage, youngest, a, 2)
  }
}

test "a plant's kinship with every other takes under 1 KB for each, whatever the pedigree's shape" {
  (width, generations) = (each(2, 20, 50), each(3, 12, 40))
  var rng = random.new(1), parentage = parentage_of(width, [])
  for generation in 0..generations {
    for _ in 0..width {
      first = 1 + generation * width
      parentage[parentage.size + 1] = :seedling(first + rng.below(width), first + rng.below(width))
    }
  }

  pedigree = Pedigree.trace(parentage)
  total = tasks.isolated(limits: tasks.Limits { memory: 1024 * (100 + parentage.size) }, () => {
    kinships = Kinships(pedigree)
    parentage.keys().sum(id => kinships.between(parentage.size, id))
  })

  expect total > 0.5
}
