import random
import tasks
import ./flags { by_depth, family }
import ./parentage { Origins, Parentage }
import ./pedigree { Pick, generated_origins, origins_of, youngest_first }

test "kinship has its textbook values" {
  kinships = Kinships(Pedigree.trace(family()))
  pairs = [(1, 2), (1, 1), (1, 5), (5, 6), (5, 7), (8, 9), (3, 11), (11, 11)]
  expected = [0.0, 50.0, 25.0, 25.0, 12.5, 6.25, 50.0, 75.0]
  for i, (a, b) in pairs { expect kinships.between(a, b).percent() == expected[i] }
}

fn exact_half(parts: i128) -> i128 {
  expect parts % 2 == 0
  parts / 2
}

// The tabular method fills in every pair, from the oldest plant to the youngest.
fn kinship_table(origins: Origins) -> List<List<i128>> {
  size = origins.size
  var rows = List.filled(size + 1, List.filled(size + 1, i128(0)))
  for id, origin in origins {
    (seed, pollen) = match origin {
      :founder => (0, 0)  // Row 0 is related to nobody.
      :seedling(mother, father) => (mother else 0, father else 0)
      :cutting(source) => (source, source)
    }

    rows[id][id] = if origin is :cutting(_) {
      rows[seed][seed]
    } else {
      exact_half(all_parts + rows[seed][pollen])
    }

    for older in 1..id {
      rows[id][older] = exact_half(rows[seed][older] + rows[pollen][older])
      rows[older][id] = rows[id][older]
    }
  }

  rows
}

test "kinship agrees with the tabular method, and only kin are flagged" (picks: List<Pick>) {
  origins = generated_origins(picks)
  parentage = Parentage(each(copy origins, youngest_first(origins)))
  (kinships, expected) = (Kinships(Pedigree.trace(parentage)), kinship_table(origins))
  for a in origins.keys() {
    for b in origins.keys() { expect kinships.between(a, b).parts == expected[a][b] }
    youngest = origins.size
    expect (by_depth(parentage, a, youngest, 12) is none) == (expected[a][youngest] == 0)
    expect by_depth(parentage, a, youngest, 2) == by_depth(parentage, youngest, a, 2)
  }
}

test "no kinship is rounded, even in the deepest pedigree" (seed: u32) {
  // Each generation has three plants. A pollen parent is from any earlier one, or is unknown.
  var rng = random.new(seed), origins = origins_of(3, [])
  for generation in 1..=max_generation {
    earlier = 3 * generation
    for _ in 0..3 {
      pollen = if rng.below(10) == 0 { none } else { some(1 + rng.below(earlier)) }
      origins[origins.size + 1] = :seedling(earlier - rng.below(3), pollen)
    }
  }

  (kinships, expected) = (Kinships(Pedigree.trace(Parentage(origins))), kinship_table(origins))
  for a in origins.size - 2..=origins.size {
    for b in origins.keys() { expect kinships.between(a, b).parts == expected[a][b] }
  }
}

test "a plant's kinship with every other takes under 1 KB for each, whatever the pedigree's shape" {
  (width, generations) = (each(2, 20, 50), each(3, 12, 40))
  var rng = random.new(1), origins = origins_of(width, [])
  for generation in 0..generations {
    for _ in 0..width {
      first = 1 + generation * width
      origins[origins.size + 1] = :seedling(first + rng.below(width), first + rng.below(width))
    }
  }

  pedigree = Pedigree.trace(Parentage(origins))
  total = tasks.isolated(limits: tasks.Limits { memory: 1024 * (100 + origins.size) }, () => {
    kinships = Kinships(pedigree)
    origins.keys().sum(id => kinships.between(origins.size, id).percent())
  })

  expect total > 50.0
}
