import ./parentage { Origins }

// The founders are numbered from 1, and each pair of parents then adds the next plant.
pub fn origins_of(founder_count: Int, crosses: [(Int, Int)]) -> Origins {
  var origins = Origins()
  for id in 1..=founder_count { origins[id] = :founder }
  for i, (seed, pollen) in crosses { origins[founder_count + i + 1] = :seedling(seed, pollen) }
  origins
}

// The plants are numbered from 1.
pub fn numbered(plants: [Origin]) -> Origins {
  var origins = Origins()
  for i, origin in plants { origins[i + 1] = origin }
  origins
}

pub type Pick = seedling(u8, u8) | cutting(u8) | partly_known(u8?, u8?)

// Three founders and up to twelve plants, whose parents or sources are any earlier plants, or
// unknown.
pub fn generated_origins(picks: [Pick]) -> Origins {
  var origins = origins_of(3, [])
  for pick in picks[..min(picks.size, 12)] {
    count = origins.size
    origins[count + 1] = match pick {
      :seedling(seed, pollen) => :seedling(Int(seed) % count + 1, Int(pollen) % count + 1)
      :cutting(source) => :cutting(Int(source) % count + 1)
      :partly_known(seed, pollen) =>
        :seedling(seed.map(it => Int(it) % count + 1), pollen.map(it => Int(it) % count + 1))
    }
  }

  origins
}

pub fn youngest_first(origins: Origins) -> Origins {
  Map.of(origins.keys().reversed(), id => (id, origins.get(id) else :founder))
}

// With no founder, it's the unknown share.
fn percent_by_paths(origins: Origins, plant: PlantId?, founder: PlantId?) -> F64 {
  id = plant else return if founder is none { 100.0 } else { 0.0 }
  match origins.get(id) else :founder {
    :founder => if founder == id { 100.0 } else { 0.0 }
    :seedling(seed, pollen) =>
      [seed, pollen].sum(parent => percent_by_paths(origins, parent, founder)) / 2.0
    :cutting(source) => percent_by_paths(origins, source, founder)
  }
}

fn generation_by_paths(origins: Origins, plant: PlantId?) -> Int {
  id = plant else return 0
  match origins.get(id) else :founder {
    :founder => 0
    :seedling(seed, pollen) =>
      1 + max(generation_by_paths(origins, seed), generation_by_paths(origins, pollen))
    :cutting(source) => generation_by_paths(origins, source)
  }
}

test "ancestry agrees with following every path, in any order of plants" (picks: List<Pick>) {
  origins = generated_origins(picks)
  pedigree = Pedigree.trace(Parentage(each(copy origins, youngest_first(origins))))
  expect pedigree.founders().sorted() == [1, 2, 3]
  for id in origins.keys() {
    expect pedigree.ancestry(id).generation == generation_by_paths(origins, id)
    expect pedigree.ancestry(id).unknown_percent() == percent_by_paths(origins, id, none)
    for founder in 1..=3 {
      expect pedigree.ancestry(id).percent(founder) == percent_by_paths(origins, id, founder)
    }
  }
}

fn flaw_of(origins: Origins) -> Flaw? { flaw_in(Parentage(origins)) }

test "a plant that doesn't trace back to founders is found" {
  expect flaw_of(Origins()) is none
  expect flaw_of(origins_of(1, [(1, 9)])) == :missing_parent
  expect flaw_of(origins_of(1, [(1, 2)])) == :own_ancestor(2)
  expect flaw_of(origins_of(1, [(4, 1), (2, 1), (1, 3)])) == :own_ancestor(2)
  expect flaw_of(numbered([:cutting(2), :cutting(9)])) == :missing_source
  expect flaw_of(numbered([:cutting(1)])) == :own_ancestor(1)
  expect flaw_of(numbered([:cutting(2), :cutting(3), :cutting(2)])) == :own_ancestor(2)
  expect flaw_of(numbered([:founder, :cutting(3), :seedling(1, 2)])) == :own_ancestor(2)
}

fn descends_from(origins: Origins, id: PlantId, ancestor: PlantId, steps: Int) -> Bool {
  above: List<PlantId?> = match origins.get(id) else :founder {
    :founder => []
    :seedling(seed, pollen) => [seed, pollen]
    :cutting(source) => [source]
  }

  steps > 0
    and above
      .filter_map(it => it)
      .any(it => it == ancestor or descends_from(origins, it, ancestor, steps - 1))
}

test "every circle among three plants is found, and is blamed on a plant that's in it" {
  ids: List<PlantId?> = [none, 1, 2, 3]
  choices = [Origin.founder, :cutting(1), :cutting(2), :cutting(3)]
    + ids.flat_map(seed => ids.map(pollen => Origin.seedling(seed, pollen)))
  for first in choices {
    for second in choices {
      for third in choices {
        origins = numbered([first, second, third])
        in_circles = origins.keys().filter(id => descends_from(origins, id, id, 3))
        match flaw_of(origins) {
          some(:own_ancestor(id)) => expect in_circles.has(id)
          flaw => expect flaw is none and in_circles.is_empty()
        }
      }
    }
  }
}

test "a pedigree can be forty generations deep, and no more" {
  expect flaw_of(origins_of(1, List.filled_by(40, i => (i + 1, 1)))) is none
  expect flaw_of(origins_of(1, List.filled_by(41, i => (i + 1, 1)))) == :too_many_generations(42)
}

test "an unknown parent is of generation 0, and so adds one to a line that it begins" {
  var origins = origins_of(1, List.filled_by(40, i => (i + 1, 1)))
  origins[1] = :seedling(none, none)
  expect flaw_of(origins) == :too_many_generations(41)
  origins.swap_remove(41)
  expect flaw_of(origins) is none
}

test "cuttings add no generations, however many there are" {
  var origins = origins_of(1, List.filled_by(40, i => (i + 1, 1)))
  for id in 42..=500 { origins[id] = :cutting(id - 1) }
  expect Pedigree.trace(Parentage(youngest_first(origins))).ancestry(500).generation == 40
  origins[501] = :seedling(500, 1)
  expect flaw_of(origins) == :too_many_generations(501)
}
