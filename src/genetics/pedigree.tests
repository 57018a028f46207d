// The founders are numbered from 1, and each pair of parents then adds the next plant.
pub fn parentage_of(founder_count: Int, crosses: [(Int, Int)]) -> Parentage {
  var parentage = Parentage()
  for id in 1..=founder_count { parentage[id] = :founder }
  for i, (seed, pollen) in crosses { parentage[founder_count + i + 1] = :seedling(seed, pollen) }
  parentage
}

// Three founders and up to nine plants, whose parents are any earlier plants.
pub fn generated_parentage(picks: [(u8, u8)]) -> Parentage {
  crosses = List.filled_by(min(picks.size, 9), i => {
    (Int(picks[i].0) % (3 + i) + 1, Int(picks[i].1) % (3 + i) + 1)
  })

  parentage_of(3, crosses)
}

fn percent_by_paths(parentage: Parentage, id: PlantId, founder: PlantId) -> F64 {
  some(:seedling(seed, pollen)) = parentage.get(id)
    else return if id == founder { 100.0 } else { 0.0 }
  [seed, pollen].sum(parent => percent_by_paths(parentage, parent, founder)) / 2.0
}

test "ancestry agrees with following every path, in any order of plants" (picks: List<(u8, u8)>) {
  parentage = generated_parentage(picks)
  youngest_first = Map.of(parentage.keys().reversed(), id => (id, parentage.get(id) else :founder))
  pedigree = Pedigree.trace(each(copy parentage, youngest_first))
  for id in parentage.keys() {
    for founder in 1..=3 {
      expect pedigree.ancestry(id).percent(founder) == percent_by_paths(parentage, id, founder)
    }
  }
}

test "a plant that doesn't trace back to founders is found" {
  expect flaw_in(Parentage()) is none
  expect flaw_in(parentage_of(1, [(1, 9)])) == :missing_parent
  expect flaw_in(parentage_of(1, [(1, 2)])) == :own_ancestor
  expect flaw_in(parentage_of(1, [(4, 1), (2, 1), (1, 3)])) == :own_ancestor
}

test "a pedigree can be forty generations deep, and no more" {
  expect flaw_in(parentage_of(1, List.filled_by(40, i => (i + 1, 1)))) is none
  expect flaw_in(parentage_of(1, List.filled_by(41, i => (i + 1, 1)))) == :too_many_generations
}
