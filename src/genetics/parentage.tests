import ./pedigree { Pick, generated_origins, youngest_first }

fn original_by_steps(origins: Origins, id: PlantId) -> PlantId {
  some(:cutting(source)) = origins.get(id) else return id
  original_by_steps(origins, source)
}

test "an original begins its chain of cuttings, in any order of plants" (picks: List<Pick>) {
  origins = generated_origins(picks)
  parentage = Parentage(each(copy origins, youngest_first(origins)))
  for id in origins.keys() {
    expect parentage.original(id) == original_by_steps(origins, id)
  }
}
