test "a plant that an earlier version saved keeps its parents, and all else" (saved: PlantV1) {
  Plant { name, origin, curator_id, place, note, is_living, limit } = Plant.upgrade(saved)
  parents: Parents? = match origin {
    :founder => none
    :cutting(_) => panic("no earlier version had cuttings")
    :seedling(seed, pollen) => Parents { seed, pollen }
  }

  expect PlantV1 { name, parents, curator_id, place, note, is_living, limit } == saved
}
