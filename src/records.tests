test "a plant that an earlier version saved keeps its parents, and all else" (saved: PlantV1) {
  Plant { name, origin, curator_id, place, note, is_living, limit } = Plant.upgrade(saved)
  parents: Parents? = match origin {
    :founder => none
    :seedling(some(seed), some(pollen)) => Parents { seed, pollen }
    else => panic("no earlier version had cuttings or unknown parents")
  }

  expect PlantV1 { name, parents, curator_id, place, note, is_living, limit } == saved
}
