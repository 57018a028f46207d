fn founder(id: PlantId) -> Ancestry { Ancestry.of_founder(id) }

test "a backcross is three quarters one founder" {
  backcross = Ancestry.of_cross(Ancestry.of_cross(founder(1), founder(2)), founder(1))
  expect [1, 2, 3].map(id => backcross.percent(id)) == [75.0, 25.0, 0.0]
  expect backcross.generation == 2
}

test "a founder's last part survives the deepest pedigree" {
  var plant = founder(2)
  for _ in 0..=max_generation { plant = Ancestry.of_cross(plant, founder(1)) }
  expect plant.part(2) == 1 and plant.part(1) == whole - 1
}

test "a deep cross counts for as much as a shallow one" {
  shallow = Ancestry.of_cross(founder(1), founder(2))
  pool = Pool.of([copy shallow, Ancestry.of_cross(shallow, founder(3))])
  expect [1, 2, 3].map(id => pool.percent(id)) == [37.5, 37.5, 25.0]
}

test "an unknown half is inherited like any other part, down to the deepest pedigree" {
  var plant = Ancestry.of_cross(founder(1), Ancestry.of_unknown_parent())
  expect plant.percent(1) == 50.0 and plant.unknown_percent() == 50.0 and plant.generation == 1
  pool = Pool.of([copy plant]).plus(founder(2))
  expect [pool.percent(1), pool.percent(2), pool.unknown_percent()] == [25.0, 50.0, 25.0]
  for _ in 1..=max_generation { plant = Ancestry.of_cross(plant, founder(1)) }
  expect plant.unknown == 1 and plant.part(1) == whole - 1
}

expect Pool.of([]).percent(1) == 0.0
