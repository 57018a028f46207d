fn pool_of(founders: [PlantId]) -> Pool { Pool.of(founders.map(Ancestry.of_founder)) }

// Founders 1 to 4 are living, and 5 has died, so an even share is usually a quarter.
fn balance_of(planned: [PlantId]) -> Balance {
  Balance([1, 2, 3, 4, 5], pool_of([1, 2, 3, 4]), pool_of(planned))
}

fn standings(balance: Balance) -> List<Standing> { [1, 2, 3, 4, 5].map(id => balance.standing(id)) }

test "exactly half or twice an even share is kept, and anything beyond that isn't" {
  expect standings(balance_of([1, 1, 1, 1, 2, 2, 2, 3])) == [:kept, :kept, :kept, :missing, :lost]
  expect standings(balance_of([1, 1, 1, 1, 1, 2, 2, 2, 3]))
    == [:dominant, :kept, :fading, :missing, :lost]
}

test "a dead founder isn't lost while a planned cross carries it" {
  expect balance_of([1]).even_percent() == 25.0
  expect balance_of([1, 2, 3, 5]).even_percent() == 20.0
  expect balance_of([1, 2, 3, 5]).standing(5) == :kept
}

test "an empty plan misses every living founder" {
  expect standings(balance_of([])) == [:missing, :missing, :missing, :missing, :lost]
  expect effective_founders(pool_of([])) == 0.0
  expect Balance([], pool_of([]), pool_of([])).even_percent() == 0.0
}

test "uneven shares count as fewer founders" {
  expect effective_founders(pool_of([1, 2, 3, 4])) == 4.0
  expect effective_founders(pool_of([1, 1, 1, 2])) == 1.6
}

test "a plant is needed as far as its founders fall short" {
  balance = balance_of([1, 1, 1, 1, 2, 2, 2, 3])
  expect [1, 2, 3, 4].map(id => balance.need_percent(Ancestry.of_founder(id)))
    == [0.0, 0.0, 50.0, 100.0]
  expect balance.need_percent(Ancestry.of_cross(Ancestry.of_founder(1), Ancestry.of_founder(3)))
    == 25.0
}

test "only the known part of a plan is shared out, and unknown adds nothing to need or commonness" {
  unknown = Ancestry.of_unknown_parent()
  planned = Pool.of([Ancestry.of_cross(Ancestry.of_founder(1), unknown)])
    .plus(Ancestry.of_cross(Ancestry.of_founder(2), unknown))
  balance = Balance([1, 2, 3, 4, 5], pool_of([1, 2, 3, 4]).plus(unknown), planned)
  expect balance.even_percent() == 12.5 and effective_founders(planned) == 2.0
  expect standings(balance) == [:kept, :kept, :missing, :missing, :lost]
  expect balance.lack(1) == 0 and gain(planned, unknown).abs() < 1e-12
  expect balance.need_percent(Ancestry.of_cross(Ancestry.of_founder(3), unknown)) == 50.0
  expect balance.need(unknown) == 0 and balance.commonness(unknown) == 0
}

test "a plan of which nothing is known is shared out as an empty one is" {
  planned = Pool.of([Ancestry.of_unknown_parent(), Ancestry.of_unknown_parent()])
  balance = Balance([1, 2, 3, 4, 5], pool_of([1, 2, 3, 4]), planned)
  expect balance.even_percent() == 25.0 and effective_founders(planned) == 0.0
  expect standings(balance) == [:missing, :missing, :missing, :missing, :lost]
  expect balance.need_percent(Ancestry.of_founder(1)) == 100.0
}
