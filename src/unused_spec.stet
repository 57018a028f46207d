// What the claims in unused.stet mean. None of this runs. Where it looks like the code there, it's
// written apart on purpose, so that one slip can't change both.
part of unused

// ## Which plants are listed, and in what order

// Whether it's living, is in no planned cross, and carries a neglected founder.
spec fn is_worth_listing(garden: Garden, balance: Balance, id: PlantId) -> Bool {
  garden.plants.get(id)?.is_living == true
    and garden.planned_count(id) == 0
    and any founder: PlantId {
      garden.pedigree.part(id, founder) > 0 and balance.is_neglected(founder)
    }
}

spec fn has_limit_above_0(garden: Garden, id: PlantId) -> Bool {
  garden.plants.get(id) is some(plant) and plant.limit > 0
}

// Whether `first` may come before `second`.
spec fn ranks_no_lower(garden: Garden, balance: Balance, first: PlantId, second: PlantId) -> Bool {
  a = garden.pedigree.ancestries.get(first) else return false
  b = garden.pedigree.ancestries.get(second) else return false
  if has_limit_above_0(garden, first) != has_limit_above_0(garden, second) {
    return has_limit_above_0(garden, first)
  }

  if balance.need_by_definition(a) != balance.need_by_definition(b) {
    return balance.need_by_definition(a) > balance.need_by_definition(b)
  }

  balance.commonness_by_definition(a) <= balance.commonness_by_definition(b)
}

// Whether these are different plants, all worth listing, and in order.
spec fn is_ranked(garden: Garden, balance: Balance, ids: [PlantId]) -> Bool {
  ids.all_distinct(id => id)
    and every id in ids { is_worth_listing(garden, balance, id) }
    and every later in 0..ids.size {
      every earlier in 0..later { ranks_no_lower(garden, balance, ids[earlier], ids[later]) }
    }
}

// ## That no best carrier is left out

// Whether one of `ids` has as much of the founder as `rival` does, if that has any.
spec fn one_has_as_much(garden: Garden, ids: [PlantId], founder: PlantId, rival: PlantId) -> Bool {
  part = garden.pedigree.part(rival, founder)
  part == 0 or any id in ids { garden.pedigree.part(id, founder) >= part }
}

// The same, where that one's limit also has to be above 0.
spec fn usable_one_has_as_much(
  garden: Garden,
  ids: [PlantId],
  founder: PlantId,
  rival: PlantId,
) -> Bool {
  part = garden.pedigree.part(rival, founder)
  part == 0 or any id in ids {
    has_limit_above_0(garden, id) and garden.pedigree.part(id, founder) >= part
  }
}

// ## That only best carriers follow the first 50

// Whether it has most of some neglected founder, and more than any plant above it in `ids`.
spec fn earns_extra_place(garden: Garden, balance: Balance, ids: [PlantId], id: PlantId) -> Bool {
  any founder: PlantId {
    balance.is_neglected(founder)
      and is_unbeaten_in_garden(garden, balance, founder, id)
      and beats_those_above(garden, ids, founder, id)
  }
}

// Whether no plant that's worth listing has more of the founder. A usable plant only has to match
// the other usable ones.
spec fn is_unbeaten_in_garden(
  garden: Garden,
  balance: Balance,
  founder: PlantId,
  id: PlantId,
) -> Bool {
  every rival: PlantId {
    if is_worth_listing(garden, balance, rival)
        and (has_limit_above_0(garden, rival) or not has_limit_above_0(garden, id)) {
      garden.pedigree.part(id, founder) >= garden.pedigree.part(rival, founder)
    }
  }
}

// Whether it has more of the founder than each plant before it in `ids`.
spec fn beats_those_above(garden: Garden, ids: [PlantId], founder: PlantId, id: PlantId) -> Bool {
  every later in 0..ids.size {
    every earlier in 0..later {
      if ids[later] == id {
        garden.pedigree.part(id, founder) > garden.pedigree.part(ids[earlier], founder)
      }
    }
  }
}

// ## Steps on the way to those

// Whether no plant in `ids` has more of the founder, and none before it has as much.
spec fn is_first_with_most(
  garden: Garden,
  ids: [PlantId],
  founder: PlantId,
  best: PlantId,
) -> Bool {
  beats_those_above(garden, ids, founder, best) and every id in ids {
    garden.pedigree.part(best, founder) >= garden.pedigree.part(id, founder)
  }
}

// Whether it has its plant's figures.
spec fn Score.is_right(self, garden: Garden, balance: Balance) -> Bool {
  garden.pedigree.ancestries.get(@id) is some(ancestry)
    and @is_usable == has_limit_above_0(garden, @id)
    and @need == balance.need_by_definition(ancestry)
    and @commonness == balance.commonness_by_definition(ancestry)
}

// What `ranks_no_lower` says of two plants, said of their scores.
spec fn Score.is_at_least(self, other: Score) -> Bool {
  if @is_usable != other.is_usable { return @is_usable }
  @need > other.need or (@need == other.need and @commonness <= other.commonness)
}

// Dropping other plants from the ranking costs no plant its extra place.
proof fn keeps_extra_place(
  garden: Garden,
  balance: Balance,
  ranked: [PlantId],
  cut: Int,
  kept: [PlantId],
  best: PlantId,
) {
  require 0 <= cut <= ranked.size and earns_extra_place(garden, balance, ranked, best)
  claim earns_extra_place(
    garden,
    balance,
    ranked[..cut] + ranked[cut..].filter(id => kept.has(id)),
    best,
  )
}
